import tasks
import server/scenarios {
  DiskFault, Reply, TestClient, move_clock, power_loss, set_disk_fault, start, wait,
}
import ./helpers { Check, good, new_member, outcome, unendorsed, with_key, with_server }

with scenarios

test "a resent deposit gets the same item, however late, and uses the limit once" {
  with_server(() => {
    ann = new_member("ann", "100")
    first = good("60").deposit(with_key(ann, "k"))
    expect good("60").deposit(with_key(ann, "k")).body == first.body
    expect outcome(good("40").deposit(ann)) == "accepted"

    move_clock(24h * 10)
    again = good("60").deposit(with_key(ann, "k"))
    expect again.status() == 201 and again.body == first.body
    expect ann.get("/deposits").int_at("items.size") == 2
  })
}

test "a resent correction isn't a second one" {
  with_server(() => {
    ann = new_member("ann")
    id = unendorsed("10").deposit(with_key(ann, "first")).text_at("id")
    corrected = good("10").correct(with_key(ann, "second"), id)
    expect good("10").correct(with_key(ann, "second"), id).body == corrected.body
    expect good("10").correct(with_key(ann, "third"), id).text_at("error") == "already_corrected"

    // A repeat shows the item as it is now.
    expect unendorsed("10").deposit(with_key(ann, "first")).body == corrected.body
  })
}

test "a key can't be used for another upload, though another member may choose the same key" {
  with_server(() => {
    ann = new_member("ann")
    (first, second, check) = (with_key(ann, "first"), with_key(ann, "second"), unendorsed("10"))
    (id, other_id) = (check.deposit(first).text_at("id"), check.deposit(ann).text_at("id"))
    _ = check.correct(second, id)

    for reply in [
      good("10").deposit(first),
      Check { ..check, keyed: "11" }.deposit(first),
      check.with_photos("retaken").deposit(first),
      check.correct(first, id),
      check.correct(second, other_id),
      check.deposit(second),
    ] {
      expect reply.status() == 409 and reply.text_at("error") == "key_reused"
    }

    expect check.deposit(with_key(new_member("bo"), "first")).text_at("id") != id
  })
}

test "an upload that differs in any one part isn't a resend, and changes nothing" {
  with_server(() => {
    ann = new_member("ann")
    (first, second, check) = (with_key(ann, "first"), with_key(ann, "second"), unendorsed("10"))
    id = check.deposit(first).text_at("id")
    _ = check.correct(second, id)
    before = ann.get("/deposits").body

    for other in [
      Check { ..check, keyed: "10.01" },
      Check { ..check, read: "10.01" },
      Check { ..check, is_endorsed: true },
      check.with_line(check.account_line.replace(" ", "")),
      Check { ..check, front_photo: "pixelz" },
      Check { ..check, back_photo: "pixelz" },
    ] {
      expect other.deposit(first).text_at("error") == "key_reused"
      expect other.correct(second, id).text_at("error") == "key_reused"
    }

    expect ann.get("/deposits").body == before
  })
}

test "a resend that overtakes the first upload makes no second item" {
  with_server(() => {
    ann = with_key(new_member("ann"), "k")
    replies = simulate(only: [], () => tasks.map_index(2, _ => good("10").deposit(ann)))
    expect replies[0].status() == 201 and replies[1].body == replies[0].body
    expect ann.get("/deposits").int_at("items.size") == 1
  })
}

test "resends that arrive while the first upload is still being saved get its item" {
  with_server(() => {
    ann = with_key(new_member("ann"), "k")
    set_disk_fault(:slow(200ms))
    replies = tasks.map_index(20, i => {
      wait(100ms * i)
      good("10").deposit(ann)
    })

    expect replies.all(reply => reply.status() == 201 and reply.body == replies[0].body)
    expect ann.get("/deposits").int_at("items.size") == 1
  })
}

test "a resend gets 401 if its session ends while it's arriving" {
  with_server(() => {
    ann = new_member("ann")
    _ = good("10").deposit(with_key(ann, "k"))
    (resent, _) = tasks.all(
      () => good("10").deposit(with_key(ann, "k").with_slow_body(5s)),
      () => {
        wait(1s)
        ann.post("/logout", "")
      },
    )

    expect resent.status() == 401
  })
}

// This runs many times, with a crash, a power loss, a full disk or a failed sync at each write.
test "whatever fails, an acknowledged upload is kept, and a retry doesn't save it twice" {
  set_time_limit(5m)
  with_server(() => {
    ann = new_member("ann", "100")
    id = unendorsed("30").deposit(ann).text_at("id")
    replies = simulate(() => deposit_and_correct(ann, id))
    for reply in replies {
      if reply.end is :status(200 | 201) {
        expect ann.get("/deposits/{reply.text_at("id")}").body == reply.body
      }
    }

    [deposited, corrected] = deposit_and_correct(ann, id) else panic("there are two replies")
    expect outcome(deposited) == "accepted" and outcome(corrected) == "accepted"
    expect ann.get("/deposits").int_at("items.size") == 2
    expect ann.get("/deposits/{deposited.text_at("id")}/images/back").bytes() == good("70").back()
    expect ann.get("/deposits/{id}/images/corrected_front").bytes() == good("30").front()
  })
}

fn deposit_and_correct(member: TestClient, id: Str) -> List<Reply> {
  [good("70").deposit(with_key(member, "d")), good("30").correct(with_key(member, "c"), id)]
}

// An app that sends the header counts on being able to resend. A test's client leaves out a header
// that's "", so this sends a space, which HTTP drops.
test "an empty key is refused, and isn't taken for no key" {
  with_server(() => {
    ann = new_member("ann")
    id = unendorsed("10").deposit(ann).text_at("id")
    (before, careless) = (ann.get("/deposits").body, with_key(ann, " "))
    for reply in [good("10").deposit(careless), good("10").correct(careless, id)] {
      expect reply.status() == 400 and reply.text_at("field") == "idempotency-key"
    }

    expect ann.get("/deposits").body == before
  })
}

table KeyPart | text: Str | times: Size {
  letter      | "k"       | 1
  space       | " "       | 1
  tab         | "\t"      | 1
  quote       | "\""      | 1
  comma       | ","       | 1
  null_word   | "null"    | 1
  longest     | "k"       | 255
}

// The proofs about resends begin once the header has been read, so this starts from the header.
test "whatever its key, an upload that's sent twice is taken once, or refused both times" {
  set_time_limit(5m)
  parts = [each(KeyPart.all), each(KeyPart.all)]
  key = parts.map(part => part.text.repeat(part.times)).join("")
  is_correction = each(false, true)
  with_server(() => {
    ann = new_member("ann")
    id = unendorsed("10").deposit(ann).text_at("id")
    path = if is_correction { "/deposits/{id}/correction" } else { "/deposits" }
    [first, again] =
      [0, 1].map(_ => good("10").send(with_key(ann, key), path)) else panic("there are two replies")

    is_usable = 1 <= key.trim().size <= 255  // HTTP drops the blanks around a header's value.
    expect ann.get("/me").json_at("accepted_today") == if is_usable { "10.00" } else { "0.00" }
    expect again.status() == first.status() and again.body == first.body
    expect (first.status() == 400) == not is_usable
  })
}

test "with the disk full, a resend gets its item and a reused key its 409" {
  with_server(() => {
    ann = new_member("ann")
    (a, b, c) = (with_key(ann, "a"), with_key(ann, "b"), with_key(ann, "c"))
    id = unendorsed("20").deposit(ann).text_at("id")
    (deposited, corrected) = (good("10").deposit(a), good("20").correct(c, id))

    set_disk_fault(:full)
    (deposited_again, corrected_again) = (good("10").deposit(a), good("20").correct(c, id))
    expect deposited_again.status() == 201 and deposited_again.body == deposited.body
    expect corrected_again.status() == 200 and corrected_again.body == corrected.body
    reused = good("11").deposit(a)
    expect reused.status() == 409 and reused.text_at("error") == "key_reused"
    expect good("11").deposit(b).status() == 507

    set_disk_fault(:ok)
    expect outcome(good("11").deposit(b)) == "accepted"
  })
}

// Sends each of these checks under each key, to each place that an upload can go.
fn send_each_way(member: TestClient, ids: [Text]) -> List<(Int, Text)> {
  check = good("10")
  checks = [
    check,
    unendorsed("10"),
    Check { ..check, keyed: "11" },
    Check { ..check, front_photo: "retaken" },
    Check { ..check, back_photo: "retaken" },
  ]

  var answers = List<(Int, Text)>()
  for key in ["good", "bad", "correction"] {
    for path in ids.map(id => "/deposits/{id}/correction") + ["/deposits"] {
      for reply in checks.map(it => it.send(with_key(member, key), path)) {
        answers.push((reply.status(), reply.body))
      }
    }
  }

  answers
}

test "an upload under a used key gets the same answer, whatever is wrong with the disk" {
  (fault, restarts) = each<(DiskFault, Bool)>((:full, false), (:full, true), (:error, false))
  with_server(() => {
    (ann, bo) = (new_member("ann"), new_member("bo"))
    good_id = good("10").deposit(with_key(ann, "good")).text_at("id")
    bad_id = unendorsed("10").deposit(with_key(ann, "bad")).text_at("id")
    _ = good("10").correct(with_key(ann, "correction"), bad_id)
    usual = send_each_way(ann, [good_id, bad_id])
    expect usual.count(answer => answer.0 != 409) == 3

    set_disk_fault(fault)
    if restarts {
      power_loss()
      start([])
    }

    expect send_each_way(ann, [good_id, bad_id]) == usual

    // Ann's key isn't his, so this is a new upload.
    expect good("10").deposit(with_key(bo, "good")).status()
      == if fault == :full { 507 } else { 503 }
  })
}

test "an upload gets its item if its resend overtook it, and the disk then filled" {
  with_server(() => {
    ann = with_key(new_member("ann"), "k")
    (slow, quick) = tasks.all(
      () => good("10").deposit(ann.with_slow_body(5s)),
      () => {
        wait(1s)
        reply = good("10").deposit(ann)
        set_disk_fault(:full)
        reply
      },
    )

    expect slow.status() == 201 and slow.body == quick.body
  })
}

test "a resend gets its item if the disk fills while its own images are being stored" {
  delay = 100ms * each(1..20)
  with_server(() => {
    ann = with_key(new_member("ann"), "k")
    set_disk_fault(:slow(200ms))
    (first, resent) = tasks.all(
      () => {
        reply = good("10").deposit(ann)
        set_disk_fault(:full)
        reply
      },
      () => {
        wait(delay)
        good("10").deposit(ann)
      },
    )

    expect resent.status() == 201 and resent.body == first.body
  })
}
