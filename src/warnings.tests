// A member is warned when they send a check that they've deposited before.
import json
import tasks
import server/scenarios { Reply, kill, move_clock, start }
import ./helpers {
  good, new_member, outcome, post_item, send_back, teller, unendorsed, with_key, with_server,
}

with scenarios

fn warning(item: Reply) -> Text { item.json_at("deposited_before") }

// The warning that names this item, whose upload `attempt` was accepted.
fn naming(item: Reply, attempt: Str = "original") -> Text {
  json.object()
    .put("id", item.text_at("id"))
    .put("accepted_at", item.text_at("{attempt}.decided_at"))
    .finish()
}

test "a check that's sent again is accepted and queued, and names the first wherever it's shown" {
  with_server(() => {
    (ann, staff) = (new_member("ann"), teller())
    a = good("125.40").deposit(ann)
    expect warning(a) == "null"

    again = good("125.40").with_line("t123456780t4455667u1001")
    for _ in 0..2 {
      move_clock(1m)
      item = again.deposit(ann)
      expect outcome(item) == "accepted" and warning(item) == naming(a)
      for client in [ann, staff] {
        expect warning(client.get("/deposits/{item.text_at("id")}")) == naming(a)
      }
    }

    me = ann.get("/me")
    for list in [ann.get("/deposits"), staff.get("/staff/members/{me.text_at("id")}/deposits")] {
      expect [0, 1, 2].map(i => list.json_at("items.{i}.deposited_before"))
        == [naming(a), naming(a), "null"]
    }

    expect me.json_at("accepted_today") == "376.20"
    expect staff.get("/staff/queue").int_at("items.size") == 3
  })
}

test "another amount or another digit makes another check" {
  with_server(() => {
    ann = new_member("ann")
    for check in [
      good("125.40"),
      good("125.41"),
      good("125.40").with_line("T123456780T 4455667U 1002"),
      good("125.40").with_line("T123456780T 4455667U 100"),
    ] {
      item = check.deposit(ann)
      expect outcome(item) == "accepted" and warning(item) == "null"
    }
  })
}

test "a rejection has no warning and causes none, but an accepted correction can have one" {
  with_server(() => {
    ann = new_member("ann")
    a = unendorsed("60").deposit(ann)
    b = good("60").deposit(ann)
    expect outcome(a) == "rejected missing_endorsement" and warning(a) == "null"
    expect outcome(b) == "accepted" and warning(b) == "null"

    move_clock(1m)
    corrected = good("60").correct(ann, a.text_at("id"))
    expect outcome(corrected) == "accepted" and warning(corrected) == naming(b)

    last = unendorsed("60").deposit(ann)
    for item in [last, unendorsed("60").correct(ann, last.text_at("id"))] {
      expect outcome(item) == "rejected missing_endorsement" and warning(item) == "null"
    }

    // A is the older item, but B was accepted first.
    expect warning(good("60").deposit(ann)) == naming(b)
  })
}

test "a returned item causes no warning, and a return changes none" {
  with_server(() => {
    (ann, staff) = (new_member("ann"), teller())
    a = good("200").deposit(ann).text_at("id")
    expect send_back(staff, a, "unreadable_image").status() == 200
    b = good("200").deposit(ann)
    expect warning(b) == "null"
    expect staff.get("/staff/queue").text_at("items.0.possible_duplicate_of") == a

    c = good("200").deposit(with_key(ann, "c"))
    expect warning(c) == naming(b)
    expect send_back(staff, b.text_at("id"), "duplicate").status() == 200

    kill()
    start([])
    expect warning(ann.get("/deposits/{c.text_at("id")}")) == naming(b)
    expect warning(good("200").deposit(with_key(ann, "c"))) == naming(b)

    // C is now the earliest that counts, until it's returned, even after posting.
    d = good("200").deposit(ann)
    expect warning(d) == naming(c)
    expect post_item(staff, c.text_at("id")).status() == 204
    expect warning(send_back(staff, c.text_at("id"), "unpaid")) == naming(b)
    expect warning(good("200").deposit(ann)) == naming(d)
  })
}

test "a posted correction is named with the time of the correction" {
  with_server(() => {
    (ann, staff) = (new_member("ann"), teller())
    id = unendorsed("40").deposit(ann).text_at("id")
    move_clock(1m)
    a = good("40").correct(ann, id)
    expect warning(a) == "null" and post_item(staff, id).status() == 204

    b = good("40").deposit(ann)
    expect warning(b) == naming(a, "correction")
    refusal = post_item(staff, b.text_at("id"))
    expect refusal.status() == 409 and refusal.text_at("error") == "check_already_posted"
  })
}

test "of eight uploads of one check that arrive together, all but one name another" {
  set_time_limit(5m)
  with_server(() => {
    ann = new_member("ann")
    items = simulate(only: [], () => tasks.map_index(8, _ => good("10").deposit(ann)))
    expect items.all(item => outcome(item) == "accepted")
    expect items.count(item => warning(item) == "null") == 1
    for item in items.filter(it => warning(it) != "null") {
      expect warning(item) != naming(item) and items.any(other => warning(item) == naming(other))
    }
  })
}

test "the earliest time is named, even if the clock was set back" {
  with_server(() => {
    ann = new_member("ann")
    a = good("10").deposit(ann)
    move_clock(0s - 5m)
    b = good("10").deposit(ann)
    expect b.text_at("original.decided_at") < a.text_at("original.decided_at")
    expect warning(b) == naming(a) and warning(good("10").deposit(ann)) == naming(b)
  })
}

test "another member's item causes no warning and hides none, though the queue marks it" {
  with_server(() => {
    (ann, bo, staff) = (new_member("ann"), new_member("bo"), teller())
    bos_id = good("10").deposit(bo).text_at("id")
    a = good("10").deposit(ann)
    expect warning(a) == "null" and warning(good("10").deposit(ann)) == naming(a)
    expect staff.get("/staff/queue").text_at("items.1.possible_duplicate_of") == bos_id
  })
}
