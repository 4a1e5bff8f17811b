import tasks
import server/scenarios {
  Reply, TestClient, checkpoint, count_files_containing, kill, move_clock, start, wait,
}
import ./helpers {
  Check, good, new_member, outcome, teller, unendorsed, with_key, with_server, with_settings,
}

with scenarios

fn rejected_item(member: TestClient) -> Text { unendorsed("10").deposit(member).text_at("id") }

// Returns the code with which a good correction is refused, and expects it to change nothing.
fn refusal(member: TestClient, id: Str) -> Text {
  before = member.get("/deposits/{id}").body
  reply = good("10").correct(member, id)
  expect reply.status() == 409
  expect member.get("/deposits/{id}").body == before
  reply.text_at("error")
}

test "a correction can get an item accepted, and the first upload stays on record" {
  with_server(() => {
    ann = new_member("ann")
    item = Check { keyed: "12", read: "21" }.deposit(ann)
    expect item.text_at("correctable_until").starts_with("2027-03-04T09:0")

    corrected = good("21").correct(ann, item.text_at("id"))
    expect corrected.status() == 200 and outcome(corrected) == "accepted"
    expect corrected.text_at("id") == item.text_at("id")
    expect corrected.json_at("original") == item.json_at("original")
    expect corrected.json_at("correction.amount") == "21.00"
    expect corrected.json_at("correctable_until") == "null"
  })
}

test "a second correction is refused, whatever became of the first" {
  with_server(() => {
    ann = new_member("ann")
    (mended, spoiled) = (rejected_item(ann), rejected_item(ann))
    expect outcome(good("10").correct(ann, mended)) == "accepted"
    expect outcome(Check { keyed: "1", read: "10" }.correct(ann, spoiled))
      == "rejected amount_mismatch"
    expect refusal(ann, mended) == "already_corrected"
    expect refusal(ann, spoiled) == "already_corrected"
  })
}

test "an accepted item can't be corrected" {
  with_server(() => {
    ann = new_member("ann")
    expect refusal(ann, good("10").deposit(ann).text_at("id")) == "not_rejected"
  })
}

test "each item's window starts at its own rejection, and outlasts a change of setting" {
  with_settings(["CORRECTION_WINDOW=2h"], () => {
    ann = new_member("ann")
    first = rejected_item(ann)
    move_clock(1m)
    second = rejected_item(ann)

    kill()
    start([each("CORRECTION_WINDOW=1m", "CORRECTION_WINDOW=9d")])
    move_clock(119m)
    expect ann.get("/deposits/{first}").json_at("correctable_until") == "null"
    expect refusal(ann, first) == "window_closed"
    expect outcome(good("10").correct(ann, second)) == "accepted"
  })
}

test "a correction that begins in time is late if it ends after the window" {
  with_settings(["CORRECTION_WINDOW=20s"], () => {
    ann = new_member("ann")
    expect outcome(good("10").correct(ann.with_slow_body(15s), rejected_item(ann))) == "accepted"
    slow = ann.with_slow_body(25s).with_timeout(1m)
    expect good("10").correct(slow, rejected_item(ann)).text_at("error") == "window_closed"
  })
}

test "an unreadable form, or someone else's, doesn't use up the correction" {
  with_server(() => {
    ann = new_member("ann")
    id = rejected_item(ann)
    expect Check { keyed: "ten", read: "10" }.correct(ann, id).status() == 400
    expect good("10").correct(new_member("bo"), id).status() == 404
    expect good("10").correct(teller(), id).status() == 404
    expect outcome(good("10").correct(ann, id)) == "accepted"
  })
}

test "a correction counts toward the business day on which it arrives" {
  with_server(() => {
    ann = new_member("ann", "100")
    _ = good("100").deposit(ann)
    (early, later) = (good("70").deposit(ann).text_at("id"), good("70").deposit(ann).text_at("id"))
    expect outcome(good("70").correct(ann, early)) == "rejected over_daily_limit"

    move_clock(24h)
    corrected = good("70").correct(ann, later)
    expect outcome(corrected) == "accepted"
    expect corrected.text_at("correction.business_day") == "2027-03-02"
    expect outcome(good("30.01").deposit(ann)) == "rejected over_daily_limit"
    expect outcome(good("30").deposit(ann)) == "accepted"
  })
}

test "of two corrections that arrive together, one is taken" {
  with_server(() => {
    ann = new_member("ann")
    id = rejected_item(ann)
    replies = simulate(only: [], () => tasks.map_index(2, i => good("1{i}").correct(ann, id)))
    expect replies.map(reply => reply.status()).sorted() == [200, 409]
    expect replies.any(reply => reply.body == ann.get("/deposits/{id}").body)
  })
}

test "a correction and a deposit that arrive together don't pass the limit between them" {
  with_server(() => {
    ann = new_member("ann", "100")
    id = rejected_item(ann)
    (corrected, deposited) = simulate(only: [], () => {
      tasks.all(() => good("60").correct(ann, id), () => good("60").deposit(ann))
    })

    expect [corrected, deposited].map(outcome).sorted() == ["accepted", "rejected over_daily_limit"]
    expect ann.get("/me").json_at("accepted_today") == "60.00"
  })
}

test "a refused correction's images aren't kept" {
  with_server(() => {
    ann = new_member("ann")
    id = good("10").with_photos("first-photo").deposit(ann).text_at("id")
    expect good("10").with_photos("second-photo").correct(ann, id).status() == 409
    wait(1m)
    expect count_files_containing("first-photo") == 2
    expect count_files_containing("second-photo") == 0
  })
}

test "a different check is refused, and uses up neither the correction nor its key" {
  with_server(() => {
    ann = new_member("ann")
    item = unendorsed("5").with_line("111").deposit(ann)
    (id, keyed) = (item.text_at("id"), with_key(ann, "c"))
    (right, wrong) =
      (good("5").with_line("111"), good("900").with_line("222").with_photos("wrong-photo"))
    wait(1m)

    since = checkpoint()
    refused = wrong.correct(keyed, id)
    expect refused.status() == 409 and refused.text_at("error") == "different_check"
    expect refused.text_at("message").contains("Send it as a new deposit")
    wait(1m)
    expect ann.get("/deposits/{id}").body == item.body
    expect ann.get("/me").json_at("accepted_today") == "0.00"
    expect since.outgoing_calls("MAIL").is_empty() and count_files_containing("wrong-photo") == 0

    expect outcome(right.correct(keyed, id)) == "accepted"
    expect wrong.correct(with_key(ann, "d"), id).text_at("error") == "already_corrected"
    expect outcome(wrong.deposit(ann)) == "accepted"
  })
}

test "a correction needs only an amount or its line's digits in common with the original" {
  with_server(() => {
    ann = new_member("ann")
    for (amount, line) in [("5", "222"), ("8", "333"), ("900", "T111T")] {
      id = Check { keyed: "5", read: "8", account_line: "111" }.deposit(ann).text_at("id")
      expect outcome(good(amount).with_line(line).correct(ann, id)) == "accepted"
    }
  })
}

test "two lines with no digits, or two read amounts of 0, are something in common" {
  with_server(() => {
    ann = new_member("ann")
    no_digits = good("5").with_line("????").deposit(ann).text_at("id")
    by_line = good("900").with_line("unreadable").correct(ann, no_digits)
    expect by_line.status() == 200 and outcome(by_line) == "rejected unreadable_account_line"

    no_amount = Check { keyed: "5", read: "0", account_line: "111" }.deposit(ann).text_at("id")
    by_amount = Check { keyed: "900", read: "0", account_line: "222" }.correct(ann, no_amount)
    expect by_amount.status() == 200 and outcome(by_amount) == "rejected amount_mismatch"
  })
}

test "an unread digit doesn't stand for whichever digit the correction has" {
  with_server(() => {
    ann = new_member("ann")
    id = good("5").with_line("1?1").deposit(ann).text_at("id")
    refused = good("900").with_line("111").correct(ann, id)
    expect refused.status() == 409 and refused.text_at("error") == "different_check"
    expect outcome(good("5").with_line("111").correct(ann, id)) == "accepted"
  })
}

test "any other refusal comes before the one for a different check" {
  with_server(() => {
    ann = new_member("ann")
    wrong = good("900").with_line("222")
    (accepted, rejected) =
      (good("10").deposit(with_key(ann, "a")).text_at("id"), rejected_item(ann))
    expect wrong.correct(ann, accepted).text_at("error") == "not_rejected"
    expect wrong.correct(with_key(ann, "a"), rejected).text_at("error") == "key_reused"
    expect wrong.correct(new_member("bo"), rejected).status() == 404
    move_clock(72h)
    expect wrong.correct(ann, rejected).text_at("error") == "window_closed"
  })
}
