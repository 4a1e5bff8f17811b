import tasks
import server/scenarios { anonymous, kill, move_clock, power_loss, start, stored_rows }
import ./helpers {
  Check, good, new_member, outcome, teller, unendorsed, with_server, with_settings,
}

with scenarios

test "a good check is accepted, and is still there after a crash" {
  with_server(() => {
    ann = new_member("ann")
    reply = good("125.4").deposit(ann)
    expect reply.status() == 201 and outcome(reply) == "accepted"
    expect reply.json_at("original.amount") == "125.40"
    expect reply.text_at("original.capture.account_line") == good("1").account_line
    expect reply.text_at("original.business_day") == "2027-03-01"

    kill()
    start([])
    expect ann.get("/deposits/{reply.text_at("id")}").body == reply.body
  })
}

test "a bad check is rejected, with advice for each reason" {
  with_server(() => {
    ann = new_member("ann")
    expect outcome(Check { keyed: "10.00", read: "10.01" }.deposit(ann))
      == "rejected amount_mismatch"

    reply = Check { keyed: "2000", read: "20", is_endorsed: false }.deposit(ann)
    expect reply.status() == 201
    expect outcome(reply) == "rejected missing_endorsement amount_mismatch over_daily_limit"
    expect reply.text_at("original.reasons.0.message").contains("Sign the back")
  })
}

test "only an enrolled member's readable form makes an item" {
  with_server(() => {
    ann = new_member("ann")
    expect good("10").deposit(anonymous()).status() == 401
    expect good("10").deposit(teller()).text_at("error") == "not_enrolled"
    expect Check { keyed: "ten", read: "10" }.deposit(ann).text_at("field") == "amount"
    expect ann.post("/deposits", `{"amount":10}`).status() == 415
    expect stored_rows("items").is_empty()
  })
}

test "an item is shown to its member and to staff, and to nobody else" {
  with_server(() => {
    path = "/deposits/{good("10").deposit(new_member("ann")).text_at("id")}"
    expect teller().get(path).status() == 200
    expect new_member("bo").get(path).status() == 404
  })
}

test "the daily limit counts one member's accepted items on one business day" {
  with_server(() => {
    (ann, bo) = (new_member("ann", "100"), new_member("bo", "100"))
    expect outcome(good("60").deposit(ann)) == "accepted"
    expect outcome(good("40.01").deposit(ann)) == "rejected over_daily_limit"
    expect outcome(good("40").deposit(ann)) == "accepted"
    expect outcome(good("100").deposit(bo)) == "accepted"

    kill()
    start([])
    expect outcome(good("0.01").deposit(ann)) == "rejected over_daily_limit"
    move_clock(24h)
    expect outcome(good("100").deposit(ann)) == "accepted"
  })
}

test "Friday evening, the weekend, a holiday and the day after it share one limit" {
  with_settings(["TIME_ZONE=America/Chicago", "CUTOFF=17:00", "HOLIDAYS=2027-03-08"], () => {
    ann = new_member("ann", "100")
    move_clock(24h * 4 + 13h)  // to 16:00 on Friday, in Chicago
    expect good("100").deposit(ann).text_at("original.business_day") == "2027-03-05"

    move_clock(1h)
    expect good("100").deposit(ann).text_at("original.business_day") == "2027-03-09"
    for hours in [24, 24, 24, 23] {
      move_clock(1h * hours)
      expect outcome(good("1").deposit(ann)) == "rejected over_daily_limit"
    }

    move_clock(1h)
    expect outcome(good("100").deposit(ann)) == "accepted"
  })
}

test "uploads that arrive together don't pass the limit between them" {
  with_server(() => {
    ann = new_member("ann", "100")
    replies = simulate(only: [], () => tasks.map_index(3, _ => good("40").deposit(ann)))
    expect replies.map(outcome).sorted() == ["accepted", "accepted", "rejected over_daily_limit"]
  })
}

test "a member lists their own items, newest first, a page at a time" {
  with_server(() => {
    ann = new_member("ann")
    ids = ["1", "2", "3"].map(amount => good(amount).deposit(ann).text_at("id"))
    _ = good("4").deposit(new_member("bo"))

    first = ann.get("/deposits?limit=2")
    expect first.text_at("items.0.id") == ids[2] and first.text_at("items.1.id") == ids[1]
    last = ann.get("/deposits?limit=2&from={first.text_at("next")}")
    expect last.int_at("items.size") == 1 and last.text_at("items.0.id") == ids[0]
    expect last.json_at("next") == "null"
  })
}

test "the images of both uploads are kept with the item, for its member and for staff" {
  with_server(() => {
    (ann, bo) = (new_member("ann"), new_member("bo"))
    (first, second) = (unendorsed("10"), good("10").with_photos("retaken"))
    id = first.deposit(ann).text_at("id")
    expect ann.get("/deposits/{id}/images/corrected_front").status() == 404
    _ = second.correct(ann, id)

    power_loss()
    start([])
    for client in [ann, teller()] {
      for (prefix, check) in [("", first), ("corrected_", second)] {
        front = client.get("/deposits/{id}/images/{prefix}front")
        expect front.bytes() == check.front() and front.header("content-type") == "image/jpeg"
        back = client.get("/deposits/{id}/images/{prefix}back")
        expect back.bytes() == check.back() and back.header("content-type") == "image/png"
        expect back.header("cache-control").contains("no-store")
      }
    }

    expect bo.get("/deposits/{id}/images/front").status() == 404
    expect ann.get("/deposits/{id}/images/edge").status() == 404
  })
}
