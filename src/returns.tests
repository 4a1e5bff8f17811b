import tasks
import server/scenarios { kill, move_clock, start }
import ./helpers {
  distinct, good, log_in, member_id, new_member, outcome, post_anyway, post_item, send_back,
  set_limit, start_with_staff, teller, unendorsed, with_key, with_server, with_settings,
}

with scenarios

test "a return before posting is final, and frees the limit for the check to be sent again" {
  with_server(() => {
    (ann, staff) = (new_member("ann"), teller())
    sent = good("700").deposit(with_key(ann, "a"))
    a = sent.text_at("id")
    expect sent.json_at("returned") == "null"

    move_clock(1h)
    reply = send_back(staff, a, "unreadable_image", "The front is blurred.")
    expect reply.status() == 200 and outcome(reply) == "returned"
    expect reply.json_at("posted") == "null"
      and reply.text_at("returned.by") == "teller@example.com"
    at = reply.text_at("returned.at")
    expect at.starts_with("2027-03-01T10:00:")

    kill()
    start([])
    expect staff.get("/deposits/{a}").body == reply.body
    shown = ann.get("/deposits/{a}")
    expect shown.json_at("returned")
      == "\{\"at\":\"{at}\",\"by\":null,"
        + `"reason":"unreadable_image","note":"The front is blurred."}`
    expect shown.json_at("original") == sent.json_at("original")
    expect ann.get("/deposits").json_at("items.0") == shown.body
    expect ann.get("/deposits/{a}/images/front").bytes() == good("700").front()
    expect staff.get("/staff/queue").int_at("items.size") == 0
    expect ann.get("/me").json_at("accepted_today") == "0.00"

    expect good("700").deposit(with_key(ann, "a")).body == shown.body
    for (refusal, status, code) in [
      (good("700").correct(ann, a), 409, "not_rejected"),
      (post_item(staff, a), 404, "not_found"),
      (post_anyway(staff, a), 404, "not_found"),
      (send_back(staff, a, "unpaid"), 409, "already_returned"),
    ] {
      expect refusal.status() == status and refusal.text_at("error") == code
    }

    again = good("700").deposit(with_key(ann, "b"))
    expect outcome(again) == "accepted"
    expect staff.get("/staff/queue").text_at("items.0.possible_duplicate_of") == a
    expect post_item(staff, again.text_at("id")).status() == 204
  })
}

test "a return after posting frees the check to be posted, but none of the limit" {
  with_server(() => {
    (ann, bo, staff) = (new_member("ann"), new_member("bo"), teller())
    id = good("600").deposit(ann).text_at("id")
    expect post_item(staff, id).status() == 204
    found = staff.get("/staff/members/{member_id(ann)}/deposits")
    posted = found.json_at("items.0.posted")
    expect found.text_at("items.0.id") == id and posted != "null"

    reply = send_back(staff, id, "unpaid")
    expect outcome(reply) == "returned" and reply.json_at("posted") == posted
    expect reply.text_at("returned.reason") == "unpaid" and reply.json_at("returned.note") == "null"
    expect ann.get("/me").json_at("accepted_today") == "600.00"
    expect outcome(distinct("500").deposit(ann)) == "rejected over_daily_limit"
    expect post_item(staff, good("600").deposit(bo).text_at("id")).status() == 204
  })
}

test "staff list a member's items as the member does, but with their tellers" {
  with_server(() => {
    (ann, bo, staff) = (new_member("ann"), new_member("bo"), teller())
    path = "/staff/members/{member_id(ann)}/deposits"
    expect staff.get(path).body == `{"items":[],"next":null}`

    oldest = good("10").deposit(ann).text_at("id")
    _ = unendorsed("20").deposit(ann)
    _ = good("30").deposit(bo)
    _ = good("40").deposit(ann)
    for query in ["", "?limit=2"] {
      expect staff.get("{path}{query}").body == ann.get("/deposits{query}").body
    }

    _ = post_item(staff, oldest)
    returned = send_back(staff, oldest, "unpaid")
    last_page = staff.get("{path}?from={staff.get("{path}?limit=2").text_at("next")}")
    expect last_page.json_at("items") == "[{returned.body}]"
    expect last_page.text_at("items.0.posted.by") == "teller@example.com"

    expect ann.get(path).status() == 403
    expect staff.get("/staff/members/unknown/deposits").status() == 404
  })
}

test "an item still names its teller once they've been shut out" {
  with_server(() => {
    id = good("10").deposit(new_member("ann")).text_at("id")
    _ = post_item(teller(), id)
    start_with_staff(former_staff: "teller@example.com")

    reply = send_back(log_in("successor"), id, "unpaid")
    expect reply.text_at("posted.by") == "teller@example.com"
    expect reply.text_at("returned.by") == "successor@example.com"
  })
}

test "a check that was posted twice stands posted until both are returned" {
  with_server(() => {
    (ann, staff) = (new_member("ann"), teller())
    ids = List.filled_by(3, _ => good("10").deposit(ann).text_at("id"))
    for id in ids[..2] { _ = post_anyway(staff, id) }

    _ = send_back(staff, ids[0], "duplicate")
    expect post_item(staff, ids[2]).text_at("message").contains(ids[1])
    _ = send_back(staff, ids[1], "duplicate")
    expect post_item(staff, ids[2]).status() == 204
  })
}

test "an item is returned under a lowered limit, and still counts toward the cap" {
  with_settings(["DAILY_ITEMS=3"], () => {
    (ann, staff) = (new_member("ann"), teller())
    larger = distinct("600").deposit(ann).text_at("id")
    smaller = distinct("300").deposit(ann).text_at("id")
    _ = set_limit(staff, member_id(ann), "100")

    expect send_back(staff, smaller, "duplicate").status() == 200
    expect ann.get("/me").json_at("accepted_today") == "600.00"
    expect send_back(staff, larger, "duplicate").status() == 200
    expect outcome(distinct("100").deposit(ann)) == "accepted"

    refusal = distinct("1").deposit(ann)
    expect refusal.status() == 429 and refusal.text_at("error") == "too_many_items"
  })
}

test "a corrected item frees its corrected amount on the day of its correction, however old" {
  with_server(() => {
    ann = new_member("ann")
    _ = distinct("100").deposit(ann)
    id = unendorsed("50").deposit(ann).text_at("id")
    move_clock(24h)
    _ = distinct("200").deposit(ann)
    _ = good("60").correct(with_key(ann, "k"), id)

    move_clock(24h * 364)
    _ = distinct("300").deposit(log_in("ann"))
    expect outcome(send_back(teller(), id, "not_endorsed")) == "returned"
    expect good("60").correct(log_in("ann"), id).text_at("error") == "already_corrected"
    expect outcome(good("60").correct(with_key(log_in("ann"), "k"), id)) == "returned"

    for (days_back, total) in [(0, "300.00"), (364, "200.00"), (1, "100.00")] {
      move_clock(0s - 24h * days_back)
      expect log_in("ann").get("/me").json_at("accepted_today") == total
    }
  })
}

test "of eight returns of one item that arrive together, one frees its amount" {
  set_time_limit(5m)
  with_server(() => {
    (ann, staff) = (new_member("ann"), teller())
    ids = List.filled_by(8, _ => good("10").deposit(ann).text_at("id"))
    _ = post_item(staff, ids[0])
    replies =
      simulate(only: [], () => tasks.map_index(8, _ => send_back(staff, ids[1], "duplicate")))

    expect replies.count(it => it.status() == 200) == 1
    expect replies.count(it => it.status() == 409 and it.text_at("error") == "already_returned")
      == 7
    expect ann.get("/me").json_at("accepted_today") == "70.00"
  })
}

test "if a posting and a return arrive together, the limit is freed just when it wasn't posted" {
  set_time_limit(5m)
  with_server(() => {
    (ann, staff) = (new_member("ann"), teller())
    id = good("10").deposit(ann).text_at("id")
    statuses = simulate(only: [], () => tasks.map_index(2, i => {
      if i == 0 { post_item(staff, id) } else { send_back(staff, id, "unpaid") }
    })).map(reply => reply.status())

    was_posted = ann.get("/deposits/{id}").json_at("posted") != "null"
    expect statuses == [if was_posted { 204 } else { 404 }, 200]
    expect ann.get("/me").json_at("accepted_today") == if was_posted { "10.00" } else { "0.00" }
  })
}

test "a return needs staff, an accepted item, a known reason and a note that fits" {
  with_server(() => {
    (ann, staff) = (new_member("ann"), teller())
    id = good("10").deposit(ann).text_at("id")
    rejected = unendorsed("20").deposit(ann).text_at("id")

    for body in [
      `{"reason":"late"}`,
      `{"reason":"other"}`,
      `{"reason":"other","note":null}`,
      `{"reason":"other","note":"  "}`,
      `{"reason":"other","note":"\u00a0\u3000\n"}`,
      `{"reason":"unpaid","note":"` + "x".repeat(501) + `"}`,
      `{"reason":"unpaid","note":5}`,
      `{"reason":"unpaid","by":"someone"}`,
      `{"reason":{"unpaid":[]}}`,
      `{"reason":0}`,
      `{}`,
      `["unpaid"]`,
      "reason=unpaid",
      "",
    ] {
      expect staff.post("/staff/deposits/{id}/return", body).status() == 400
    }

    expect send_back(ann, id, "unpaid").status() == 403
    expect staff.get("/staff/queue").text_at("items.0.id") == id
    expect send_back(staff, "unknown", "unpaid").status() == 404
    refusal = send_back(staff, rejected, "unpaid")
    expect refusal.status() == 409 and refusal.text_at("error") == "not_accepted"

    longest = "é".repeat(500)
    expect send_back(staff, id, "other", longest).text_at("returned.note") == longest
  })
}

test "a return's body is checked before its item, and one that's too large changes nothing" {
  with_server(() => {
    (ann, staff) = (new_member("ann"), teller())
    for (reason, status) in [("late", 400), ("other", 400), ("unpaid", 404)] {
      expect send_back(staff, "unknown", reason).status() == status
    }

    id = good("10").deposit(ann).text_at("id")
    expect send_back(staff, id, "unpaid", "x".repeat(70_000)).status() == 413
    expect staff.get("/staff/queue").text_at("items.0.id") == id
  })
}
