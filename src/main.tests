// These tests find each route by themselves, including any that's added later.
import server/access_test { Customer }
import server/request_search
import server/scenarios
import ./helpers {
  good, log_in, new_member, post_anyway, send_back, teller, unendorsed, with_key, with_server,
}

with scenarios

fn set_up_customer(name: Str) -> Customer {
  (member, spare) = (new_member(name), log_in(name))
  _ = good("10").deposit(with_key(member, "first"))
  id = unendorsed("20").deposit(member).text_at("id")
  _ = good("20").correct(with_key(member, "second"), id)
  for image in ["front", "back", "corrected_front", "corrected_back"] {
    _ = member.get("/deposits/{id}/images/{image}")
  }

  _ = unendorsed("30").deposit(member)

  // One of these is posted before it's returned, and the other isn't.
  staff = teller()
  (posted, waiting) =
    (good("40").deposit(member).text_at("id"), good("50").deposit(member).text_at("id"))
  _ = post_anyway(staff, posted)
  _ = send_back(staff, posted, "other", "a note for {name}")
  _ = send_back(staff, waiting, "not_endorsed")
  _ = staff.get("/staff/days/2027-03-01")
  Customer {
    people: [member],
    staff: [staff],
    staff_only: ["/staff/*"],
    leavers: [(spare, spare.new_request("POST", "/logout", ""))],
  }
}

test "each route keeps members apart" {
  set_time_limit(5m)
  access_test.run(with_server, set_up_customer)
}

test "no sequence of requests breaks a rule" (seed: request_search.Seed) {
  set_time_limit(5m)
  request_search.run(with_server, seed, set_up_customer)
}
