import server/scenarios { kill, move_clock, start }
import ./helpers {
  day_figures, distinct, good, new_member, post_anyway, post_item, send_back, teller, unendorsed,
  with_server,
}

with scenarios

test "a day has each item that was accepted for it, in the group where it stands now" {
  with_server(() => {
    (ann, bo, staff) = (new_member("ann"), new_member("bo"), teller())
    ids = ["100", "200", "300"].map(amount => distinct(amount).deposit(ann).text_at("id"))
    mended = unendorsed("50").deposit(ann).text_at("id")
    _ = unendorsed("25").deposit(ann)
    _ = distinct("400").deposit(bo)

    move_clock(24h)
    _ = good("50").correct(ann, mended)
    for id in ids[..2] { _ = post_item(staff, id) }
    for id in ids[1..] { _ = send_back(staff, id, "unpaid") }

    kill()
    start([])
    expect staff.get("/staff/days/2027-03-01").body
      == `{"accepted":{"count":4,"amount":1000.00},"waiting":{"count":1,"amount":400.00},`
        + `"posted":{"count":1,"amount":100.00},"returned_before_posting":{"count":1,"amount":300.00},`
        + `"returned_after_posting":{"count":1,"amount":200.00}}`
    expect day_figures(staff, "2027-03-02") == "1 50.00, 1 50.00, 0 0.00, 0 0.00, 0 0.00"
    expect ann.get("/me").json_at("accepted_today") == "50.00"
  })
}

test "a check that was posted twice counts twice" {
  with_server(() => {
    staff = teller()
    for name in ["ann", "bo"] {
      id = good("300").deposit(new_member(name)).text_at("id")
      _ = post_anyway(staff, id)
    }

    expect day_figures(staff, "2027-03-01") == "2 600.00, 0 0.00, 2 600.00, 0 0.00, 0 0.00"
  })
}

test "a day's amounts are exact beyond the largest that one check can have" {
  with_server(() => {
    largest = "99999999.99"
    (ann, staff) = (new_member("ann", largest), teller())
    for _ in 0..2 {
      _ = send_back(staff, good(largest).deposit(ann).text_at("id"), "duplicate")
    }

    _ = good(largest).deposit(ann)
    expect day_figures(staff, "2027-03-01")
      == "3 299999999.97, 1 99999999.99, 0 0.00, 2 199999999.98, 0 0.00"
  })
}

test "a day with no items has zeros, and only staff may ask, for a real date" {
  with_server(() => {
    (ann, staff) = (new_member("ann"), teller())
    _ = good("10").deposit(ann)
    for date in ["2020-01-01", "2027-02-28", "0001-01-01", "9999-12-31"] {
      expect day_figures(staff, date) == "0 0.00, 0 0.00, 0 0.00, 0 0.00, 0 0.00"
    }

    for date in ["2027-02-30", "2027-3-1", "20270301", "2027-03-01T00:00:00Z", "today"] {
      expect staff.get("/staff/days/{date}").status() == 400
      expect ann.get("/staff/days/{date}").status() == 403
    }

    expect ann.get("/staff/days/2027-03-01").status() == 403
  })
}
