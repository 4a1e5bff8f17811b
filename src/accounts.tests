import tasks
import server/scenarios { TestClient, anonymous, checkpoint, wait }
import ./helpers {
  good, invite, mailed_code, member_id, new_member, outcome, set_limit, teller, try_login, use_code,
  with_server,
}

with scenarios

test "only staff enroll a member, and each address only once" {
  with_server(() => {
    ann = new_member("ann")
    expect ann.get("/me").json_at("daily_limit") == "1000.00"
    expect invite(anonymous(), "bo", "100").status() == 401
    expect invite(ann, "bo", "100").status() == 403
    expect invite(teller(), "ann", "100").status() == 409
  })
}

test "enrolling again replaces the limit and the code, until a password has been chosen" {
  with_server(() => {
    staff = teller()
    var ids = List<Text>(), codes = List<Text>()
    for limit in ["100", "250"] {
      since = checkpoint()
      enrolled = invite(staff, "bo", limit)
      expect enrolled.status() == 201
      ids.push(enrolled.text_at("id"))
      codes.push(mailed_code(since, "bo"))
      expect since.outgoing_calls("MAIL").map(letter => letter.header("subject"))
        == ["Choose your password for mobile deposit"]
    }

    expect ids[0] == ids[1]
    stale = use_code(codes[0], "bo password")
    expect stale.status() == 403 and stale.text_at("error") == "bad_code"
    expect use_code(codes[1], "bo password").status() == 204
    expect invite(staff, "bo", "500").status() == 409
    expect helpers.log_in("bo").get("/me").json_at("daily_limit") == "250.00"
  })
}

test "enrolling takes an address and a limit in whole cents" {
  with_server(() => {
    staff = teller()
    for limit in ["-1", "0.001", "100000000", "null"] {
      expect invite(staff, "bo", limit).status() == 400
    }

    expect invite(staff, "b o", "100").status() == 400
    expect invite(staff, "bo", "99.5").json_at("daily_limit") == "99.50"
  })
}

test "a member who forgets their password chooses another with a mailed code" {
  with_server(() => {
    ann = new_member("ann")
    wait(11m)
    since = checkpoint()
    expect anonymous().post("/forgot", `{"name":"ann@example.com"}`).status() == 202
    code = mailed_code(since, "ann")
    expect use_code(code, "another password").status() == 204
    expect use_code(code, "a third password").status() == 403
    expect ann.post("/logout", "").status() == 401
    expect try_login("ann", "another password").status() == 200
  })
}

test "staff find a member by their address, and see what the member sees of their limit" {
  with_server(() => {
    (ann, staff) = (new_member("ann", "100"), teller())
    _ = good("30").deposit(ann)
    _ = good("80").deposit(ann)
    me = ann.get("/me")
    expect me.json_at("accepted_today") == "30.00" and me.text_at("business_day") == "2027-03-01"
    expect staff.get("/staff/members?email=Ann@example.com").body == me.body
    expect staff.get("/staff/members?email={each("bo", "teller")}@example.com").status() == 404
  })
}

test "a new limit applies at once, and takes nothing back" {
  with_server(() => {
    (ann, staff) = (new_member("ann", "100"), teller())
    id = member_id(ann)
    item_id = good("150").deposit(ann).text_at("id")
    expect set_limit(ann, id, "200").status() == 403
    expect set_limit(staff, "nobody", "200").status() == 404
    expect set_limit(staff, id, "200").json_at("daily_limit") == "200.00"
    expect outcome(good("150").correct(ann, item_id)) == "accepted"

    expect set_limit(staff, id, "50").json_at("accepted_today") == "150.00"
    expect outcome(good("0.01").deposit(ann)) == "rejected over_daily_limit"
    expect outcome(ann.get("/deposits/{item_id}")) == "accepted"
  })
}

test "a deposit that races with a lower limit is judged by the one or the other" {
  with_server(() => {
    (ann, staff) = (new_member("ann", "100"), teller())
    id = member_id(ann)
    (item, lowered) = simulate(only: [], () => {
      tasks.all(() => good("60").deposit(ann), () => set_limit(staff, id, "0"))
    })

    expect (outcome(item), lowered.json_at("accepted_today")) is ("accepted", "60.00")
      | ("rejected over_daily_limit", "0.00")
  })
}

test "staff can't give themselves a limit, and so can't deposit" {
  with_server(() => {
    (login, staff) = (try_login("teller"), teller())
    expect set_limit(staff, login.text_at("id"), "100").status() == 404
    expect invite(staff, "teller", "100").status() == 409
    expect good("10").deposit(staff).text_at("error") == "not_enrolled"
  })
}
