import server/scenarios { anonymous, checkpoint, wait }
import ./helpers { use_code, new_member, invite, mailed_code, teller, with_server }

with scenarios

test "only staff enroll a member, and each address only once" {
  with_server(() => {
    ann = new_member("ann")
    expect ann.get("/me").json_at("daily_limit") == "1000.00"
    expect invite(anonymous(), "bo", "100").status() == 401
    expect invite(ann, "bo", "100").status() == 403
    expect invite(teller(), "ann", "100").status() == 409
  })
}

test "enrolling takes an address and a limit in whole cents" {
  with_server(() => {
    staff = teller()
    for limit in ["-1", "0.001", "100000000", "null"] {
      expect invite(staff, "bo", limit).status() == 400
    }

    expect invite(staff, "b o", "100").status() == 400
    expect invite(staff, "bo", "99.5").json_at("daily_limit") == "99.50"
  })
}

test "a member who forgets their password chooses another with a mailed code" {
  with_server(() => {
    ann = new_member("ann")
    wait(11m)
    since = checkpoint()
    expect anonymous().post("/forgot", `{"name":"ann@example.com"}`).status() == 202
    code = mailed_code(since, "ann")
    expect use_code(code, "another password").status() == 204
    expect use_code(code, "a third password").status() == 403
    expect ann.post("/logout", "").status() == 401

    login = `{"name":"ann@example.com","password":"another password"}`
    expect anonymous().post("/login", login).status() == 200
  })
}
