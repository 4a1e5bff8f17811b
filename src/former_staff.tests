import server/scenarios {
  anonymous, checkpoint, fill_in_path, kill, power_loss, program_is_running, served_routes, start,
  wait,
}
import ./helpers {
  good, invite, log_in, mailed_code, member_id, new_member, start_with_staff, teller, try_login,
  use_code, with_server,
}

with scenarios

fn is_shut_out(name: Str) -> Bool {
  reply = try_login(name)
  reply.status() == 403 and reply.text_at("error") == "shut_out"
}

fn forget_password(name: Str) {
  expect anonymous().post("/forgot", "name={name}@example.com", :form).status() == 202
}

test "a former teller is shut out, and nobody else is" {
  with_server(() => {
    (ann, leaver) = (new_member("ann"), teller())
    start_with_staff(
      former_staff: each("teller@example.com", " Teller@EXAMPLE.com ,teller@example.com,")
    )
    expect leaver.get("/staff/queue").status() == 401 and is_shut_out("teller")
    expect log_in("successor").get("/staff/queue").status() == 200
    expect ann.get("/me").status() == 200
  })
}

test "a former teller's token gets 401 from every route that needs one" {
  with_server(() => {
    (ann, leaver) = (new_member("ann"), teller())
    ids = [good("10").deposit(ann).text_at("id"), member_id(ann), "front"]
    start_with_staff(former_staff: "teller@example.com")

    public = ["/login", "/forgot", "/password", "/healthz"]
    expect served_routes().size > public.size
    for (method, pattern) in served_routes() {
      if public.has(pattern) { continue }
      for path in fill_in_path(pattern, ids) {
        expect leaver.call(method, path, "").status() == 401
      }
    }
  })
}

test "no later setting, code or invitation lets a former teller back in" {
  with_server(() => {
    leaver = teller()
    var since = checkpoint()
    forget_password("teller")
    code = mailed_code(since, "teller")

    start_with_staff(former_staff: "teller@example.com")
    power_loss()
    if each(false, true) { start([]) }  // with the same settings
    start_with_staff("teller@example.com", each("teller password", "another password"))

    since = checkpoint()
    expect use_code(code, "another password").text_at("error") == "bad_code"
    expect invite(log_in("successor"), "teller", "100").status() == 409
    wait(11m)
    forget_password("teller")
    wait(1m)
    expect since.outgoing_calls("MAIL").is_empty()

    expect is_shut_out("teller") and try_login("teller", "another password").status() == 401
    expect leaver.get("/staff/queue").status() == 401
  })
}

test "each address in the list is shut out, even if STAFF_EMAIL names it" {
  with_server(() => {
    start_with_staff("Émile@example.com", "émile password")
    leavers = [teller(), log_in("émile")]
    start(["FORMER_STAFF=teller@example.com, émile@example.com"])
    expect leavers.all(leaver => leaver.get("/staff/queue").status() == 401)
    expect is_shut_out("teller") and is_shut_out("émile")
  })
}

test "an address that never was staff stops the start, which names it and changes nothing" {
  slip = each("telller@example.com", "ann@example.com", "successor@example.com")
  with_server(() => {
    _ = new_member("ann")
    kill()
    since = checkpoint()
    start_with_staff(former_staff: each(slip, "teller@example.com,{slip}"))
    expect not program_is_running() and since.exit_codes() == [2]
    expect since.was_logged("FORMER_STAFF: \"{slip}\" never was a staff account")

    start_with_staff("teller@example.com", "teller password")
    expect log_in("ann").get("/me").status() == 200 and teller().get("/staff/queue").status() == 200
    expect try_login("successor").status() == 401
  })
}

// This runs many times, with a crash, a power loss, a full disk or a failed sync at each write.
test "whatever fails as it starts, the server never answers a former teller" {
  set_time_limit(5m)
  with_server(() => {
    leaver = teller()
    kill()
    reply = simulate(() => {
      start_with_staff(former_staff: "teller@example.com")
      leaver.get("/staff/queue")
    })

    expect reply.end is not :status(200)
    expect leaver.get("/staff/queue").status() == 401 and is_shut_out("teller")
  })
}
