import server/scenarios {
  Checkpoint, anonymous, as_user, checkpoint, kill, program_is_running, start,
}
import ./helpers { invite, log_in, new_member, teller, with_server }

with scenarios

fn start_with(address: Str, password: Str, former_staff: Str) {
  start(["STAFF_EMAIL={address}", "STAFF_PASSWORD={password}", "FORMER_STAFF={former_staff}"])
}

// Whether the server exited without listening, and named this setting and not the other.
fn was_stopped_by(since: Checkpoint, setting: Str) -> Bool {
  not program_is_running()
    and since.exit_codes() == [2]
    and not since.was_logged("listening")
    and ["STAFF_EMAIL", "STAFF_PASSWORD"].filter(name => since.was_logged(name)) == [setting]
}

test "a new teller who can't be added stops the start, which still shuts out the old one" {
  (address, password, setting) = each(
    ("new@example.com", "new password", "STAFF_PASSWORD"),
    ("new@example.com", "abc", "STAFF_PASSWORD"),
    ("ann@example.com", "bea password", "STAFF_EMAIL"),
  )

  with_server(() => {
    (ann, leaver) = (new_member("ann"), teller())
    kill()
    since = checkpoint()
    start_with(address, password, "teller@example.com")
    expect was_stopped_by(since, setting)

    start_with("new@example.com", "a successor's password", "")
    login = `{"name":"new@example.com","password":"a successor's password"}`
    successor = as_user("new").with_login(anonymous().post("/login", login))
    expect successor.get("/staff/queue").status() == 200
    expect leaver.get("/staff/queue").status() == 401 and ann.get("/staff/queue").status() == 403
  })
}

// `is_staff` says that the address is or was staff, or that there's none.
table Address | text: Str              | is_staff: Bool {
  unset       | ""                     | true
  current     | "teller@example.com"   | true
  respelled   | " Teller@EXAMPLE.com " | true
  former      | "old@example.com"      | true
  unused      | "bea@example.com"      | false
  member      | "Ann@example.com"      | false
  invited     | "bo@example.com"       | false
  malformed   | "bea"                  | false
  padded      | " bea@example.com"     | false
}

test "the server starts just when STAFF_EMAIL is empty, or by then is or was staff" {
  address = each(Address.all)
  password = each("bea password", "new password", "abc", "", "        ", "bea\npassword")
  with_server(() => {
    _ = new_member("ann")
    expect invite(teller(), "bo", "100").status() == 201
    start_with("old@example.com", "a leaver's password", "")
    kill()

    since = checkpoint()
    start_with(address.text, password, "old@example.com")
    if address.is_staff {
      expect teller().get("/staff/queue").status() == 200
    } else if address != :unused {
      expect was_stopped_by(since, "STAFF_EMAIL")
    } else if password != "bea password" {
      expect was_stopped_by(since, "STAFF_PASSWORD")
    } else {
      expect log_in("bea").get("/staff/queue").status() == 200
    }
  })
}

// This runs many times, with a crash, a power loss, a full disk or a failed sync at each write.
test "whatever fails as it starts, the server never runs without its new teller" {
  set_time_limit(5m)
  with_server(() => {
    kill()
    simulate(() => start_with("bea@example.com", "bea password", ""))
    expect log_in("bea").get("/staff/queue").status() == 200
  })
}
