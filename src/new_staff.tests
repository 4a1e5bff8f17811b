import server/scenarios { Checkpoint, checkpoint, kill, program_is_running }
import ./helpers { invite, log_in, new_member, start_with_staff, teller, with_server }

with scenarios

// Whether the server exited without listening, and named this setting and not the other.
fn was_stopped_by(since: Checkpoint, setting: Str) -> Bool {
  not program_is_running()
    and since.exit_codes() == [2]
    and not since.was_logged("listening")
    and ["STAFF_EMAIL", "STAFF_PASSWORD"].filter(name => since.was_logged(name)) == [setting]
}

test "a new teller who can't be added stops the start, which still shuts out the old one" {
  (address, password, setting) = each(
    ("successor@example.com", "new password", "STAFF_PASSWORD"),
    ("successor@example.com", "abc", "STAFF_PASSWORD"),
    ("ann@example.com", "bea password", "STAFF_EMAIL"),
  )

  with_server(() => {
    (ann, leaver) = (new_member("ann"), teller())
    kill()
    since = checkpoint()
    start_with_staff(address, password, "teller@example.com")
    expect was_stopped_by(since, setting)

    start_with_staff()
    expect log_in("successor").get("/staff/queue").status() == 200
    expect leaver.get("/staff/queue").status() == 401 and ann.get("/staff/queue").status() == 403
  })
}

// `is_staff` says that the address is or was staff, or that there's none.
table Address | text: Str              | is_staff: Bool {
  unset       | ""                     | true
  current     | "teller@example.com"   | true
  respelled   | " Teller@EXAMPLE.com " | true
  former      | "old@example.com"      | true
  unused      | "bea@example.com"      | false
  member      | "Ann@example.com"      | false
  invited     | "bo@example.com"       | false
  malformed   | "bea"                  | false
  padded      | " bea@example.com"     | false
}

test "the server starts just when STAFF_EMAIL is empty, or by then is or was staff" {
  address = each(Address.all)
  password = each("bea password", "new password", "abc", "", "        ", "bea\npassword")
  with_server(() => {
    _ = new_member("ann")
    expect invite(teller(), "bo", "100").status() == 201
    start_with_staff("old@example.com", "a leaver's password")
    kill()

    since = checkpoint()
    start_with_staff(address.text, password, "old@example.com")
    if address.is_staff {
      expect teller().get("/staff/queue").status() == 200
    } else if address != :unused {
      expect was_stopped_by(since, "STAFF_EMAIL")
    } else if password != "bea password" {
      expect was_stopped_by(since, "STAFF_PASSWORD")
    } else {
      expect log_in("bea").get("/staff/queue").status() == 200
    }
  })
}

// This runs many times, with a crash, a power loss, a full disk or a failed sync at each write.
test "whatever fails as it starts, the server never runs without its new teller" {
  set_time_limit(5m)
  with_server(() => {
    kill()
    simulate(() => start_with_staff("bea@example.com", "bea password"))
    expect log_in("bea").get("/staff/queue").status() == 200
  })
}
