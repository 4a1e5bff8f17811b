import server/scenarios {
  Checkpoint, anonymous, as_user, checkpoint, kill, program_is_running, start,
}
import ./helpers { new_member, teller, with_server }

with scenarios

fn start_with(address: Str, password: Str, former_staff: Str) {
  start(["STAFF_EMAIL={address}", "STAFF_PASSWORD={password}", "FORMER_STAFF={former_staff}"])
}

// Whether the server exited without listening, and named this setting and not the other.
fn was_stopped_by(since: Checkpoint, setting: Str) -> Bool {
  not program_is_running()
    and since.exit_codes() == [2]
    and not since.was_logged("listening")
    and ["STAFF_EMAIL", "STAFF_PASSWORD"].filter(name => since.was_logged(name)) == [setting]
}

test "a new teller who can't be added stops the start, which still shuts out the old one" {
  (address, password, setting) = each(
    ("new@example.com", "new password", "STAFF_PASSWORD"),
    ("new@example.com", "abc", "STAFF_PASSWORD"),
    ("ann@example.com", "bea password", "STAFF_EMAIL"),
  )

  with_server(() => {
    (ann, leaver) = (new_member("ann"), teller())
    kill()
    since = checkpoint()
    start_with(address, password, "teller@example.com")
    expect was_stopped_by(since, setting)

    start_with("new@example.com", "a successor's password", "")
    login = `{"name":"new@example.com","password":"a successor's password"}`
    successor = as_user("new").with_login(anonymous().post("/login", login))
    expect successor.get("/staff/queue").status() == 200
    expect leaver.get("/staff/queue").status() == 401 and ann.get("/staff/queue").status() == 403
  })
}
