// Steps that the scenes share. A scene runs the real server on a simulated network, disk and clock,
// and begins on Monday 2027-03-01 just after 09:00 UTC.
import json
import multipart
import server/scenarios {
  Checkpoint, Reply, TestClient, anonymous, as_user, becomes_true, checkpoint, last_as_reply,
  mail_relay_address, start,
}
import ./main

pub fn with_settings(settings: [Str], scene: fn()) {
  relay = "SMTP={mail_relay_address("smtp")}"
  var all: List<Str> = [
    relay,
    "MAIL_FROM=deposits@example.com",
    "STAFF_EMAIL=teller@example.com",
    "STAFF_PASSWORD=teller password",
  ]

  all.extend(settings)
  scenarios.run(main.main, settings: all, scene)
}

pub fn with_server(scene: fn()) { with_settings([], scene) }

// Restarts the server with these settings for staff.
pub fn start_with_staff(
  address: Str = "successor@example.com",
  password: Str = "successor password",
  former_staff: Str = "",
) {
  start(["STAFF_EMAIL={address}", "STAFF_PASSWORD={password}", "FORMER_STAFF={former_staff}"])
}

// Ann's address is ann@example.com, and her password is "ann password" unless another is given.
pub fn try_login(name: Str, password: Str? = none) -> Reply {
  usual = "{name} password"
  login = json.object().put("name", "{name}@example.com").put("password", password else usual)
  anonymous().post("/login", login.finish())
}

pub fn log_in(name: Str) -> TestClient { as_user(name).with_login(try_login(name)) }

pub fn teller() -> TestClient { log_in("teller") }

pub fn invite(staff: TestClient, name: Str, daily_limit: Str) -> Reply {
  staff.post("/staff/members", "\{\"email\":\"{name}@example.com\",\"daily_limit\":{daily_limit}}")
}

// Waits for a mail to this member, and returns the code that it ends with.
pub fn mailed_code(since: Checkpoint, name: Str) -> Text {
  expect becomes_true(20s, () => not since.outgoing_calls("MAIL {name}@example.com").is_empty())
  mail = last_as_reply(since.outgoing_calls("MAIL {name}@example.com"))
  mail.body.words().last() else panic("the mail is empty")
}

pub fn use_code(code: Str, password: Str) -> Reply {
  anonymous().post("/password", json.object().put("code", code).put("password", password).finish())
}

// Enrolls a member, and signs them in.
pub fn new_member(name: Str, daily_limit: Str = "1000") -> TestClient {
  since = checkpoint()
  expect invite(teller(), name, daily_limit).status() == 201
  expect use_code(mailed_code(since, name), "{name} password").status() == 204
  log_in(name)
}

pub fn member_id(member: TestClient) -> Text { member.get("/me").text_at("id") }

pub fn set_limit(staff: TestClient, id: Str, daily_limit: Str) -> Reply {
  staff.put("/staff/members/{id}/limit", "\{\"daily_limit\":{daily_limit}}")
}

// What the capture app would upload for one check. Each image is a header and then its photo.
pub data Check {
  keyed: Text,
  read: Text,
  is_endorsed: Bool = true,
  account_line: Text = "T123456780T 4455667U 1001",
  front_photo: Text = "pixels",
  back_photo: Text = "pixels",
}

pub fn good(amount: Str) -> Check { Check { keyed: amount, read: amount } }

// A good check whose account line is its own.
pub fn distinct(amount: Str) -> Check { good(amount).with_line("T9T 8U {amount}") }

pub fn unendorsed(amount: Str) -> Check { Check { ..good(amount), is_endorsed: false } }

pub fn Check.with_line(self, account_line: Str) -> Check { Check { ..self, account_line } }

pub fn Check.with_photos(self, photo: Str) -> Check {
  Check { ..self, front_photo: photo, back_photo: photo }
}

pub fn Check.front(self) -> List<u8> { concat([[0xff, 0xd8, 0xff], "front {@front_photo}"]) }
pub fn Check.back(self) -> List<u8> { concat([[0x89], "PNG\r\n", [0x1a], "\nback {@back_photo}"]) }

pub fn Check.send(self, client: TestClient, path: Str) -> Reply {
  line = json.quote(@account_line)
  record = "\{\"read_amount\":{@read},\"account_line\":{line},\"endorsement_found\":{@is_endorsed}}"
  form = multipart.encode([
    :field("amount", @keyed),
    :field("capture", record),
    :file("front", "front.jpg", "image/jpeg", @front()),
    :file("back", "back.png", "image/png", @back()),
  ]) catch _ {
    panic("these parts can be encoded")
  }

  client.with_header("content-type", form.content_type).call_with_bytes("POST", path, form.body)
}

pub fn Check.deposit(self, client: TestClient) -> Reply { @send(client, "/deposits") }

pub fn Check.correct(self, client: TestClient, id: Str) -> Reply {
  @send(client, "/deposits/{id}/correction")
}

// Returns an item's status, and then the reasons for it.
pub fn outcome(item: Reply) -> Text {
  latest = if item.json_at("correction") == "null" { "original" } else { "correction" }
  var words = item.text_at("status")
  for i in 0..item.int_at("{latest}.reasons.size") {
    words.add(" {item.text_at("{latest}.reasons.{i}.code")}")
  }

  words
}

pub fn with_key(client: TestClient, key: Str) -> TestClient {
  client.with_header("idempotency-key", key)
}

// Asks for an item to be recorded as posted.
pub fn post_item(staff: TestClient, id: Str, query: Str = "") -> Reply {
  staff.delete("/staff/queue/{id}{query}")
}

// The same, even if another item of its check is posted.
pub fn post_anyway(staff: TestClient, id: Str) -> Reply {
  post_item(staff, id, "?allow_duplicate=true")
}

// Asks for an item to be returned to its member.
pub fn send_back(staff: TestClient, id: Str, reason: Str, note: Str? = none) -> Reply {
  var body = json.object().put("reason", reason)
  if note is some(text) { body = body.put("note", text) }
  staff.post("/staff/deposits/{id}/return", body.finish())
}

// Returns the count and the amount of each of a day's groups, in the order below.
pub fn day_figures(staff: TestClient, date: Str) -> Text {
  day = staff.get("/staff/days/{date}")
  groups = ["accepted", "waiting", "posted", "returned_before_posting", "returned_after_posting"]
  groups.map(group => "{day.int_at("{group}.count")} {day.json_at("{group}.amount")}").join(", ")
}
