// The library's fake relay can only delay its last reply, so these tests play the relay themselves.
import net
import server/scenarios { anonymous, checkpoint, listen_at, start, wait, write_bytes }
import ./helpers {
  good, invite, log_in, new_member, send_back, teller, unendorsed, use_code, with_server,
}

with scenarios

// A relay with PIPELINING is sent several commands at once, and the server then waits for all their
// replies. A login takes one more reply by PLAIN, and three by LOGIN.
table Offer   | lines: Str {
  nothing     | ""
  pipelining  | "250-PIPELINING\r\n"
  plain_login | "250-AUTH PLAIN\r\n"
  everything  | "250-PIPELINING\r\n250-AUTH LOGIN\r\n250-SMTPUTF8\r\n"
}

// `delay` is how long it takes over each reply.
data FakeRelay { delay: Duration = 0s, offer: Offer = :nothing, port: net.Port = 587 }

// Restarts the server with this relay.
fn FakeRelay.take_over(self) {
  var settings: List<Text> = ["SMTP=127.0.0.1:{@port}"]
  if @offer.lines.contains("AUTH") { settings.push("SMTP_LOGIN=user:secret@127.0.0.1") }
  start(settings)
}

// Returns what the server says next.
fn FakeRelay.say(self, connection: Str, reply: Str) -> Text {
  wait(@delay)
  write_bytes(connection, "{reply}\r\n", 200ms).body
}

fn FakeRelay.reply_to(self, command: Str) -> Text {
  match command.words().list() {
    ["EHLO", _] => "250-relay\r\n{@offer.lines}250 STARTTLS"
    ["STARTTLS"] => "220 go ahead"
    ["AUTH", "LOGIN"] => "334 VXNlcm5hbWU6"               // "Username:", in base64
    ["dXNlcg=="] => "334 UGFzc3dvcmQ6"                    // "user", and "Password:"
    ["c2VjcmV0"] | ["AUTH", "PLAIN", _] => "235 welcome"  // "secret"
    ["MAIL" | "RCPT", ..] => "250 ok"
    ["DATA"] => "354 go ahead"
    else => panic("the server gave up, or said something odd: {command}")
  }
}

// Answers the server until it sends a command that begins with `last`, and returns that.
fn FakeRelay.answer_until(self, connection: Str, last: Str) -> Text {
  var unread = "", reply = "220 relay"
  loop {
    unread += @say(connection, reply)
    (command, rest) = unread.cut_text("\r\n")
    if command.starts_with(last) { return command }
    reply = @reply_to(command)
    unread = rest else ""
  }
}

// Answers DATA, and returns the mail.
fn FakeRelay.take_letter(self, connection: Str) -> Text {
  letter = @say(connection, "354 go ahead")
  expect letter.ends_with("\r\n.\r\n") and @say(connection, "250 taken") == "QUIT\r\n"
  _ = @say(connection, "221 bye")
  letter
}

// Runs `cause`, and returns the mail that the server then sends at its first try.
fn FakeRelay.mail_after(self, cause: fn()) -> Text {
  listen_at("relay", @port)
  cause()
  _ = @answer_until("relay", "DATA")
  @take_letter("relay")
}

test "every mail gets through at its first try, if the relay takes up to 15 seconds over each reply" {
  relay = FakeRelay { delay: each(0s, 15s), offer: each(Offer.all), port: each(587, 465) }
  with_server(() => {
    staff = teller()
    relay.take_over()
    since = checkpoint()
    invitation = relay.mail_after(() => { _ = invite(staff, "ann", "100") })
    code = invitation.words().list().last_where(word => word.size == 32) else panic("it has a code")
    expect use_code(code, "ann password").status() == 204

    ann = log_in("ann")
    expect relay.mail_after(() => { _ = unendorsed("10").deposit(ann) }).contains("was rejected")
    id = ann.get("/deposits").text_at("items.0.id")
    expect relay.mail_after(() => { _ = good("10").correct(ann, id) }).contains("was accepted")
    expect relay.mail_after(() => { _ = good("20").deposit(ann) }).contains("was accepted")
    expect relay.mail_after(() => { _ = send_back(staff, id, "unpaid") }).contains("was returned")

    wait(11m)
    reset = relay.mail_after(() => {
      _ = anonymous().post("/forgot", "name=ann@example.com", :form)
    })

    expect reset.contains("enter this code") and not since.was_logged("failed")
  })
}

test "a mail that stalls at every try holds up nobody else's" {
  relay = FakeRelay {}
  with_server(() => {
    (ann, bo) = (new_member("ann"), new_member("bo"))
    relay.take_over()
    listen_at("try 0", relay.port)
    _ = good("10").deposit(ann)

    // For six minutes, the server has to connect as soon as Bo deposits.
    var tries = 0
    for _ in 0..45 {
      _ = good("1").deposit(bo)
      while relay.answer_until("try {tries}", "RCPT").contains("ann@") {
        tries += 1
        listen_at("try {tries}", relay.port)
      }

      expect relay.say("try {tries}", "250 ok") == "DATA\r\n"
      expect relay.take_letter("try {tries}").contains("To: bo@example.com")
      listen_at("try {tries}", relay.port)
      wait(8s)
    }

    expect tries >= 3
  })
}
