// The library's fake relay can only delay its last reply, so these tests play the relay themselves.
import server/scenarios { checkpoint, listen_at, start, wait, write_bytes }
import ./helpers { good, invite, new_member, send_back, teller, unendorsed, use_code, with_server }

with scenarios

const relay_port = 2525

// `delay` is how long it takes over each reply.
data FakeRelay { delay: Duration }

// Restarts the server with this relay.
fn FakeRelay.take_over(self) { start(["SMTP=127.0.0.1:{relay_port}"]) }

// Returns what the server says next.
fn FakeRelay.say(self, connection: Str, reply: Str) -> Text {
  wait(@delay)
  write_bytes(connection, "{reply}\r\n", 200ms).body
}

fn FakeRelay.reply_to(self, command: Str) -> Text {
  match command.words().first() {
    some("EHLO") => "250-relay\r\n250 STARTTLS"
    some("STARTTLS") => "220 go ahead"
    some("MAIL" | "RCPT") => "250 ok"
    some("DATA") => "354 go ahead"
    else => panic("the server gave up, or said something odd: {command}")
  }
}

// Runs `cause`, and returns the mail that the server then sends at its first try.
fn FakeRelay.mail_after(self, cause: fn()) -> Text {
  listen_at("relay", relay_port)
  since = checkpoint()
  cause()

  var unread = "", reply = "220 relay"
  while not reply.starts_with("354") {
    unread += @say("relay", reply)
    (command, rest) = unread.cut_text("\r\n")
    reply = @reply_to(command)
    unread = rest else ""
  }

  letter = @say("relay", reply)
  expect letter.ends_with("\r\n.\r\n")
  expect @say("relay", "250 taken") == "QUIT\r\n"
  _ = @say("relay", "221 bye")
  expect not since.was_logged("failed")
  letter
}

test "a decision's mail gets through a relay that takes 10 seconds over each reply" {
  with_server(() => {
    (ann, relay) = (new_member("ann"), FakeRelay { delay: 10s })
    relay.take_over()
    expect relay.mail_after(() => { _ = good("10").deposit(ann) }).contains("was accepted")
  })
}
