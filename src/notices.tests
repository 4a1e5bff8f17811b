import server/scenarios {
  Checkpoint, PeerResponse, Reply, becomes_true, checkpoint, last_as_reply, move_clock, power_loss,
  set_peer, start, wait,
}
import ./helpers { Check, good, new_member, unendorsed, with_key, with_server, with_settings }

with scenarios

// Expects that one mail is sent, and to Ann.
fn only_mail(since: Checkpoint) -> Reply {
  wait(30s)
  expect since.outgoing_calls("MAIL").size == 1
  last_as_reply(since.outgoing_calls("MAIL ann@example.com"))
}

test "an acceptance is mailed to its member, without the account line" {
  with_server(() => {
    (ann, _) = (new_member("ann", "5000"), new_member("bo"))
    since = checkpoint()
    id = good("1250.4").deposit(ann).text_at("id")
    letter = only_mail(since)
    expect letter.header("subject") == "Your deposit of $1,250.40 was accepted"
    expect letter.contains("business day 2027-03-01") and letter.contains(id)
    expect since.places_reached(id).has(:mail("ann@example.com"))
    expect since.places_reached("4455667").is_empty()
  })
}

test "a rejection's mail has each reason and the local deadline, and a correction has its own" {
  with_settings(["TIME_ZONE=America/Chicago"], () => {
    ann = new_member("ann")
    var since = checkpoint()
    id = Check { keyed: "12", read: "21", is_endorsed: false }.deposit(ann).text_at("id")
    first = only_mail(since)
    expect first.header("subject") == "Your deposit of $12.00 was rejected"
    expect first.contains("Sign the back") and first.contains("isn't the amount we read")
    expect first.contains("correct it once, in the app, before Thu Mar 4, 2027 at 03:00 CST")

    since = checkpoint()
    _ = unendorsed("21").correct(ann, id)
    second = only_mail(since)
    expect second.header("subject") == "Your corrected deposit of $21.00 was rejected"
    expect second.contains("Sign the back") and not second.contains("isn't the amount we read")
    expect second.contains("can't be corrected again")
  })
}

test "an accepted correction's mail has its own amount, time and business day" {
  with_settings(["TIME_ZONE=America/Chicago"], () => {
    ann = new_member("ann")
    id = Check { keyed: "12", read: "21" }.deposit(ann).text_at("id")
    wait(26h)

    since = checkpoint()
    _ = good("21").correct(ann, id)
    letter = only_mail(since)
    expect letter.contains(
      "corrected deposit of $21.00 was accepted on Tue Mar 2, 2027 at 05:00 CST"
    )
    expect letter.contains("business day 2027-03-02") and letter.contains(id)
  })
}

test "a resend or a refusal isn't a decision, so it isn't mailed" {
  with_server(() => {
    ann = new_member("ann")
    since = checkpoint()
    id = good("10").deposit(with_key(ann, "k")).text_at("id")
    expect good("10").deposit(with_key(ann, "k")).status() == 201
    expect good("10").correct(ann, id).status() == 409
    expect good("0").deposit(ann).status() == 400
    _ = only_mail(since)
  })
}

fn was_mailed(since: Checkpoint, subject: Str) -> Bool {
  since.outgoing_calls("MAIL ann@example.com").any(call => call.header("subject") == subject)
}

test "both decisions are mailed after an outage of the relay and a power loss" {
  with_server(() => {
    ann = new_member("ann")
    set_peer("smtp", :down)
    _ = good("10").correct(ann, unendorsed("10").deposit(ann).text_at("id"))
    wait(3h)
    power_loss()
    start([])

    since = checkpoint()
    set_peer("smtp", :ok)
    expect becomes_true(15m, () => since.outgoing_calls("MAIL").size == 2)
    expect was_mailed(since, "Your deposit of $10.00 was rejected")
    expect was_mailed(since, "Your corrected deposit of $10.00 was accepted")
  })
}

test "a mail that's held up for almost three days still tells of its own decision" {
  set_time_limit(5m)
  with_server(() => {
    ann = new_member("ann")
    set_peer("smtp", :down)
    id = Check { keyed: "12", read: "21" }.deposit(ann).text_at("id")
    wait(71h)
    _ = good("21").correct(ann, id)

    since = checkpoint()
    set_peer("smtp", :ok)
    expect becomes_true(15m, () => since.outgoing_calls("MAIL").size == 2)
    expect since.outgoing_calls("MAIL").any(letter => {
      letter.contains("deposit of $12.00 was rejected on Mon Mar 1, 2027 at 09:00 UTC")
        and letter.contains("isn't the amount we read")
    })
  })
}

// 552 is how a relay says that a mailbox is full, and some say 550 when they're over a sending
// limit.
test "a mail that the relay refuses at first is sent once it's willing" {
  set_time_limit(5m)
  with_server(() => {
    ann = new_member("ann")
    set_peer("smtp", :status(each(550, 552)))
    _ = unendorsed("10").deposit(ann)
    wait(1m)

    since = checkpoint()
    set_peer("smtp", :ok)
    expect becomes_true(15m, () => was_mailed(since, "Your deposit of $10.00 was rejected"))
  })
}

test "a mail outlasts an outage from Friday to Tuesday" {
  set_time_limit(5m)
  with_server(() => {
    ann = new_member("ann")
    set_peer("smtp", :down)
    _ = unendorsed("10").deposit(ann)
    wait(96h)

    since = checkpoint()
    set_peer("smtp", :ok)
    expect becomes_true(15m, () => was_mailed(since, "Your deposit of $10.00 was rejected"))
  })
}

test "whatever the relay does for up to 30 days, each decision is mailed once it works again" {
  set_time_limit(5m)
  refusals = [421, 450, 452, 535, 550, 551, 552, 553, 554].map(code => PeerResponse.status(code))
  trouble = each(refusals + [:down, :drop, :stall])
  days = each(0, 29)
  with_server(() => {
    ann = new_member("ann")
    set_peer("smtp", trouble)
    _ = good("10").correct(ann, unendorsed("10").deposit(ann).text_at("id"))
    wait(1m)
    move_clock(24h * days)
    wait(20m)
    power_loss()
    start([])

    since = checkpoint()
    set_peer("smtp", :ok)
    expect becomes_true(15m, () => since.outgoing_calls("MAIL").size == 2)
    expect was_mailed(since, "Your deposit of $10.00 was rejected")
    expect was_mailed(since, "Your corrected deposit of $10.00 was accepted")
  })
}

test "a refused mail waits ten minutes for its next try, and holds up nobody else's" {
  with_server(() => {
    (ann, bo) = (new_member("ann"), new_member("bo"))
    set_peer("smtp", :status(550))
    _ = unendorsed("10").deposit(ann)
    wait(1m)

    since = checkpoint()
    set_peer("smtp", :ok)
    _ = good("10").deposit(bo)
    expect becomes_true(20s, () => since.outgoing_calls("MAIL bo@example.com").size == 1)
    wait(8m)
    expect since.outgoing_calls("MAIL ann@example.com").is_empty()
    expect becomes_true(15m, () => was_mailed(since, "Your deposit of $10.00 was rejected"))
  })
}

test "a mail that's still refused after 30 days is given up, and that's logged" {
  with_server(() => {
    ann = new_member("ann")
    set_peer("smtp", :status(550))
    _ = good("10").deposit(ann)
    wait(1m)

    since = checkpoint()
    move_clock(24h * 30)
    expect becomes_true(1m, () => since.was_logged("jobs: gave up on"))
  })
}

test "whatever fails, a decision is mailed, and any second copy has the same id" {
  set_time_limit(5m)
  with_server(() => {
    ann = with_key(new_member("ann"), "k")
    since = checkpoint()
    simulate(() => {
      _ = good("10").deposit(ann)
      wait(1s)
    })

    expect good("10").deposit(ann).status() == 201
    expect becomes_true(30m, () => was_mailed(since, "Your deposit of $10.00 was accepted"))
    wait(1m)
    ids = since.outgoing_calls("MAIL").map(call => call.header("message-id"))
    expect ids.all(id => id == ids[0])
  })
}
