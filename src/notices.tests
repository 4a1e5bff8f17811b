import json
import server/scenarios {
  Checkpoint, PeerResponse, Reply, becomes_true, checkpoint, last_as_reply, move_clock, power_loss,
  set_peer, start, wait,
}
import ./helpers {
  Check, good, new_member, post_item, send_back, teller, unendorsed, with_key, with_server,
  with_settings,
}

with scenarios

// Expects that one mail is sent, and to Ann.
fn only_mail(since: Checkpoint) -> Reply {
  wait(30s)
  expect since.outgoing_calls("MAIL").size == 1
  last_as_reply(since.outgoing_calls("MAIL ann@example.com"))
}

test "an acceptance is mailed to its member, without the account line" {
  with_server(() => {
    (ann, _) = (new_member("ann", "5000"), new_member("bo"))
    since = checkpoint()
    id = good("1250.4").deposit(ann).text_at("id")
    letter = only_mail(since)
    expect letter.header("subject") == "Your deposit of $1,250.40 was accepted"
    expect letter.contains("business day 2027-03-01") and letter.contains(id)
    expect since.places_reached(id).has(:mail("ann@example.com"))
    expect since.places_reached("4455667").is_empty()
  })
}

test "a rejection's mail has each reason and the local deadline, and a correction has its own" {
  with_settings(["TIME_ZONE=America/Chicago"], () => {
    ann = new_member("ann")
    var since = checkpoint()
    id = Check { keyed: "12", read: "21", is_endorsed: false }.deposit(ann).text_at("id")
    first = only_mail(since)
    expect first.header("subject") == "Your deposit of $12.00 was rejected"
    expect first.contains("Sign the back") and first.contains("isn't the amount we read")
    expect first.contains("correct it once, in the app, before Thu Mar 4, 2027 at 03:00 CST")

    since = checkpoint()
    _ = unendorsed("21").correct(ann, id)
    second = only_mail(since)
    expect second.header("subject") == "Your corrected deposit of $21.00 was rejected"
    expect second.contains("Sign the back") and not second.contains("isn't the amount we read")
    expect second.contains("can't be corrected again")
  })
}

test "an accepted correction's mail has its own amount, time and business day" {
  with_settings(["TIME_ZONE=America/Chicago"], () => {
    ann = new_member("ann")
    id = Check { keyed: "12", read: "21" }.deposit(ann).text_at("id")
    wait(26h)

    since = checkpoint()
    _ = good("21").correct(ann, id)
    letter = only_mail(since)
    expect letter.contains(
      "corrected deposit of $21.00 was accepted on Tue Mar 2, 2027 at 05:00 CST"
    )
    expect letter.contains("business day 2027-03-02") and letter.contains(id)
  })
}

test "each kind of mail has its opening, its own paragraphs and then its reference" {
  with_server(() => {
    ann = new_member("ann")
    var since = checkpoint()
    id = unendorsed("10").deposit(ann).text_at("id")
    expect paragraphs(only_mail(since)) == [
      "Your deposit of $10.00 was rejected on Mon Mar 1, 2027 at 09:00 UTC.",
      "We found no endorsement. Sign the back of the check, and photograph it again.",
      "You can correct it once, in the app, before Thu Mar 4, 2027 at 09:00 UTC.",
      "Reference: {id}",
    ]

    move_clock(1h)
    since = checkpoint()
    _ = good("11").correct(ann, id)
    expect paragraphs(only_mail(since)) == [
      "Your corrected deposit of $11.00 was accepted on Mon Mar 1, 2027 at 10:00 UTC.",
      "It's queued for posting, and counts toward the business day 2027-03-01.",
      "Reference: {id}",
    ]

    move_clock(1h)
    since = checkpoint()
    _ = send_back(teller(), id, "unpaid", "Sorry.")
    expect paragraphs(only_mail(since)) == [
      "Your deposit of $11.00 was returned on Mon Mar 1, 2027 at 11:01 UTC.",
      "The bank that this check is drawn on didn't pay it.",
      "Our note: Sorry.",
      "Please contact us about this check.",
      "Reference: {id}",
    ]
  })
}

fn paragraphs(letter: Reply) -> List<Str> {
  letter.body.lines().filter(line => not line.is_blank())
}

const warning_words: Str = "looks like a check that was already deposited"

test "the mail for a check that was deposited before has its earlier time and reference" {
  with_settings(["TIME_ZONE=America/Chicago"], () => {
    ann = new_member("ann")
    var since = checkpoint()
    a = good("125.40").deposit(ann).text_at("id")
    expect not only_mail(since).contains(warning_words)

    for _ in 0..2 {
      wait(1h)
      since = checkpoint()
      again = good("125.40").with_line("t123456780t4455667u1001").deposit(ann)
      letter = only_mail(since)
      expect letter.header("subject") == "Your deposit of $125.40 was accepted"
      expect letter.contains(
        "{warning_words}, on Mon Mar 1, 2027 at 03:00 CST, with the reference {a}."
      )
      expect letter.contains("contact us if this was a mistake")
      expect letter.contains("It's queued for posting")
        and letter.contains("Reference: {again.text_at("id")}")
      expect not letter.contains("4455667")
    }
  })
}

test "of an item's mails, only its acceptance's has the warning, however late they go out" {
  with_server(() => {
    (ann, staff) = (new_member("ann"), teller())
    set_peer("smtp", :down)
    a = unendorsed("60").deposit(ann).text_at("id")
    b = good("60").deposit(ann).text_at("id")
    _ = good("60").correct(ann, a)
    _ = unendorsed("60").deposit(ann)
    for id in [a, b] {
      expect send_back(staff, id, "unreadable_image").status() == 200
    }

    _ = good("60").deposit(ann)
    power_loss()
    start([])

    since = checkpoint()
    set_peer("smtp", :ok)
    expect becomes_true(15m, () => since.outgoing_calls("MAIL").size == 7)
    warnings = since.outgoing_calls("MAIL").filter(letter => letter.contains(warning_words))
    expect warnings.size == 1 and warnings[0].contains("with the reference {b}.")
    expect warnings[0].header("subject") == "Your corrected deposit of $60.00 was accepted"
  })
}

test "a return is mailed with its amount, reference, reason and note, and says what to do" {
  (reason, words, can_resend) = each(
    ("duplicate", "deposited already", false),
    ("unreadable_image", "couldn't read the photographs", true),
    ("not_endorsed", "wasn't endorsed", true),
    ("unpaid", "didn't pay it", false),
    ("other", "the reason in our note", false),
  )

  with_settings(["TIME_ZONE=America/Chicago"], () => {
    (ann, staff) = (new_member("ann", "5000"), teller())
    id = Check { keyed: "12", read: "1250.4" }.deposit(ann).text_at("id")
    _ = good("1250.4").correct(ann, id)
    wait(1h)

    since = checkpoint()
    _ = send_back(staff, id, reason, "The front is blurred.")
    letter = only_mail(since)
    expect letter.header("subject") == "Your deposit of $1,250.40 was returned"
    expect letter.contains("returned on Mon Mar 1, 2027 at 04:00 CST") and letter.contains(id)
    expect letter.contains(words) and letter.contains("The front is blurred.")
    expect letter.contains("send the check as a new deposit") == can_resend
    expect letter.contains("contact us") == not can_resend
    expect not letter.contains("teller") and not letter.contains("4455667")
  })
}

test "a return after posting is mailed too, and a blank note isn't" {
  with_server(() => {
    (ann, staff) = (new_member("ann"), teller())
    id = good("600").deposit(ann).text_at("id")
    _ = post_item(staff, id)
    wait(1m)

    since = checkpoint()
    expect send_back(staff, id, "unpaid", each<Str?>(none, "", " ")).status() == 200
    letter = only_mail(since)
    expect letter.contains("contact us") and not letter.contains("Our note")
  })
}

test "no note keeps a return's mail from being sent whole" {
  note = each<Text>(
    "é".repeat(500),
    "🏦".repeat(500),
    "one\r\n.\r\nRCPT TO:<bo@example.com>\rtwo\n",
    json.decode<Text>(`"a\u0000b\u001bc\u007fd\u2028e"`),
  )

  with_server(() => {
    ann = new_member("ann")
    id = good("10").deposit(ann).text_at("id")
    wait(1m)

    since = checkpoint()
    expect send_back(teller(), id, "other", note).text_at("returned.note") == note
    letter = only_mail(since)
    expect note.words().all(word => letter.body.contains(word)) and letter.contains(id)
  })
}

test "a refused return isn't mailed" {
  with_server(() => {
    (ann, staff) = (new_member("ann"), teller())
    ids = [good("10"), unendorsed("20"), good("30")].map(check => check.deposit(ann).text_at("id"))
    _ = send_back(staff, ids[2], "unpaid")
    wait(1m)

    since = checkpoint()
    expect send_back(staff, ids[0], each("late", "other")).status() == 400
    expect send_back(staff, ids[0], "other", each<Text>("  ", "x".repeat(501))).status() == 400
    for id in ids[1..] { expect send_back(staff, id, "unpaid").status() == 409 }
    wait(1m)
    expect since.outgoing_calls("MAIL").is_empty()
  })
}

test "mails that are held up until after a return say what they would have said" {
  with_server(() => {
    ann = new_member("ann")
    set_peer("smtp", :down)
    id = unendorsed("10").deposit(ann).text_at("id")
    _ = good("10").correct(ann, id)
    _ = send_back(teller(), id, "duplicate")
    power_loss()
    start([])

    since = checkpoint()
    set_peer("smtp", :ok)
    expect becomes_true(15m, () => since.outgoing_calls("MAIL").size == 3)
    for words in ["You can correct it once", "It's queued for posting", "was returned"] {
      expect since.outgoing_calls("MAIL").count(letter => letter.contains(words)) == 1
    }
  })
}

test "a notice that an earlier release saved has the kind that its flags meant" {
  (flags, kind) = each<(Str, state.NoticeKind)>(
    (`"is_correction":false`, :deposit),
    (`"is_correction":true`, :correction),
    (`"is_correction":false,"is_return":false`, :deposit),
    (`"is_correction":true,"is_return":false`, :correction),
    (`"is_correction":false,"is_return":true`, :return_to_member),
    (`"is_correction":true,"is_return":true`, :return_to_member),
  )

  expect json.decode_saved<Notice>("\{\"item_id\":\"a\",{flags}}") == Notice { item_id: "a", kind }
}

test "a resend or a refusal isn't a decision, so it isn't mailed" {
  with_server(() => {
    ann = new_member("ann")
    since = checkpoint()
    id = good("10").deposit(with_key(ann, "k")).text_at("id")
    expect good("10").deposit(with_key(ann, "k")).status() == 201
    expect good("10").correct(ann, id).status() == 409
    expect good("0").deposit(ann).status() == 400
    _ = only_mail(since)
  })
}

fn was_mailed(since: Checkpoint, subject: Str) -> Bool {
  since.outgoing_calls("MAIL ann@example.com").any(call => call.header("subject") == subject)
}

test "both decisions are mailed after an outage of the relay and a power loss" {
  with_server(() => {
    ann = new_member("ann")
    set_peer("smtp", :down)
    _ = good("10").correct(ann, unendorsed("10").deposit(ann).text_at("id"))
    wait(3h)
    power_loss()
    start([])

    since = checkpoint()
    set_peer("smtp", :ok)
    expect becomes_true(15m, () => since.outgoing_calls("MAIL").size == 2)
    expect was_mailed(since, "Your deposit of $10.00 was rejected")
    expect was_mailed(since, "Your corrected deposit of $10.00 was accepted")
  })
}

test "a mail that's held up for almost three days still tells of its own decision" {
  set_time_limit(5m)
  with_server(() => {
    ann = new_member("ann")
    set_peer("smtp", :down)
    id = Check { keyed: "12", read: "21" }.deposit(ann).text_at("id")
    wait(71h)
    _ = good("21").correct(ann, id)

    since = checkpoint()
    set_peer("smtp", :ok)
    expect becomes_true(15m, () => since.outgoing_calls("MAIL").size == 2)
    expect since.outgoing_calls("MAIL").any(letter => {
      letter.contains("deposit of $12.00 was rejected on Mon Mar 1, 2027 at 09:00 UTC")
        and letter.contains("isn't the amount we read")
    })
  })
}

// 552 is how a relay says that a mailbox is full, and some say 550 when they're over a sending
// limit.
test "a mail that the relay refuses at first is sent once it's willing" {
  set_time_limit(5m)
  with_server(() => {
    ann = new_member("ann")
    set_peer("smtp", :status(each(550, 552)))
    _ = unendorsed("10").deposit(ann)
    wait(1m)

    since = checkpoint()
    set_peer("smtp", :ok)
    expect becomes_true(15m, () => was_mailed(since, "Your deposit of $10.00 was rejected"))
  })
}

test "a mail outlasts an outage from Friday to Tuesday" {
  set_time_limit(5m)
  with_server(() => {
    ann = new_member("ann")
    set_peer("smtp", :down)
    _ = unendorsed("10").deposit(ann)
    wait(96h)

    since = checkpoint()
    set_peer("smtp", :ok)
    expect becomes_true(15m, () => was_mailed(since, "Your deposit of $10.00 was rejected"))
  })
}

test "whatever the relay does for up to 30 days, each decision is mailed once it works again" {
  set_time_limit(5m)
  refusals = [421, 450, 452, 535, 550, 551, 552, 553, 554].map(code => PeerResponse.status(code))
  trouble = each(refusals + [:down, :drop, :stall])
  days = each(0, 29)
  with_server(() => {
    ann = new_member("ann")
    set_peer("smtp", trouble)
    _ = good("10").correct(ann, unendorsed("10").deposit(ann).text_at("id"))
    wait(1m)
    move_clock(24h * days)
    wait(20m)
    power_loss()
    start([])

    since = checkpoint()
    set_peer("smtp", :ok)
    expect becomes_true(15m, () => since.outgoing_calls("MAIL").size == 2)
    expect was_mailed(since, "Your deposit of $10.00 was rejected")
    expect was_mailed(since, "Your corrected deposit of $10.00 was accepted")
  })
}

test "a refused mail waits ten minutes for its next try, and holds up nobody else's" {
  with_server(() => {
    (ann, bo) = (new_member("ann"), new_member("bo"))
    set_peer("smtp", :status(550))
    _ = unendorsed("10").deposit(ann)
    wait(1m)

    since = checkpoint()
    set_peer("smtp", :ok)
    _ = good("10").deposit(bo)
    expect becomes_true(20s, () => since.outgoing_calls("MAIL bo@example.com").size == 1)
    wait(8m)
    expect since.outgoing_calls("MAIL ann@example.com").is_empty()
    expect becomes_true(15m, () => was_mailed(since, "Your deposit of $10.00 was rejected"))
  })
}

test "a mail that's still refused after 30 days is given up, and that's logged" {
  with_server(() => {
    ann = new_member("ann")
    set_peer("smtp", :status(550))
    _ = good("10").deposit(ann)
    wait(1m)

    since = checkpoint()
    move_clock(24h * 30)
    expect becomes_true(1m, () => since.was_logged("jobs: gave up on"))
  })
}

test "whatever fails, a decision is mailed, and any second copy has the same id" {
  set_time_limit(5m)
  with_server(() => {
    ann = with_key(new_member("ann"), "k")
    since = checkpoint()
    simulate(() => {
      _ = good("10").deposit(ann)
      wait(1s)
    })

    expect good("10").deposit(ann).status() == 201
    expect becomes_true(30m, () => was_mailed(since, "Your deposit of $10.00 was accepted"))
    wait(1m)
    ids = since.outgoing_calls("MAIL").map(call => call.header("message-id"))
    expect ids.all(id => id == ids[0])
  })
}
