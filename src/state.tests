// These tests break each rule in rules/ on purpose. The routes never do, so nothing else would
// notice if a rule were weakened or removed.
import settings
import sim
import tasks
import zone { Zone }
import server/attachments { fake_file }
import ./calendar { Calendar }
import ./decision { AccountLine, Capture, KeyedAmount, Reason }
import ./item { Image }
import ./policy { Policy }

const daily_items = 3

with settings.Given = settings.give(Policy {
  calendar: Calendar { zone: Zone.new_utc() },
  correction_window: 1h,
  daily_items,
})

// Returns the name of the rule that this edit breaks, if any.
fn broken_rule(before: State, take tx: Tx, make_edit: fn(edit State)) -> Text? {
  var after = copy before
  make_edit(edit after)
  saved_state.run_rules(before, after, edit tx)
  tx.broken_rule.map(rule => "{rule.text()}")
}

const noon = Moment.from_seconds(1_803_902_400)  // on Monday 2027-03-01, in UTC

fn as_member(id: Str, now: Moment = noon) -> Tx { saved_state.fake_tx(id, now) }
fn as_staff() -> Tx { saved_state.fake_tx("teller", noon, staff_role) }

test "only staff set a daily limit" {
  expect broken_rule(State {}, as_staff(), state => state.set_daily_limit("ann", 100)) is none
  expect broken_rule(State {}, as_member("ann"), state => state.set_daily_limit("ann", 100))
    == "only staff set a daily limit"
}

fn upload_of(keyed: KeyedAmount, read_amount: Amount? = none, is_endorsed: Bool = true) -> Upload {
  image = Image { file: fake_file(), format: :jpeg }
  capture = Capture {
    read_amount: read_amount else keyed,
    account_line: "T1T 2U 3",
    endorsement_found: is_endorsed,
  }

  Upload { keyed, capture, front: image, back: image, key: none }
}

fn Upload.with_line(self, account_line: AccountLine) -> Upload {
  Upload { ..self, capture: Capture { ..@capture, account_line } }
}

// Ann has a limit of 100. Her item "good" for 60 was accepted at noon, and "bad" was rejected,
// with an hour to correct it.
fn ann_at_noon() -> State {
  var state = State {}
  tx = as_member("ann")
  state.set_daily_limit("ann", 100)
  _ = state.deposit(tx, "good", upload_of(60), time.date(noon), 1h, daily_items)
  _ = state.deposit(tx, "bad", upload_of(10, is_endorsed: false), time.date(noon), 1h, daily_items)
  state
}

fn accepted(upload: Upload, now: Moment = noon) -> Attempt {
  Attempt { upload, decided_at: now, business_day: time.date(now), reasons: [] }
}

// Saves a new item of Ann's, without deciding on it.
fn State.force_deposit(edit self, original: Attempt, correction_window: Duration = 1h) {
  item = Item { member_id: "ann", original, correction_window }
  @items.insert("new", item)
  @follow_decision("new", item)
}

fn State.force_accept(edit self, upload: Upload) { @force_deposit(accepted(upload)) }

fn broken_by_ann(make_edit: fn(edit State)) -> Text? {
  broken_rule(ann_at_noon(), as_member("ann"), make_edit)
}

test "only its member uploads an item, and nobody removes one" {
  rule = "only its member uploads an item, and nobody removes one"
  expect broken_by_ann(state => state.force_accept(upload_of(1))) is none
  expect broken_by_ann(state => state.items.remove("bad")) == rule
  expect broken_rule(ann_at_noon(), as_member("bo"), state => state.force_accept(upload_of(1)))
    == rule
}

test "an accepted item is endorsed, its amounts match and its line was read" {
  upload = each(
    upload_of(1, is_endorsed: false),
    upload_of(1, 1.01),
    upload_of(1, 0.99),
    upload_of(1).with_line("T1T 2? 3"),
    upload_of(1).with_line("TT U"),
  )

  expect broken_by_ann(state => state.force_accept(upload))
    == "an accepted item is endorsed, its amounts match and its line was read"
}

test "a day's total is the sum of the items that count" {
  expect broken_by_ann(state => state.day_totals.put(("ann", time.date(noon)), 0))
    == "a day's total is the sum of the items that count"
}

test "nothing is accepted past the daily limit" {
  expect broken_by_ann(state => state.force_accept(upload_of(40))) is none
  expect broken_by_ann(state => state.force_accept(upload_of(40.01)))
    == "nothing is accepted past the daily limit"
}

// Saves a rejected correction, without asking whether the item may have one.
fn State.force_correct(edit self, id: Str, keyed: KeyedAmount = 500, now: Moment = noon) {
  attempt = Attempt { ..accepted(upload_of(keyed), now), reasons: [:over_daily_limit] }
  expect @items.update(id, item => { item.correction = attempt })
}

test "an accepted item's uploads and decisions never change" {
  expect broken_by_ann(it => it.force_correct("good"))
    == "an accepted item's uploads and decisions never change"
}

test "an item is decided again only by one correction, within its window" {
  rule = "an item is decided again only by one correction, within its window"
  var state = ann_at_noon()
  (in_time, late) = (noon + 1h - 1ms, noon + 1h)
  expect broken_rule(state, as_member("ann", in_time), it => it.force_correct("bad", now: in_time))
    is none
  expect broken_rule(state, as_member("ann", late), it => it.force_correct("bad", now: late))
    == rule
  expect broken_by_ann(it => {
    _ = it.items.update("bad", item => { item.correction_window = 2h })
  }) == rule

  state.force_correct("bad")
  expect broken_rule(state, as_member("ann"), it => it.force_correct("bad", 600)) == rule
}

test "a correction has something in common with its original" {
  (keyed, line) = (each<KeyedAmount>(10, 11), each<AccountLine>("1-2-3", "1-2-4"))
  attempt = Attempt {
    ..accepted(upload_of(keyed, is_endorsed: false).with_line(line)),
    reasons: [:missing_endorsement],
  }

  broken = broken_by_ann(it => {
    expect it.items.update("bad", item => { item.correction = attempt })
  })

  if keyed == 10 or line == "1-2-3" {
    expect broken is none
  } else {
    expect broken == "a correction has something in common with its original"
  }
}

test "an item that an earlier release corrected with a different check can be posted and returned" {
  var state = ann_at_noon()
  expect state.items.update("bad", item => {
    item.correction = accepted(upload_of(30).with_line("9"))
  })

  state.follow_decision("bad", state.items.get("bad") else panic("it's there"))
  expect broken_rule(state, as_staff(), it => it.post(as_staff(), "bad")) is none
  expect broken_rule(state, as_staff(), it => {
    _ = it.return_item(as_staff(), "bad", :unpaid, none)
  }) is none
}

test "a decision has the time and the business day of its change" {
  rule = "a decision has the time and the business day of its change"
  off = each(0ms - 1ms, 1ms)
  expect broken_by_ann(it => it.force_correct("bad", now: noon + off)) == rule

  // On any other day, Ann would have room for this.
  elsewhen = Attempt {
    ..accepted(upload_of(100)),
    business_day: time.date(noon + 24h * each(-3, 1)),
  }

  expect broken_by_ann(it => it.force_deposit(elsewhen)) == rule
  expect broken_by_ann(it => {
    expect it.items.update("bad", item => { item.correction = elsewhen })
  }) == rule
}

test "a deposit on a weekend has to count toward Monday" {
  saturday = noon + 24h * 5
  by_date = accepted(upload_of(1), saturday)
  expect broken_rule(ann_at_noon(), as_member("ann", saturday), it => it.force_deposit(by_date))
    == "a decision has the time and the business day of its change"

  by_calendar = Attempt { ..by_date, business_day: time.date(noon + 24h * 7) }
  expect broken_rule(ann_at_noon(), as_member("ann", saturday), it => it.force_deposit(by_calendar))
    is none
}

test "a new item gets the window that's set" {
  expect broken_by_ann(it => it.force_deposit(accepted(upload_of(1)), each(59m, 61m)))
    == "a new item gets the window that's set"
}

test "no item is made past the daily cap" {
  var state = ann_at_noon()
  _ = state.deposit(as_member("ann"), "third", upload_of(1), time.date(noon), 1h, daily_items)
  fourth = each(accepted(upload_of(2)), Attempt {
    ..accepted(upload_of(500)),
    reasons: [:over_daily_limit],
  })

  expect broken_rule(state, as_member("ann"), it => it.force_deposit(fourth))
    == "no item is made past the daily cap"

  // A correction is no new item, even for a member who made more under a higher cap.
  state.force_deposit(fourth)
  expect broken_rule(state, as_member("ann"), it => it.force_correct("bad")) is none
}

fn broken_by_rejecting(upload: Upload, reasons: [Reason]) -> Text? {
  broken_by_ann(it => it.force_deposit(Attempt { ..accepted(upload), reasons: copy reasons }))
}

test "a rejection has every reason that applies, and no other" {
  rule = "a rejection has every reason that applies, and no other"
  reason = each(Reason.all)
  expect broken_by_rejecting(upload_of(40), [reason]) == rule

  worst = upload_of(40.01, 40, is_endorsed: false).with_line("?")
  expect broken_by_rejecting(worst, Reason.all) is none
  expect broken_by_rejecting(worst, Reason.all.filter(other => other != reason)) == rule
}

const warning_rule: Str =
  "a warning names its member's other item of that check, which is waiting or posted"

fn warned_of(id: Str, keyed: KeyedAmount, accepted_at: Moment = noon) -> Attempt {
  Attempt { ..accepted(upload_of(keyed)), deposited_before: EarlierItem { id, accepted_at } }
}

test "a warning names its member's other item of that check, which is waiting or posted" {
  var state = ann_at_noon()
  state.set_daily_limit("bo", 100)
  for (member, id) in [("bo", "bo's"), ("ann", "returned"), ("ann", "waiting")] {
    _ = state.deposit(as_member(member), id, upload_of(10), time.date(noon), 1h, 50)
  }

  _ = state.return_item(as_staff(), "returned", :unpaid, none)
  for (attempt, is_true) in [
    (warned_of("waiting", 10), true),
    (warned_of("waiting", 10, noon + 1ms), false),
    (warned_of("waiting", 11), false),
    (warned_of(each("bad", "bo's", "returned", "unknown"), 10), false),
    (Attempt { ..warned_of("good", 60), reasons: [:over_daily_limit] }, false),
  ] {
    broken = broken_rule(state, as_member("ann"), it => {
      expect it.items.update("bad", item => { item.correction = attempt })
      it.follow_decision("bad", it.items.get("bad") else panic("it's there"))
    })

    expect if is_true { broken is none } else { broken == warning_rule }
  }

  expect broken_by_ann(it => it.force_deposit(warned_of(each("new", "bad"), 10))) == warning_rule
}

test "a warning isn't added after its acceptance" {
  expect broken_by_ann(it => {
    expect it.items.update("good", item => { item.original = warned_of("bad", 60) })
  }) == "an accepted item's uploads and decisions never change"
}

test "a correction is taken until the last millisecond of the window" {
  var state = ann_at_noon()
  late = as_member("ann", noon + 1h)
  expect state.correct(late, "bad", upload_of(10), time.date(noon)) fails error.Error {
    status: 409,
    ..,
  }

  in_time = as_member("ann", noon + 1h - 1ms)
  expect state.correct(in_time, "bad", upload_of(10), time.date(noon)).is_accepted()
}

test "an item is queued when it's accepted" {
  broken = broken_by_ann(state => {
    state.force_accept(upload_of(1))
    state.queue.remove("new")
  })

  expect broken == "an item is queued when it's accepted"
}

test "an item is queued at no other time, and only staff take it off" {
  rule = "an item is queued at no other time, and only staff take it off"
  var state = ann_at_noon()
  expect broken_rule(state, as_staff(), it => it.post(as_staff(), "good")) is none
  expect broken_by_ann(it => it.queue.remove("good")) == rule

  state.post(as_staff(), "good")
  id = each("good", "bad", "unknown")
  expect broken_rule(state, as_staff(), it => it.queue.put(id, noon)) == rule
}

test "an item's place in the queue is its time of acceptance" {
  expect broken_by_ann(it => it.queue.put("good", each(noon - 1ms, noon + 1ms)))
    == "an item's place in the queue is its time of acceptance"
}

test "a duplicate is marked only when it's accepted, and stays so" {
  rule = "a duplicate is marked only when it's accepted, and stays so"
  expect broken_by_ann(it => it.force_accept(upload_of(1))) is none
  expect broken_by_ann(it => it.duplicates.put(each("good", "bad"), ())) == rule

  var state = ann_at_noon()
  state.force_accept(upload_of(60))
  expect state.duplicates.has("new")
  expect broken_rule(state, as_staff(), it => it.duplicates.remove("new")) == rule
}

const tellers_stamp: Stamp = Stamp { teller_id: "teller", at: noon }

// Saves a posting, without asking whether the item may have one.
fn State.force_post(edit self, id: Str, stamp: Stamp? = tellers_stamp) {
  expect @items.update(id, item => { item.posted = Posting { stamp } })
  @queue.remove(id)
}

fn broken_by_staff(make_edit: fn(edit State)) -> Text? {
  broken_rule(ann_at_noon(), as_staff(), make_edit)
}

test "only staff post an item, once, and under their own stamp" {
  rule = "only staff post an item, once, and under their own stamp"
  expect broken_by_staff(it => it.force_post("good")) is none
  expect broken_by_staff(it => it.force_post("good", none)) == rule
  forged =
    each(Stamp { ..tellers_stamp, teller_id: "other" }, Stamp { ..tellers_stamp, at: noon + 1ms })
  expect broken_by_staff(it => it.force_post("good", forged)) == rule
  expect broken_by_ann(it => {
    expect it.items.update("good", item => {
      item.posted = Posting { stamp: Stamp { teller_id: "ann", at: noon } }
    })
  }) == rule

  var state = ann_at_noon()
  state.force_post("good", forged)
  expect broken_rule(state, as_staff(), it => it.force_post("good")) == rule
  expect broken_rule(state, as_staff(), it => {
    expect it.items.update("good", item => { item.posted = none })
  }) == rule
}

test "a check is posted twice only if the teller allows it" {
  var state = ann_at_noon()
  state.force_accept(upload_of(60))
  state.post(as_staff(), "good")
  expect broken_rule(state, as_staff(), it => it.post(as_staff(), "new", true)) is none
  expect broken_rule(state, as_staff(), it => it.force_post("new"))
    == "a check is posted twice only if the teller allows it"

  // An earlier release may have posted both.
  state.queue.remove("new")
  expect broken_rule(state, as_member(""), it => it.mark_earlier_postings(["new"])) is none
}

fn State.force_return(edit self, id: Str, stamp: Stamp = tellers_stamp) {
  expect @items.update(id, item => {
    item.returned = Return { stamp, reason: :unpaid, note: none }
  })
}

test "only staff return an item, for good, and under their own stamp" {
  rule = "only staff return an item, for good, and under their own stamp"
  var state = ann_at_noon()
  state.post(as_staff(), "good")
  forged =
    each(Stamp { ..tellers_stamp, teller_id: "other" }, Stamp { ..tellers_stamp, at: noon + 1ms })
  by_ann = Stamp { teller_id: "ann", at: noon }
  expect broken_rule(state, as_staff(), it => it.force_return("good")) is none
  expect broken_rule(state, as_staff(), it => it.force_return("good", forged)) == rule
  expect broken_rule(state, as_member("ann"), it => it.force_return("good", by_ann)) == rule

  state.force_return("good", forged)
  expect broken_rule(state, as_staff(), it => it.force_return("good")) == rule
  expect broken_rule(state, as_staff(), it => {
    expect it.items.update("good", item => { item.returned = none })
  }) == rule
}

test "the type of an item rules out a rejected one that's posted or returned" {
  sim.allow_panics(1)
  (id, is_posting) = (each("good", "bad"), each(true, false))
  was_made = tasks.isolated(() => {
    var state = ann_at_noon()
    if is_posting { state.force_post(id) } else { state.force_return(id) }
    true
  }) catch tasks.StopReport(_) {
    false
  }

  expect was_made == (id == "good")
}

test "a returned item isn't queued or posted again, and frees the limit once at most" {
  totals_rule = "a day's total is the sum of the items that count"
  day = ("ann", time.date(noon))
  var state = ann_at_noon()
  state.force_accept(upload_of(30))
  state.post(as_staff(), "new")
  expect broken_rule(state, as_staff(), it => {
    it.force_return("new")
    it.day_totals.put(day, 60)
  }) == totals_rule

  _ = state.return_item(as_staff(), "good", :unpaid, none)
  expect broken_rule(state, as_staff(), it => it.day_totals.put(day, 0)) == totals_rule
  expect broken_rule(state, as_staff(), it => it.queue.put("good", noon))
    == "an item is queued at no other time, and only staff take it off"
  expect broken_rule(state, as_staff(), it => {
    it.force_post("good", each(some(tellers_stamp), none))
    it.day_totals.put(day, 90)
  }) == "only staff post an item, once, and under their own stamp"
}

test "what an earlier release took off the queue is marked as posted, with no stamp" {
  var state = ann_at_noon()
  state.force_accept(upload_of(1))
  state.queue.remove("good")
  expect state.unmarked_postings() == ["good"]
  expect broken_rule(state, as_member(""), it => it.mark_earlier_postings(["good"])) is none
  expect broken_rule(state, as_staff(), it => it.force_post("good"))
    == "only staff post an item, once, and under their own stamp"

  state.mark_earlier_postings(["good"])
  expect state.unmarked_postings().is_empty()
}

test "an item leaves the queue just when it stops waiting" {
  rule = "an item leaves the queue just when it stops waiting"
  expect broken_by_staff(it => it.queue.remove("good")) == rule
  expect broken_by_staff(it => {
    it.force_post("good")
    it.queue.put("good", noon)
  }) == rule

  expect broken_by_staff(it => {
    _ = it.return_item(as_staff(), "good", :unpaid, none)
    it.queue.put("good", noon)
  }) == rule
}

test "an item that was accepted before marks were saved is still found by its time" {
  var state = ann_at_noon()
  state.force_deposit(accepted(upload_of(60), noon + 1ms))
  state.duplicates.remove("new")
  expect state.first_for_check(upload_of(60)) == "good"
}

test "a change gets one mail for each of its decisions, however it saved them" {
  before = ann_at_noon()
  var after = copy before, tx = as_member("ann")
  after.force_accept(upload_of(1))
  after.force_correct("bad")
  saved_state.run_rules(before, after, edit tx)
  expect tx.broken_rule is none and Notices {}.count_for(tx, "ann") == 2
}
