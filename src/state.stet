// The stored data, and the rules that every change to it has to follow. The tables are private:
// intake.stet and handling.stet change them, access.stet says who may see what, and balance.stet
// adds up a day.
part access, balance, daily_limits, duplicate_marks, handling, intake, outbox, resends

import error
import json { Json }
import time { Date }
import server/http { MaybeStaff, SignedIn, Staff }
import server/jobs { Queue }
import server/mail
import server/saved_state { Tx }
import server/store
import ./decision
import ./item {
  Attempt, CheckIdentity, EarlierItem, Fingerprint, Item, Note, Posting, Refusal, Return,
  ReturnReason, Stamp, Standing, Upload, UploadKey,
}
import ./money { Amount, Usd }
import ./paging { WantedPage }
import ./policy

pub const staff_role = 1

// A member whom staff have enrolled. Their address and password are in server/members.
pub data Account { daily_limit: Amount }

pub data ItemIndexes {
  member: store.Index<Text>,
  made_on: store.Index<(Text, Date)>,                    // by member id and first business day
  upload_key: store.Index<(Text, Text)>,                 // by member id and key
  accepted_check: store.Index<(CheckIdentity, Moment)>,  // by check and time of acceptance
  standing: store.Index<(Int, Date)>,                    // by `Standing` and business day
  posted_check: store.Index<CheckIdentity>,              // by check, while it stands posted

  // By member id, the check's digits and cents, time of acceptance and item id, while it's waiting
  // or posted. A proof knows the order of a tie by the id, and can't order a CheckIdentity.
  unreturned_check: store.Index<(Text, Text, Int, Moment, Text)>,
}

pub ItemIndexes is store.Indexes<Text, Item> {
  fn add_keys(edit self, id: Text, item: Item) {
    // `State.earlier_item` is proved from this.
    claim every key: (Text, Text, Int, Moment, Text) {
      (member_id, digits, cents, accepted_at, item_id) = key
      check = CheckIdentity { digits, cents }
      @unreturned_check.has(key)
        == ((old @unreturned_check).has(key)
          or (item_id == id and time_deposited(item, member_id, check) == accepted_at))
    }

    @member.add(item.member_id)
    @made_on.add((item.member_id, item.original.business_day))
    if item.original.upload.key is some(key) { @upload_key.add_unique((item.member_id, key)) }
    if item.correction?.upload.key is some(key) { @upload_key.add_unique((item.member_id, key)) }

    if item.standing() is some(standing) {
      @standing.add((Int(standing), item.latest().business_day))
      check = item.latest().upload.check_identity()
      @accepted_check.add((check, item.latest().decided_at))
      if standing == :posted { @posted_check.add(check) }
      if standing is :waiting | :posted {
        @unreturned_check.add(
          (item.member_id, check.digits, check.cents, item.latest().decided_at, id)
        )
      }
    }
  }
}

pub data QueueIndexes { accepted_at: store.Index<Moment> }

pub QueueIndexes is store.Indexes<Text, Moment> {
  fn add_keys(edit self, _id: Text, accepted_at: Moment) { @accepted_at.add(accepted_at) }
}

pub type State {
  accounts: store.Table<Text, Account> = store.Table(),  // by member id
  items: store.Table<Text, Item, store.InMemory, ItemIndexes> = store.Table(),
  day_totals: store.Table<(Text, Date), Amount> = store.Table(),  // by member id and business day

  // When each item that waits to be posted was accepted, by its id.
  queue: store.Table<Text, Moment, store.InMemory, QueueIndexes> = store.Table(),

  // The ids of items whose check had been accepted already. Times of acceptance can't tell which
  // came first, since they can tie, and the clock can be set back.
  duplicates: store.Table<Text, ()> = store.Table(),
}

pub State is store.Tables

pub const database = saved_state.Database<State>.new()

pub State is saved_state.Stored {
  keeps_members = true
  keeps_jobs = true
  keeps_files = true

  // Routes don't add mail themselves, so none can decide or return without it.
  fn add_to_change(before: State, edit after: State, edit tx: Tx) {
    add_notices(before, after, edit tx)
  }

  fn rules(before: State, after: State, edit tx: Tx) {
    // A new table won't compile until it's listed here.
    State { accounts, items, day_totals, queue, duplicates } = after

    staff_set_limits =
      tx.role >= staff_role or accounts.all_changes(before.accounts, (_, was, now) => was == now)
    kept_staff_set_limits = tx.keeps_rule("only staff set a daily limit", staff_set_limits)
    proved require kept_staff_set_limits

    only_own_items = items.all_changes(before.items, (_, was, now) => {
      keeps_decisions(was, now) or now?.member_id == tx.user_id
    })

    kept_only_own_items =
      tx.keeps_rule("only its member uploads an item, and nobody removes one", only_own_items)
    proved require kept_only_own_items

    only_good_items = items.all_changes(before.items, (_, was, now) => {
      keeps_decisions(was, now)
        or (now is some(item) and (not item.is_accepted() or is_good(item.latest().upload)))
    })

    kept_only_good_items = tx.keeps_rule(
      "an accepted item is endorsed, its amounts match and its line was read",
      only_good_items,
    )
    proved require kept_only_good_items

    accepted_is_final = items.all_changes(before.items, (_, was, now) => {
      keeps_decisions(was, now) or not is_accepted(was)
    })

    kept_accepted_is_final =
      tx.keeps_rule("an accepted item's uploads and decisions never change", accepted_is_final)
    proved require kept_accepted_is_final

    corrected_once = items.all_changes(before.items, (_, was, now) => match (was, now) {
      (none, some(item)) => item.correction is none and item.original.decided_at == tx.now
      (some(old_item), some(item)) =>
        keeps_decisions(was, now) or is_timely_correction(old_item, item, tx.now)
      else => true
    })

    kept_corrected_once = tx.keeps_rule(
      "an item is decided again only by one correction, within its window",
      corrected_once,
    )
    proved require kept_corrected_once

    corrects_own_check = items.all_changes(before.items, (_, was, now) => {
      keeps_decisions(was, now) or (now is some(item) and uploads_have_something_in_common(item))
    })

    kept_corrects_own_check =
      tx.keeps_rule("a correction has something in common with its original", corrects_own_check)
    proved require kept_corrects_own_check

    // A route that could choose a decision's time or its day could spend another day's limit.
    dated_now = items.all_changes(before.items, (_, was, now) => {
      keeps_decisions(was, now) or (now is some(item) and is_dated(item.latest(), tx.now))
    })

    kept_dated_now =
      tx.keeps_rule("a decision has the time and the business day of its change", dated_now)
    proved require kept_dated_now

    window_as_set = items.all_changes(before.items, (_, was, now) => {
      was is not none or now?.correction_window == policy.current().correction_window
    })

    kept_window_as_set = tx.keeps_rule("a new item gets the window that's set", window_as_set)
    proved require kept_window_as_set

    within_cap = items.all_changes(before.items, (_, was, now) => match (was, now) {
      (none, some(item)) => after.count_made_on(item.member_id, item.original.business_day)
        <= policy.current().daily_items
      else => true
    })

    kept_within_cap = tx.keeps_rule("no item is made past the daily cap", within_cap)
    proved require kept_within_cap

    // The daily limit takes two rules. The first keeps each total right, and the second limits it.
    totals_add_up = items.totals_match(
      before.items,
      key: item => (item.member_id, item.latest().business_day),
      amount: item => item.counted_amount().units,
      totals: day_totals,
      totals_before: before.day_totals,
      total: total => total.units,
    )
    kept_totals_add_up =
      tx.keeps_rule("a day's total is the sum of the items that count", totals_add_up)
    proved require kept_totals_add_up

    // This goes by acceptances, since a return may leave a total above a limit that was lowered.
    within_limit = items.all_changes(before.items, (_, was, now) => {
      is_accepted(was)
        or not is_accepted(now)
        or (now is some(item) and after.is_within_limit(item))
    })

    kept_within_limit = tx.keeps_rule("nothing is accepted past the daily limit", within_limit)
    proved require kept_within_limit

    // The rules so far would let a route reject anything, for any reason.
    fairly_rejected = items.all_changes(before.items, (_, was, now) => {
      keeps_decisions(was, now)
        or (now is some(item) and (item.is_accepted() or after.has_true_reasons(item)))
    })

    kept_fairly_rejected =
      tx.keeps_rule("a rejection has every reason that applies, and no other", fairly_rejected)
    proved require kept_fairly_rejected

    // A warning is part of a decision, so the rules above keep it from changing afterward.
    truly_warned = items.all_changes(before.items, (id, was, now) => {
      keeps_decisions(was, now) or (now is some(item) and before.bears_out_warning(id, item))
    })

    kept_truly_warned = tx.keeps_rule(
      "a warning names its member's other item of that check, which is waiting or posted",
      truly_warned,
    )
    proved require kept_truly_warned

    accepted_are_queued = items.all_changes(before.items, (id, was, now) => {
      is_accepted(was) or not is_accepted(now) or queue.has(id)
    })

    kept_accepted_are_queued =
      tx.keeps_rule("an item is queued when it's accepted", accepted_are_queued)
    proved require kept_accepted_are_queued

    queued_once = queue.all_changes(before.queue, (id, was, now) => match (was, now) {
      (none, some(_)) => is_accepted(items.get(id)) and not is_accepted(before.items.get(id))
      (some(_), none) => tx.role >= staff_role
      else => true
    })

    kept_queued_once =
      tx.keeps_rule("an item is queued at no other time, and only staff take it off", queued_once)
    proved require kept_queued_once

    queued_in_order = queue.all_changes(before.queue, (id, was, now) => {
      was == now or now is none or now == items.get(id)?.latest().decided_at
    })

    kept_queued_in_order =
      tx.keeps_rule("an item's place in the queue is its time of acceptance", queued_in_order)
    proved require kept_queued_in_order

    marked_once = duplicates.all_changes(before.duplicates, (id, was, now) => {
      was == now or (was is none and queue.has(id) and not is_accepted(before.items.get(id)))
    })

    kept_marked_once =
      tx.keeps_rule("a duplicate is marked only when it's accepted, and stays so", marked_once)
    proved require kept_marked_once

    // A posting has no stamp only if the item had left the queue already, in an earlier release.
    posted_once = items.all_changes(before.items, (id, was, now) => {
      was?.posted == now?.posted
        or (is_waiting(was) and now?.posted is some(posting) and match posting.stamp {
          some(stamp) => before.queue.has(id) and is_by_caller(stamp, tx)
          none => not before.queue.has(id)
        })
    })

    kept_posted_once =
      tx.keeps_rule("only staff post an item, once, and under their own stamp", posted_once)
    proved require kept_posted_once

    check_posted_once = items.all_changes(before.items, (_, was, now) => {
      was?.posted == now?.posted or (now is some(item) and not after.is_unwanted_duplicate(item))
    })

    kept_check_posted_once =
      tx.keeps_rule("a check is posted twice only if the teller allows it", check_posted_once)
    proved require kept_check_posted_once

    returned_once = items.all_changes(before.items, (_, was, now) => {
      was?.returned == now?.returned
        or (is_accepted(was)
          and was?.returned is none
          and was?.posted == now?.posted
          and now?.returned is some(returned)
          and is_by_caller(returned.stamp, tx))
    })

    kept_returned_once =
      tx.keeps_rule("only staff return an item, for good, and under their own stamp", returned_once)
    proved require kept_returned_once

    handled_leave_queue = items.all_changes(before.items, (id, was, now) => {
      was == now or not is_accepted(now) or is_waiting(now) or not queue.has(id)
    })

    waiting_stay_queued = queue.all_changes(before.queue, (id, was, now) => {
      was == now or now is not none or not is_waiting(items.get(id))
    })

    kept_queue_follows = tx.keeps_rule(
      "an item leaves the queue just when it stops waiting",
      handled_leave_queue and waiting_stay_queued,
    )
    proved require kept_queue_follows

    // A proof can't see into the queue of jobs, so this one is only checked.
    mail_is_waiting = items.all_changes(before.items, (_, was, now) => {
      (keeps_decisions(was, now) and was?.returned == now?.returned)
        or (now is some(item) and Notices {}.count_for(tx, item.member_id) > 0)
    })

    tx.guard_rule("a decision or a return is saved with its mail", mail_is_waiting)
  }
}

fn is_accepted(row: Item?) -> Bool { row is some(item) and item.is_accepted() }

fn is_waiting(row: Item?) -> Bool { row is some(item) and item.is_waiting() }

// Whether a change to a row leaves all of it alone but what staff record.
fn keeps_decisions(was: Item?, now: Item?) -> Bool {
  match (was, now) {
    (some(before), some(after)) => after
      == Item { ..before, posted: after.posted, returned: after.returned }
    else => was == now
  }
}

fn uploads_have_something_in_common(item: Item) -> Bool {
  correction = item.correction else return true
  correction.upload.has_anything_in_common(item.original.upload)
}

fn is_by_caller(stamp: Stamp, tx: Tx) -> Bool {
  tx.role >= staff_role and stamp.teller_id == tx.user_id and stamp.at == tx.now
}

// These four are written apart from the code that decides, so that a slip there breaks a rule.
fn is_good(upload: Upload) -> Bool {
  upload.capture.endorsement_found
    and upload.keyed.units == upload.capture.read_amount.units
    and upload.capture.has_readable_line()
}

fn is_timely_correction(before: Item, after: Item, now: Moment) -> Bool {
  before.original.reasons.size > 0
    and before.correction is none
    and now < before.original.decided_at + before.correction_window
    and after == Item { ..before, correction: after.correction }
}

fn State.has_true_reasons(self, rejected: Item) -> Bool {
  Attempt { upload, business_day, reasons, .. } = rejected.latest()
  used = @day_totals.get((rejected.member_id, business_day)) else 0
  @accounts.get(rejected.member_id) is some(account)
    and reasons.has(:missing_endorsement) == not upload.capture.endorsement_found
    and reasons.has(:amount_mismatch) == (upload.keyed.units != upload.capture.read_amount.units)
    and reasons.has(:over_daily_limit)
      == (used.units + upload.keyed.units > account.daily_limit.units)
    and reasons.has(:unreadable_account_line) == not upload.capture.has_readable_line()
}

// `self` is the State from before the item was decided.
fn State.bears_out_warning(self, id: Str, item: Item) -> Bool {
  warning = item.latest().deposited_before else return true
  item.is_accepted()
    and warning.id != id
    and @items.get(warning.id) is some(earlier)
    and earlier.member_id == item.member_id
    and earlier.is_accepted()
    and earlier.returned is none
    and earlier.latest().upload.check_identity() == item.latest().upload.check_identity()
    and earlier.latest().decided_at == warning.accepted_at
}

fn State.is_within_limit(self, item: Item) -> Bool {
  used = @day_totals.get((item.member_id, item.latest().business_day)) else 0
  @accounts.get(item.member_id) is some(account) and used <= account.daily_limit
}

// Earlier releases didn't look for duplicates, so a posting with no stamp may be one.
fn State.is_unwanted_duplicate(self, item: Item) -> Bool {
  item.posted is some(posting)
    and posting.stamp is not none
    and not posting.allows_duplicate
    and @items.count_by(it => it.posted_check, item.latest().upload.check_identity()) > 1
}

fn is_dated(attempt: Attempt, now: Moment) -> Bool {
  attempt.decided_at == now and attempt.business_day == policy.current().calendar.business_day(now)
}
