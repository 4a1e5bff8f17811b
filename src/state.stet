// The stored data. Its tables are private to this module, whose parts are the ways to read and
// change them. The parts in rules/ say what every change has to keep true.
part access, balance, daily_limits, duplicate_marks, handling, intake, outbox, resends
part rules/changes, rules/decisions, rules/handling, rules/limits, rules/mail, rules/queue
part rules/uploads

import error
import json { Json }
import time { Date }
import server/http { MaybeStaff, SignedIn, Staff }
import server/jobs { Queue }
import server/mail
import server/saved_state { Tx }
import server/store
import ./decision { Capture }
import ./item {
  Attempt, CheckIdentity, EarlierItem, Fingerprint, Item, Note, Posting, Refusal, Return,
  ReturnReason, Stamp, Standing, Upload, UploadKey,
}
import ./money { Amount, Usd }
import ./paging { WantedPage }
import ./policy

pub const staff_role = 1

// A member whom staff have enrolled. Their address and password are in server/members.
pub data Account { daily_limit: Amount }

pub data ItemIndexes {
  member: store.Index<Text>,
  made_on: store.Index<(Text, Date)>,                    // by member id and first business day
  upload_key: store.Index<(Text, Text)>,                 // by member id and key
  accepted_check: store.Index<(CheckIdentity, Moment)>,  // by check and time of acceptance
  standing: store.Index<(Int, Date)>,                    // by `Standing` and business day
  posted_check: store.Index<CheckIdentity>,              // by check, while it stands posted

  // By member id, the check's digits and cents, time of acceptance and item id, while it's waiting
  // or posted. A proof knows the order of a tie by the id, and can't order a CheckIdentity.
  unreturned_check: store.Index<(Text, Text, Int, Moment, Text)>,
}

pub ItemIndexes is store.Indexes<Text, Item> {
  fn add_keys(edit self, id: Text, item: Item) {
    // `State.earlier_item` is proved from this.
    claim every key: (Text, Text, Int, Moment, Text) {
      (member_id, digits, cents, accepted_at, item_id) = key
      check = CheckIdentity { digits, cents }
      @unreturned_check.has(key)
        == ((old @unreturned_check).has(key)
          or (item_id == id and time_deposited(item, member_id, check) == accepted_at))
    }

    @member.add(item.member_id)
    @made_on.add((item.member_id, item.original.business_day))
    if item.original.upload.key is some(key) { @upload_key.add_unique((item.member_id, key)) }
    if item.correction?.upload.key is some(key) { @upload_key.add_unique((item.member_id, key)) }

    if item.standing() is some(standing) {
      @standing.add((Int(standing), item.latest().business_day))
      check = item.latest().upload.check_identity()
      @accepted_check.add((check, item.latest().decided_at))
      if standing == :posted { @posted_check.add(check) }
      if standing is :waiting | :posted {
        @unreturned_check.add(
          (item.member_id, check.digits, check.cents, item.latest().decided_at, id)
        )
      }
    }
  }
}

pub data QueueIndexes { accepted_at: store.Index<Moment> }

pub QueueIndexes is store.Indexes<Text, Moment> {
  fn add_keys(edit self, _id: Text, accepted_at: Moment) { @accepted_at.add(accepted_at) }
}

pub type State {
  accounts: store.Table<Text, Account> = store.Table(),  // by member id
  items: store.Table<Text, Item, store.InMemory, ItemIndexes> = store.Table(),
  day_totals: store.Table<(Text, Date), Amount> = store.Table(),  // by member id and business day

  // When each item that waits to be posted was accepted, by its id.
  queue: store.Table<Text, Moment, store.InMemory, QueueIndexes> = store.Table(),

  // The ids of items whose check had been accepted already. Times of acceptance can't tell which
  // came first, since they can tie, and the clock can be set back.
  duplicates: store.Table<Text, ()> = store.Table(),
}

pub State is store.Tables

pub const database = saved_state.Database<State>.new()

pub State is saved_state.Stored {
  keeps_members = true
  keeps_jobs = true
  keeps_files = true

  // Routes don't add mail themselves, so none can decide or return without it.
  fn add_to_change(before: State, edit after: State, edit tx: Tx) {
    add_notices(before, after, edit tx)
  }

  // The first rule that a change breaks is the one that's logged.
  fn rules(before: State, after: State, edit tx: Tx) {
    // A new table won't compile until it's listed here, as a reminder to give it rules.
    State { accounts: _, items: _, day_totals: _, queue: _, duplicates: _ } = after

    keep_upload_rules(before, after, edit tx)
    keep_limit_rules(before, after, edit tx)
    keep_decision_rules(before, after, edit tx)
    keep_handling_rules(before, after, edit tx)
    keep_queue_rules(before, after, edit tx)
    keep_mail_rule(before, after, edit tx)

    // A function with such a line passes on those of the functions that it calls, so each rule is
    // proved for each change. Without it, they'd have to be true of any two States.
    proved require true
  }
}
