// An item as the API shows it.
import json { Json }
import time { Date }
import server/members { Members }
import ./decision { Capture, Reason }
import ./item { Attempt, EarlierItem, Item, ReturnReason, Stamp }
import ./money { Amount }

pub type Status = accepted | rejected | returned

pub data ReasonView { code: Reason, message: Text }

pub data AttemptView {
  amount: Amount,
  capture: Capture,
  decided_at: Moment,
  business_day: Date,
  reasons: List<ReasonView>,
}

pub data PostingView { at: Moment?, by: Text? }
pub PostingView is Json { writes_null = true }

pub data ReturnView { at: Moment, by: Text?, reason: ReturnReason, note: Text? }
pub ReturnView is Json { writes_null = true }

// `correctable_until` is none unless the item may be corrected now.
pub data ItemView {
  id: Text,
  status: Status,
  correctable_until: Moment?,
  original: AttemptView,
  correction: AttemptView?,
  posted: PostingView?,
  returned: ReturnView?,
  deposited_before: EarlierItem?,
}

pub ItemView is Json { writes_null = true }

// The item as its member sees it, which names no teller.
pub fn ItemView.new(id: Str, item: Item, now: Moment) -> ItemView {
  claim result.posted?.by is none and result.returned?.by is none

  ItemView {
    id,
    status: status_of(item),
    correctable_until: if item.correction_refusal(now) is none { item.window_ends() } else { none },
    original: AttemptView(item.original),
    correction: item.correction.map(attempt => AttemptView(attempt)),
    posted: item.posted.map(posting => PostingView { at: posting.stamp?.at, by: none }),
    returned: item.returned.map(it => {
      ReturnView { at: it.stamp.at, by: none, reason: it.reason, note: it.note }
    }),
    deposited_before: item.latest().deposited_before,
  }
}

fn status_of(item: Item) -> Status {
  match item.standing() {
    none => :rejected
    some(:waiting | :posted) => :accepted
    some(:returned_before_posting | :returned_after_posting) => :returned
  }
}

// Read `people` after the item, so that they include its tellers, however new.
pub fn ItemView.for_staff(id: Str, item: Item, now: Moment, people: Members) -> ItemView {
  var view = ItemView(id, item, now)
  if edit view.posted is some(posted) { posted.by = teller_address(item.posted?.stamp, people) }
  if edit view.returned is some(returned) {
    returned.by = teller_address(item.returned?.stamp, people)
  }

  view
}

fn teller_address(stamp: Stamp?, people: Members) -> Text? {
  teller = people.get(try stamp?.teller_id) else panic("no account is ever removed")
  teller.name
}

fn AttemptView.new(attempt: Attempt) -> AttemptView {
  AttemptView {
    amount: attempt.upload.keyed,
    capture: attempt.upload.capture,
    decided_at: attempt.decided_at,
    business_day: attempt.business_day,
    reasons: attempt.reasons.map(reason => ReasonView { code: reason, message: reason.advice() }),
  }
}
