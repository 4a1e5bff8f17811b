// An item as the API shows it.
import json { Json }
import time { Date }
import ./decision { Capture, Reason }
import ./item { Attempt, Item }
import ./money { Amount }

pub type Status = accepted | rejected

pub data ReasonView { code: Reason, message: Text }

pub data AttemptView {
  amount: Amount,
  capture: Capture,
  decided_at: Moment,
  business_day: Date,
  reasons: List<ReasonView>,
}

pub data ItemView { id: Text, status: Status, original: AttemptView }
pub ItemView is Json { writes_null = true }

pub fn ItemView.new(id: Str, item: Item) -> ItemView {
  ItemView {
    id,
    status: if item.is_accepted() { :accepted } else { :rejected },
    original: AttemptView(item.original),
  }
}

fn AttemptView.new(attempt: Attempt) -> AttemptView {
  AttemptView {
    amount: attempt.upload.keyed,
    capture: attempt.upload.capture,
    decided_at: attempt.decided_at,
    business_day: attempt.business_day,
    reasons: attempt.reasons.map(reason => ReasonView { code: reason, message: reason.advice() }),
  }
}
