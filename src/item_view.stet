// An item as the API shows it.
import json { Json }
import time { Date }
import ./decision { Capture, Reason }
import ./item { Attempt, Item }
import ./money { Amount }

pub type Status = accepted | rejected

pub data ReasonView { code: Reason, message: Text }

pub data AttemptView {
  amount: Amount,
  capture: Capture,
  decided_at: Moment,
  business_day: Date,
  reasons: List<ReasonView>,
}

// `correctable_until` is none unless the item may be corrected now.
pub data ItemView {
  id: Text,
  status: Status,
  correctable_until: Moment?,
  original: AttemptView,
  correction: AttemptView?,
}

pub ItemView is Json { writes_null = true }

pub fn ItemView.new(id: Str, item: Item, now: Moment) -> ItemView {
  ItemView {
    id,
    status: if item.is_accepted() { :accepted } else { :rejected },
    correctable_until: if item.correction_refusal(now) is none { item.window_ends() } else { none },
    original: AttemptView(item.original),
    correction: item.correction.map(attempt => AttemptView(attempt)),
  }
}

fn AttemptView.new(attempt: Attempt) -> AttemptView {
  AttemptView {
    amount: attempt.upload.keyed,
    capture: attempt.upload.capture,
    decided_at: attempt.decided_at,
    business_day: attempt.business_day,
    reasons: attempt.reasons.map(reason => ReasonView { code: reason, message: reason.advice() }),
  }
}
