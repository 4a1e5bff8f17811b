// A deposit item: one check, with what was uploaded for it and what was decided.
import time { Date }
import server/attachments
import ./decision { Capture, KeyedAmount, Reason }
import ./money { Amount }
import ./upload_form { ImageFormat }

pub data Image { file: attachments.File, format: ImageFormat }
pub data Upload { keyed: KeyedAmount, capture: Capture, front: Image, back: Image }

// An upload, and the decision on it. It was accepted if there are no reasons to reject it.
pub data Attempt { upload: Upload, decided_at: Moment, business_day: Date, reasons: List<Reason> }

pub fn Attempt.is_accepted(self) -> Bool { @reasons.is_empty() }

pub data Item { member_id: Text, original: Attempt }

// The attempt whose decision stands.
pub fn Item.latest(self) -> read Attempt { @original }

pub fn Item.is_accepted(self) -> Bool { @latest().is_accepted() }

// What the item adds to its member's total for its business day.
pub fn Item.accepted_amount(self) -> Amount {
  if @is_accepted() { @latest().upload.keyed } else { 0 }
}
