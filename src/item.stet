// A deposit item: one check, with what was uploaded for it, what was decided and what became of it.
import time { Date }
import server/attachments
import ./decision { Capture, KeyedAmount, Reason }
import ./money { Amount }
import ./upload_form { ImageFormat, UploadForm }

pub data Image { file: attachments.File, format: ImageFormat }

// An upload's idempotency-key header, by which the app can resend it safely.
pub type UploadKey = Text where 1 <= it.size <= 255, "must have 1 to 255 bytes"

pub data Upload { keyed: KeyedAmount, capture: Capture, front: Image, back: Image, key: UploadKey? }

// `front` and `back` are the form's images, once they've been stored.
pub fn Upload.new(
  form: UploadForm,
  key: UploadKey?,
  front: attachments.File,
  back: attachments.File,
) -> Upload {
  Upload {
    keyed: form.keyed,
    capture: form.capture,
    front: Image { file: front, format: form.front.format },
    back: Image { file: back, format: form.back.format },
    key,
  }
}

// What a resend has in common with its upload. It has the images' hashes in place of their files,
// so a resend's images needn't be stored.
pub data Fingerprint {
  keyed: KeyedAmount,
  capture: Capture,
  front_sha256: Text,
  back_sha256: Text,
  key: UploadKey?,
}

pub fn Fingerprint.new(form: UploadForm, key: UploadKey?) -> Fingerprint {
  UploadForm { keyed, capture, front, back } = form
  Fingerprint { keyed, capture, front_sha256: front.hash(), back_sha256: back.hash(), key }
}

pub fn Upload.fingerprint(self) -> Fingerprint {
  Upload { keyed, capture, front, back, key } = self
  Fingerprint {
    keyed,
    capture,
    front_sha256: front.file.sha256,
    back_sha256: back.file.sha256,
    key,
  }
}

// Two uploads are of the same check if they have the same digits in their account lines, and the
// same read amount.
pub data CheckIdentity { digits: Text, cents: Int }
pub CheckIdentity is Ordered

pub fn Upload.check_identity(self) -> CheckIdentity {
  var digits = ""
  for char in @capture.account_line.chars {
    if char.is_digit() { digits.push_char(char) }
  }

  CheckIdentity { digits, cents: @capture.read_amount.units }
}

// A correction may mend a misread line or a wrong amount, so it needn't match its original. But
// with neither the line's digits nor any amount in common, it's of a different check.
pub fn Upload.has_anything_in_common(self, other: Upload) -> Bool {
  // The code and the rules both call this, so only this claim would notice a slip in it.
  claim result
    == (@check_identity().digits == other.check_identity().digits
      or @keyed == other.keyed
      or @keyed == other.capture.read_amount
      or @capture.read_amount == other.keyed
      or @capture.read_amount == other.capture.read_amount)

  amounts: [Amount; 2] = [@keyed, @capture.read_amount]
  amounts.has(other.keyed)
    or amounts.has(other.capture.read_amount)
    or @check_identity().digits == other.check_identity().digits
}

// Another item of the same member and the same check.
pub data EarlierItem { id: Text, accepted_at: Moment }

// An upload, and the decision on it. It was accepted if there are no reasons to reject it.
// `deposited_before` is only a warning to the member, and only an acceptance has one.
pub data Attempt {
  upload: Upload,
  decided_at: Moment,
  business_day: Date,
  reasons: List<Reason>,
  deposited_before: EarlierItem? = none,
}

pub fn Attempt.is_accepted(self) -> Bool { @reasons.is_empty() }

// Which teller did something to an item, and when.
pub data Stamp { teller_id: Text, at: Moment }

// `stamp` is none if an earlier release took the item off the queue. `allows_duplicate` says
// that the teller wanted it posted even if another item of its check was.
pub data Posting { stamp: Stamp?, allows_duplicate: Bool = false }

pub type ReturnReason = duplicate | unreadable_image | not_endorsed | unpaid | other

// What a teller writes to the member.
pub type Note = Text where it.char_count() <= 500, "must have at most 500 characters"

pub data Return { stamp: Stamp, reason: ReturnReason, note: Note? }

// `correction_window` is saved with the item, so that a change of setting can't move a deadline
// that the member has been told.
pub data Item {
  member_id: Text,
  original: Attempt,
  correction_window: Duration,
  correction: Attempt? = none,
  posted: Posting? = none,
  returned: Return? = none,
} where (posted is none and returned is none) or (correction else original).is_accepted()

// The attempt whose decision stands.
pub fn Item.latest(self) -> read Attempt {
  // The code and the rules both call this and the next three, so only their own claims would notice
  // a slip in one.
  claim result == (@correction else @original)

  if @correction is some(correction) { correction } else { @original }
}

// This is about the decision, so it's still true once the item has been returned.
pub fn Item.is_accepted(self) -> Bool {
  claim result == ((@correction else @original).reasons.size == 0)

  @latest().is_accepted()
}

// What has become of an item that was accepted.
pub type Standing = waiting | posted | returned_before_posting | returned_after_posting

// Returns none for an item that's rejected.
pub fn Item.standing(self) -> Standing? {
  claim (result is none) == not @is_accepted()
  claim if result is some(standing) {
    (standing is :posted | :returned_after_posting) == (@posted is not none)
      and (standing is :returned_before_posting | :returned_after_posting)
        == (@returned is not none)
  }

  if not @is_accepted() { return none }
  match (@posted, @returned) {
    (none, none) => :waiting
    (some(_), none) => :posted
    (none, some(_)) => :returned_before_posting
    (some(_), some(_)) => :returned_after_posting
  }
}

pub fn Item.is_waiting(self) -> Bool { @standing() == :waiting }

// What the item adds to its member's total for its business day.
pub fn Item.counted_amount(self) -> Amount {
  claim if @is_accepted() and (@returned is none or @posted is not none) {
    result == @latest().upload.keyed
  } else {
    result == 0
  }

  match @standing() {
    none | some(:returned_before_posting) => 0
    some(:waiting | :posted | :returned_after_posting) => @latest().upload.keyed
  }
}

// The first moment at which a correction is late.
pub fn Item.window_ends(self) -> Moment { @original.decided_at + @correction_window }

pub type Refusal = not_rejected | already_corrected | window_closed | different_check

// Returns none if this upload may correct the item now.
pub fn Item.refusal_of(self, correction: Upload, now: Moment) -> Refusal? {
  if @correction_refusal(now) is some(refusal) { return refusal }
  if not correction.has_anything_in_common(@original.upload) { return :different_check }
  none
}

// Why the item can't be corrected now by any upload, or none if it can be.
pub fn Item.correction_refusal(self, now: Moment) -> Refusal? {
  claim (result is none)
    == (@original.reasons.size > 0
      and @correction is none
      and now < @original.decided_at + @correction_window)
  claim result != :different_check

  if @original.is_accepted() { return :not_rejected }
  if @correction is not none { return :already_corrected }
  if now >= @window_ends() { return :window_closed }
  none
}
