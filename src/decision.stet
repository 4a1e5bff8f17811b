// Whether an upload is accepted, and what the member is told if it isn't.
import json { Json }
import ./money { Amount, Usd }

// The line that's printed along the bottom of a check. Apps spell its symbols in different ways.
pub type AccountLine = Text
  where not it.is_blank() and it.size <= 200, "must have 1 to 200 bytes, and not be blank"

// What the capture app found in the images. No field has a default, so a record that leaves out
// `endorsement_found` can't pass for either answer.
pub data Capture is Json { read_amount: Amount, account_line: AccountLine, endorsement_found: Bool }

// The app puts a ? where it couldn't read a character. Checks are told apart by their lines'
// digits, so a line that lacks some could hide a duplicate, or pass for another check's.
pub fn Capture.has_readable_line(self) -> Bool {
  claim result
    == (every byte in @account_line.bytes { byte != '?' }
      and any byte in @account_line.bytes { '0' <= byte <= '9' })

  not @account_line.has('?') and @account_line.bytes.any(byte => byte.is_digit())
}

// The amount that the member keyed. The app may read a zero, but nobody deposits one.
pub type KeyedAmount = Amount where it > 0

pub type Reason = missing_endorsement | amount_mismatch | over_daily_limit | unreadable_account_line

pub table Reason.advice(self) -> Str {
  :missing_endorsement     => "We found no endorsement. Sign the back of the check, and photograph it again."
  :amount_mismatch         => "The amount you entered isn't the amount we read. Enter it as it's written on the check, or take a clearer photograph."
  :over_daily_limit        => "This check would take you over your daily limit. Send it on a later business day, or ask us to raise your limit."
  :unreadable_account_line => "We couldn't read the account line. Photograph the check again, with the numbers along the bottom clear."
}

// Returns no reasons for an upload that's accepted. Otherwise it returns all that apply, since the
// member has only one correction in which to mend them.
pub fn reasons_to_reject(keyed: KeyedAmount, capture: Capture, left_today: Usd) -> List<Reason> {
  claim result.is_empty()
    == (keyed.units == capture.read_amount.units
      and capture.endorsement_found
      and keyed <= left_today
      and capture.has_readable_line())
  claim result.has(:missing_endorsement) == not capture.endorsement_found
  claim result.has(:amount_mismatch) == (keyed.units != capture.read_amount.units)
  claim result.has(:over_daily_limit) == (keyed > left_today)
  claim result.has(:unreadable_account_line) == not capture.has_readable_line()

  var reasons = List<Reason>()
  if not capture.endorsement_found { reasons.push(:missing_endorsement) }
  if keyed != capture.read_amount { reasons.push(:amount_mismatch) }
  if keyed > left_today { reasons.push(:over_daily_limit) }
  if not capture.has_readable_line() { reasons.push(:unreadable_account_line) }
  reasons
}
