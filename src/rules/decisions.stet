// What may be accepted, what a rejection has to say, and what a warning may name.
part of state

fn keep_decision_rules(before: State, after: State, edit tx: Tx) {
  only_good_items = all_decided(before, after, (_, _, item) => {
    not item.is_accepted() or is_good(item.latest().upload)
  })

  kept_only_good_items = tx.keeps_rule(
    "an accepted item is endorsed, its amounts match and its line was read",
    only_good_items,
  )
  proved require kept_only_good_items

  // The other rules would let a route reject anything, for any reason.
  fairly_rejected = all_decided(before, after, (_, _, item) => {
    item.is_accepted() or after.has_true_reasons(item)
  })

  kept_fairly_rejected =
    tx.keeps_rule("a rejection has every reason that applies, and no other", fairly_rejected)
  proved require kept_fairly_rejected

  // A warning is part of a decision, so the rules on uploads keep it from changing afterward.
  truly_warned = all_decided(before, after, (id, _, item) => before.bears_out_warning(id, item))
  kept_truly_warned = tx.keeps_rule(
    "a warning names its member's other item of that check, which is waiting or posted",
    truly_warned,
  )
  proved require kept_truly_warned
}

fn is_good(upload: Upload) -> Bool {
  upload.capture.endorsement_found
    and upload.keyed.units == upload.capture.read_amount.units
    and line_was_read(upload.capture)
}

fn line_was_read(capture: Capture) -> Bool {
  claim result == capture.has_readable_line()

  line = capture.account_line.bytes
  line.all(byte => byte != '?') and line.any(byte => '0' <= byte <= '9')
}

fn State.has_true_reasons(self, rejected: Item) -> Bool {
  Attempt { upload, business_day, reasons, .. } = rejected.latest()
  used = @day_totals.get((rejected.member_id, business_day)) else 0
  @accounts.get(rejected.member_id) is some(account)
    and reasons.has(:missing_endorsement) == not upload.capture.endorsement_found
    and reasons.has(:amount_mismatch) == (upload.keyed.units != upload.capture.read_amount.units)
    and reasons.has(:over_daily_limit)
      == (used.units + upload.keyed.units > account.daily_limit.units)
    and reasons.has(:unreadable_account_line) == not line_was_read(upload.capture)
}

// `self` is the State from before the item was decided.
fn State.bears_out_warning(self, id: Str, item: Item) -> Bool {
  warning = item.latest().deposited_before else return true
  item.is_accepted()
    and warning.id != id
    and @items.get(warning.id) is some(earlier)
    and earlier.member_id == item.member_id
    and earlier.is_accepted()
    and earlier.returned is none
    and earlier.latest().upload.check_identity() == item.latest().upload.check_identity()
    and earlier.latest().decided_at == warning.accepted_at
}
