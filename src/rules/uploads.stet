// Who may upload to an item, how often and until when.
part of state

fn keep_upload_rules(before: State, after: State, edit tx: Tx) {
  only_own_items = all_decided(before, after, (_, _, item) => item.member_id == tx.user_id)
  kept_only_own_items =
    tx.keeps_rule("only its member uploads an item, and nobody removes one", only_own_items)
  proved require kept_only_own_items

  accepted_is_final = all_decided(before, after, (_, was, _) => not is_accepted(was))
  kept_accepted_is_final =
    tx.keeps_rule("an accepted item's uploads and decisions never change", accepted_is_final)
  proved require kept_accepted_is_final

  corrected_once = all_decided(before, after, (_, was, item) => match was {
    none => item.correction is none and item.original.decided_at == tx.now
    some(old_item) => is_timely_correction(old_item, item, tx.now)
  })

  kept_corrected_once = tx.keeps_rule(
    "an item is decided again only by one correction, within its window",
    corrected_once,
  )
  proved require kept_corrected_once

  not_a_different_check =
    all_decided(before, after, (_, _, item) => uploads_have_something_in_common(item))
  kept_not_a_different_check =
    tx.keeps_rule("a correction has something in common with its original", not_a_different_check)
  proved require kept_not_a_different_check

  // A route that could choose a decision's time or its day could spend another day's limit.
  dated_now = all_decided(before, after, (_, _, item) => is_dated(item.latest(), tx.now))
  kept_dated_now =
    tx.keeps_rule("a decision has the time and the business day of its change", dated_now)
  proved require kept_dated_now

  window_as_set = after.items.all_changes(before.items, (_, was, now) => {
    was is not none or now?.correction_window == policy.current().correction_window
  })

  kept_window_as_set = tx.keeps_rule("a new item gets the window that's set", window_as_set)
  proved require kept_window_as_set
}

fn is_timely_correction(before: Item, after: Item, now: Moment) -> Bool {
  before.original.reasons.size > 0
    and before.correction is none
    and now < before.original.decided_at + before.correction_window
    and after == Item { ..before, correction: after.correction }
}

fn uploads_have_something_in_common(item: Item) -> Bool {
  correction = item.correction else return true
  correction.upload.has_anything_in_common(item.original.upload)
}

fn is_dated(attempt: Attempt, now: Moment) -> Bool {
  attempt.decided_at == now and attempt.business_day == policy.current().calendar.business_day(now)
}
