// Deciding on an upload, and saving the decision. Both happen in one change, so uploads that arrive
// together can't each use the same part of a daily limit.
part of state

// Makes a new item from the caller's upload, unless they've made `daily_items` on that day already.
pub fn State.deposit(
  edit self,
  tx: Tx,
  id: Str,
  upload: Upload,
  business_day: Date,
  correction_window: Duration,
  daily_items: Int,
) -> Item {
  claim succeeds
    == (old @accounts.has(tx.user_id)
      and (old self).count_made_on(tx.user_id, business_day) < daily_items)
  claim if fails { identical(self, old self) }
  claim if succeeds {
    @items.get(id)?.original == (old self).decide(tx, upload, business_day)
  }

  // The member is told what was saved.
  claim if succeeds { result == @items.row(id) }

  if @count_made_on(tx.user_id, business_day) >= daily_items {
    fail error.new(
      429,
      "You've sent as many checks as you can for now. Send this one on a later business day.",
      code: "too_many_items",
    )
  }

  original = @decide(tx, upload, business_day)
  item = Item { member_id: tx.user_id, original, correction_window }
  @items.insert(id, item)
  @follow_decision(id, item)
  item
}

// Uses up the one correction of the caller's item, whether or not the new upload is accepted.
pub fn State.correct(edit self, tx: Tx, id: Str, upload: Upload, business_day: Date) -> Item {
  claim succeeds
    == (old @accounts.has(tx.user_id)
      and (old @items).get(id) is some(was)
      and was.member_id == tx.user_id
      and was.correction_refusal(tx.now) is none
      and upload.has_anything_in_common(was.original.upload))
  claim if fails { identical(self, old self) }

  // The member is told that it's a different check just when it is, and the item isn't at fault.
  claim if fails error.Error(e) {
    (e.code == "different_check")
      == (@items.get(id) is some(was)
        and was.member_id == tx.user_id
        and was.correction_refusal(tx.now) is none
        and not upload.has_anything_in_common(was.original.upload))
  }

  claim if succeeds {
    @items.get(id) is some(saved)
      and saved.correction == (old self).decide(tx, upload, business_day)
  }

  claim if succeeds { result == @items.row(id) }

  var item = error.found(@items.get(id))
  if item.member_id != tx.user_id { fail error.not_found() }
  if item.refusal_of(upload, tx.now) is some(refusal) { fail refused(refusal) }

  item.correction = @decide(tx, upload, business_day)
  @items.put(id, item)
  @follow_decision(id, item)
  item
}

fn refused(refusal: Refusal) -> error.Error {
  match refusal {
    :not_rejected => error.conflict("This item was accepted as it was.", code: "not_rejected")
    :already_corrected =>
      error.conflict("This item has had its one correction.", code: "already_corrected")
    :window_closed =>
      error.conflict("The time to correct this item is over.", code: "window_closed")
    :different_check => error.conflict(
      "This looks like a different check from the one that was rejected. Send it as a new deposit.",
      code: "different_check",
    )
  }
}

fn State.decide(self, tx: Tx, upload: Upload, business_day: Date) -> Attempt {
  // The rules would all hold if every upload were rejected, so this says exactly when one isn't.
  claim succeeds == @accounts.has(tx.user_id)
  claim if succeeds {
    result.reasons.is_empty() == (is_good(upload) and @has_room(tx.user_id, upload, business_day))
  }

  claim if succeeds {
    result.reasons.has(:missing_endorsement) == not upload.capture.endorsement_found
      and result.reasons.has(:amount_mismatch) == (upload.keyed != upload.capture.read_amount)
      and result.reasons.has(:over_daily_limit) == not @has_room(tx.user_id, upload, business_day)
      and result.reasons.has(:unreadable_account_line) == not upload.capture.has_readable_line()
  }

  claim if succeeds {
    result.upload == upload and result.business_day == business_day
  }

  // The rules would also hold if nobody were warned, or of a later item than the earliest.
  claim every id: Text {
    if succeeds and result.is_accepted() and @time_deposited(id, tx.user_id, upload) is some(time) {
      result.deposited_before is some(warning) and warning.accepted_at <= time
    }
  }

  account = @accounts.get(tx.user_id)
    else fail error.forbidden("Only an enrolled member can deposit.", code: "not_enrolled")
  left_today = account.daily_limit - @used_on(tx.user_id, business_day)
  reasons = decision.reasons_to_reject(upload.keyed, upload.capture, left_today)
  deposited_before = if reasons.is_empty() { @earlier_item(tx.user_id, upload) } else { none }
  Attempt { upload, decided_at: tx.now, business_day, reasons, deposited_before }
}

// Of the member's items for this check that are waiting or posted, the one that was accepted
// earliest. Unlike the queue's marks, it leaves out other members' items, since the member sees it.
fn State.earlier_item(self, member_id: Text, upload: Upload) -> EarlierItem? {
  claim if result is some(found) {
    @time_deposited(found.id, member_id, upload) == found.accepted_at
  }

  // A tie goes by id, so the answer depends on nothing but the member's own items.
  claim every id: Text {
    if @time_deposited(id, member_id, upload) is some(time) {
      result is some(found) and (found.accepted_at, found.id) <= (time, id)
    }
  }

  CheckIdentity { digits, cents } = upload.check_identity()
  same_check = @items.all_by(it => it.unreturned_check).under((member_id, digits, cents))
  ids = same_check.limit(1).keys()
  prove every other: Text {
    if @time_deposited(other, member_id, upload) is not none { ids.size > 0 }
  }

  id = try ids.first()
  item = @items.get(id) else panic("an index has only the rows of its table")
  accepted_at = item.latest().decided_at
  prove @time_deposited(id, member_id, upload) == accepted_at
  prove every other: Text {
    if @time_deposited(other, member_id, upload) is some(time) { accepted_at <= time }
  }

  prove every other: Text {
    if @items.row(other) is some(rival)
        and time_deposited(rival, member_id, upload.check_identity()) is some(time) {
      (accepted_at, id) <= (time, other)
    }
  }

  EarlierItem { id, accepted_at }
}

spec fn State.time_deposited(self, id: Str, member_id: Str, upload: Upload) -> Moment? {
  time_deposited(try @items.row(id), member_id, upload.check_identity())
}

// When the item was accepted, if it's this member's, is for this check and hasn't been returned.
spec fn time_deposited(item: Item, member_id: Str, check: CheckIdentity) -> Moment? {
  counts = item.member_id == member_id
    and item.is_accepted()
    and item.returned is none
    and item.latest().upload.check_identity() == check
  if counts { item.latest().decided_at } else { none }
}

spec fn State.has_room(self, member_id: Str, upload: Upload, business_day: Date) -> Bool {
  used = @day_totals.row((member_id, business_day)) else 0
  @accounts.row(member_id) is some(account)
    and used.units + upload.keyed.units <= account.daily_limit.units
}

fn State.follow_decision(edit self, id: Str, item: Item) {
  attempt = item.latest()
  if attempt.is_accepted() {
    total = @used_on(item.member_id, attempt.business_day) + attempt.upload.keyed
    @day_totals.put((item.member_id, attempt.business_day), total)
    @queue.put(id, attempt.decided_at)
    @mark_if_duplicate(id, attempt.upload)
  }
}
