// Deciding on an upload, and saving the decision. Both happen in one change, so uploads that arrive
// together can't each use the same part of a daily limit.
part of state

// Makes a new item from the caller's upload.
pub fn State.deposit(edit self, edit tx: Tx, id: Str, upload: Upload, business_day: Date) -> Item {
  item = Item { member_id: tx.user_id, original: @decide(tx, upload, business_day) }
  @items.insert(id, item)
  @follow_decision(item)
  item
}

fn State.decide(self, tx: Tx, upload: Upload, business_day: Date) -> Attempt {
  account = @accounts.get(tx.user_id)
    else fail error.forbidden("Only an enrolled member can deposit.", code: "not_enrolled")
  left_today = account.daily_limit - @accepted_on(tx.user_id, business_day)
  reasons = decision.reasons_to_reject(upload.keyed, upload.capture, left_today)
  Attempt { upload, decided_at: tx.now, business_day, reasons }
}

fn State.follow_decision(edit self, item: Item) {
  attempt = item.latest()
  if attempt.is_accepted() {
    total = @accepted_on(item.member_id, attempt.business_day) + attempt.upload.keyed
    @day_totals.put((item.member_id, attempt.business_day), total)
  }
}

fn State.accepted_on(self, member_id: Str, business_day: Date) -> Amount {
  @day_totals.get((member_id, business_day)) else 0
}
