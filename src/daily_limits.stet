// Each member's daily limit, and how much of it and of the daily cap they've used.
part of state

pub fn State.is_enrolled(self, member_id: Str) -> Bool { @accounts.has(member_id) }

pub fn State.set_daily_limit(edit self, member_id: Str, daily_limit: Amount) {
  @accounts.put(member_id, Account { daily_limit })
}

// How much of a day's limit a member has used, which leaves out what was returned before posting.
fn State.used_on(self, member_id: Str, business_day: Date) -> Amount {
  @day_totals.get((member_id, business_day)) else 0
}

// How many items a member made on a business day, whatever has become of them since.
fn State.count_made_on(self, member_id: Text, business_day: Date) -> Int {
  // The code and the rules both call this, so only this claim would notice a slip in the index.
  claim every id: Text {
    @items.rows_with(it => it.made_on, (member_id, business_day)).has(id)
      == (@items.row(id) is some(item)
        and item.member_id == member_id
        and item.original.business_day == business_day)
  }

  claim result == min(@items.rows_with(it => it.made_on, (member_id, business_day)).size(), 1 << 50)

  @items.count_by(it => it.made_on, (member_id, business_day))
}
