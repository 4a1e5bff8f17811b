// The daily limit on a member's amounts, and the daily cap on their new items.
part of state

fn keep_limit_rules(before: State, after: State, edit tx: Tx) {
  staff_set_limits = tx.role >= staff_role
    or after.accounts.all_changes(before.accounts, (_, was, now) => was == now)
  kept_staff_set_limits = tx.keeps_rule("only staff set a daily limit", staff_set_limits)
  proved require kept_staff_set_limits

  within_cap = after.items.all_changes(before.items, (_, was, now) => match (was, now) {
    (none, some(item)) => after.count_made_on(item.member_id, item.original.business_day)
      <= policy.current().daily_items
    else => true
  })

  kept_within_cap = tx.keeps_rule("no item is made past the daily cap", within_cap)
  proved require kept_within_cap

  // The daily limit takes two rules. The first keeps each total right, and the second limits it.
  totals_add_up = after.items.totals_match(
    before.items,
    key: item => (item.member_id, item.latest().business_day),
    amount: item => item.counted_amount().units,
    totals: after.day_totals,
    totals_before: before.day_totals,
    total: total => total.units,
  )
  kept_totals_add_up =
    tx.keeps_rule("a day's total is the sum of the items that count", totals_add_up)
  proved require kept_totals_add_up

  // This goes by acceptances, since a return may leave a total above a limit that was lowered.
  within_limit = after.items.all_changes(before.items, (_, was, now) => {
    is_accepted(was) or not is_accepted(now) or (now is some(item) and after.is_within_limit(item))
  })

  kept_within_limit = tx.keeps_rule("nothing is accepted past the daily limit", within_limit)
  proved require kept_within_limit
}

fn State.is_within_limit(self, item: Item) -> Bool {
  used = @day_totals.get((item.member_id, item.latest().business_day)) else 0
  @accounts.get(item.member_id) is some(account) and used <= account.daily_limit
}
