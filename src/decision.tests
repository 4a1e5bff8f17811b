fn capture(read_amount: Amount, endorsement_found: Bool = true) -> Capture {
  Capture { read_amount, account_line: "T123456780T 4455667U 1001", endorsement_found }
}

test "an endorsed check whose amounts match is accepted, up to the last cent of the limit" {
  expect reasons_to_reject(125.40, capture(125.40), left_today: 125.40) == []
  expect reasons_to_reject(125.40, capture(125.40), left_today: 125.39) == [:over_daily_limit]
  expect reasons_to_reject(0.01, capture(0.01), left_today: 0) == [:over_daily_limit]
}

test "one cent either way is a mismatch" {
  expect reasons_to_reject(125.40, capture(each(125.39, 125.41, 0)), 500) == [:amount_mismatch]
}

test "a check with no endorsement is rejected" {
  expect reasons_to_reject(20, capture(20, false), 500) == [:missing_endorsement]
}

test "a line needs a digit from 0 to 9, and can't have a question mark" {
  readable = Capture { ..capture(20), account_line: each("0", "T9T", "⑆1⑆ 2⑈") }
  expect reasons_to_reject(20, readable, 500) == []

  unread = Capture {
    ..capture(20),
    account_line: each("?", "?1", "1?", "T U", "/:", "١٢٣", "１２"),
  }

  expect reasons_to_reject(20, unread, 500) == [:unreadable_account_line]
}

test "every reason is given at once" {
  worst = Capture { ..capture(90, false), account_line: "?" }
  expect reasons_to_reject(900, worst, 500)
    == [:missing_endorsement, :amount_mismatch, :over_daily_limit, :unreadable_account_line]
}
