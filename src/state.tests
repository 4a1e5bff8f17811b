// These tests break each rule in `State.rules` on purpose. The routes never do, so nothing else
// would notice if a rule were weakened or removed.

// Returns the name of the rule that this edit breaks, if any.
fn broken_rule(before: State, take tx: Tx, make_edit: fn(edit State)) -> Text? {
  var after = copy before
  make_edit(edit after)
  saved_state.run_rules(before, after, edit tx)
  tx.broken_rule.map(rule => "{rule.text()}")
}

const noon = Moment.from_seconds(1_803_902_400)  // on Monday 2027-03-01, in UTC

fn as_member(id: Str, now: Moment = noon) -> Tx { saved_state.fake_tx(id, now) }
fn as_staff() -> Tx { saved_state.fake_tx("teller", noon, staff_role) }

test "only staff set a daily limit" {
  expect broken_rule(State {}, as_staff(), state => state.set_daily_limit("ann", 100)) is none
  expect broken_rule(State {}, as_member("ann"), state => state.set_daily_limit("ann", 100))
    == "only staff set a daily limit"
}
