// That a member is mailed at each decision and each return.
part of state

fn keep_mail_rule(before: State, after: State, edit tx: Tx) {
  // A proof can't see into the queue of jobs, so this one is only checked.
  mail_is_waiting = after.items.all_changes(before.items, (_, was, now) => {
    (keeps_decisions(was, now) and was?.returned == now?.returned)
      or (now is some(item) and Notices {}.count_for(tx, item.member_id) > 0)
  })

  tx.guard_rule("a decision or a return is saved with its mail", mail_is_waiting)
}
