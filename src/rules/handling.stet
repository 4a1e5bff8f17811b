// Who may post or return an item, and how often.
part of state

fn keep_handling_rules(before: State, after: State, edit tx: Tx) {
  // A posting has no stamp only if the item had left the queue already, in an earlier release.
  posted_once = after.items.all_changes(before.items, (id, was, now) => {
    was?.posted == now?.posted
      or (is_waiting(was) and now?.posted is some(posting) and match posting.stamp {
        some(stamp) => before.queue.has(id) and is_by_caller(stamp, tx)
        none => not before.queue.has(id)
      })
  })

  kept_posted_once =
    tx.keeps_rule("only staff post an item, once, and under their own stamp", posted_once)
  proved require kept_posted_once

  check_posted_once = after.items.all_changes(before.items, (_, was, now) => {
    was?.posted == now?.posted or (now is some(item) and not after.is_unwanted_duplicate(item))
  })

  kept_check_posted_once =
    tx.keeps_rule("a check is posted twice only if the teller allows it", check_posted_once)
  proved require kept_check_posted_once

  returned_once = after.items.all_changes(before.items, (_, was, now) => {
    was?.returned == now?.returned
      or (is_accepted(was)
        and was?.returned is none
        and was?.posted == now?.posted
        and now?.returned is some(returned)
        and is_by_caller(returned.stamp, tx))
  })

  kept_returned_once =
    tx.keeps_rule("only staff return an item, for good, and under their own stamp", returned_once)
  proved require kept_returned_once
}

fn is_by_caller(stamp: Stamp, tx: Tx) -> Bool {
  tx.role >= staff_role and stamp.teller_id == tx.user_id and stamp.at == tx.now
}

// Earlier releases didn't look for duplicates, so a posting with no stamp may be one.
fn State.is_unwanted_duplicate(self, item: Item) -> Bool {
  item.posted is some(posting)
    and posting.stamp is not none
    and not posting.allows_duplicate
    and @items.count_by(it => it.posted_check, item.latest().upload.check_identity()) > 1
}
