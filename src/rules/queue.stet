// When an item joins and leaves the queue for posting, its place there, and its duplicate mark.
part of state

fn keep_queue_rules(before: State, after: State, edit tx: Tx) {
  accepted_are_queued = after.items.all_changes(before.items, (id, was, now) => {
    is_accepted(was) or not is_accepted(now) or after.queue.has(id)
  })

  kept_accepted_are_queued =
    tx.keeps_rule("an item is queued when it's accepted", accepted_are_queued)
  proved require kept_accepted_are_queued

  queued_once = after.queue.all_changes(before.queue, (id, was, now) => match (was, now) {
    (none, some(_)) => is_accepted(after.items.get(id)) and not is_accepted(before.items.get(id))
    (some(_), none) => tx.role >= staff_role
    else => true
  })

  kept_queued_once =
    tx.keeps_rule("an item is queued at no other time, and only staff take it off", queued_once)
  proved require kept_queued_once

  handled_leave_queue = after.items.all_changes(before.items, (id, was, now) => {
    was == now or not is_accepted(now) or is_waiting(now) or not after.queue.has(id)
  })

  waiting_stay_queued = after.queue.all_changes(before.queue, (id, was, now) => {
    was == now or now is not none or not is_waiting(after.items.get(id))
  })

  kept_queue_follows = tx.keeps_rule(
    "an item leaves the queue just when it stops waiting",
    handled_leave_queue and waiting_stay_queued,
  )
  proved require kept_queue_follows

  queued_in_order = after.queue.all_changes(before.queue, (id, was, now) => {
    was == now or now is none or now == after.items.get(id)?.latest().decided_at
  })

  kept_queued_in_order =
    tx.keeps_rule("an item's place in the queue is its time of acceptance", queued_in_order)
  proved require kept_queued_in_order

  marked_once = after.duplicates.all_changes(before.duplicates, (id, was, now) => {
    was == now or (was is none and after.queue.has(id) and not is_accepted(before.items.get(id)))
  })

  kept_marked_once =
    tx.keeps_rule("a duplicate is marked only when it's accepted, and stays so", marked_once)
  proved require kept_marked_once
}
