// What staff do with an item once it has been accepted.
part of state

// Records that a waiting item was posted, and takes it off the queue.
pub fn State.post(edit self, tx: Tx, id: Str) {
  if not @queue.has(id) { fail error.not_found() }
  var item = @items.get(id) else panic("no item is ever removed")
  if not item.is_waiting() { panic("only an item that's waiting is queued") }

  item.posted = Posting { stamp: Stamp { teller_id: tx.user_id, at: tx.now } }
  @items.put(id, item)
  @queue.remove(id)
}
