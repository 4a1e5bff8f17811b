// What staff do with an item once it has been accepted.
part of state

// Records that a waiting item was posted, and takes it off the queue.
pub fn State.post(edit self, tx: Tx, id: Str) {
  if not @queue.has(id) { fail error.not_found() }
  var item = @items.get(id) else panic("no item is ever removed")
  if not item.is_waiting() { panic("only an item that's waiting is queued") }

  item.posted = Posting { stamp: Stamp { teller_id: tx.user_id, at: tx.now } }
  @items.put(id, item)
  @queue.remove(id)
}

// The ids of the items that an earlier release took off the queue, and that don't say so yet.
pub fn State.unmarked_postings(self) -> List<Text> {
  seem_to_wait = @items.all_by(it => it.standing).under(Int(Standing.waiting)).keys()
  seem_to_wait.filter(id => not @queue.has(id))
}

pub fn State.mark_earlier_posting(edit self, id: Str) {
  var item = @items.get(id) else panic("no item is ever removed")
  if @queue.has(id) or not item.is_waiting() { panic("it's one of `unmarked_postings`") }

  item.posted = Posting { stamp: none }
  @items.put(id, item)
}
