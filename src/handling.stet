// What staff do with an item once it has been accepted.
part of state

// `other_id` is an item for the same check that stands posted.
pub data CheckAlreadyPosted { other_id: Text }

// Records that a waiting item was posted, and takes it off the queue. Looking for a duplicate is
// part of the same change, so tellers who act at once can't each post one check.
pub fn State.post(edit self, tx: Tx, id: Str, allows_duplicate: Bool = false) {
  if not @queue.has(id) { fail error.not_found() }
  var item = @items.get(id) else panic("no item is ever removed")
  if not item.is_waiting() { panic("only an item that's waiting is queued") }

  if not allows_duplicate and @posted_for_check(item.latest().upload) is some(other_id) {
    fail CheckAlreadyPosted { other_id }
  }

  item.posted = Posting { stamp: Stamp { teller_id: tx.user_id, at: tx.now }, allows_duplicate }
  @items.put(id, item)
  @queue.remove(id)
}

// The id of an item for the same check that stands posted, if there is one.
fn State.posted_for_check(self, upload: Upload) -> Text? {
  @items.all_with_key(it => it.posted_check, upload.check_identity()).limit(1).keys().first()
}

// Records that a waiting or posted item goes back to its member, and returns it as it was saved.
pub fn State.return_item(edit self, tx: Tx, id: Str, reason: ReturnReason, note: Note?) -> Item {
  var item = error.found(@items.get(id))
  match item.standing() {
    none => fail error.conflict("This item was rejected.", code: "not_accepted")
    some(:returned_before_posting | :returned_after_posting) =>
      fail error.conflict("This item has been returned already.", code: "already_returned")
    some(:posted) => {}
    some(:waiting) => {
      Attempt { upload, business_day, .. } = item.latest()
      total = @accepted_on(item.member_id, business_day) - upload.keyed
      @day_totals.put((item.member_id, business_day), total)
    }
  }

  item.returned = Return { stamp: Stamp { teller_id: tx.user_id, at: tx.now }, reason, note }
  @items.put(id, item)
  @queue.remove(id)
  item
}

// The ids of the items that an earlier release took off the queue, and that don't say so yet.
pub fn State.unmarked_postings(self) -> List<Text> {
  seem_to_wait = @items.all_by(it => it.standing).under(Int(Standing.waiting)).keys()
  seem_to_wait.filter(id => not @queue.has(id))
}

pub fn State.mark_earlier_postings(edit self, ids: [Text]) {
  for id in ids {
    invariant every other: Text {
      identical(@items.row(other), (old @items).row(other))
        or ((old @items).row(other) is some(was)
          and was.is_waiting()
          and not @queue.has(other)
          and identical(@items.row(other), some(Item { ..was, posted: Posting { stamp: none } })))
    }

    invariant every total: (Text, Date) {
      @items.sum_change(old @items, item => {
        if (item.member_id, item.latest().business_day) == total {
          item.counted_amount().units
        } else {
          0
        }
      }) == 0
    }

    var item = @items.get(id) else panic("no item is ever removed")
    if @queue.has(id) or not item.is_waiting() { panic("it's one of `unmarked_postings`") }

    item.posted = Posting { stamp: none }
    @items.put(id, item)
  }
}
