// What staff do with an item once it has been accepted.
part of state

// `other_id` is an item for the same check that stands posted.
pub data CheckAlreadyPosted { other_id: Text }

// Records that a waiting item was posted, and takes it off the queue. Looking for a duplicate is
// part of the same change, so tellers who act at once can't each post one check.
pub fn State.post(edit self, tx: Tx, id: Str, allows_duplicate: Bool = false) {
  claim succeeds
    == (old @queue.has(id)
      and (allows_duplicate or not any other: Text { (old self).stands_posted_for(other, id) }))
  claim if fails { identical(self, old self) }
  claim if fails CheckAlreadyPosted(refusal) { @stands_posted_for(refusal.other_id, id) }
  claim if succeeds {
    @items.row(id)?.posted is some(posting) and posting.allows_duplicate == allows_duplicate
  }

  if not @queue.has(id) { fail error.not_found() }
  var item = @items.get(id) else panic("no item is ever removed")
  if not item.is_waiting() { panic("only an item that's waiting is queued") }

  if not allows_duplicate and @posted_for_check(item.latest().upload) is some(other_id) {
    fail CheckAlreadyPosted { other_id }
  }

  item.posted = Posting { stamp: Stamp { teller_id: tx.user_id, at: tx.now }, allows_duplicate }
  @items.put(id, item)
  @queue.remove(id)
}

// Whether `other` is posted and not returned, and is for the same check as the item `id`.
spec fn State.stands_posted_for(self, other: Str, id: Str) -> Bool {
  @items.row(other) is some(rival)
    and rival.posted is not none
    and rival.returned is none
    and @items.row(id) is some(item)
    and rival.latest().upload.check_identity() == item.latest().upload.check_identity()
}

// The id of an item for the same check that stands posted, if there is one.
fn State.posted_for_check(self, upload: Upload) -> Text? {
  @items.all_with_key(it => it.posted_check, upload.check_identity()).limit(1).keys().first()
}

// Records that a waiting or posted item goes back to its member, and returns it as it was saved.
pub fn State.return_item(edit self, tx: Tx, id: Str, reason: ReturnReason, note: Note?) -> Item {
  // Neither its age nor a lowered limit stands in the way.
  claim succeeds
    == ((old @items).row(id) is some(was) and was.is_accepted() and was.returned is none)
  claim if fails { identical(self, old self) }
  claim if succeeds {
    result == @items.row(id)
      and result.returned is some(saved)
      and saved.reason == reason
      and saved.note == note
  }

  var item = error.found(@items.get(id))
  match item.standing() {
    none => fail error.conflict("This item was rejected.", code: "not_accepted")
    some(:returned_before_posting | :returned_after_posting) =>
      fail error.conflict("This item has been returned already.", code: "already_returned")
    some(:posted) => {}
    some(:waiting) => {
      Attempt { upload, business_day, .. } = item.latest()
      total = @used_on(item.member_id, business_day) - upload.keyed
      @day_totals.put((item.member_id, business_day), total)
    }
  }

  item.returned = Return { stamp: Stamp { teller_id: tx.user_id, at: tx.now }, reason, note }
  @items.put(id, item)
  @queue.remove(id)
  item
}

// The ids of the items that an earlier release took off the queue, and that don't say so yet.
pub fn State.unmarked_postings(self) -> List<Text> {
  claim every id: Text {
    result.has(id) == (is_waiting(@items.row(id)) and not @queue.has(id))
  }

  seem_to_wait = @items.all_by(it => it.standing).under(Int(Standing.waiting)).keys()
  prove every id in seem_to_wait { is_waiting(@items.row(id)) }
  seem_to_wait.filter(id => not @queue.has(id))
}

pub fn State.mark_earlier_postings(edit self, ids: [Text]) {
  claim every id in ids { @items.row(id)?.posted is not none }

  for id in ids {
    invariant every other: Text {
      identical(@items.row(other), (old @items).row(other))
        or ((old @items).row(other) is some(was)
          and was.is_waiting()
          and not @queue.has(other)
          and identical(@items.row(other), some(Item { ..was, posted: Posting { stamp: none } })))
    }

    invariant every total: (Text, Date) {
      @items.sum_change(old @items, item => {
        if (item.member_id, item.latest().business_day) == total {
          item.counted_amount().units
        } else {
          0
        }
      }) == 0
    }

    var item = @items.get(id) else panic("no item is ever removed")
    if @queue.has(id) or not item.is_waiting() { panic("it's one of `unmarked_postings`") }

    item.posted = Posting { stamp: none }
    @items.put(id, item)
  }
}
