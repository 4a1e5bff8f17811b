// Telling a new upload from one that's sent again under its key.
part of state

// An upload is new just when this is false.
pub fn State.has_used_key(self, member_id: Text, key: UploadKey?) -> Bool {
  claim result
    == (key is some(given) and any id: Text {
      @items.row(id) is some(item) and item.member_id == member_id and has_key(item, given)
    })

  key is some(given) and @items.count_by(it => it.upload_key, (member_id, given)) > 0
}

// For an upload under a key that the member has used, returns the item that it went to before, with
// its id. It fails if the key was another upload's. `corrected_id` is the item that this one is
// meant to correct, or none for a new deposit.
pub fn State.find_resent(
  self,
  member_id: Text,
  sent: Fingerprint,
  corrected_id: Str?,
) -> (Text, Item) {
  // No other upload passes for a resend, or the member would think that it had been deposited.
  claim if succeeds {
    (id, item) = result
    item == @items.row(id)
      and item.member_id == member_id
      and was_sent_to(id, item, sent, corrected_id)
  }

  // And a resend is never refused.
  claim every id: Text {
    if sent.key is not none
        and @items.row(id) is some(item)
        and item.member_id == member_id
        and was_sent_to(id, item, sent, corrected_id) {
      succeeds
    }
  }

  if sent.key is some(key)
      and @items.find(it => it.upload_key, (member_id, key)) is some((id, item)) {
    is_resend = match corrected_id {
      none => sent == item.original.upload.fingerprint()
      some(wanted) =>
        id == wanted and item.correction is some(earlier) and sent == earlier.upload.fingerprint()
    }

    if is_resend { return (id, item) }
  }

  fail error.conflict("That idempotency key was used for another upload.", code: "key_reused")
}

spec fn has_key(item: Item, key: Str) -> Bool {
  item.original.upload.key == key or item.correction?.upload.key == key
}

spec fn was_sent_to(id: Str, item: Item, sent: Fingerprint, corrected_id: Str?) -> Bool {
  if corrected_id is none { return is_same_form(sent, item.original.upload) }
  corrected_id == id and item.correction is some(earlier) and is_same_form(sent, earlier.upload)
}

// This lists what may differ, so a field that's added to an Upload has to be compared too.
spec fn is_same_form(a: Fingerprint, b: Upload) -> Bool {
  b == Upload { keyed: a.keyed, capture: a.capture, key: a.key, front: b.front, back: b.back }
    and a.front_sha256 == b.front.file.sha256
    and a.back_sha256 == b.back.file.sha256
}
