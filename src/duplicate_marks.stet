// The marks by which the queue shows that a check was accepted more than once, whoever sent it.
part of state

// Call this when the item `id` has just been saved as accepted.
fn State.mark_if_duplicate(edit self, id: Str, accepted: Upload) {
  same_check = @items.all_by(it => it.accepted_check).under(accepted.check_identity())
  if same_check.limit(2).count() > 1 { @duplicates.insert(id, ()) }
}

// The first item that was accepted for the same check, unless that's this one.
fn State.possible_duplicate_of(self, id: Str, accepted: Item) -> Text? {
  first_id = @first_for_check(accepted.latest().upload)
  if first_id == id { none } else { first_id }
}

// Items that are older than the table `duplicates` aren't in it, so among those this goes by time.
fn State.first_for_check(self, accepted: Upload) -> Text {
  for row in @items.all_by(it => it.accepted_check).under(accepted.check_identity()) {
    if not @duplicates.has(row.key()) { return row.key() }
  }

  panic("the first item for a check isn't a duplicate")
}
