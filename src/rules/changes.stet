// The terms that the rules share for what a change does to an item.
//
// The predicates in this folder are written apart from the code that they judge, so that a slip
// there breaks a rule. Don't merge the two. Where both do call one function, such as
// `Item.standing`, it has a claim of its own, apart from `Upload.check_identity`, which is only
// tested.
part of state

// Whether `holds` is true of each item that a change makes or decides on again. It's given the
// item's id, and the item as it was and as it is. This is false if an item is removed.
fn all_decided(before: State, after: State, holds: fn(Text, Item?, Item) -> Bool) -> Bool {
  after.items.all_changes(before.items, (id, was, now) => {
    keeps_decisions(was, now) or (now is some(item) and holds(id, was, item))
  })
}

// Whether a change to a row leaves all of it alone but what staff record.
fn keeps_decisions(was: Item?, now: Item?) -> Bool {
  match (was, now) {
    (some(before), some(after)) => after
      == Item { ..before, posted: after.posted, returned: after.returned }
    else => was == now
  }
}

fn is_accepted(row: Item?) -> Bool { row is some(item) and item.is_accepted() }

fn is_waiting(row: Item?) -> Bool { row is some(item) and item.is_waiting() }
