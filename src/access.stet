// Who may see what. Members see their own account and items, and staff see every item.
part of state

pub fn State.own_account(self, caller: SignedIn<Text>) -> Account? { @accounts.get(caller.id) }

// Another member's item gets 404, as if it didn't exist.
pub fn State.visible_item(self, viewer: MaybeStaff<Text>, id: Str) -> Item {
  claim if succeeds {
    result.member_id == viewer.caller.id or viewer.staff is not none
  }

  item = error.found(@items.get(id))
  if item.member_id != viewer.caller.id and viewer.staff is none { fail error.not_found() }
  item
}

// The caller's items with their ids, newest first.
pub fn State.own_items(
  self,
  caller: SignedIn<Text>,
  wanted: WantedPage,
) -> store.Page<(Text, Item)> {
  rows = @items.all_with_key(it => it.member, caller.id).reversed()
  rows.page<(Text, Item)>(wanted.from, wanted.limit, (id, item) => (id, item))
}
