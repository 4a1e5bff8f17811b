// Who may see what. Members see their own account and items, and staff see everyone's.
part of state

// How much of their daily limit a member has used on one business day. An item that was returned
// before posting uses none.
pub data Usage { daily_limit: Amount, business_day: Date, used: Amount }

pub fn State.own_usage(self, caller: SignedIn<Text>, business_day: Date) -> Usage? {
  claim (result is none) == not @accounts.has(caller.id)
  claim if result is some(usage) {
    usage.daily_limit == @accounts.row(caller.id)?.daily_limit
      and usage.business_day == business_day
      and usage.used == (@day_totals.row((caller.id, business_day)) else 0)
  }

  @usage(caller.id, business_day)
}

pub fn State.usage_for_staff(
  self,
  _staff: Staff<Text>,
  member_id: Str,
  business_day: Date,
) -> Usage? {
  @usage(member_id, business_day)
}

fn State.usage(self, member_id: Str, business_day: Date) -> Usage? {
  Account { daily_limit } = try @accounts.get(member_id)
  Usage { daily_limit, business_day, used: @used_on(member_id, business_day) }
}

// Another member's item gets 404, as if it didn't exist.
pub fn State.visible_item(self, viewer: MaybeStaff<Text>, id: Str) -> Item {
  claim succeeds
    == (@items.row(id) is some(row)
      and (row.member_id == viewer.caller.id or viewer.staff is not none))
  claim if succeeds {
    (result.member_id == viewer.caller.id or viewer.staff is not none) and result == @items.row(id)
  }

  item = error.found(@items.get(id))
  if item.member_id != viewer.caller.id and viewer.staff is none { fail error.not_found() }
  item
}

// The caller's items with their ids, newest first.
pub fn State.own_items(
  self,
  caller: SignedIn<Text>,
  wanted: WantedPage,
) -> store.Page<(Text, Item)> {
  claim every listed in result.items {
    listed.1.member_id == caller.id and @items.row(listed.0) == listed.1
  }

  @items_of(caller.id, wanted)
}

// The same for any member who's enrolled.
pub fn State.items_for_staff(
  self,
  _staff: Staff<Text>,
  member_id: Str,
  wanted: WantedPage,
) -> store.Page<(Text, Item)> {
  claim if succeeds {
    every listed in result.items {
      listed.1.member_id == member_id and @items.row(listed.0) == listed.1
    }
  }

  if not @is_enrolled(member_id) { fail error.not_found() }
  @items_of(member_id, wanted)
}

fn State.items_of(self, member_id: Text, wanted: WantedPage) -> store.Page<(Text, Item)> {
  rows = @items.all_with_key(it => it.member, member_id).reversed()
  rows.page<(Text, Item)>(wanted.from, wanted.limit, (id, item) => (id, item))
}

// `possible_duplicate_of` may be another member's item, so only staff see it.
pub data QueuedItem { id: Text, item: Item, possible_duplicate_of: Text? }

// The items that wait to be posted, in the order that they were accepted.
pub fn State.queued_items(self, _staff: Staff<Text>, wanted: WantedPage) -> store.Page<QueuedItem> {
  // Whoever posts from this list posts only what's waiting, as it was saved.
  claim every listed in result.items {
    @queue.has(listed.id) and @items.row(listed.id) == listed.item
  }

  ids = @queue.all_by(it => it.accepted_at).page<Text>(wanted.from, wanted.limit, (id, _) => id)
  var items = List<QueuedItem>()
  for id in ids.items {
    item = @items.get(id) else panic("no item is ever removed")
    items.push(QueuedItem { id, item, possible_duplicate_of: @possible_duplicate_of(id, item) })
  }

  store.Page { items, next: ids.next }
}

// Whether this member has the same limit, totals and items in both. Any other rows may differ.
pub spec fn State.agrees_on_rows_of(self, member_id: Str, other: State) -> Bool {
  @accounts.row(member_id) == other.accounts.row(member_id)
    and every day: Date {
      @day_totals.row((member_id, day)) == other.day_totals.row((member_id, day))
    }
    and every id: Text {
      if @items.row(id)?.member_id == member_id or other.items.row(id)?.member_id == member_id {
        identical(@items.row(id), other.items.row(id))
      }
    }
}

// The daily cap goes by a count in an index, which other members' items don't move.
pub proof fn own_items_count_alike(a: State, b: State, member_id: Text, day: Date) {
  require a.agrees_on_rows_of(member_id, b)
  claim a.count_made_on(member_id, day) == b.count_made_on(member_id, day)

  spec in_a = a.items.rows_with(it => it.made_on, (member_id, day))
  spec in_b = b.items.rows_with(it => it.made_on, (member_id, day))
  prove every id: Text { identical(in_a.get(id), in_b.get(id)) }
  proof pigeonhole(in_a.keys(), id => id, in_b.keys())
  proof pigeonhole(in_b.keys(), id => id, in_a.keys())
}
