// Adding up a business day's items, so that staff can balance it.
part of state

// `amount` is a Usd, since many items can add up to more than any one Amount.
pub data Tally { count: Int, amount: Usd }

// `accepted` is every item that was ever accepted for the day, and the rest is how they stand now.
pub data DayBalance {
  accepted: Tally,
  waiting: Tally,
  posted: Tally,
  returned_before_posting: Tally,
  returned_after_posting: Tally,
}

pub DayBalance is Json

pub fn State.day_balance(self, _staff: Staff<Text>, day: Date) -> DayBalance {
  claim @is_tally_of(result.waiting, :waiting, day)
    and @is_tally_of(result.posted, :posted, day)
    and @is_tally_of(result.returned_before_posting, :returned_before_posting, day)
    and @is_tally_of(result.returned_after_posting, :returned_after_posting, day)

  // Each item that was ever accepted for the day is in just one group, and no other item is in any.
  claim every id: Text, standing: Standing {
    @group(standing, day).has(id)
      == (@items.row(id) is some(item)
        and item.standing() == standing
        and item.latest().business_day == day)
  }

  spec groups = [
    result.waiting,
    result.posted,
    result.returned_before_posting,
    result.returned_after_posting,
  ]
  claim result.accepted.count == groups.sum(it => it.count)
  claim result.accepted.amount.units == groups.sum(it => it.amount.units)

  waiting = @tally(:waiting, day)
  posted = @tally(:posted, day)
  returned_before_posting = @tally(:returned_before_posting, day)
  returned_after_posting = @tally(:returned_after_posting, day)
  DayBalance {
    accepted: waiting.plus(posted).plus(returned_before_posting).plus(returned_after_posting),
    waiting,
    posted,
    returned_before_posting,
    returned_after_posting,
  }
}

spec fn State.group(self, standing: Standing, day: Date) -> SpecMap<Text, Item> {
  @items.rows_with(it => it.standing, (Int(standing), day))
}

spec fn State.is_tally_of(self, tally: Tally, standing: Standing, day: Date) -> Bool {
  tally.count == @group(standing, day).size()
    and tally.amount.units == cents_in(@group(standing, day))
}

spec fn cents_in(items: SpecMap<Text, Item>) -> Int {
  items.entry_list().sum(entry => entry.value.latest().upload.keyed.units)
}

fn State.tally(self, standing: Standing, day: Date) -> Tally {
  claim @is_tally_of(result, standing, day)

  var count = 0, amount: Usd = 0
  spec var left = @group(standing, day)
  for row in @items.all_with_key(it => it.standing, (Int(standing), day)) {
    invariant every id: Text { identical(left.get(id), _rest.rows_left().get(id)) }
    invariant count + left.size() == @group(standing, day).size()
    invariant amount.units + cents_in(left) == cents_in(@group(standing, day))

    proof map_sum_without(
      left.entry_list(),
      row.key(),
      entry => entry.value.latest().upload.keyed.units,
    )
    spec left = left.without(row.key())
    count += 1
    amount += row.read(item => item.latest().upload.keyed)
  }

  Tally { count, amount }
}

fn Tally.plus(self, other: Tally) -> Tally {
  Tally { count: @count + other.count, amount: @amount + other.amount }
}
