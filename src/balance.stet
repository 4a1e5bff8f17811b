// Adding up a business day's items, so that staff can balance it.
part of state

// `amount` is a Usd, since many items can add up to more than any one Amount.
pub data Tally { count: Int, amount: Usd }

// `accepted` is every item that was ever accepted for the day, and the rest is how they stand now.
pub data DayBalance {
  accepted: Tally,
  waiting: Tally,
  posted: Tally,
  returned_before_posting: Tally,
  returned_after_posting: Tally,
}

pub DayBalance is Json

pub fn State.day_balance(self, _staff: Staff<Text>, day: Date) -> DayBalance {
  waiting = @tally(:waiting, day)
  posted = @tally(:posted, day)
  returned_before_posting = @tally(:returned_before_posting, day)
  returned_after_posting = @tally(:returned_after_posting, day)
  DayBalance {
    accepted: waiting.plus(posted).plus(returned_before_posting).plus(returned_after_posting),
    waiting,
    posted,
    returned_before_posting,
    returned_after_posting,
  }
}

fn State.tally(self, standing: Standing, day: Date) -> Tally {
  var count = 0, amount: Usd = 0
  for row in @items.all_with_key(it => it.standing, (Int(standing), day)) {
    count += 1
    amount += row.read(item => item.latest().upload.keyed)
  }

  Tally { count, amount }
}

fn Tally.plus(self, other: Tally) -> Tally {
  Tally { count: @count + other.count, amount: @amount + other.amount }
}
