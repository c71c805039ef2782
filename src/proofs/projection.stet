// The lemmas behind the projection's claims. Most go by induction on the last day.
part of projection

proof fn dated_by_days(packs: Stock, today: Int, last: Int) {
  claim packs.dated_between(today, last) == range_list(today, last + 1).sum(day => packs.dated(day))
  decreases max(last - today + 1, 0)

  if last >= today { dated_by_days(packs, today, last - 1) }
}

// What's lost by a day is the most by which the packs that expire have ever been ahead of demand.
proof fn one_more_day(shelf: Shelf, today: Int, day: Int) {
  claim if today <= day < stock.undated {
    shelf.stock.dated_between(today, day)
        == shelf.stock.dated_between(today, day - 1) + shelf.stock.dated(day)
      and shelf.lost_by(today, day) == max(
        shelf.lost_by(today, day - 1),
        shelf.stock.dated_between(today, day) - shelf.pace.calls_for(today, day),
      )
  }

  dated_by_days(shelf.stock, today, day - 1)
}

// Nothing is lost on days when nothing expires.
proof fn quiet_days(shelf: Shelf, today: Int, after: Int, last: Int) {
  require after <= last
  require every day: Int {
    if max(after, today - 1) < day <= last { shelf.stock.dated(day) == 0 }
  }

  claim shelf.lost_by(today, last) == shelf.lost_by(today, after)
  claim shelf.stock.dated_between(today, last) == shelf.stock.dated_between(today, after)
  decreases last - after

  if after < last {
    quiet_days(shelf, today, after, last - 1)
    one_more_day(shelf, today, last)
    one_more_day(shelf, today, last - 1)
    prove last <= today
      or shelf.pace.calls_for(today, last - 1) <= shelf.pace.calls_for(today, last)
  }
}

// Up to a day, the projection only depends on the packs that expire by then.
proof fn alike(a: Shelf, b: Shelf, today: Int, last: Int) {
  require a.pace == b.pace
  require every day: Int {
    if today <= day <= last { a.stock.dated(day) == b.stock.dated(day) }
  }

  claim a.lost_by(today, last) == b.lost_by(today, last)
  claim a.stock.dated_between(today, last) == b.stock.dated_between(today, last)
  decreases max(last - today + 1, 0)

  if last >= today {
    alike(a, b, today, last - 1)
    one_more_day(a, today, last)
    one_more_day(b, today, last)
    prove b.stock.dated_between(today, last)
      == b.stock.dated_between(today, last - 1) + b.stock.dated(last)
  }
}

// Adding a lot adds its packs to any span of days that has its date.
proof fn gains(before: Stock, lot: Lot, after: Stock, today: Int, last: Int) {
  require every day: Int { after.dated(day) == before.dated(day) + lot.dated(day) }
  claim after.dated_between(today, last)
    == before.dated_between(today, last) + if today <= lot.last_day <= last { lot.packs } else { 0 }
  decreases max(last - today + 1, 0)

  if last >= today {
    gains(before, lot, after, today, last - 1)
    prove before.dated_between(today, last)
      == before.dated_between(today, last - 1) + before.dated(last)
  }
}

// The projection only depends on how many packs there are of each date that it covers.
proof fn same_packs(
  a: fn(Int) -> Int,
  held_a: fn(Int, Int) -> Int,
  b: fn(Int) -> Int,
  held_b: fn(Int, Int) -> Int,
  pace: Pace,
  today: Day,
  last: Int,
) {
  require last <= stock.undated
  require every day: Int { day < today or day > last or a(day) == b(day) }
  require every from: Int, day: Int { held_a(from, day) == held_b(from, day) }
  claim wasted(a, held_a, pace, today, last) == wasted(b, held_b, pace, today, last)

  decreases max(last - today + 1, 0)

  if last >= today {
    same_packs(a, held_a, b, held_b, pace, today, last - 1)
    arrivals.same_held(held_a, held_b, pace, today, today, last)
    arrivals.same_held(held_a, held_b, pace, today, today, last - 1)
  }
}

// So a shelf wastes what any count of its packs says.
pub proof fn counts_as(
  shelf: Shelf,
  dated: fn(Int) -> Int,
  held: fn(Int, Int) -> Int,
  pace: Pace,
  outlook: Outlook,
) {
  require pace == shelf.pace
  require every day: Int {
    day < outlook.today or day > outlook.horizon or dated(day) == shelf.stock.dated(day)
  }

  require every from: Int, day: Int { held(from, day) == joining(shelf.held, from, day) }

  spec last = min(outlook.horizon, stock.undated - 1)
  claim shelf.wastes(outlook) == wasted(dated, held, pace, outlook.today, last)

  same_packs(
    dated,
    held,
    day => shelf.stock.dated(day),
    (from, day) => joining(shelf.held, from, day),
    pace,
    outlook.today,
    last,
  )
}

// And it uses as many as one with the same stock would, given that count of what's held.
pub proof fn uses_the_same(
  shelf: Shelf,
  other: Shelf,
  held: fn(Int, Int) -> Int,
  outlook: Outlook,
) {
  require other.stock == shelf.stock and other.pace == shelf.pace
  require every from: Int, day: Int { held(from, day) == joining(shelf.held, from, day) }
  claim shelf.uses_in_time(outlook) == other.uses_holding(held, outlook)

  counts_as(shelf, day => other.stock.dated(day), held, other.pace, outlook)
}

// Packs that outlast the horizon make no difference to the waste.
pub proof fn lasting_packs_are_ignored(a: Shelf, b: Shelf, outlook: Outlook) {
  require a.pace == b.pace and a.held == b.held
  require every day: Int {
    day > outlook.horizon or a.stock.dated(day) == b.stock.dated(day)
  }

  claim a.wastes(outlook) == b.wastes(outlook)

  counts_as(
    b,
    day => a.stock.dated(day),
    (from, day) => joining(a.held, from, day),
    a.pace,
    outlook,
  )
}

// With nothing held, a kit wastes just what it throws away of its own.
proof fn only_own_packs(
  dated: fn(Int) -> Int,
  held: fn(Int, Int) -> Int,
  pace: Pace,
  today: Day,
  last: Int,
) {
  require last <= stock.undated
  require every from: Int, day: Int { held(from, day) == 0 }
  claim wasted(dated, held, pace, today, last) == thrown_away(dated, pace, today, last)

  decreases max(last - today + 1, 0)

  arrivals.none_is_held(held, pace, today, today)
  if last >= today { only_own_packs(dated, held, pace, today, last - 1) }
}

proof fn nothing_held(shelf: Shelf, today: Day, last: Int) {
  require shelf.held.is_empty()
  claim shelf.wastes_by(today, last) == shelf.lost_by(today, last)

  only_own_packs(
    day => shelf.stock.dated(day),
    (from, day) => joining(shelf.held, from, day),
    shelf.pace,
    today,
    min(last, stock.undated - 1),
  )
}

// A shelf that uses nothing, and has nothing held for it, throws away all that expires.
pub proof fn none_is_used(
  dated: fn(Int) -> Int,
  held: fn(Int, Int) -> Int,
  pace: Pace,
  today: Day,
  last: Int,
) {
  require pace.packs == 0 and last <= stock.undated
  require every day: Int { dated(day) >= 0 }
  require every from: Int, day: Int { held(from, day) == 0 }
  claim wasted(dated, held, pace, today, last) == range_list(today, last + 1).sum(dated)
  decreases max(last - today + 1, 0)

  only_own_packs(dated, held, pace, today, last)
  if last >= today { none_is_used(dated, held, pace, today, last - 1) }
}

proof fn held_by_days(held: [Arrival], today: Day, last: Int) {
  claim range_list(today, last + 1).sum(day => joining(held, today, day))
    == held.sum(arrival => if arrival.due >= today and today <= arrival.lot.last_day <= last {
      arrival.lot.packs
    } else {
      0
    })

  decreases max(last - today + 1, 0)

  if last >= today { held_by_days(held, today, last - 1) }
}

spec fn Pooled.is_of(self, shelf: Shelf, today: Int) -> Bool {
  @shelf.pace == shelf.pace and every day: Int {
    in_time = arrivals.in_time(
      (from, last) => joining(shelf.held, from, last),
      shelf.pace,
      today,
      today,
      day,
    )
    @shelf.stock.dated(day) == shelf.stock.dated(day) + in_time
      and @too_late.dated(day) == joining(shelf.held, today, day) - in_time
  }
}

proof fn pooling(shelf: Shelf, pooled: Pooled, today: Day, last: Int) {
  require pooled.is_of(shelf, today)

  spec end = min(last, stock.undated - 1)
  claim shelf.wastes_by(today, last)
    == pooled.shelf.lost_by(today, last) + pooled.too_late.dated_between(today, end)

  dated_by_days(pooled.too_late, today, end)
  in_two_parts(
    day => shelf.stock.dated(day),
    (from, day) => joining(shelf.held, from, day),
    day => pooled.shelf.stock.dated(day),
    day => pooled.too_late.dated(day),
    shelf.pace,
    today,
    end,
  )
}

// What's wasted is the held packs that come too late, and what's thrown away of all the others.
proof fn in_two_parts(
  dated: fn(Int) -> Int,
  held: fn(Int, Int) -> Int,
  others: fn(Int) -> Int,
  too_late: fn(Int) -> Int,
  pace: Pace,
  today: Day,
  last: Int,
) {
  require last <= stock.undated and every day: Int {
    in_time = arrivals.in_time(held, pace, today, today, day)
    others(day) == dated(day) + in_time and too_late(day) == held(today, day) - in_time
  }

  claim wasted(dated, held, pace, today, last)
    == thrown_away(others, pace, today, last) + range_list(today, last + 1).sum(too_late)
  claim range_list(today, last + 1).sum(day => dated(day) + held(today, day))
    == range_list(today, last + 1).sum(others) + range_list(today, last + 1).sum(too_late)
  decreases max(last - today + 1, 0)

  if last >= today {
    in_two_parts(dated, held, others, too_late, pace, today, last - 1)
  }
}

// Nothing is wasted on days when neither the kit's own packs nor the held ones expire.
proof fn nothing_expires(shelf: Shelf, pooled: Pooled, today: Day, after: Int, last: Int) {
  require pooled.is_of(shelf, today) and after <= last
  require every day: Int {
    if max(after, today - 1) < day <= last {
      pooled.shelf.stock.dated(day) + pooled.too_late.dated(day) == 0
    }
  }

  claim shelf.wastes_by(today, last) == shelf.wastes_by(today, after)

  pooling(shelf, pooled, today, after)
  pooling(shelf, pooled, today, last)
  quiet_days(pooled.shelf, today, after, last)
  dated_by_days(pooled.too_late, today, min(after, stock.undated - 1))
  dated_by_days(pooled.too_late, today, min(last, stock.undated - 1))
}

// More packs never waste fewer. This is only shown for held packs that are due at the next round.
pub proof fn more_packs(
  a: fn(Int) -> Int,
  held_a: fn(Int, Int) -> Int,
  b: fn(Int) -> Int,
  held_b: fn(Int, Int) -> Int,
  pace: Pace,
  outlook: Outlook,
  last: Int,
) {
  require last <= stock.undated
  require arrivals.are_due_on(held_a, outlook.next_round)
    and arrivals.are_due_on(held_b, outlook.next_round)
  require every day: Int { day > last or a(day) <= b(day) }
  require every day: Int {
    held_a(outlook.next_round, day) <= held_b(outlook.next_round, day)
  }

  spec today = outlook.today
  claim wasted(a, held_a, pace, today, last) <= wasted(b, held_b, pace, today, last)
  claim arrivals.reached(held_a, pace, today, today, last)
    <= arrivals.reached(held_b, pace, today, today, last)
  claim range_list(today, last + 1).sum(day => a(day) + held_a(today, day))
    <= range_list(today, last + 1).sum(day => b(day) + held_b(today, day))

  decreases max(last - today + 1, 0)

  if last >= today {
    more_packs(a, held_a, b, held_b, pace, outlook, last - 1)
    arrivals.one_due_day(held_a, pace, today, today, outlook.next_round, last)
    arrivals.one_due_day(held_b, pace, today, today, outlook.next_round, last)
  }
}
