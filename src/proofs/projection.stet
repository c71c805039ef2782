// The lemmas behind the projection's claims. Most go by induction on the last day.
part of projection

proof fn due_by_days(held: Stock, today: Int, last: Int) {
  claim held.due(today, last) == range_list(today, last + 1).sum(day => held.dated(day))
  decreases max(last - today + 1, 0)

  if last >= today { due_by_days(held, today, last - 1) }
}

// What's lost by a day is the most by which the packs that are due have ever been ahead of demand.
proof fn one_more_day(shelf: Shelf, today: Int, day: Int) {
  claim if today <= day < stock.undated {
    shelf.stock.due(today, day) == shelf.stock.due(today, day - 1) + shelf.stock.dated(day)
      and shelf.lost_by(today, day) == max(
        shelf.lost_by(today, day - 1),
        shelf.stock.due(today, day) - shelf.pace.calls_for(today, day),
      )
  }

  due_by_days(shelf.stock, today, day - 1)
}

// Nothing is lost on days when nothing expires.
proof fn quiet_days(shelf: Shelf, today: Int, after: Int, last: Int) {
  require after <= last
  require every day: Int {
    if max(after, today - 1) < day <= last { shelf.stock.dated(day) == 0 }
  }

  claim shelf.lost_by(today, last) == shelf.lost_by(today, after)
  claim shelf.stock.due(today, last) == shelf.stock.due(today, after)
  decreases last - after

  if after < last {
    quiet_days(shelf, today, after, last - 1)
    one_more_day(shelf, today, last)
    one_more_day(shelf, today, last - 1)
    prove last <= today
      or shelf.pace.calls_for(today, last - 1) <= shelf.pace.calls_for(today, last)
  }
}

// Up to a day, the projection only depends on the packs that are due by then.
proof fn alike(a: Shelf, b: Shelf, today: Int, last: Int) {
  require a.pace == b.pace
  require every day: Int {
    if today <= day <= last { a.stock.dated(day) == b.stock.dated(day) }
  }

  claim a.lost_by(today, last) == b.lost_by(today, last)
  claim a.stock.due(today, last) == b.stock.due(today, last)
  decreases max(last - today + 1, 0)

  if last >= today {
    alike(a, b, today, last - 1)
    one_more_day(a, today, last)
    one_more_day(b, today, last)
    prove b.stock.due(today, last) == b.stock.due(today, last - 1) + b.stock.dated(last)
  }
}

// Adding a lot adds its packs to any span of days that has its date.
proof fn gains(before: Stock, lot: Lot, after: Stock, today: Int, last: Int) {
  require every day: Int { after.dated(day) == before.dated(day) + lot.dated(day) }
  claim after.due(today, last)
    == before.due(today, last) + if today <= lot.last_day <= last { lot.packs } else { 0 }
  decreases max(last - today + 1, 0)

  if last >= today {
    gains(before, lot, after, today, last - 1)
    prove before.due(today, last) == before.due(today, last - 1) + before.dated(last)
  }
}

// The projection only depends on how many packs there are of each date.
pub proof fn same_packs(a: fn(Int) -> Int, b: fn(Int) -> Int, pace: Pace, today: Day, last: Int) {
  require last <= stock.undated
  require every day: Int { a(day) == b(day) }
  claim thrown_away(a, pace, today, last) == thrown_away(b, pace, today, last)
  decreases max(last - today + 1, 0)

  if last >= today { same_packs(a, b, pace, today, last - 1) }
}

// A shelf that uses nothing throws away all that expires.
pub proof fn none_is_used(dated: fn(Int) -> Int, pace: Pace, today: Day, last: Int) {
  require pace.packs == 0 and last <= stock.undated
  require every day: Int { dated(day) >= 0 }
  claim thrown_away(dated, pace, today, last) == range_list(today, last + 1).sum(dated)
  decreases max(last - today + 1, 0)

  if last >= today { none_is_used(dated, pace, today, last - 1) }
}
