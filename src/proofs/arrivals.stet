// The lemmas behind the claims about held packs. Most go by induction on the last day.
part of arrivals

// How many packs with a last day up to `last` are used, if they're all there from the end of `due`.
spec fn used_after(packs: Stock, pace: Pace, today: Int, due: Int, last: Int) -> Int {
  decreases max(last - due, 0)

  if last <= due { return 0 }
  min(
    used_after(packs, pace, today, due, last - 1) + packs.dated(last),
    pace.calls_for(today, last) - pace.calls_for(today, due),
  )
}

spec fn used_on(packs: Stock, pace: Pace, today: Int, due: Int, day: Int) -> Int {
  used_after(packs, pace, today, due, day) - used_after(packs, pace, today, due, day - 1)
}

// No more is used over days when nothing expires.
proof fn quiet_days(packs: Stock, pace: Pace, today: Int, due: Int, after: Int, last: Int) {
  require after <= last and every day: Int { day <= after or day > last or packs.dated(day) == 0 }
  claim used_after(packs, pace, today, due, last) == used_after(packs, pace, today, due, after)
  decreases last - after

  if after < last { quiet_days(packs, pace, today, due, after, last - 1) }
}

// A lot gets what the one before it has left.
proof fn used_of_lot(packs: Stock, pace: Pace, today: Int, due: Int, at: Int) {
  require 0 <= at < packs.lots.size

  spec last = packs.lots[at].last_day
  spec earlier = if at == 0 { min(due, last - 1) } else { packs.lots[at - 1].last_day }
  claim used_after(packs, pace, today, due, last - 1)
    == used_after(packs, pace, today, due, earlier)
  claim 0 <= used_on(packs, pace, today, due, last)
  claim packs.dated(last) == packs.lots[at].packs
  claim every day: Int {
    if day < last and (at == 0 or day > earlier) {
      packs.dated(day) == 0 and used_on(packs, pace, today, due, day) == 0
    }
  }

  quiet_days(packs, pace, today, due, earlier, last - 1)
}

pub proof fn none_is_held(held: fn(Int, Int) -> Int, pace: Pace, today: Int, from: Int) {
  require every due: Int, day: Int { due < from or held(due, day) == 0 }
  claim every last: Int { reached(held, pace, today, from, last) == 0 } by {
    none_is_reached(held, pace, today, from, last)
  }
}

proof fn none_is_reached(held: fn(Int, Int) -> Int, pace: Pace, today: Int, from: Int, last: Int) {
  require every due: Int, day: Int { due < from or held(due, day) == 0 }
  claim reached(held, pace, today, from, last) == 0
  decreases max(last - from, 0)

  if last > from {
    none_is_reached(held, pace, today, from, last - 1)
    none_is_reached(held, pace, today, from + 1, last)
    none_is_reached(held, pace, today, from + 1, last - 1)
    demand_grows(pace, today, from, last)
  }
}

proof fn demand_grows(pace: Pace, today: Int, sooner: Int, later: Int) {
  require sooner <= later
  claim pace.calls_for(today, sooner) <= pace.calls_for(today, later)
}

// Days when nothing is due make no difference.
proof fn none_is_due(held: [Arrival], pace: Pace, today: Int, from: Int, end: Int) {
  require from <= end and every arrival in held { arrival.due < from or arrival.due >= end }
  claim every day: Int { joining(held, from, day) == joining(held, end, day) }
  claim every last: Int {
    reached((due, day) => joining(held, due, day), pace, today, from, last)
      == reached((due, day) => joining(held, due, day), pace, today, end, last)
  }

  decreases end - from

  if from < end {
    none_is_due(held, pace, today, from + 1, end)
    prove every last: Int {
      reached((due, day) => joining(held, due, day), pace, today, from, last)
        == reached((due, day) => joining(held, due, day), pace, today, from + 1, last)
    } by {
      none_is_due_on((due, day) => joining(held, due, day), pace, today, from, last)
    }
  }
}

proof fn none_is_due_on(held: fn(Int, Int) -> Int, pace: Pace, today: Int, from: Int, last: Int) {
  require every day: Int { held(from, day) == held(from + 1, day) }
  claim reached(held, pace, today, from, last) == reached(held, pace, today, from + 1, last)
  decreases max(last - from, 0)

  if last > from {
    none_is_due_on(held, pace, today, from, last - 1)
    demand_grows(pace, today, from, from + 1)
  }
}

// `packs` are those that are due on `from`, and the later ones that are in time.
proof fn one_more_due_day(
  held: fn(Int, Int) -> Int,
  packs: Stock,
  pace: Pace,
  today: Int,
  from: Int,
) {
  require every day: Int {
    packs.dated(day)
      == held(from, day) - held(from + 1, day) + in_time(held, pace, today, from + 1, day)
  }

  claim every last: Int {
    reached(held, pace, today, from, last) == used_after(packs, pace, today, from, last)
  } by {
    uses_the_same(held, packs, pace, today, from, last)
  }
}

proof fn uses_the_same(
  held: fn(Int, Int) -> Int,
  packs: Stock,
  pace: Pace,
  today: Int,
  from: Int,
  last: Int,
) {
  require every day: Int {
    packs.dated(day)
      == held(from, day) - held(from + 1, day) + in_time(held, pace, today, from + 1, day)
  }

  claim reached(held, pace, today, from, last) == used_after(packs, pace, today, from, last)
  decreases max(last - from, 0)

  if last > from { uses_the_same(held, packs, pace, today, from, last - 1) }
}

// Up to a day, what's in time only depends on how many packs are held that expire by then.
pub proof fn same_held(
  a: fn(Int, Int) -> Int,
  b: fn(Int, Int) -> Int,
  pace: Pace,
  today: Int,
  from: Int,
  last: Int,
) {
  require every due: Int, day: Int { day > last or a(due, day) == b(due, day) }
  claim reached(a, pace, today, from, last) == reached(b, pace, today, from, last)
  decreases max(last - from, 0)

  if last > from {
    same_held(a, b, pace, today, from, last - 1)
    same_held(a, b, pace, today, from + 1, last)
    same_held(a, b, pace, today, from + 1, last - 1)
  }
}

pub spec fn are_due_on(held: fn(Int, Int) -> Int, due: Int) -> Bool {
  every from: Int, day: Int {
    held(from, day) == if from <= due { held(due, day) } else { 0 }
  }
}

// If they're all due on one day, they're used one date after another from then on.
pub proof fn one_due_day(
  held: fn(Int, Int) -> Int,
  pace: Pace,
  today: Int,
  from: Int,
  due: Int,
  last: Int,
) {
  require are_due_on(held, due) and from <= due
  claim reached(held, pace, today, from, last)
    == if last <= due {
      0
    } else {
      min(
        reached(held, pace, today, from, last - 1) + held(due, last),
        pace.calls_for(today, last) - pace.calls_for(today, due),
      )
    }

  decreases due - from

  if from == due {
    none_is_held(held, pace, today, due + 1)
  } else {
    one_due_day(held, pace, today, from + 1, due, last)
    none_is_due_on(held, pace, today, from, last)
  }
}
