// Packs that are held in the bag for a kit. They join it at the end of their due day, so they miss
// whatever it uses until then.
import ./projection { Pace }
import ./stock { Day, Lot, Stock }

part proofs/arrivals

pub data Arrival { due: Day, lot: Lot }

pub spec fn Arrival.joining(self, from: Int, day: Int) -> Int {
  if @due >= from { @lot.dated(day) } else { 0 }
}

// How many packs with this last day are due on `from` or later.
pub spec fn joining(held: [Arrival], from: Int, day: Int) -> Int {
  claim result >= 0

  held.sum(arrival => arrival.joining(from, day))
}

// Keeps them in order of expiry and joins like ones that are side by side, which makes projecting
// them quicker.
pub fn add(edit held: List<Arrival>, more: Arrival) {
  claim every from: Int, day: Int {
    joining(held, from, day) == joining(old held, from, day) + more.joining(from, day)
  }

  // They mostly come in order, so the search starts from the end.
  at = (held.find_last_where(arrival => arrival.lot.last_day <= more.lot.last_day) else -1) + 1
  if at > 0 and held[at - 1].is_like(more) {
    held[at - 1].lot.packs += more.lot.packs
  } else {
    held.insert(at, more)
  }
}

// Removes these packs, as far as they're held until that day.
pub fn remove_up_to(edit held: List<Arrival>, gone: Arrival) {
  claim every from: Int, day: Int {
    due_then = joining(old held, gone.due, day) - joining(old held, gone.due + 1, day)
    joining(held, from, day)
      == joining(old held, from, day) - min(gone.joining(from, day), due_then)
  }

  packs = held.sum(arrival => if arrival.is_like(gone) { arrival.lot.packs } else { 0 })
  prove every from: Int, day: Int {
    joining(held, from, day)
      == held.sum(arrival => if arrival.is_like(gone) { 0 } else { arrival.joining(from, day) })
        + if gone.due >= from and day == gone.lot.last_day { packs } else { 0 }
  }

  prove packs
    == joining(held, gone.due, gone.lot.last_day) - joining(held, gone.due + 1, gone.lot.last_day)
  held.retain(arrival => not arrival.is_like(gone))
  if packs > gone.lot.packs {
    held.push(Arrival { ..gone, lot: Lot { ..gone.lot, packs: packs - gone.lot.packs } })
  }
}

// Whether `held` has all that `other` has, of the packs that are due on this day.
pub fn has_all(held: [Arrival], other: [Arrival], due: Day) -> Bool {
  claim if result {
    every day: Int {
      joining(other, due, day) - joining(other, due + 1, day)
        <= joining(held, due, day) - joining(held, due + 1, day)
    }
  }

  var packs = Stock(), other_packs = Stock()
  add_due(edit packs, held, due)
  add_due(edit other_packs, other, due)
  packs.has_all(other_packs)
}

fn Arrival.is_like(self, other: Arrival) -> Bool {
  @due == other.due and @lot.last_day == other.lot.last_day
}

// Of the packs that are due on `from` or later, and have a last day up to `last`, how many the kit
// could use if it had no others. `held` counts them as `joining` does. Those of each date get
// what's called for after `from`, less what earlier dates got, if they're due then or could be used
// anyway.
pub spec fn reached(
  held: fn(Int, Int) -> Int,
  pace: Pace,
  today: Int,
  from: Int,
  last: Int,
) -> Int {
  decreases max(last - from, 0)

  if last <= from { return 0 }
  due_then = held(from, last) - held(from + 1, last)
  due_later =
    reached(held, pace, today, from + 1, last) - reached(held, pace, today, from + 1, last - 1)
  min(
    reached(held, pace, today, from, last - 1) + due_then + due_later,
    pace.calls_for(today, last) - pace.calls_for(today, from),
  )
}

// Those of them that have this last day.
pub spec fn in_time(held: fn(Int, Int) -> Int, pace: Pace, today: Int, from: Int, day: Int) -> Int {
  reached(held, pace, today, from, day) - reached(held, pace, today, from, day - 1)
}

// A kit wastes as much as if it had the packs that are `in_time` today, and threw away the rest.
pub data Split { in_time: Stock = Stock(), too_late: Stock = Stock() }

pub fn split(held: [Arrival], pace: Pace, today: Day) -> Split {
  claim every day: Int {
    result.in_time.dated(day)
        == in_time((due, last) => joining(held, due, last), pace, today, today, day)
      and result.in_time.dated(day) + result.too_late.dated(day) == joining(held, today, day)
  }

  // The packs that are due from `from` on have been sorted out.
  var sorted = Split {}, from = stock.undated + 1
  proof none_is_held((due, last) => joining(held, due, last), pace, today, from)
  while latest_due(held, today, from) is some(next) {
    invariant every day: Int {
      sorted.in_time.dated(day)
          == in_time((due, last) => joining(held, due, last), pace, today, from, day)
        and sorted.in_time.dated(day) + sorted.too_late.dated(day) == joining(held, from, day)
    }

    proof none_is_due(held, pace, today, next + 1, from)
    add_due(edit sorted.in_time, held, next)
    proof one_more_due_day(
      (due, last) => joining(held, due, last),
      sorted.in_time,
      pace,
      today,
      next,
    )
    unused = unused_after(sorted.in_time, pace, today, next)
    sorted.in_time = sorted.in_time.without(unused)
    sorted.too_late.add_all(unused)
    from = next
  }

  proof none_is_due(held, pace, today, today, from)
  sorted
}

// The last due day from `first` up to `end`.
fn latest_due(held: [Arrival], first: Day, end: Int) -> Day? {
  claim if result is some(due) { first <= due < end }
  claim every arrival in held {
    if first <= arrival.due < end { result is some(due) and arrival.due <= due }
  }

  var latest: Day? = none
  for arrival in held {
    if first <= arrival.due < end { latest = max(arrival.due, latest else first) }
  }

  latest
}

fn add_due(edit packs: Stock, held: [Arrival], due: Day) {
  claim every day: Int {
    packs.dated(day)
      == (old packs).dated(day) + joining(held, due, day) - joining(held, due + 1, day)
  }

  for arrival in held {
    if arrival.due == due { packs.add(arrival.lot) }
  }
}

// The packs that would go unused if they were all that the kit had from the end of `due`.
fn unused_after(packs: Stock, pace: Pace, today: Day, due: Day) -> Stock {
  claim every day: Int {
    packs.dated(day) - result.dated(day) == used_on(packs, pace, today, due, day)
  }

  claim every day: Int { result.dated(day) <= packs.dated(day) }

  var unused = Stock(), used = 0
  for at, lot in packs.lots {
    invariant used
      == if at == 0 {
        0
      } else {
        used_after(packs, pace, today, due, packs.lots[at - 1].last_day)
      }

    invariant every day: Int {
      if at > 0 and day <= packs.lots[at - 1].last_day {
        packs.dated(day) - unused.dated(day) == used_on(packs, pace, today, due, day)
          and unused.dated(day) <= packs.dated(day)
      } else {
        unused.dated(day) == 0
      }
    }

    proof used_of_lot(packs, pace, today, due, at)
    called_for = pace.demand(today, max(lot.last_day, due)) - pace.demand(today, due)
    taken = min(lot.packs, called_for - used)
    if taken < lot.packs { unused.add(Lot { ..lot, packs: lot.packs - taken }) }
    used += taken
  }

  unused
}
