// A stop's lists as the inspector reads them, and how they're turned into packs and back.
import json { Json }
import time { Date }
import ./calendar
import ./carry_overs
import ./plan { ListedSwap }
import ./stock { Day, Lot, Stock }

// Stops are numbered from 1. What's discarded has expired, and doesn't go in the bag.
pub data Stop {
  number: Int,
  kit_id: Int,
  kit: Text,
  to_leave: List<Line> = [],
  to_take: List<Line> = [],
  to_discard: List<Line> = [],
}

pub Stop is Json {
  to_leave as "leave"
  to_take as "take"
  to_discard as "discard"
}

pub data Line { supply_id: Int, supply: Text, expires: Date?, packs: Size }
pub Line is Json { writes_null = true }

// How many packs of a supply with this last day a list has.
pub spec fn listed(lines: [Line], supply_id: Int, day: Int) -> Int {
  claim result >= 0

  lines.sum(line => if line.supply_id == supply_id and calendar.last_day(line.expires) == day {
    line.packs
  } else {
    0
  })
}

// The packs that the inspector arrives with and may leave, if they've followed the lists of the
// earlier stops. Those that are held aren't among them.
pub spec fn carried(
  spares: Stock,
  earlier: [Stop],
  swaps: [ListedSwap],
  supply_id: Int,
  day: Int,
) -> Int {
  spares.dated(day) + earlier.sum(
    stop => listed(stop.to_take, supply_id, day)
      - listed(stop.to_leave, supply_id, day)
      - carry_overs.set_aside_at(swaps, stop.number, supply_id, day)
  )
}

pub fn add_lines(edit lines: List<Line>, supply_id: Int, supply: Str, lots: [Lot]) {
  claim every id: Int, day: Int {
    added = if id == supply_id { lots.sum(lot => lot.dated(day)) } else { 0 }
    listed(lines, id, day) == listed(old lines, id, day) + added
  }

  for lot in lots {
    lines.push(Line { supply_id, supply, expires: calendar.expiry(lot.last_day), packs: lot.packs })
  }
}

// The supplies that a list has.
pub fn supplies(lines: [Line]) -> Set<Int> {
  claim every id: Int, day: Int { result.has(id) or listed(lines, id, day) == 0 }

  Set.of(lines.map(line => line.supply_id))
}

pub fn Stop.lines(self) -> List<Line> { @to_leave + @to_take + @to_discard }

pub fn Stop.line_of(self, supply_id: Int, last_day: Day) -> Line? {
  copy @lines().first_where(
    line => line.supply_id == supply_id and calendar.last_day(line.expires) == last_day
  )
}

// The supplies that are on any of its lists.
pub fn Stop.supplies(self) -> Set<Int> {
  supplies(@to_take).union(supplies(@to_leave)).union(supplies(@to_discard))
}

// The packs of one supply that a list has.
pub fn of_supply(lines: [Line], supply_id: Int) -> Stock {
  claim every day: Int { result.dated(day) == listed(lines, supply_id, day) }

  var found = Stock()
  for line in lines {
    if line.supply_id != supply_id { continue }
    found.add(Lot { last_day: calendar.last_day(line.expires), packs: line.packs })
  }

  found
}
