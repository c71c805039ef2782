// What the inspector takes and leaves of one supply at one stop, and what comes of doing it.
import ./projection { Shelf }
import ./rotation { Rotation, bag, dated_before }
import ./stock { Day, Stock }

pub data Errand { taken: Stock = Stock(), left: Stock = Stock() }

// The packs with this last day that the inspector arrives with: all that were in the bag and in the
// earlier kits, less those that have stayed in those kits.
pub spec fn carried_to(planned: Rotation, stop: Int, day: Int) -> Int {
  in_earlier_kits = dated_before(planned.end, stop, day) - dated_before(planned.end, bag + 1, day)
  dated_before(planned.start, stop, day) - in_earlier_kits
}

pub proof fn one_more_stop(shelves: [Shelf], stop: Int) {
  require 0 <= stop < shelves.size
  claim every day: Int {
    dated_before(shelves, stop + 1, day)
      == dated_before(shelves, stop, day) + shelves[stop].stock.dated(day)
  }
}

pub fn at_stop(planned: Rotation, stop: Size) -> Errand {
  require bag < stop < planned.end.size

  // The errand turns what the kit holds into what was planned for it.
  claim every day: Int {
    planned.start[stop].stock.dated(day) - result.taken.dated(day) + result.left.dated(day)
      == planned.end[stop].stock.dated(day)
  }

  claim every day: Int { result.taken.dated(day) == 0 or result.left.dated(day) == 0 }

  // The inspector is never told to leave more than they're carrying, or to leave expired packs.
  claim every day: Int { result.left.dated(day) <= carried_to(planned, stop, day) }
  claim every day: Int {
    if day < planned.outlook.today { result.left.dated(day) == 0 }
  }

  // If anything is taken, the kit is left with its required contents, all in date.
  claim every day: Int {
    if result.taken.dated(day) > 0 {
      planned.end[stop].stock.in_date(planned.outlook.today) >= planned.start[stop].required
    }
  }

  // The round up to and including this stop makes up no packs, so what this kit gains was carried
  // in.
  prove every day: Int {
    dated_before(planned.end, stop + 1, day) <= dated_before(planned.start, stop + 1, day)
  }

  // Split this stop's shelf off one side of that,
  proof one_more_stop(planned.start, stop)
  proof one_more_stop(planned.end, stop)  // and off the other side

  (before, after) = (planned.start[stop].stock, planned.end[stop].stock)
  Errand { taken: before.without(after), left: after.without(before) }
}

// What the kit and the bag hold of the supply.
pub data Holdings { kit: Stock, carried: Stock }

// Returns the holdings after the errand, or none if it would break a rule. The stock or the
// required contents may have changed since it was planned.
pub fn Errand.run(self, before: Holdings, required: Size, today: Day) -> Holdings? {
  // Only packs that are there change hands, and none is lost or made up.
  claim if result is some(after) {
    every day: Int {
      (taken, left) = (@taken.dated(day), @left.dated(day))
      left <= before.carried.dated(day)
        and taken <= before.kit.dated(day)
        and after.kit.dated(day) == before.kit.dated(day) - taken + left
        and after.carried.dated(day) == before.carried.dated(day) + taken - left
    }
  }

  // No expired pack is left, and a kit that gives up any pack keeps its required contents.
  claim if result is some(after) {
    every day: Int {
      (day >= today or @left.dated(day) == 0)
        and (@taken.dated(day) == 0 or after.kit.in_date(today) >= required)
    }
  }

  if not before.carried.has_all(@left) or not before.kit.has_all(@taken) { return none }
  if @left.lots.any(lot => lot.last_day < today) { return none }

  var kit = before.kit.without(@taken), carried = before.carried.without(@left)
  kit.add_all(@left)
  carried.add_all(@taken)
  if not @taken.lots.is_empty() and kit.usable(today) < required { return none }
  Holdings { kit, carried }
}
