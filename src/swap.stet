// A swap of one supply, and what it takes and leaves at each stop.
import ./stock { Lot }

// Packs only travel forward along the round.
pub data Move { from: Size, to: Size, lot: Lot } where from < to

// Aging packs go to a kit that will use them. If the kit that gives them can't spare them, it gets
// a replacement from the bag or from an earlier kit.
pub data Swap { aging: Move, replacement: Move? = none }

// How many packs with this last day it takes from the shelf at a stop.
pub spec fn Swap.takes(self, stop: Int, day: Int) -> Int {
  claim result >= 0

  aging = if @aging.from == stop { @aging.lot.dated(day) } else { 0 }
  aging + if @replacement is some(move) and move.from == stop { move.lot.dated(day) } else { 0 }
}

// How many it leaves there.
pub spec fn Swap.leaves(self, stop: Int, day: Int) -> Int {
  claim result >= 0

  aging = if @aging.to == stop { @aging.lot.dated(day) } else { 0 }
  aging + if @replacement is some(move) and move.to == stop { move.lot.dated(day) } else { 0 }
}

// The shelves that it changes.
pub fn Swap.stops(self) -> List<Size> {
  if @replacement is some(move) {
    [move.from, @aging.from, @aging.to]
  } else {
    [@aging.from, @aging.to]
  }
}

fn Move.route(self) -> (Size, Size, Int) { (@from, @to, @lot.last_day) }

// Whether they move packs of the same dates between the same stops.
pub fn Swap.has_route_of(self, other: Swap) -> Bool {
  @aging.route() == other.aging.route() and @replacement?.route() == other.replacement?.route()
}

// The one swap that does both.
pub fn Swap.joined(self, other: Swap) -> Swap {
  require @has_route_of(other)
  claim result.has_route_of(other)
  claim every stop: Int, day: Int {
    result.takes(stop, day) == @takes(stop, day) + other.takes(stop, day)
      and result.leaves(stop, day) == @leaves(stop, day) + other.leaves(stop, day)
  }

  var both = copy self
  both.aging.lot.packs += other.aging.lot.packs
  if edit both.replacement is some(move) and other.replacement is some(more) {
    move.lot.packs += more.lot.packs
  }

  both
}
