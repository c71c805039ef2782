// A swap of one supply: what it takes and leaves at each stop, and what it saves.
import ./arrivals { Arrival, joining }
import ./projection { Outlook, Shelf }
import ./stock { Day, Lot }

// Packs go to a kit, and never to stop 0, which is the bag.
pub data Move { from: Size, to: Size, lot: Lot } where to > 0 and to != from

// Aging packs go to a kit that will use them. If the kit that gives them can't spare them, it gets
// a replacement from the bag or from an earlier kit. A swap that has a `due` day is a carry-over:
// its aging packs stay in the bag until then, held for their taker.
pub data Swap { aging: Move, replacement: Move? = none, due: Day? = none }

// Packs only travel forward along the round. A carry-over takes a kit's packs, for one that's
// earlier or isn't visited. Those that aren't are numbered after the last stop.
pub fn Swap.follows_round(self, last_stop: Size) -> Bool {
  (giver, taker) = (@aging.from, @aging.to)
  is_visited_later = giver < taker <= last_stop
  (if @due is none { is_visited_later } else { 0 < giver <= last_stop and not is_visited_later })
    and (@replacement is not some(move) or move.from < move.to)
}

// The stop that gives the replacement, unless that's a carry-over's own taker.
pub fn Swap.other_donor(self) -> Size? {
  move = try @replacement
  if move.from == @aging.to { none } else { move.from }
}

// How many packs with this last day it takes from the shelf at a stop.
pub spec fn Swap.takes(self, stop: Int, day: Int) -> Int {
  claim result >= 0

  aging = if @aging.from == stop { @aging.lot.dated(day) } else { 0 }
  aging + if @replacement is some(move) and move.from == stop { move.lot.dated(day) } else { 0 }
}

// How many it leaves there.
pub spec fn Swap.leaves(self, stop: Int, day: Int) -> Int {
  claim result >= 0

  aging = if @aging.to == stop and @due is none { @aging.lot.dated(day) } else { 0 }
  aging + if @replacement is some(move) and move.to == stop { move.lot.dated(day) } else { 0 }
}

// How many it holds for that shelf, that are due on `from` or later.
pub spec fn Swap.holds(self, stop: Int, from: Int, day: Int) -> Int {
  claim result >= 0

  if @aging.to == stop and @due is some(due) and due >= from { @aging.lot.dated(day) } else { 0 }
}

// How many it has taken to hold by the time that the inspector comes to a stop.
pub spec fn Swap.held_before(self, stop: Int, day: Int) -> Int {
  claim result >= 0

  if @aging.from < stop and @due is not none { @aging.lot.dated(day) } else { 0 }
}

// A replacement goes to the kit that gives the aging packs, and every stop has a shelf.
pub spec fn Swap.fits(self, shelf_count: Int) -> Bool {
  @aging.from < shelf_count
    and @aging.to < shelf_count
    and if @replacement is some(move) {
      move.to == @aging.from and move.from < shelf_count
    } else {
      true
    }
}

// What a shelf would hold if the swap were left out. Packs that have been used since stay used.
pub spec fn Swap.undone(self, after: Shelf, stop: Int, day: Int) -> Int {
  max(after.stock.dated(day) - @leaves(stop, day), 0) + @takes(stop, day)
}

// And what would be held for it.
pub spec fn Swap.unheld(self, after: Shelf, stop: Int, from: Int, day: Int) -> Int {
  due = @due else return joining(after.held, from, day)
  due_then = joining(after.held, due, day) - joining(after.held, due + 1, day)
  joining(after.held, from, day) - min(@holds(stop, from, day), due_then)
}

// How many more packs the shelf would then waste. `after` is the shelf at the end of the round.
pub spec fn Swap.saves_at(self, after: Shelf, stop: Int, outlook: Outlook) -> Int {
  last = min(outlook.horizon, stock.undated - 1)
  projection.wasted(
    day => @undone(after, stop, day),
    (from, day) => @unheld(after, stop, from, day),
    after.pace,
    outlook.today,
    last,
  ) - after.wastes(outlook)
}

// How many more packs would be wasted if this swap were left out, and all else were done as
// planned.
pub spec fn Swap.saves(self, after: [Shelf], outlook: Outlook) -> Int {
  if not @fits(after.size) { return 0 }
  donor = if @other_donor() is some(stop) { @saves_at(after[stop], stop, outlook) } else { 0 }

  donor
    + @saves_at(after[@aging.from], @aging.from, outlook)
    + @saves_at(after[@aging.to], @aging.to, outlook)
}

pub fn Swap.saving_at(self, after: Shelf, stop: Size, outlook: Outlook) -> Int {
  require @replacement is not some(move) or move.to == @aging.from
  claim result == @saves_at(after, stop, outlook)

  @waste_without(after, stop, outlook) - after.waste(outlook)
}

// What the shelf would waste if the swap were left out.
pub fn Swap.waste_without(self, after: Shelf, stop: Size, outlook: Outlook) -> Int {
  require @replacement is not some(move) or move.to == @aging.from
  claim result == @saves_at(after, stop, outlook) + after.wastes(outlook)

  var without = copy after
  if @aging.to == stop {
    match @due {
      some(due) => arrivals.remove_up_to(edit without.held, Arrival { due, lot: @aging.lot })
      none => without.stock.remove_up_to(@aging.lot)
    }
  }

  if @replacement is some(move) {
    if move.to == stop { without.stock.remove_up_to(move.lot) }
    if move.from == stop { without.stock.add(move.lot) }
  }

  if @aging.from == stop { without.stock.add(@aging.lot) }
  proof leaving_out(self, after, stop, without, outlook)
  without.waste(outlook)
}

proof fn leaving_out(swap: Swap, after: Shelf, stop: Int, without: Shelf, outlook: Outlook) {
  require without.pace == after.pace
  require every day: Int { without.stock.dated(day) == swap.undone(after, stop, day) }
  require every from: Int, day: Int {
    joining(without.held, from, day) == swap.unheld(after, stop, from, day)
  }

  claim swap.saves_at(after, stop, outlook) == without.wastes(outlook) - after.wastes(outlook)

  projection.counts_as(
    without,
    day => swap.undone(after, stop, day),
    (from, day) => swap.unheld(after, stop, from, day),
    after.pace,
    outlook,
  )
}

pub fn Swap.changes(self, stop: Size) -> Bool {
  @aging.from == stop or @aging.to == stop or @replacement?.from == stop
}

// The shelves that it changes.
pub fn Swap.stops(self) -> List<Size> {
  if @replacement is some(move) {
    [move.from, @aging.from, @aging.to]
  } else {
    [@aging.from, @aging.to]
  }
}

fn Move.route(self) -> (Size, Size, Int) { (@from, @to, @lot.last_day) }

// Whether they move packs of the same dates between the same stops.
pub fn Swap.has_route_of(self, other: Swap) -> Bool {
  @aging.route() == other.aging.route()
    and @replacement?.route() == other.replacement?.route()
    and @due == other.due
}

// The one swap that does both.
pub fn Swap.joined(self, other: Swap) -> Swap {
  require @has_route_of(other)
  claim result.has_route_of(other)
  claim every stop: Int, day: Int {
    result.takes(stop, day) == @takes(stop, day) + other.takes(stop, day)
      and result.leaves(stop, day) == @leaves(stop, day) + other.leaves(stop, day)
  }

  claim every stop: Int, from: Int, day: Int {
    result.holds(stop, from, day) == @holds(stop, from, day) + other.holds(stop, from, day)
      and result.held_before(stop, day) == @held_before(stop, day) + other.held_before(stop, day)
  }

  var both = copy self
  both.aging.lot.packs += other.aging.lot.packs
  if edit both.replacement is some(move) and other.replacement is some(more) {
    move.lot.packs += more.lot.packs
  }

  both
}

// Stop 0 uses nothing and is left nothing, so what a swap saves there doesn't depend on its stock.
pub proof fn saves_alike_at_start(swap: Swap, a: Shelf, b: Shelf, outlook: Outlook) {
  require a.is_idle() and b.is_idle()
  claim swap.saves_at(a, 0, outlook) == swap.saves_at(b, 0, outlook)

  saves_what_it_takes(swap, a, 0, outlook)
  saves_what_it_takes(swap, b, 0, outlook)  // The same goes for both.
}

proof fn saves_what_it_takes(swap: Swap, shelf: Shelf, stop: Int, outlook: Outlook) {
  require shelf.is_idle() and stop == 0

  spec last = min(outlook.horizon, stock.undated - 1)
  claim swap.saves_at(shelf, stop, outlook)
    == range_list(outlook.today, last + 1).sum(day => swap.takes(0, day))

  projection.none_is_used(
    day => swap.undone(shelf, stop, day),
    (from, day) => swap.unheld(shelf, stop, from, day),
    shelf.pace,
    outlook.today,
    last,
  )
  projection.none_is_used(
    day => shelf.stock.dated(day),
    (from, day) => joining(shelf.held, from, day),
    shelf.pace,
    outlook.today,
    last,
  )
}

// Without the swap, a shelf that has gained packs would waste no less.
pub proof fn gains_undermine_nothing(
  swap: Swap,
  before: Shelf,
  after: Shelf,
  stop: Int,
  outlook: Outlook,
) {
  require after.has_gained_on(before, outlook) and after.wastes(outlook) == before.wastes(outlook)
  require swap.due is none or swap.due == outlook.next_round
  claim swap.saves_at(after, stop, outlook) >= swap.saves_at(before, stop, outlook)

  projection.more_packs(
    day => swap.undone(before, stop, day),
    (from, day) => swap.unheld(before, stop, from, day),
    day => swap.undone(after, stop, day),
    (from, day) => swap.unheld(after, stop, from, day),
    after.pace,
    outlook,
    min(outlook.horizon, stock.undated - 1),
  )
}
