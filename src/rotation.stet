// One supply's moves along a round. The planner proposes them, and this module only accepts those
// that keep the rules.
import ./projection { Outlook, Shelf }
import ./stock { Day, Lot }
import ./swap { Move, Swap, saves_alike_at_start }

// Shelves are numbered by their stop. The inspector sets out with the bag, so that comes first.
pub const bag = 0

pub data MadeSwap { swap: Swap, packs_saved: Int }

// How many packs with this last day are on the shelves before `stop`.
pub spec fn dated_before(shelves: [Shelf], stop: Int, day: Int) -> Int {
  shelves[..stop.clamp(0, shelves.size)].sum(shelf => shelf.stock.dated(day))
}

pub spec fn total_waste(shelves: [Shelf], outlook: Outlook) -> Int {
  shelves.sum(shelf => shelf.wastes(outlook))
}

// `start` is what each shelf holds before the round, and `end` is what it will hold afterward.
pub type Rotation {
  pub readonly outlook: Outlook,
  pub readonly start: List<Shelf>,
  pub readonly end: List<Shelf>,
  pub readonly swaps: List<MadeSwap>,
  pub readonly saved_by_restocking: Int,
}
  claim @end.size == @start.size
  claim every at in 0..@end.size {
    @end[at].required == @start[at].required and @end[at].pace == @start[at].pace
  }

  // A kit that gives up any pack is left with its required contents, all in date.
  claim every at in 0..@end.size {
    every day: Int {
      if @end[at].stock.dated(day) < @start[at].stock.dated(day) {
        @end[at].stock.in_date(@outlook.today) >= @start[at].required
      }
    }
  }

  // Expired packs aren't moved.
  claim every at in 0..@end.size {
    every day: Int {
      if day < @outlook.today { @end[at].stock.dated(day) == @start[at].stock.dated(day) }
    }
  }

  // No stretch from the start of the round ends up with packs that it didn't have.
  claim every stop: Int, day: Int {
    dated_before(@end, stop, day) <= dated_before(@start, stop, day)
  }

  // No pack is lost or made up.
  claim every day: Int {
    dated_before(@end, @end.size, day) == dated_before(@start, @end.size, day)
  }

  // What a kit ends up without is just what its swaps take, and it ends up with all that they
  // leave. So no move undoes part of a swap, and no pack leaves a kit except by one.
  claim every at in bag + 1..@end.size {
    every day: Int {
      gained = @end[at].stock.dated(day) - @start[at].stock.dated(day)
      @swaps.sum(made => made.swap.takes(at, day)) == max(-gained, 0)
        and @swaps.sum(made => made.swap.leaves(at, day)) <= max(gained, 0)
    }
  }

  // Every swap reduces waste, whatever was planned after it. Without it, at least that many more
  // packs would be wasted.
  claim every made in @swaps { 0 < made.packs_saved <= made.swap.saves(@end, @outlook) }

  // What's said to be saved is just what the projected waste falls by.
  claim total_waste(@start, @outlook) - total_waste(@end, @outlook)
    == @swaps.sum(made => made.packs_saved) + @saved_by_restocking

pub fn Rotation.new(outlook: Outlook, shelves: [Shelf]) -> Rotation {
  Rotation { outlook, start: copy shelves, end: copy shelves, swaps: [], saved_by_restocking: 0 }
}

// The projected waste if the round is walked as it now stands.
pub fn Rotation.waste(self) -> Int {
  claim result == total_waste(@end, @outlook)

  @end.sum(shelf => shelf.waste(@outlook))
}

fn put(edit shelves: List<Shelf>, at: Size, take shelf: Shelf) {
  claim shelves == (old shelves).with_item_at(at, shelf)
  claim every stop: Int, day: Int {
    gained = if at < stop { shelf.stock.dated(day) - (old shelves)[at].stock.dated(day) } else { 0 }
    dated_before(shelves, stop, day) == dated_before(old shelves, stop, day) + gained
  }

  claim every outlook: Outlook {
    added = shelf.wastes(outlook) - (old shelves)[at].wastes(outlook)
    total_waste(shelves, outlook) == total_waste(old shelves, outlook) + added
  }

  shelves[at] = shelf
}

// Returns the two shelves once the lot has gone from the first to the second, or none if it has
// expired, or the first doesn't have it or can't spare it.
fn hand_over(take giver: Shelf, take taker: Shelf, lot: Lot, today: Day) -> (Shelf, Shelf)? {
  if lot.last_day < today or not giver.stock.remove(lot) { return none }
  if giver.stock.usable(today) < giver.required { return none }
  taker.stock.add(lot)
  (giver, taker)
}

// A stop's lists can't both take and leave packs of one date, since the two would cancel out.
pub fn Rotation.may_give(self, at: Size, day: Day) -> Bool {
  @end[at].stock.count(day) <= @start[at].stock.count(day)
}

pub fn Rotation.may_get(self, at: Size, day: Day) -> Bool {
  @end[at].stock.count(day) >= @start[at].stock.count(day)
}

fn Rotation.cancels_out(self, move: Move) -> Bool {
  not @may_give(move.from, move.lot.last_day) or not @may_get(move.to, move.lot.last_day)
}

// The shelves that a swap would change, as they would then be. The donor gives the replacement.
pub data Trial { donor: Shelf?, giver: Shelf, taker: Shelf, packs_saved: Int }

// Whether `after` is what the swap makes of the shelf at a stop, and keeps the rules for one shelf.
spec fn Rotation.may_become(self, swap: Swap, at: Int, after: Shelf) -> Bool {
  if not (0 <= at < @end.size and at < @start.size) { return false }
  (start, before, today) = (@start[at].stock, @end[at], @outlook.today)
  after.required == before.required
    and after.pace == before.pace
    and (at == swap.aging.to or after.stock.in_date(today) >= after.required)
    and (at != swap.aging.to or after.stock.in_date(today) >= before.stock.in_date(today))
    and every day: Int {
      (taken, left) = (swap.takes(at, day), swap.leaves(at, day))
      after.stock.dated(day) == before.stock.dated(day) - taken + left
        and (taken == 0
          or (day >= today and left == 0 and before.stock.dated(day) <= start.dated(day)))
        and (left == 0 or (day >= today and before.stock.dated(day) >= start.dated(day)))
    }
}

// Returns none if the swap would break a rule, except that it doesn't look at the earlier swaps'
// savings, which takes much longer.
pub fn Rotation.try_out(self, swap: Swap) -> Trial? {
  claim if result is some(trial) {
    swap.fits(@end.size)
      and @may_become(swap, swap.aging.from, trial.giver)
      and @may_become(swap, swap.aging.to, trial.taker)
      and (trial.donor is none) == (swap.replacement is none)
      and if swap.replacement is some(move) and trial.donor is some(donor) {
        @may_become(swap, move.from, donor)
      } else {
        true
      }
  }

  claim if result is some(trial) {
    at_donor = if swap.replacement is some(move) and trial.donor is some(donor) {
      @saves(move.from, donor)
    } else {
      0
    }

    trial.packs_saved > 0
      and trial.packs_saved
        == at_donor + @saves(swap.aging.from, trial.giver) + @saves(swap.aging.to, trial.taker)
  }

  if @cancels_out(swap.aging) { return none }

  var donor: Shelf? = none, replenished = copy @end[swap.aging.from], packs_saved = 0
  if swap.replacement is some(move) {
    if move.to != swap.aging.from or move.lot.last_day == swap.aging.lot.last_day { return none }
    if @cancels_out(move) { return none }
    (gave, got) = try hand_over(@end[move.from], replenished, move.lot, @outlook.today)
    if @end[move.from].falls_behind(gave, @outlook) { return none }
    packs_saved += @saving(move.from, gave)
    donor = gave
    replenished = got
  }

  (giver, taker) = try hand_over(replenished, @end[swap.aging.to], swap.aging.lot, @outlook.today)
  if @end[swap.aging.from].falls_behind(giver, @outlook) { return none }
  packs_saved += @saving(swap.aging.from, giver) + @saving(swap.aging.to, taker)
  if packs_saved <= 0 { return none }
  Trial { donor, giver, taker, packs_saved }
}

spec fn Rotation.saves(self, at: Int, changed: Shelf) -> Int {
  if 0 <= at < @end.size { @end[at].wastes(@outlook) - changed.wastes(@outlook) } else { 0 }
}

fn Rotation.saving(self, at: Size, changed: Shelf) -> Int {
  @end[at].waste(@outlook) - changed.waste(@outlook)
}

// Returns false, and changes nothing, if the swap would break a rule.
pub fn Rotation.make(edit self, swap: Swap) -> Bool {
  claim if result {
    total_waste(@end, @outlook) < total_waste(old @end, @outlook)
  } else {
    self == old self
  }

  claim @start == old @start and @outlook == old @outlook

  // So all of the fall in waste is put down to this swap.
  claim @saved_by_restocking == old @saved_by_restocking

  // No kit is left to run shorter before the next round by giving packs away.
  claim if result {
    giver = swap.aging.from
    @end[giver].lacks(@outlook, :next_round) <= (old @end)[giver].lacks(@outlook, :next_round)
  }

  trial = @try_out(swap) else return false

  // The planner can come back to the same packs and kits for more. Those are listed as one swap.
  place = @swaps.find_where(made => made.swap.has_route_of(swap))
  var listed = MadeSwap { swap, packs_saved: trial.packs_saved }
  if place is some(at) {
    listed = MadeSwap {
      swap: @swaps[at].swap.joined(swap),
      packs_saved: @swaps[at].packs_saved + trial.packs_saved,
    }
  }

  var saving = listed.swap.saving_at(trial.giver, swap.aging.from, @outlook)
    + listed.swap.saving_at(trial.taker, swap.aging.to, @outlook)
  if swap.replacement is some(move) and trial.donor is some(donor) {
    if @undermines(move.from, donor) { return false }
    saving += listed.swap.saving_at(donor, move.from, @outlook)
  }

  if @undermines(swap.aging.from, trial.giver) or @undermines(swap.aging.to, trial.taker) {
    return false
  }

  if saving < listed.packs_saved { return false }

  spec before = @end
  spec saved = trial.packs_saved
  if swap.replacement is some(move) and trial.donor is some(donor) {
    put(edit @end, move.from, donor)
  }

  put(edit @end, swap.aging.from, trial.giver)
  put(edit @end, swap.aging.to, trial.taker)
  prove total_waste(@end, @outlook) == total_waste(before, @outlook) - saved
  prove every at in 0..@end.size {
    if swap.changes(at) {
      (old self).may_become(swap, at, @end[at])
    } else {
      @end[at] == before[at]
    }
  }

  prove every made in @swaps {
    made.swap.saves(@end, @outlook) >= made.swap.saves(before, @outlook)
  }

  prove listed.swap.saves(@end, @outlook) == saving
  if place is some(at) { @swaps[at] = listed } else { @swaps.push(listed) }
  prove every at: Int, day: Int {
    @swaps.sum(made => made.swap.takes(at, day))
      == (old @swaps).sum(made => made.swap.takes(at, day)) + swap.takes(at, day)
  }

  prove every at: Int, day: Int {
    @swaps.sum(made => made.swap.leaves(at, day))
      == (old @swaps).sum(made => made.swap.leaves(at, day)) + swap.leaves(at, day)
  }

  true
}

// Whether an earlier swap would save less if the shelf at this stop were changed.
fn Rotation.undermines(self, at: Size, changed: Shelf) -> Bool {
  claim result or every made in @swaps {
    if made.swap.changes(at) {
      made.swap.saves_at(changed, at, @outlook) >= made.swap.saves_at(@end[at], at, @outlook)
    }
  }

  // The bag can be in thousands of swaps, so it pays not to go through them.
  if at == bag and changed.is_idle() and @end[at].is_idle() {
    prove every made in @swaps {
      made.swap.saves_at(changed, at, @outlook) == made.swap.saves_at(@end[at], at, @outlook)
    } by {
      saves_alike_at_start(made.swap, changed, @end[at], @outlook)
    }

    return false
  }

  @swaps.any(made => {
    made.swap.changes(at)
      and made.swap.saving_at(changed, at, @outlook) < made.swap.saving_at(@end[at], at, @outlook)
  })
}

// Leaves spares from the bag at a stop. That takes nothing from any kit, so it isn't a swap.
// Returns false, and changes nothing, if they've expired, the bag doesn't have them, or they'd
// undo part of a swap or of what it saves.
pub fn Rotation.restock(edit self, stop: Size, lot: Lot) -> Bool {
  require stop != bag
  claim @start == old @start and @outlook == old @outlook and @swaps == old @swaps
  claim every at in bag + 1..@end.size {
    every day: Int { @end[at].stock.dated(day) >= (old @end)[at].stock.dated(day) }
  }

  if not @may_get(stop, lot.last_day) { return false }
  (spares, filled) =
    hand_over(copy @end[bag], copy @end[stop], lot, @outlook.today) else return false
  if @undermines(bag, spares) or @undermines(stop, filled) { return false }

  @saved_by_restocking += @saving(bag, spares) + @saving(stop, filled)
  put(edit @end, bag, spares)
  put(edit @end, stop, filled)
  true
}
