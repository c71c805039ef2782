// One supply's moves along a round. The planner proposes them, and this module only accepts those
// that keep the rules.
import ./arrivals { Arrival, joining }
import ./projection { Outlook, Shelf }
import ./stock { Day, Lot }
import ./swap { Move, Swap, gains_undermine_nothing, saves_alike_at_start }

// Shelves are numbered by their stop. The inspector sets out with the bag, so that comes first.
pub const bag = 0

pub data MadeSwap { swap: Swap, packs_saved: Int }

// How many packs with this last day are on the shelves before `stop`.
pub spec fn dated_before(shelves: [Shelf], stop: Int, day: Int) -> Int {
  shelves[..stop.clamp(0, shelves.size)].sum(shelf => shelf.stock.dated(day))
}

// How many the carry-overs have taken before it.
pub spec fn held_before(swaps: [MadeSwap], stop: Int, day: Int) -> Int {
  claim result >= 0

  swaps.sum(made => made.swap.held_before(stop, day))
}

pub spec fn total_waste(shelves: [Shelf], outlook: Outlook) -> Int {
  shelves.sum(shelf => shelf.wastes(outlook))
}

// `start` is what each shelf holds before the round, and `end` is what it will hold afterward. The
// shelves after `last_stop` are those of kits that aren't visited.
pub type Rotation {
  pub readonly outlook: Outlook,
  pub readonly last_stop: Size,
  pub readonly start: List<Shelf>,
  pub readonly end: List<Shelf>,
  pub readonly swaps: List<MadeSwap>,
  pub readonly saved_by_restocking: Int,
}
  claim @end.size == @start.size and @last_stop < @end.size
  claim every at in 0..@end.size {
    @end[at].required == @start[at].required and @end[at].pace == @start[at].pace
  }

  // A kit that gives up any pack is left with its required contents, all in date.
  claim every at in 0..@end.size {
    every day: Int {
      if @end[at].stock.dated(day) < @start[at].stock.dated(day) {
        @end[at].stock.in_date(@outlook.today) >= @start[at].required
      }
    }
  }

  // Expired packs aren't moved.
  claim every at in 0..@end.size {
    every day: Int {
      if day < @outlook.today { @end[at].stock.dated(day) == @start[at].stock.dated(day) }
    }
  }

  // No stretch from the start of the round ends up with packs that it didn't have, or that are
  // held.
  claim every stop: Int, day: Int {
    dated_before(@end, stop, day) + held_before(@swaps, stop, day)
      <= dated_before(@start, stop, day)
  }

  // No pack is lost or made up.
  claim every day: Int {
    dated_before(@end, @end.size, day) + held_before(@swaps, @end.size, day)
      == dated_before(@start, @end.size, day)
  }

  // A kit that isn't visited gives and gets nothing today, and carry-overs are due at the next
  // round.
  claim every at in @last_stop + 1..@end.size {
    every day: Int { @end[at].stock.dated(day) == @start[at].stock.dated(day) }
  }

  claim every made in @swaps {
    made.swap.follows_round(@last_stop)
      and (made.swap.due is none or made.swap.due == @outlook.next_round)
  }

  // What's held for a kit is what already was, and what its carry-overs add.
  claim every at in 0..@end.size {
    every from: Int, day: Int {
      joining(@end[at].held, from, day)
        == joining(@start[at].held, from, day) + @swaps.sum(made => made.swap.holds(at, from, day))
    }
  }

  // What a kit ends up without is just what its swaps take, and it ends up with all that they
  // leave. So no move undoes part of a swap, and no pack leaves a kit except by one.
  claim every at in bag + 1..@end.size {
    every day: Int {
      gained = @end[at].stock.dated(day) - @start[at].stock.dated(day)
      @swaps.sum(made => made.swap.takes(at, day)) == max(-gained, 0)
        and @swaps.sum(made => made.swap.leaves(at, day)) <= max(gained, 0)
    }
  }

  // Every swap reduces waste, whatever was planned after it. Without it, at least that many more
  // packs would be wasted.
  claim every made in @swaps { 0 < made.packs_saved <= made.swap.saves(@end, @outlook) }

  // What's said to be saved is just what the projected waste falls by.
  claim total_waste(@start, @outlook) - total_waste(@end, @outlook)
    == @swaps.sum(made => made.packs_saved) + @saved_by_restocking

// The last of the shelves are those of the `unvisited` kits.
pub fn Rotation.new(outlook: Outlook, shelves: [Shelf], unvisited: Size = 0) -> Rotation {
  Rotation {
    outlook,
    last_stop: shelves.size - unvisited - 1,
    start: copy shelves,
    end: copy shelves,
    swaps: [],
    saved_by_restocking: 0,
  }
}

fn put(edit shelves: List<Shelf>, at: Size, take shelf: Shelf) {
  claim shelves == (old shelves).with_item_at(at, shelf)
  claim every stop: Int, day: Int {
    gained = if at < stop { shelf.stock.dated(day) - (old shelves)[at].stock.dated(day) } else { 0 }
    dated_before(shelves, stop, day) == dated_before(old shelves, stop, day) + gained
  }

  claim every outlook: Outlook {
    added = shelf.wastes(outlook) - (old shelves)[at].wastes(outlook)
    total_waste(shelves, outlook) == total_waste(old shelves, outlook) + added
  }

  shelves[at] = shelf
}

// Returns the shelf without the lot, or none if that has expired, or the shelf doesn't have it or
// can't spare it.
fn give_up(take giver: Shelf, lot: Lot, today: Day) -> Shelf? {
  if lot.last_day < today or not giver.stock.remove(lot) { return none }
  if giver.stock.usable(today) < giver.required { none } else { giver }
}

// Returns the two shelves once the first has given the lot to the second.
fn hand_over(take giver: Shelf, take taker: Shelf, lot: Lot, today: Day) -> (Shelf, Shelf)? {
  gave = try give_up(giver, lot, today)
  taker.stock.add(lot)
  (gave, taker)
}

// A stop's lists can't both take and leave packs of one date, since the two would cancel out.
pub fn Rotation.may_give(self, at: Size, day: Day) -> Bool {
  @end[at].stock.count(day) <= @start[at].stock.count(day)
}

pub fn Rotation.may_get(self, at: Size, day: Day) -> Bool {
  @end[at].stock.count(day) >= @start[at].stock.count(day)
}

fn Rotation.cancels_out(self, move: Move) -> Bool {
  not @may_give(move.from, move.lot.last_day) or not @may_get(move.to, move.lot.last_day)
}

// The shelves that a swap would change, as they would then be. The donor gives the replacement,
// unless the taker does.
pub data Trial { donor: Shelf?, giver: Shelf, taker: Shelf, packs_saved: Int }

// Whether `after` is what the swap makes of the shelf at a stop, and keeps the rules for one shelf.
spec fn Rotation.may_become(self, swap: Swap, at: Int, after: Shelf) -> Bool {
  if not (0 <= at < @end.size and at < @start.size) { return false }
  (start, before, today) = (@start[at].stock, @end[at], @outlook.today)
  gives = at == swap.aging.from or swap.replacement?.from == at
  after.required == before.required
    and after.pace == before.pace
    and after.stock.in_date(today)
      >= (if gives { after.required } else { before.stock.in_date(today) })
    and ((swap.due is none and not gives)
      or after.lacks(@outlook, :next_round) <= before.lacks(@outlook, :next_round))
    and (every from: Int, day: Int {
      joining(after.held, from, day) == joining(before.held, from, day) + swap.holds(at, from, day)
    })
    and every day: Int {
      (taken, left) = (swap.takes(at, day), swap.leaves(at, day))
      after.stock.dated(day) == before.stock.dated(day) - taken + left
        and (taken == 0
          or (day >= today and left == 0 and before.stock.dated(day) <= start.dated(day)))
        and (left == 0 or (day >= today and before.stock.dated(day) >= start.dated(day)))
    }
}

// Returns none if the swap would break a rule, except that it doesn't look at the earlier swaps'
// savings, which takes much longer.
pub fn Rotation.try_out(self, swap: Swap) -> Trial? {
  claim if result is some(trial) {
    swap.fits(@end.size)
      and @may_become(swap, swap.aging.from, trial.giver)
      and @may_become(swap, swap.aging.to, trial.taker)
      and swap.follows_round(@last_stop)
      and (swap.due is none or swap.due == @outlook.next_round)
      and (trial.donor is none) == (swap.other_donor() is none)
      and if swap.other_donor() is some(stop) and trial.donor is some(donor) {
        @may_become(swap, stop, donor)
      } else {
        true
      }
  }

  claim if result is some(trial) {
    at_donor = if swap.other_donor() is some(stop) and trial.donor is some(donor) {
      @saves(stop, donor)
    } else {
      0
    }

    trial.packs_saved > 0
      and trial.packs_saved
        == at_donor + @saves(swap.aging.from, trial.giver) + @saves(swap.aging.to, trial.taker)
  }

  aging = swap.aging
  if not swap.follows_round(@last_stop) { return none }
  match swap.due {
    some(due) => if due != @outlook.next_round or not @may_give(aging.from, aging.lot.last_day) {
      return none
    }
    none => if @cancels_out(aging) { return none }
  }

  var donor: Shelf? = none, packs_saved = 0
  var replenished = copy @end[aging.from], taker = copy @end[aging.to]
  if swap.replacement is some(move) {
    if move.to != aging.from or move.lot.last_day == aging.lot.last_day { return none }
    if @cancels_out(move) { return none }
    (gave, got) = try hand_over(@end[move.from], replenished, move.lot, @outlook.today)
    if @end[move.from].falls_behind(gave, @outlook) { return none }
    replenished = got
    if move.from == aging.to {
      taker = gave
    } else {
      packs_saved += @saving(move.from, gave)
      donor = gave
    }
  }

  giver = try give_up(replenished, aging.lot, @outlook.today)
  if @end[aging.from].falls_behind(giver, @outlook) { return none }
  match swap.due {
    some(due) => arrivals.add(edit taker.held, Arrival { due, lot: aging.lot })
    none => taker.stock.add(aging.lot)
  }

  packs_saved += @saving(aging.from, giver) + @saving(aging.to, taker)
  if packs_saved <= 0 { return none }
  Trial { donor, giver, taker, packs_saved }
}

spec fn Rotation.saves(self, at: Int, changed: Shelf) -> Int {
  if 0 <= at < @end.size { @end[at].wastes(@outlook) - changed.wastes(@outlook) } else { 0 }
}

fn Rotation.saving(self, at: Size, changed: Shelf) -> Int {
  @end[at].waste(@outlook) - changed.waste(@outlook)
}

// Returns false, and changes nothing, if the swap would break a rule.
pub fn Rotation.make(edit self, swap: Swap) -> Bool {
  claim if result {
    total_waste(@end, @outlook) < total_waste(old @end, @outlook)
  } else {
    self == old self
  }

  claim @start == old @start and @outlook == old @outlook and @last_stop == old @last_stop

  // So all of the fall in waste is put down to this swap.
  claim @saved_by_restocking == old @saved_by_restocking

  // No kit is left to run shorter before the next round by giving packs away.
  claim if result {
    giver = swap.aging.from
    @end[giver].lacks(@outlook, :next_round) <= (old @end)[giver].lacks(@outlook, :next_round)
  }

  // And a carry-over leaves no kit at all shorter.
  claim swap.due is none or every at in 0..@end.size {
    @end[at].lacks(@outlook, :next_round) <= (old @end)[at].lacks(@outlook, :next_round)
  }

  trial = @try_out(swap) else return false

  // The planner can come back to the same packs and kits for more. Those are listed as one swap.
  place = @swaps.find_where(made => made.swap.has_route_of(swap))
  var listed = MadeSwap { swap, packs_saved: trial.packs_saved }
  if place is some(at) {
    listed = MadeSwap {
      swap: @swaps[at].swap.joined(swap),
      packs_saved: @swaps[at].packs_saved + trial.packs_saved,
    }
  }

  var saving = listed.swap.saving_at(trial.giver, swap.aging.from, @outlook)
    + listed.swap.saving_at(trial.taker, swap.aging.to, @outlook)
  if swap.other_donor() is some(stop) and trial.donor is some(donor) {
    if @undermines(stop, donor) { return false }
    saving += listed.swap.saving_at(donor, stop, @outlook)
  }

  if @undermines(swap.aging.from, trial.giver) or @undermines(swap.aging.to, trial.taker) {
    return false
  }

  if saving < listed.packs_saved { return false }

  spec before = @end
  spec saved = trial.packs_saved
  if swap.other_donor() is some(stop) and trial.donor is some(donor) { put(edit @end, stop, donor) }

  put(edit @end, swap.aging.from, trial.giver)
  put(edit @end, swap.aging.to, trial.taker)
  prove total_waste(@end, @outlook) == total_waste(before, @outlook) - saved
  prove every at in 0..@end.size {
    if swap.changes(at) {
      (old self).may_become(swap, at, @end[at])
    } else {
      @end[at] == before[at]
    }
  }

  prove every made in @swaps {
    made.swap.saves(@end, @outlook) >= made.swap.saves(before, @outlook)
  }

  prove listed.swap.saves(@end, @outlook) == saving
  if place is some(at) { @swaps[at] = listed } else { @swaps.push(listed) }
  prove every at: Int, day: Int {
    @swaps.sum(made => made.swap.takes(at, day))
      == (old @swaps).sum(made => made.swap.takes(at, day)) + swap.takes(at, day)
  }

  prove every at: Int, day: Int {
    @swaps.sum(made => made.swap.leaves(at, day))
      == (old @swaps).sum(made => made.swap.leaves(at, day)) + swap.leaves(at, day)
  }

  prove every at: Int, from: Int, day: Int {
    @swaps.sum(made => made.swap.holds(at, from, day))
      == (old @swaps).sum(made => made.swap.holds(at, from, day)) + swap.holds(at, from, day)
  }

  prove every at: Int, day: Int {
    held_before(@swaps, at, day) == held_before(old @swaps, at, day) + swap.held_before(at, day)
  }

  true
}

// Whether an earlier swap would save less if the shelf at this stop were changed.
fn Rotation.undermines(self, at: Size, changed: Shelf) -> Bool {
  claim result or every made in @swaps {
    if made.swap.changes(at) {
      made.swap.saves_at(changed, at, @outlook) >= made.swap.saves_at(@end[at], at, @outlook)
    }
  }

  // The bag can be in thousands of swaps, so it pays not to go through them.
  if at == bag and changed.is_idle() and @end[at].is_idle() {
    prove every made in @swaps {
      made.swap.saves_at(changed, at, @outlook) == made.swap.saves_at(@end[at], at, @outlook)
    } by {
      saves_alike_at_start(made.swap, changed, @end[at], @outlook)
    }

    return false
  }

  // So can a busy kit. If it only gains packs, and wastes no more for that, they all save as much.
  saved = @saving(at, changed)
  if saved == 0 and changed.only_gains_on(@end[at], @outlook) {
    prove every made in @swaps {
      made.swap.saves_at(changed, at, @outlook) >= made.swap.saves_at(@end[at], at, @outlook)
    } by {
      gains_undermine_nothing(made.swap, @end[at], changed, at, @outlook)
    }

    return false
  }

  @swaps.any(made => {
    made.swap.changes(at)
      and made.swap.waste_without(changed, at, @outlook) + saved
        < made.swap.waste_without(@end[at], at, @outlook)
  })
}

// Leaves spares from the bag at a stop. That takes nothing from any kit, so it isn't a swap.
// Returns false, and changes nothing, if they've expired, the bag doesn't have them, or they'd
// undo part of a swap or of what it saves.
pub fn Rotation.restock(edit self, stop: Size, lot: Lot) -> Bool {
  require bag < stop <= @last_stop
  claim @start == old @start
    and @outlook == old @outlook
    and @swaps == old @swaps
    and @last_stop == old @last_stop
  claim every at in bag + 1..@end.size {
    every day: Int { @end[at].stock.dated(day) >= (old @end)[at].stock.dated(day) }
  }

  if not @may_get(stop, lot.last_day) { return false }
  (spares, filled) =
    hand_over(copy @end[bag], copy @end[stop], lot, @outlook.today) else return false
  if @undermines(bag, spares) or @undermines(stop, filled) { return false }

  @saved_by_restocking += @saving(bag, spares) + @saving(stop, filled)
  put(edit @end, bag, spares)
  put(edit @end, stop, filled)
  true
}

// Supposes that the inspector set out with these spares too. They outlast the horizon, so they
// change no waste.
pub fn Rotation.suppose_spares(edit self, lot: Lot) {
  require lot.last_day > @outlook.horizon and @end[bag].is_idle()

  var start = copy @start[bag], end = copy @end[bag]
  start.stock.add(lot)
  end.stock.add(lot)
  proof projection.lasting_packs_are_ignored(@start[bag], start, @outlook)
  proof projection.lasting_packs_are_ignored(@end[bag], end, @outlook)
  prove every made in @swaps {
    made.swap.saves_at(end, bag, @outlook) == made.swap.saves_at(@end[bag], bag, @outlook)
  } by {
    saves_alike_at_start(made.swap, end, @end[bag], @outlook)
  }

  put(edit @start, bag, start)
  put(edit @end, bag, end)
}
