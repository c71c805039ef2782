// Searches for one supply's swaps, restocks the kits from the bag, and then searches for
// carry-overs. The search is greedy. It needn't be trusted, since a Rotation refuses any move that
// breaks a rule.
import ./projection { Deadline, Outlook, Shelf }
import ./rotation { Rotation, Trial, bag, total_waste }
import ./stock { Day, Lot }
import ./swap { Move, Swap }

// Where a swap's aging packs come from.
type Source =
  | spares             // the bag
  | surplus            // a kit that can spare them
  | replaced_from_kit  // a kit that gets an earlier kit's fresher packs
  | replaced_from_bag  // a kit that gets fresher spares

data Stage { source: Source, only_to_short_kits: Bool = false, carries_over: Bool = false }

// Swaps that shorten the purchase list come first, and those that use up fresh spares come last.
const swap_stages: List<Stage> = [
  Stage { source: :surplus, only_to_short_kits: true },
  Stage { source: :replaced_from_kit, only_to_short_kits: true },
  Stage { source: :spares },
  Stage { source: :surplus },
  Stage { source: :replaced_from_kit },
  Stage { source: :replaced_from_bag },
]

const carry_over_stages: List<Stage> = [
  Stage { source: :surplus, carries_over: true },
  Stage { source: :replaced_from_kit, carries_over: true },
  Stage { source: :replaced_from_bag, carries_over: true },
]

// The first shelf is the bag's. Then come the kits' in the order of the round, and last those of
// the `unvisited` kits. The plan has no carry-overs.
pub fn plan(outlook: Outlook, shelves: [Shelf], unvisited: Size = 0) -> Rotation {
  claim result.outlook == outlook and result.start == shelves
  claim result.last_stop == shelves.size - unvisited - 1

  var search = Search(Rotation(outlook, shelves, unvisited))
  search.make_swaps(swap_stages)
  search = search.restocked()

  // A kit that has been restocked may be able to spare what it couldn't before. No swap leaves a
  // kit shorter, so there's no more to restock afterward.
  search.make_swaps(swap_stages)
  search.planned
}

// Adds carry-overs for the waste that's left. `takers` are the shelves that packs may be held for.
pub fn carry_over(take planned: Rotation, takers: [Size]) -> Rotation {
  claim is_no_worse(result, old planned)

  var search = Search { ..Search(planned), takers: copy takers }
  search.make_swaps(carry_over_stages)
  search.planned
}

// How many more replacements, outlasting the horizon, further carry-overs would need if the kits
// had what they're short of. It searches on with as many of those as there could be a use for.
pub fn spares_wanted(take planned: Rotation, takers: [Size]) -> Int {
  // Their date is one that no shelf has, so they can be told apart and any kit may get them.
  var last_day = stock.undated
  while planned.start.any(shelf => shelf.stock.count(last_day) > 0) { last_day -= 1 }

  outlook = planned.outlook
  for stop in bag + 1..=planned.last_stop {
    bought = Lot { last_day, packs: planned.end[stop].shortfall(outlook, :next_round) }
    if bought.packs == 0 { continue }
    planned.suppose_spares(bought)
    if not planned.restock(stop, bought) {
      panic("packs that outlast the horizon undermine no swap")
    }
  }

  plenty = planned.end.sum(shelf => shelf.stock.expiring(outlook.today, outlook.horizon))
  planned.suppose_spares(Lot { last_day, packs: plenty })
  plenty - carry_over(planned, takers).end[bag].stock.count(last_day)
}

// Whether it's for the same round, wastes no more, and leaves no kit with more to buy.
pub spec fn is_no_worse(after: Rotation, before: Rotation) -> Bool {
  outlook = before.outlook
  after.outlook == outlook
    and after.start == before.start
    and after.last_stop == before.last_stop
    and total_waste(after.end, outlook) <= total_waste(before.end, outlook)
    and every at in 0..after.end.size {
      after.end[at].lacks(outlook, :next_round) <= before.end[at].lacks(outlook, :next_round)
    }
}

// A shelf's `gap` at each deadline.
data Gaps { today: Int, next_round: Int }

fn Gaps.of(shelf: Shelf, outlook: Outlook) -> Gaps {
  Gaps { today: shelf.gap(outlook, :today), next_round: shelf.gap(outlook, :next_round) }
}

fn Gaps.at(self, deadline: Deadline) -> Int {
  if deadline is :today { @today } else { @next_round }
}

// Each shelf's gaps are kept, since the search looks at all of them for every swap that it weighs.
type Search { planned: Rotation, gaps: List<Gaps>, takers: List<Size> = [] }

fn Search.new(take planned: Rotation) -> Search {
  gaps = planned.end.map(shelf => Gaps.of(shelf, planned.outlook))
  Search { planned, gaps }
}

fn Search.refresh(edit self, stops: [Size]) {
  for stop in stops { @gaps[stop] = Gaps.of(@planned.end[stop], @planned.outlook) }
}

fn Search.shortfall(self, stop: Size, deadline: Deadline) -> Size {
  if @planned.end[stop].required == 0 { 0 } else { max(@gaps[stop].at(deadline), 0) }
}

// Returns false if the swap is refused.
fn Search.make(edit self, swap: Swap) -> Bool {
  if not @planned.make(swap) { return false }
  @refresh(swap.stops())
  true
}

// Starts again with the swaps that don't involve these stops, as far as they can still be made.
fn Search.without_swaps_at(self, stops: Set<Size>) -> Search {
  unvisited = @planned.start.size - @planned.last_stop - 1
  var again = Search(Rotation(@planned.outlook, @planned.start, unvisited))
  for made in @planned.swaps {
    if made.swap.stops().any(stop => stops.has(stop)) { continue }
    if again.worth(made.swap) is not none { _ = again.make(made.swap) }
  }

  again
}

fn Search.make_swaps(edit self, stages: [Stage]) {
  claim if stages.all(stage => stage.carries_over) { is_no_worse(@planned, old @planned) }

  while @sweep_first_stage(stages) {}  // This ends, since each swap lowers the waste.
}

// Sweeps with the first stage that has a swap to make. Returns false if none has.
fn Search.sweep_first_stage(edit self, stages: [Stage]) -> Bool {
  claim if stages.all(stage => stage.carries_over) { is_no_worse(@planned, old @planned) }

  for stage in stages {
    if @sweep(stage) { return true }
  }

  false
}

// Tries to rescue each lot, the most urgent first. Returns whether it made any swap.
fn Search.sweep(edit self, stage: Stage) -> Bool {
  claim if stage.carries_over { is_no_worse(@planned, old @planned) }

  var at_risk = List<(Day, Size)>()
  for giver, shelf in @planned.end[..@planned.last_stop + 1] {
    if (giver == bag) != (stage.source is :spares) { continue }

    // Giving away an earlier lot saves a later one too, which may be all that another kit can use.
    latest = shelf.wasted_lots(@planned.outlook).last() else continue
    for lot in shelf.stock.lots {
      if @planned.outlook.today <= lot.last_day <= latest.last_day {
        at_risk.push((lot.last_day, giver))
      }
    }
  }

  var made_any = false
  for same_day in at_risk.sorted().chunks_by(((last_day, _)) => last_day) {
    // Room for held packs is slow to work out, so it pays to see first if there are any to give.
    if stage.carries_over
        and same_day.all(((last_day, giver)) => @lead(stage, giver, last_day) is none) {
      continue
    }

    var rooms = List.filled_by(@gaps.size, stop => @room(stage, stop, same_day[0].0))
    for (last_day, giver) in same_day {
      while @best_swap(stage, giver, last_day, rooms) is some(swap) {
        if not @make(swap) { break }  // An earlier swap would have saved less.
        for stop in swap.stops() { rooms[stop] = @room(stage, stop, last_day) }
        made_any = true
      }
    }
  }

  made_any
}

fn Search.room(self, stage: Stage, stop: Size, last_day: Day) -> Int {
  shelf = @planned.end[stop]
  if shelf.pace.packs == 0 { return 0 }  // This saves time, as most shelves are quiet.
  if stage.carries_over {
    return if @takers.has(stop) { shelf.room_later(@planned.outlook, last_day) } else { 0 }
  }

  if stop > @planned.last_stop { return 0 }
  room = shelf.room(@planned.outlook, last_day)
  if room > 0 and @planned.may_get(stop, last_day) { room } else { 0 }
}

// Who would give what in a swap, before its taker and its size are known.
data Lead { giver: Size, last_day: Day, donor: Donor?, due: Day? }
data Donor { stop: Size, last_day: Day }

// It's none if the stage's source can't let the giver spare a pack with this last day.
fn Search.lead(self, stage: Stage, giver: Size, last_day: Day) -> Lead? {
  needed = try @replacements_needed(giver, Lot { last_day, packs: 1 })
  donor: Donor? = match stage.source {
    :spares | :surplus => if needed == 0 { none } else { return none }
    :replaced_from_kit => try @freshest_donor(bag + 1, giver, needed)
    :replaced_from_bag => try @freshest_donor(bag, bag + 1, needed)
  }

  if donor is some(found) and found.last_day <= last_day { return none }
  due: Day? = if stage.carries_over { @planned.outlook.next_round } else { none }
  Lead { giver, last_day, donor, due }
}

// `rooms` has each shelf's room for packs with this last day.
fn Search.best_swap(self, stage: Stage, giver: Size, last_day: Day, rooms: [Int]) -> Swap? {
  claim if stage.carries_over and result is some(swap) { swap.due is not none }

  (taker, wanted) = try if stage.carries_over {
    @roomiest_taker(giver, rooms)
  } else {
    @neediest_taker(giver, rooms)
  }

  if stage.only_to_short_kits and @shortfall(taker, :next_round) == 0 { return none }

  lead = try @lead(stage, giver, last_day)

  // Each pack saves no more than the one before it, so bisect for the last that saves any.
  var best: Swap? = none, low = 0, high = wanted
  while low < high {
    packs = if low == 0 { 1 } else { (low + high + 1) / 2 }
    saved_by_fewer = if packs == 1 { 0 } else { @sized(lead, taker, packs - 1)?.1 else 0 }
    if @sized(lead, taker, packs) is some((swap, saved)) and saved > saved_by_fewer {
      best = swap
      low = packs
    } else {
      high = packs - 1
    }
  }

  best
}

// How many packs a shelf has to get before it may give up these. It's none if it doesn't have them.
fn Search.replacements_needed(self, giver: Size, lot: Lot) -> Size? {
  var without = copy @planned.end[giver]
  if not without.stock.remove(lot) { return none }
  setback = without.shortfall(@planned.outlook, :next_round) - @shortfall(giver, :next_round)
  max(without.shortfall(@planned.outlook, :today), setback)
}

// The freshest lot of which a shelf from `first` up to `end` can spare `packs`.
fn Search.freshest_donor(self, first: Size, end: Size, packs: Size) -> Donor? {
  if packs == 0 { return none }

  var best: Donor? = none
  for stop in first..end {
    if @gaps[stop].today + packs > 0 { continue }
    shelf = @planned.end[stop]
    lot = shelf.stock.lots.last_where(there => there.packs >= packs) else continue
    if best is some(found) and found.last_day >= lot.last_day { continue }

    // A kit that needs all that will last until the next round has none of those to spare.
    is_lasting = lot.last_day >= @planned.outlook.next_round
    if is_lasting and shelf.required > 0 and @gaps[stop].next_round + packs > 0 { continue }
    if not @planned.may_give(stop, lot.last_day) { continue }
    if @replacements_needed(stop, Lot { ..lot, packs }) == 0 {
      best = Donor { stop, last_day: lot.last_day }
    }
  }

  best
}

// Of the later kits that have room, the one that's shortest, or else the nearest, and how many to
// offer it. A short kit is only offered what it lacks, so that other short kits get their turn.
fn Search.neediest_taker(self, giver: Size, rooms: [Int]) -> (Size, Int)? {
  var best: (Size, Int)? = none, greatest_need = (-1, -1)
  for stop in giver + 1..rooms.size {
    if rooms[stop] <= 0 { continue }

    now: Int = @shortfall(stop, :today)
    later: Int = @shortfall(stop, :next_round)
    if (now, later) <= greatest_need { continue }
    greatest_need = (now, later)
    lacking = if now > 0 { now } else { later }
    best = (stop, if lacking > 0 { min(rooms[stop], lacking) } else { rooms[stop] })
  }

  best
}

// Of the other kits that aren't visited later, the one that has the most room, and how much. It's
// the likeliest to use the packs if it slows down.
fn Search.roomiest_taker(self, giver: Size, rooms: [Int]) -> (Size, Int)? {
  var best: (Size, Int)? = none
  for stop, room in rooms {
    if giver <= stop <= @planned.last_stop { continue }
    if room > (best?.1 else 0) { best = (stop, room) }
  }

  best
}

// The lead's swap for this many packs, and what it's worth.
fn Search.sized(self, lead: Lead, taker: Size, packs: Size) -> (Swap, Int)? {
  lot = Lot { last_day: lead.last_day, packs }
  needed = try @replacements_needed(lead.giver, lot)

  // Another kit only replaces what's taken. To fill the giver too would save nothing.
  if lead.donor is some(donor) and donor.stop != bag and needed > packs { return none }

  swap = Swap {
    aging: Move { from: lead.giver, to: taker, lot },
    replacement: lead.donor.map(donor => Move {
      from: donor.stop,
      to: lead.giver,
      lot: Lot { last_day: donor.last_day, packs: needed },
    }),
    due: lead.due,
  }

  (swap, try @worth(swap))
}

// What the swap saves. It's none if it breaks a rule, or uses spares that a short kit needs.
fn Search.worth(self, swap: Swap) -> Int? {
  trial = try @planned.try_out(swap)
  for deadline in Deadline.all {
    added = @added_need(swap, trial, deadline)
    if added > 0 and @unmet_need(deadline) + added > 0 { return none }
  }

  trial.packs_saved
}

// What the visited kits lack, less the spares in the bag that could make it up.
fn Search.unmet_need(self, deadline: Deadline) -> Int {
  var total = 0
  for stop in 0..=@planned.last_stop { total += @need(stop, deadline) }
  total
}

fn Search.need(self, stop: Size, deadline: Deadline) -> Int {
  if stop == bag { @gaps[stop].at(deadline) } else { @shortfall(stop, deadline) }
}

fn Search.added_need(self, swap: Swap, trial: Trial, deadline: Deadline) -> Int {
  var changed: List<(Size, Shelf)> = [(swap.aging.from, trial.giver), (swap.aging.to, trial.taker)]
  if swap.other_donor() is some(stop) and trial.donor is some(donor) { changed.push((stop, donor)) }

  outlook = @planned.outlook
  changed.sum(((stop, shelf)) => {
    after = if stop == bag {
      shelf.gap(outlook, deadline)
    } else {
      shelf.shortfall(outlook, deadline)
    }

    after - @need(stop, deadline)
  })
}

// Which of the spares a short kit gets. The aging ones that it could use have been swapped in.
type Handout =
  | freshest
  | freshest_to_swappers  // Kits that are in no swap get the oldest that will last.

// Filling a short kit comes before any swap. If a kit's swaps are in the way of that, however the
// spares are handed out, the plan is made again without them.
fn Search.restocked(self) -> Search {
  var swapped = copy self, is_first_try = true

  // This ends, since every try after the second has fewer swaps.
  loop {
    var blocked = Set<Size>()
    for handout in Handout.all {
      var attempt = copy swapped
      blocked = attempt.restock(handout)
      if blocked.is_empty() { return attempt }
    }

    swapped = swapped.without_swaps_at(blocked)

    // The spares may be of more use in the kits that those swaps went to.
    if is_first_try { _ = swapped.sweep(Stage { source: :spares }) }
    is_first_try = false
  }
}

// Hands out spares to the short kits. Returns the stops where that would have undermined a swap.
fn Search.restock(edit self, handout: Handout) -> Set<Size> {
  swappers = Set.of(@planned.swaps.flat_map(made => made.swap.stops()))
  var blocked = Set<Size>()
  for deadline in Deadline.all {
    for stop in bag + 1..=@planned.last_stop {
      gets_freshest = handout is :freshest or swappers.has(stop)
      while @spares_for(stop, deadline, gets_freshest) is some(lot) {
        if not @planned.restock(stop, lot) {
          blocked.add(stop)
          break
        }

        @refresh([bag, stop])
      }
    }
  }

  blocked
}

// The next spares to leave at a stop. It's none if the kit isn't short, or none would be in date.
fn Search.spares_for(self, stop: Size, deadline: Deadline, gets_freshest: Bool) -> Lot? {
  (outlook, lots) = (@planned.outlook, @planned.end[bag].stock.lots)
  freshest = try lots.last()
  lasting = lots.first_where(lot => lot.last_day >= outlook.next_round)
  spares = if gets_freshest { freshest } else { lasting else freshest }
  good_until = if deadline is :today { outlook.today } else { outlook.next_round }
  packs = min(spares.packs, @shortfall(stop, deadline))
  if packs == 0 or spares.last_day < good_until { none } else { Lot { ..spares, packs } }
}
