// Searches for one supply's swaps, and then restocks the kits from the bag. The search is greedy.
// It needn't be trusted, since a Rotation refuses any move that breaks a rule.
import ./projection { Deadline, Outlook, Shelf }
import ./rotation { Move, Rotation, Swap, Trial, bag }
import ./stock { Day, Lot }

// Where a swap's aging packs come from.
type Source =
  | spares             // the bag
  | surplus            // a kit that can spare them
  | replaced_from_kit  // a kit that gets an earlier kit's fresher packs
  | replaced_from_bag  // a kit that gets fresher spares

data Stage { source: Source, only_to_short_kits: Bool = false }

// Swaps that shorten the purchase list come first, and those that use up fresh spares come last.
const stages: List<Stage> = [
  Stage { source: :surplus, only_to_short_kits: true },
  Stage { source: :replaced_from_kit, only_to_short_kits: true },
  Stage { source: :spares },
  Stage { source: :surplus },
  Stage { source: :replaced_from_kit },
  Stage { source: :replaced_from_bag },
]

// The first shelf is the bag's, and the rest are the kits' in the order of the round.
pub fn plan(outlook: Outlook, shelves: [Shelf]) -> Rotation {
  var planned = Rotation(outlook, shelves)
  loop {
    while sweep_first_stage(edit planned) {}  // This ends, since each swap lowers the waste.

    // A kit that has been restocked may be able to spare what it couldn't before.
    spares = copy planned.end[bag]
    for deadline in Deadline.all { restock(edit planned, deadline) }
    if planned.end[bag] == spares { return planned }
  }
}

// Sweeps with the first stage that has a swap to make. Returns false if none has.
fn sweep_first_stage(edit planned: Rotation) -> Bool {
  for stage in stages {
    if sweep(edit planned, stage) { return true }
  }

  false
}

// Tries to rescue each lot, the most urgent first. Returns whether it made any swap.
fn sweep(edit planned: Rotation, stage: Stage) -> Bool {
  var at_risk = List<(Day, Size)>()
  for giver, shelf in planned.end {
    if (giver == bag) != (stage.source is :spares) { continue }

    // Giving away an earlier lot saves a later one too, which may be all that another kit can use.
    latest = shelf.wasted_lots(planned.outlook).last() else continue
    for lot in shelf.stock.lots {
      if planned.outlook.today <= lot.last_day <= latest.last_day {
        at_risk.push((lot.last_day, giver))
      }
    }
  }

  swaps_before = planned.swaps.size
  for (last_day, giver) in at_risk.sorted() {
    while best_swap(planned, stage, giver, last_day) is some(swap) {
      if not planned.make(swap) { panic("a swap that was just tried out was refused") }
    }
  }

  planned.swaps.size > swaps_before
}

// Who would take part in a swap, before its size is known.
data Lead { giver: Size, last_day: Day, taker: Size, donor: Donor? }
data Donor { stop: Size, last_day: Day }

fn best_swap(planned: Rotation, stage: Stage, giver: Size, last_day: Day) -> Swap? {
  needed = try replacements_needed(planned, giver, Lot { last_day, packs: 1 })
  donor: Donor? = match stage.source {
    :spares | :surplus => if needed == 0 { none } else { return none }
    :replaced_from_kit => try freshest_donor(planned, bag + 1, giver, needed)
    :replaced_from_bag => try freshest_donor(planned, bag, bag + 1, needed)
  }

  if donor is some(found) and found.last_day <= last_day { return none }

  (taker, wanted) = try neediest_taker(planned, giver, last_day)
  if stage.only_to_short_kits and planned.end[taker].shortfall(planned.outlook, :next_round) == 0 {
    return none
  }

  lead = Lead { giver, last_day, taker, donor }
  unmet = Deadline.all.map(deadline => unmet_need(planned, deadline))

  // Each pack saves no more than the one before it, so bisect for the last that saves any.
  var best: Swap? = none, low = 0, high = wanted
  while low < high {
    packs = if low == 0 { 1 } else { (low + high + 1) / 2 }
    saved_by_fewer = if packs == 1 { 0 } else { sized(planned, lead, packs - 1, unmet)?.1 else 0 }
    if sized(planned, lead, packs, unmet) is some((swap, saved)) and saved > saved_by_fewer {
      best = swap
      low = packs
    } else {
      high = packs - 1
    }
  }

  best
}

// How many packs a shelf has to get before it may give up these. It's none if it doesn't have them.
fn replacements_needed(planned: Rotation, giver: Size, lot: Lot) -> Size? {
  (outlook, shelf) = (planned.outlook, planned.end[giver])
  var without = copy shelf
  if not without.stock.remove(lot) { return none }
  setback = without.shortfall(outlook, :next_round) - shelf.shortfall(outlook, :next_round)
  max(without.shortfall(outlook, :today), setback)
}

// The freshest lot of which a shelf from `first` up to `end` can spare `packs`.
fn freshest_donor(planned: Rotation, first: Size, end: Size, packs: Size) -> Donor? {
  if packs == 0 { return none }

  var best: Donor? = none
  for stop in first..end {
    shelf = planned.end[stop]
    lot = shelf.stock.lots.last_where(held => held.packs >= packs) else continue
    if best is some(found) and found.last_day >= lot.last_day { continue }
    if replacements_needed(planned, stop, Lot { ..lot, packs }) == 0 {
      best = Donor { stop, last_day: lot.last_day }
    }
  }

  best
}

// Of the later kits that would use a pack with this last day, the one that's shortest, or else the
// nearest, and how many to offer it. A short kit is only offered what it lacks, so that other short
// kits get their turn.
fn neediest_taker(planned: Rotation, giver: Size, last_day: Day) -> (Size, Int)? {
  var best: (Size, Int)? = none, greatest_need = (-1, -1)
  for stop in giver + 1..planned.end.size {
    shelf = planned.end[stop]
    room = shelf.room(planned.outlook, last_day)
    if room <= 0 { continue }

    now: Int = shelf.shortfall(planned.outlook, :today)
    later: Int = shelf.shortfall(planned.outlook, :next_round)
    if (now, later) <= greatest_need { continue }
    greatest_need = (now, later)
    best = (stop, min(room, if now > 0 { now } else if later > 0 { later } else { room }))
  }

  best
}

// The lead's swap for this many packs, and what it saves. It's none if that breaks a rule, or uses
// spares that a short kit needs. `unmet` has `unmet_need` for each deadline.
fn sized(planned: Rotation, lead: Lead, packs: Size, unmet: [Int]) -> (Swap, Int)? {
  lot = Lot { last_day: lead.last_day, packs }
  needed = try replacements_needed(planned, lead.giver, lot)

  // Another kit only replaces what's taken. To fill the giver too would save nothing.
  if lead.donor is some(donor) and donor.stop != bag and needed > packs { return none }

  swap = Swap {
    aging: Move { from: lead.giver, to: lead.taker, lot },
    replacement: lead.donor.map(donor => Move {
      from: donor.stop,
      to: lead.giver,
      lot: Lot { last_day: donor.last_day, packs: needed },
    }),
  }

  trial = try planned.try_out(swap)
  for at, deadline in Deadline.all {
    if unmet[at] + added_need(planned, swap, trial, deadline) > max(unmet[at], 0) { return none }
  }

  (swap, trial.packs_saved)
}

// What the kits lack, less the spares in the bag that could make it up.
fn unmet_need(planned: Rotation, deadline: Deadline) -> Int {
  var total = 0
  for stop, shelf in planned.end { total += need(planned.outlook, stop, shelf, deadline) }
  total
}

fn need(outlook: Outlook, stop: Size, shelf: Shelf, deadline: Deadline) -> Int {
  if stop == bag { shelf.gap(outlook, deadline) } else { shelf.shortfall(outlook, deadline) }
}

fn added_need(planned: Rotation, swap: Swap, trial: Trial, deadline: Deadline) -> Int {
  var changed: List<(Size, Shelf)> = [(swap.aging.from, trial.giver), (swap.aging.to, trial.taker)]
  if swap.replacement is some(move) and trial.donor is some(donor) {
    changed.push((move.from, donor))
  }

  changed.sum(((stop, shelf)) => {
    need(planned.outlook, stop, shelf, deadline)
      - need(planned.outlook, stop, planned.end[stop], deadline)
  })
}

// Gives each short kit the freshest spares. The aging ones that it could use have been swapped in.
fn restock(edit planned: Rotation, deadline: Deadline) {
  outlook = planned.outlook
  good_until = if deadline is :today { outlook.today } else { outlook.next_round }
  for stop in bag + 1..planned.end.size {
    while planned.end[bag].stock.lots.last() is some(spares) and spares.last_day >= good_until {
      packs = min(spares.packs, planned.end[stop].shortfall(outlook, deadline))
      if packs == 0 { break }
      if not planned.restock(stop, Lot { ..spares, packs }) { panic("the bag has these in date") }
    }
  }
}
