import ./arrivals { Arrival }
import ./projection { Pace }
import ./rotation { MadeSwap }
import ./stock { Stock }

const outlook = Outlook { today: 0, next_round: 30, horizon: 180 }

fn aging(packs: Size) -> Lot { Lot { last_day: 60, packs } }
fn fresh(packs: Size) -> Lot { Lot { last_day: 900, packs } }

fn kit(lots: [Lot], required: Size = 0, monthly: Size = 0) -> Shelf {
  Shelf { stock: Stock.of(lots), required, pace: Pace.of(monthly, 30) }
}

fn ends(shelves: [Shelf]) -> List<List<Lot>> {
  plan(outlook, shelves).end.map(shelf => copy shelf.stock.lots)
}

test "a quiet kit's surplus goes to a later busy kit, as far as that will use it" {
  expect ends([kit([]), kit([aging(9)], 3), kit([], 3, 2)]) == [[], [aging(5)], [aging(4)]]
  expect ends([kit([]), kit([aging(5)], 3), kit([], 3, 2)]) == [[], [aging(3)], [aging(2)]]
  expect ends([kit([]), kit([], 3, 2), kit([aging(9)], 3)]) == [[], [], [aging(9)]]
}

test "spares that were bought for a busy kit go to a quiet one, whose aging packs move on" {
  expect ends([kit([fresh(5)]), kit([aging(3)], 3), kit([], 3, 2)])
    == [[], [fresh(3)], [aging(3), fresh(2)]]
}

test "a quiet kit that's already short is filled as it's rotated" {
  expect ends([kit([fresh(5)]), kit([aging(2)], 5), kit([], 1, 1)]) == [[], [fresh(5)], [aging(2)]]
}

test "an earlier kit's fresh surplus replaces aging packs" {
  expect ends([kit([]), kit([fresh(5)], 3), kit([aging(3)], 3), kit([], 3, 2)])
    == [[], [fresh(3)], [aging(1), fresh(2)], [aging(2)]]
}

test "spares aren't spent on a swap while a kit is below its required contents" {
  expect ends([kit([fresh(3)]), kit([aging(3)], 3), kit([fresh(3)], 3, 9), kit([], 3)])
    == [[], [aging(3)], [fresh(3)], [fresh(3)]]
}

test "short kits share a surplus" {
  expect ends([kit([]), kit([aging(5)]), kit([], 2, 9), kit([], 3, 9)])
    == [[], [], [aging(2)], [aging(3)]]
}

test "buying a pack doesn't crowd out the swap that the purchase counted on" {
  one = Lot { last_day: 30, packs: 1 }
  kits = [kit([one]), kit([Lot { ..one, packs: 8 }], 1, 9), kit([], 1)]
  expect shortfall(plan(outlook, [kit([one])] + kits).end, :next_round) == 1
  expect shortfall(plan(outlook, [kit([one, fresh(1)])] + kits).end, :next_round) == 0
}

test "a kit isn't restocked with packs of the date that it was to give away" {
  kits = [kit([fresh(1)]), kit([aging(3)], 3, 1), kit([aging(1)], 1, 1)]
  expect ends([kit([aging(1)])] + kits) == [[], [fresh(1)], [aging(3)], [aging(2)]]
  expect plan(outlook, [kit([aging(1)])] + kits).swaps
    == [MadeSwap { swap: Swap { aging: Move { from: bag, to: 3, lot: aging(1) } }, packs_saved: 1 }]
}

test "a swap is dropped if the spares that fill its taker would leave it saving nothing" {
  expect ends([kit([aging(1)]), kit([aging(1)]), kit([aging(1)], 3, 1)])
    == [[], [aging(1)], [aging(2)]]
}

type Few = Int where 0 <= it <= 12

table Age | last_day: Day {
  expired | -1
  last    | 0
  days    | 10
  month   | 30
  aging   | 60
  older   | 180
  fresh   | 900
  undated | stock.undated
}

data Drawn { lots: List<(Age, Few)>, required: Few, monthly: Few, is_quiet: Bool }

fn stock_of(lots: [(Age, Few)]) -> Stock {
  Stock.of(lots.map(((age, packs)) => Lot { last_day: age.last_day, packs }))
}

fn shelves_of(spares: [(Age, Few)], kits: [Drawn]) -> List<Shelf> {
  var shelves: List<Shelf> = [Shelf { stock: stock_of(spares) }]
  for drawn in kits.first_items(12) {
    monthly = if drawn.is_quiet { 0 } else { drawn.monthly }
    shelves.push(kit(stock_of(drawn.lots).lots, drawn.required, monthly))
  }

  shelves
}

fn waste(shelves: [Shelf]) -> Int { shelves.sum(shelf => shelf.waste(outlook)) }

fn shortfall(shelves: [Shelf], deadline: Deadline) -> Int {
  shelves.sum(shelf => shelf.shortfall(outlook, deadline))
}

test "a plan saves what its swaps say, and leaves no kit worse off" (
  spares: List<(Age, Few)>,
  kits: List<Drawn>,
) {
  shelves = shelves_of(spares, kits)
  planned = plan(outlook, shelves)
  saved = planned.swaps.sum(made => made.packs_saved)
  expect waste(planned.end) == waste(shelves) - saved - planned.saved_by_restocking
  expect planned.saved_by_restocking >= 0
  for deadline in Deadline.all {
    for stop, shelf in planned.end {
      expect shelf.shortfall(outlook, deadline) <= shelves[stop].shortfall(outlook, deadline)
    }
  }

  // The kits end no shorter than if the spares had just been handed out, and none are held back.
  for (deadline, day) in [
    (Deadline.today, outlook.today),
    (Deadline.next_round, outlook.next_round),
  ] {
    lacking = max(shortfall(shelves, deadline) - shelves[bag].stock.usable(day), 0)
    expect shortfall(planned.end, deadline) <= lacking
    expect shortfall(planned.end, deadline) == 0 or planned.end[bag].stock.usable(day) == 0
  }
}

// Puts back the packs of a move, which have to be where it left them.
fn put_back(edit shelves: List<Shelf>, move: Move) {
  expect shelves[move.to].stock.remove(move.lot)
  shelves[move.from].stock.add(move.lot)
}

fn check_swaps(shelves: [Shelf]) {
  planned = plan(outlook, shelves)
  for made in planned.swaps {
    var without = copy planned.end
    put_back(edit without, made.swap.aging)
    if made.swap.replacement is some(move) { put_back(edit without, move) }
    expect waste(without) >= waste(planned.end) + made.packs_saved
  }

  for deadline in Deadline.all {
    day = if deadline is :today { outlook.today } else { outlook.next_round }
    expect shortfall(planned.end, deadline) == 0 or planned.end[bag].stock.usable(day) == 0
  }
}

// Generated rounds seldom have spares and swaps that compete for the same use. These often do.
test "in every small round, each swap is needed, and short kits get the spares" {
  set_time_limit(2m)
  var kits = List<Shelf>()
  soon = Lot { last_day: 30, packs: 2 }
  contents: List<List<Lot>> = [[], [aging(1)], [aging(3)], [fresh(1)], [soon, fresh(1)]]
  for lots in contents {
    for (required, monthly) in [(0, 0), (1, 1), (3, 1)] { kits.push(kit(lots, required, monthly)) }
  }

  bags: List<List<Lot>> = [[aging(1)], [aging(2), fresh(1)], [soon]]
  for spares in bags {
    for a in kits {
      for b in kits {
        for c in kits { check_swaps([kit(spares), a, b, c]) }
      }
    }
  }
}

test "no plain swap between kits is left to make" (spares: List<(Age, Few)>, kits: List<Drawn>) {
  planned = plan(outlook, shelves_of(spares, kits))
  for to in 0..planned.end.size {
    for from in 1..to {
      for age in Age.all {
        aging_pack = Move { from, to, lot: Lot { last_day: age.last_day, packs: 1 } }
        expect planned.try_out(Swap { aging: aging_pack }) is none
      }
    }
  }
}

// If the bag wasn't empty, more spares can lead the greedy search to other swaps, and so to a few
// packs that are still short.
test "once the shortfall is bought for an empty bag, nothing more is needed" (kits: List<Drawn>) {
  var shelves = shelves_of([], kits)
  shelves[bag].stock.add(fresh(shortfall(plan(outlook, shelves).end, :next_round)))
  expect shortfall(plan(outlook, shelves).end, :next_round) == 0
}

// ## Carry-overs

fn every_kit(shelves: [Shelf]) -> List<Size> {
  List.filled_by(shelves.size - 1, at => Size(at + 1))
}

fn carried_over(shelves: [Shelf], unvisited: Size = 0) -> Rotation {
  carry_over(plan(outlook, shelves, unvisited), every_kit(shelves))
}

fn packs_held(planned: Rotation) -> List<Int> {
  planned.end.map(shelf => shelf.held.sum(arrival => Int(arrival.lot.packs)))
}

test "what can't go forward is held for the kit that could use the most, if it's a taker" {
  shelves = [kit([]), kit([], 0, 2), kit([], 0, 3), kit([aging(7)], 3), kit([], 0, 1)]
  expect packs_held(carried_over(shelves)) == [0, 0, 2, 0, 0]
  expect carried_over(shelves).end[4].stock.lots == [aging(2)]
  expect packs_held(carry_over(plan(outlook, shelves), [1, 3, 4])) == [0, 2, 0, 0, 0]
  expect packs_held(carried_over(shelves, unvisited: 1)) == [0, 1, 3, 0, 0]
}

test "a kit's fresh surplus replaces what's held for it, before any spares do" {
  planned = carried_over([kit([fresh(3)]), kit([fresh(8)], 3, 3), kit([aging(3)], 3)])
  expect planned.end.map(shelf => copy shelf.stock.lots) == [[fresh(2)], [fresh(6)], [fresh(3)]]
  expect packs_held(planned) == [0, 3, 0]
}

test "spares aren't carried over, and a short kit that isn't visited doesn't tie them up" {
  expect carried_over([kit([aging(3)]), kit([]), kit([], 3, 9)], unvisited: 1).swaps == []
  planned = carried_over([kit([fresh(3)]), kit([aging(3)], 3), kit([], 3, 9)], unvisited: 1)
  expect packs_held(planned) == [0, 0, 3] and planned.end[2].stock.lots == []
}

type DueDay = Int where 0 <= it <= 45
data Unvisited { kit: Drawn, held: [(DueDay, Age, Few); 2] }

fn Unvisited.shelf(self) -> Shelf {
  held =
    @held.map(((due, age, packs)) => Arrival { due, lot: Lot { last_day: age.last_day, packs } })
  Shelf { ..shelves_of([], [@kit])[1], held }
}

test "carry-overs only add to a plan, each is needed, and no kit has more to buy" (
  spares: List<(Age, Few)>,
  kits: List<Drawn>,
  others: [Unvisited; 2],
) {
  visited = shelves_of(spares, kits)
  shelves = visited + others.map(other => other.shelf())
  (before, planned) = (plan(outlook, visited), carried_over(shelves, others.size))
  expect planned.swaps[..before.swaps.size] == before.swaps
  expect planned.swaps[before.swaps.size..].all(made => made.swap.due == outlook.next_round)
  for deadline in Deadline.all {
    for stop, shelf in before.end + shelves[visited.size..] {
      expect planned.end[stop].shortfall(outlook, deadline) <= shelf.shortfall(outlook, deadline)
    }
  }

  for made in planned.swaps {
    var without = copy planned.end
    aging_packs = made.swap.aging
    if made.swap.due is some(due) {
      arrivals.remove_up_to(edit without[aging_packs.to].held, Arrival {
        due,
        lot: aging_packs.lot,
      })

      without[aging_packs.from].stock.add(aging_packs.lot)
    } else {
      put_back(edit without, aging_packs)
    }

    if made.swap.replacement is some(move) { put_back(edit without, move) }
    expect waste(without) >= waste(planned.end) + made.packs_saved
  }
}

test "no plain carry-over is left to make" (spares: List<(Age, Few)>, kits: List<Drawn>) {
  planned = carried_over(shelves_of(spares, kits))
  for from in 1..planned.end.size {
    for to in 1..from {
      for age in Age.all {
        aging_pack = Move { from, to, lot: Lot { last_day: age.last_day, packs: 1 } }
        var again = copy planned
        expect not again.make(Swap { aging: aging_pack, due: outlook.next_round })
      }
    }
  }
}

fn wanted(shelves: [Shelf]) -> Int { spares_wanted(carried_over(shelves), every_kit(shelves)) }

test "the spares that are wanted don't include what fills a short giver, or what it can spare" {
  expect wanted([kit([]), kit([], 0, 9), kit([aging(2)], 5)]) == 2
  expect wanted([kit([]), kit([], 0, 9), kit([aging(5)], 3)]) == 3
  expect wanted([kit([]), kit([], 0, 2), kit([aging(5)], 5), kit([aging(5)], 5)]) == 2
}

test "no spares are wanted to replace packs that the same stop leaves" {
  shelves = [kit([aging(2)]), kit([], 2), kit([], 0, 9)]
  expect spares_wanted(carried_over(shelves, unvisited: 1), [2]) == 0
}

test "a giver that has given away undated packs can still want spares" {
  (sooner, undated) = (Lot { last_day: 45, packs: 1 }, Lot { last_day: stock.undated, packs: 1 })
  slow = Shelf { pace: Pace.of(1, 60) }
  shelves = [kit([]), kit([], 0, 9), kit([sooner, undated], 1), kit([aging(1)], 1), slow]
  expect carried_over(shelves).end[2].stock.lots == [sooner] and wanted(shelves) == 1
}

// Here the busy kits are first and no kit has a surplus, so all replacements are spares. Otherwise
// more spares can lead the greedy search to other swaps.
test "once the purchases and the spares that are wanted are bought, neither is asked for" (
  monthly: [Few; 2],
  quiet: List<Drawn>,
) {
  var shelves = shelves_of([], quiet.map(drawn => Drawn { ..drawn, is_quiet: true }))
  for edit shelf in shelves { shelf.required = max(shelf.required, shelf.stock.usable(0)) }
  for packs in monthly { shelves.insert(1, kit([], 3, packs)) }
  bought = shortfall(carried_over(shelves).end, :next_round) + wanted(shelves)
  shelves[bag].stock.add(fresh(bought))
  expect shortfall(carried_over(shelves).end, :next_round) == 0 and wanted(shelves) == 0
}
