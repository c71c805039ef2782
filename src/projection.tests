const outlook = Outlook { today: 0, next_round: 30, horizon: 90 }

fn shelf_of(lots: [(Day, Size)], required: Size, used_in_30_days: Size) -> Shelf {
  in_kit = Stock.of(lots.map(((last_day, packs)) => Lot { last_day, packs }))
  Shelf { stock: in_kit, required, pace: Pace.of(used_in_30_days, 30) }
}

test "a kit that nobody uses wastes what expires from today to the horizon" {
  quiet = shelf_of([(-1, 1), (0, 2), (90, 4), (91, 8), (stock.undated, 16)], 0, 0)
  expect quiet.waste(outlook) == 6
  expect quiet.waste(Outlook { ..outlook, horizon: stock.undated }) == 14
}

test "earlier packs use up the demand that later ones would have had" {
  shelf = shelf_of([(20, 1), (30, 5), (60, 4)], 0, 3)
  expect shelf.wasted_lots(outlook)
    == [Lot { last_day: 30, packs: 3 }, Lot { last_day: 60, packs: 1 }]
}

test "a full kit is short by what it will use or lose before the next round" {
  shelf = shelf_of([(-1, 9), (10, 3), (30, 2)], 5, 3)
  expect shelf.shortfall(outlook, :today) == 0
  expect shelf.shortfall(outlook, :next_round) == 5
  expect Shelf { ..shelf, required: 0 }.shortfall(outlook, :next_round) == 0
}

// Lives through the days up to `last`, a pack at a time. Returns the last days of the packs that
// were thrown away, the packs that are left, and how often the kit was found empty.
fn live_through(shelf: Shelf, last: Int) -> (List<Int>, Int, Int) {
  var packs = shelf.stock.lots.flat_map(lot => List.filled(lot.packs, Int(lot.last_day)))
  packs.retain(day => day >= 0)
  var thrown_away = List<Int>(), owed = 0, missed = 0
  for day in 1..=last {
    for arrival in shelf.held {
      if arrival.due != day - 1 or arrival.lot.last_day < 0 { continue }
      packs.grow_by(arrival.lot.packs, arrival.lot.last_day)
      packs.sort()
    }

    while packs.first() is some(first) and first < day { thrown_away.push(packs.remove(0)) }
    owed += shelf.pace.packs
    while owed >= shelf.pace.days {
      owed -= shelf.pace.days
      if packs.is_empty() { missed += 1 } else { _ = packs.remove(0) }
    }
  }

  (thrown_away, packs.size, missed)
}

type NearDay = Int where -5 <= it <= 100
type Few = Int where 0 <= it <= 20

test "waste matches living day by day" (lots: List<(NearDay, Few)>, used: Few) {
  shelf = shelf_of(lots.map(((day, packs)) => (Day(day), Size(packs))), 0, used)
  (thrown_away, _, _) = live_through(shelf, outlook.horizon + 1)
  expect shelf.waste(outlook) == thrown_away.size
  expect shelf.wasted_lots(outlook).flat_map(lot => List.filled(lot.packs, Int(lot.last_day)))
    == thrown_away
}

test "the shortfall is the fewest packs that keep a kit full until the next round" (
  lots: List<(NearDay, Few)>,
  required: Few,
  used: Few,
) {
  shelf = shelf_of(lots.map(((day, packs)) => (Day(day), Size(packs))), required + 1, used)
  short = shelf.shortfall(outlook, :next_round)
  for extra in max(short - 1, 0)..=short {
    var filled = copy shelf
    filled.stock.add(Lot { last_day: 200, packs: extra })
    (_, left, missed) = live_through(filled, outlook.next_round)
    expect (left >= shelf.required and missed == 0) == (extra == short)
  }
}

type SoonDay = Int where 0 <= it <= 90

test "a shelf's room is the most that it can take without more waste" (
  lots: List<(NearDay, Few)>,
  used: Few,
  last_day: SoonDay,
) {
  var shelf = shelf_of(lots.map(((day, packs)) => (Day(day), Size(packs))), 0, used)
  waste = shelf.waste(outlook)
  shelf.stock.add(Lot { last_day, packs: shelf.room(outlook, last_day) })
  expect shelf.waste(outlook) == waste
  shelf.stock.add(Lot { last_day, packs: 1 })
  expect shelf.waste(outlook) == waste + 1
}

// ## Held packs

fn arrival(due: Day, last_day: Day, packs: Size) -> Arrival {
  Arrival { due, lot: Lot { last_day, packs } }
}

test "held packs miss what's used until the end of their due day" {
  for (last_day, waste) in [(60, 0), (50, 1), (40, 2), (39, 3), (30, 3), (91, 0)] {
    shelf = Shelf { ..shelf_of([(900, 6)], 3, 3), held: [arrival(30, last_day, 3)] }
    expect shelf.waste(outlook) == waste
  }
}

test "held packs can crowd out a kit's own, and never make up its shortfall" {
  shelf = shelf_of([(60, 6)], 9, 3)
  crowded = Shelf { ..shelf, held: [arrival(0, 50, 2)] }
  expect crowded.wasted_lots(outlook) == [Lot { last_day: 60, packs: 2 }]
  for deadline in Deadline.all {
    expect crowded.shortfall(outlook, deadline) == shelf.shortfall(outlook, deadline)
  }
}

// Coarse days make ties likely, between due days, last days and uses.
type Step = Int where 0 <= it <= 20
type Handful = Int where 0 <= it <= 5

fn shelf_with_held(lots: [(Step, Handful)], held: [(Step, Step, Handful)], used: Few) -> Shelf {
  Shelf {
    ..shelf_of(lots.first_items(4).map(((day, packs)) => (Day(day * 5), Size(packs))), 0, used),
    held: held.first_items(6).map(((due, day, packs)) => arrival(due * 5 / 2, day * 5, packs)),
  }
}

test "waste with held packs matches living day by day" (
  lots: List<(Step, Handful)>,
  held: List<(Step, Step, Handful)>,
  used: Few,
) {
  shelf = shelf_with_held(lots, held, used)
  thrown_away = live_through(shelf, outlook.horizon + 1).0.sorted()
  expect shelf.waste(outlook) == thrown_away.size
  expect shelf.wasted_lots(outlook).flat_map(lot => List.filled(lot.packs, Int(lot.last_day)))
    == thrown_away

  all = shelf.stock.lots + shelf.held.map(each => each.lot)
  expect shelf.used_in_time(outlook) + thrown_away.size
    == all.sum(lot => if lot.last_day <= outlook.horizon { lot.packs } else { 0 })
}

test "a shelf's room later is the most that can be held for it without more waste" (
  lots: List<(Step, Handful)>,
  held: List<(Step, Step, Handful)>,
  used: Few,
  last_day: SoonDay,
) {
  var shelf = shelf_with_held(lots, held, used)
  waste = shelf.waste(outlook)
  shelf.held.push(arrival(outlook.next_round, last_day, shelf.room_later(outlook, last_day)))
  expect shelf.waste(outlook) == waste
  shelf.held.push(arrival(outlook.next_round, last_day, 1))
  expect shelf.waste(outlook) == waste + 1
}
