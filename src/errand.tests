import ./planner
import ./projection { Outlook, Pace }
import ./stock { Lot }

fn packs_of(last_day: Day, packs: Size) -> Stock { Stock.of([Lot { last_day, packs }]) }

test "an errand is refused once it would break a rule" {
  exchange = Errand { taken: packs_of(60, 2), left: packs_of(900, 2) }
  before = Holdings { kit: packs_of(60, 2), carried: packs_of(900, 2) }
  expect exchange.run(before, 2, 0) == Holdings { kit: before.carried, carried: before.kit }
  expect exchange.run(before, 3, 0) is none
  expect exchange.run(before, 0, 901) is none
  expect exchange.run(Holdings { ..before, kit: packs_of(60, 1) }, 0, 0) is none
  expect exchange.run(Holdings { ..before, carried: packs_of(901, 2) }, 0, 0) is none
}

test "packs may be left in a kit that's still short afterward" {
  before = Holdings { kit: Stock(), carried: packs_of(900, 2) }
  expect Errand { left: packs_of(900, 1) }.run(before, 5, 0)?.kit == packs_of(900, 1)
}

type Few = Int where 0 <= it <= 9
data Drawn { lots: List<(Few, Few)>, required: Few, monthly: Few }

fn stock_of(lots: [(Few, Few)]) -> Stock {
  Stock.of(lots.map(((age, packs)) => Lot { last_day: age * 20 - 20, packs }))
}

test "every plan can be walked, and ends as it says" (spares: List<(Few, Few)>, kits: List<Drawn>) {
  var shelves: List<Shelf> = [Shelf { stock: stock_of(spares) }]
  for kit in kits.first_items(12) {
    pace = Pace.of(kit.monthly, 30)
    shelves.push(Shelf { stock: stock_of(kit.lots), required: kit.required, pace })
  }

  planned = planner.plan(Outlook { today: 0, next_round: 30, horizon: 100 }, shelves)
  var carried = stock_of(spares)
  for stop in 1..shelves.size {
    before = Holdings { kit: shelves[stop].stock, carried }
    after = at_stop(planned, stop).run(before, shelves[stop].required, 0) else panic("it's refused")
    expect after.kit == planned.end[stop].stock
    carried = after.carried
  }

  expect carried == planned.end[bag].stock
}
