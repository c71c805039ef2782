import ./projection { Outlook, Pace }
import ./stock { Lot, Stock }

type Few = Int where 0 <= it <= 6

table Age | last_day: Day {
  expired | -1
  last    | 0
  month   | 30
  aging   | 60
  later   | 150
  fresh   | 900
  undated | stock.undated
}

data Drawn { lots: [(Age, Few); 3], required: Few, monthly: Few, is_quiet: Bool }

fn Drawn.shelf(self) -> Shelf {
  held = Stock.of(@lots.map(((age, packs)) => Lot { last_day: age.last_day, packs }))
  Shelf {
    stock: held,
    required: @required,
    pace: Pace.of(if @is_quiet { 0 } else { @monthly }, 30),
  }
}

// Two supplies, in the bag and in kits 1 to 5.
fn survey_of(drawn: [[Drawn; 2]; 6]) -> Survey {
  var shelves = Map<(Int?, Int), Shelf>()
  for supply_id in 0..2 {
    shelves[(none, supply_id)] = Shelf { stock: drawn[0][supply_id].shelf().stock }
    for kit_id in 1..6 {
      shelves[(kit_id, supply_id)] = drawn[kit_id][supply_id].shelf()
    }
  }

  Survey {
    outlook: Outlook { today: 0, next_round: 30, horizon: 180 },
    kit_names: Map.of([1, 2, 3, 4, 5], kit_id => (kit_id, "kit {kit_id}")),
    supply_names: Map.of_pairs([(0, "dressing"), (1, "tape")]),
    shelves,
  }
}

// The checks are only proved to refuse what's wrong, which they could do by refusing everything.
test "if nothing else changes, a plan stays open to its end, and ends as it says" (
  drawn: [[Drawn; 2]; 6],
) {
  var found = survey_of(drawn)
  current = plan.make(found, [4, 1, 5, 2])
  for done, stop in current.stops {
    expect rechecked(current, done, found) == current
    changed = cleared(current, done, found, kits_involved(current, stop)) else panic("it's refused")
    for supply_id, after in changed {
      found.shelves[(stop.kit_id, supply_id)].stock = after.kit
      found.shelves[(none, supply_id)].stock = after.carried
    }
  }

  expect found.shelves.values().sum(shelf => shelf.waste(found.outlook)) == current.waste_after
  expect purchases.list(found) == current.purchases
  for stop in current.stops {
    for supply_id in 0..2 {
      expect found.shelf(stop.kit_id, supply_id).stock.expired(0).is_empty()
    }
  }
}
