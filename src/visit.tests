import ./projection { Outlook, Pace }
import ./stock { Lot, Stock }

type Few = Int where 0 <= it <= 6

table Age | last_day: Day {
  expired | -1
  last    | 0
  month   | 30
  aging   | 60
  later   | 150
  fresh   | 900
  undated | stock.undated
}

data Drawn { lots: [(Age, Few); 3], required: Few, monthly: Few, is_quiet: Bool }

fn Drawn.shelf(self) -> Shelf {
  held = Stock.of(@lots.map(((age, packs)) => Lot { last_day: age.last_day, packs }))
  Shelf {
    stock: held,
    required: @required,
    pace: Pace.of(if @is_quiet { 0 } else { @monthly }, 30),
  }
}

// Two supplies, in the bag and in kits 1 to 5.
fn survey_of(drawn: [[Drawn; 2]; 6]) -> Survey {
  var shelves = Map<(Int?, Int), Shelf>()
  for supply_id in 0..2 {
    shelves[(none, supply_id)] = Shelf { stock: drawn[0][supply_id].shelf().stock }
    for kit_id in 1..6 {
      shelves[(kit_id, supply_id)] = drawn[kit_id][supply_id].shelf()
    }
  }

  Survey {
    outlook: Outlook { today: 0, next_round: 30, horizon: 180 },
    kit_names: Map.of([1, 2, 3, 4, 5], kit_id => (kit_id, "kit {kit_id}")),
    supply_names: Map.of_pairs([(0, "dressing"), (1, "tape")]),
    shelves,
  }
}

fn total_waste(found: Survey) -> Int {
  found.shelves.values().sum(shelf => shelf.waste(found.outlook))
}

// The checks are only proved to refuse what's wrong, which they could do by refusing everything.
test "if nothing else changes, a plan stays open to its end, and ends as it says" (
  drawn: [[Drawn; 2]; 6],
) {
  var found = survey_of(drawn)
  current = plan.make(found, [4, 1, 5, 2])
  for done, stop in current.stops {
    expect rechecked(current, done, found) == current
    changed = cleared(current, done, found) else panic("it's refused")
    for supply_id, after in changed {
      found.shelves[(stop.kit_id, supply_id)].stock = after.kit
      found.shelves[(none, supply_id)].stock = after.carried
    }
  }

  expect total_waste(found) == current.waste_after
  expect purchases.list(found) == current.purchases
  for stop in current.stops {
    for supply_id in 0..2 {
      expect found.shelf(stop.kit_id, supply_id).stock.expired(0).is_empty()
    }
  }
}

type KitId = Int where 1 <= it <= 5
type Change = used(Few) | added(Age, Few) | required(Few) | monthly(Few)

fn Shelf.apply(edit self, change: Change) {
  match change {
    :used(packs) => if @stock.use_earliest(0, packs) { @pace.packs += packs }
    :added(age, packs) => @stock.add(Lot { last_day: age.last_day, packs })
    :required(packs) => @required = packs
    :monthly(packs) => @pace = Pace.of(packs, 30)
  }
}

// Showing a plan checks all of it at once, and recording a stop just that stop and its swaps.
test "once the kits have changed, an open plan can be walked, and no stop leaves a kit shorter" (
  drawn: [[Drawn; 2]; 6],
  changes: [(KitId, Change); 2],
) {
  var found = survey_of(drawn)
  current = plan.make(found, [4, 1, 5, 2])
  for (kit_id, change) in changes { found.shelves[(kit_id, 0)].apply(change) }

  (is_open, waste_before) = (rechecked(current, 0, found) is not none, total_waste(found))
  for done, stop in current.stops {
    changed = cleared(current, done, found) else {
      expect not is_open
      return
    }

    for supply_id, after in changed {
      before = copy found.shelf(stop.kit_id, supply_id)
      found.shelves[(stop.kit_id, supply_id)].stock = after.kit
      found.shelves[(none, supply_id)].stock = after.carried
      for deadline in projection.Deadline.all {
        expect found.shelf(stop.kit_id, supply_id).shortfall(found.outlook, deadline)
          <= before.shortfall(found.outlook, deadline)
      }
    }
  }

  expect is_open
  expect total_waste(found)
    <= waste_before - Set.of(current.swaps.map(listed => listed.supply_id)).size
}
