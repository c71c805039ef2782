// Helpers for the tests that plan and walk a round of generated kits, without the server.
import ./arrivals { Arrival }
import ./lists { Stop }
import ./plan { Plan }
import ./projection { Outlook, Pace, Shelf }
import ./stock { Day, Lot, Stock }
import ./survey { Survey }

pub type Few = Int where 0 <= it <= 6

pub table Age | last_day: Day {
  expired     | -1
  last        | 0
  month       | 30
  aging       | 60
  later       | 150
  fresh       | 900
  undated     | stock.undated
}

pub data Drawn { lots: [(Age, Few); 3], required: Few, monthly: Few, is_quiet: Bool }

fn Drawn.shelf(self) -> Shelf {
  in_kit = Stock.of(@lots.map(((age, packs)) => Lot { last_day: age.last_day, packs }))
  Shelf {
    stock: in_kit,
    required: @required,
    pace: Pace.of(if @is_quiet { 0 } else { @monthly }, 30),
  }
}

// Two supplies, in the bag and in kits 1 to 5.
pub fn survey_of(drawn: [[Drawn; 2]; 6]) -> Survey {
  var shelves = Map<(Int?, Int), Shelf>()
  for supply_id in 0..2 {
    shelves[(none, supply_id)] = Shelf { stock: drawn[0][supply_id].shelf().stock }
    for kit_id in 1..6 {
      shelves[(kit_id, supply_id)] = drawn[kit_id][supply_id].shelf()
    }
  }

  Survey {
    outlook: Outlook { today: 0, next_round: 30, horizon: 180 },
    kit_names: Map.of([1, 2, 3, 4, 5], kit_id => (kit_id, "kit {kit_id}")),
    supply_names: Map.of_pairs([(0, "dressing"), (1, "tape")]),
    shelves,
    regular_stops: [4, 1, 3, 2],
  }
}

// Kit 3 is on the regular round but isn't visited, and kit 5 is the other way around.
pub const visited: List<Int> = [4, 1, 5, 2]

pub type KitId = Int where 1 <= it <= 5

pub type Change = used(Few) | added(Age, Few) | required(Few) | monthly(Few)

pub fn apply(edit shelf: Shelf, change: Change) {
  match change {
    :used(packs) => if shelf.stock.use_earliest(0, packs) { shelf.pace.packs += packs }
    :added(age, packs) => shelf.stock.add(Lot { last_day: age.last_day, packs })
    :required(packs) => shelf.required = packs
    :monthly(packs) => shelf.pace = Pace.of(packs, 30)
  }
}

// Moves the packs that a stop sets aside from the bag's spares to their kits' shelves.
pub fn begin_holds(edit found: Survey, current: Plan, stop: Stop) {
  for listed in current.swaps {
    held = listed.held_for else continue
    if listed.aging.from_stop != stop.number { continue }
    expect found.regular_stops.has(held.kit_id)
    expect found.shelves[(none, listed.supply_id)].stock.remove(listed.aging.lot())
    arrival = Arrival { due: held.due.day_number(), lot: listed.aging.lot() }
    found.shelves[(held.kit_id, listed.supply_id)].held.push(arrival)
  }
}
