import ./calendar
import ./lists { Line }
import ./projection { Outlook }

fn line(last_day: Day, packs: Size) -> Line {
  Line { supply_id: 1, supply: "dressing", expires: calendar.expiry(last_day), packs }
}

// Kit 7 holds 2 expired dressings and 3 that expire today.
fn one_kit() -> Survey {
  in_kit = Stock.of([Lot { last_day: -1, packs: 2 }, Lot { last_day: 0, packs: 3 }])
  var shelves = Map<(Int?, Int), Shelf>()
  shelves[(7, 1)] = Shelf { stock: in_kit }
  Survey {
    outlook: Outlook { today: 0, next_round: 30, horizon: 180 },
    kit_names: Map.of_pairs([(7, "Lobby")]),
    supply_names: Map.of_pairs([(1, "dressing")]),
    shelves,
  }
}

test "a stop discards expired packs however many are left, and never ones that are in date" {
  stop = Stop { number: 1, kit_id: 7, kit: "Lobby", to_discard: [line(-1, each(1, 2, 5))] }
  changed = outcome(one_kit(), stop) else panic("it's refused")
  expect changed[1].kit.lots == [Lot { last_day: 0, packs: 3 }] and changed[1].carried == Stock()
  expect outcome(one_kit(), Stop { ..stop, to_discard: [line(0, 3)] }) is none
}
