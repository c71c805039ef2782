test "a pack counts on its last day, and not after it" {
  stock = Stock.of([Lot { last_day: 10, packs: 2 }, Lot { last_day: undated, packs: 1 }])
  expect stock.usable(10) == 3 and stock.expired(10).is_empty()
  expect stock.usable(11) == 1 and stock.expired(11) == [Lot { last_day: 10, packs: 2 }]
}

type FewDays = Int where 0 <= it <= 4
type Edit = add | remove | recount

test "a stock matches a tally for each day" (edits: List<(Edit, FewDays, u8)>) {
  var stock = Stock(), tally = [0; 5]
  for (kind, day, packs) in edits {
    lot = Lot { last_day: day, packs }
    match kind {
      :add => {
        stock.add(lot)
        tally[day] += packs
      }
      :remove => {
        expect stock.remove(lot) == (packs <= tally[day])
        if packs <= tally[day] { tally[day] -= packs }
      }
      :recount => {
        stock.recount(lot)
        tally[day] = packs
      }
    }
  }

  days = [0, 1, 2, 3, 4].filter(day => tally[day] > 0)
  expect stock.lots == days.map(day => Lot { last_day: day, packs: tally[day] })
}

test "a use takes the earliest packs that are in date, or none at all" {
  (expired, late) = (Lot { last_day: 4, packs: 9 }, Lot { last_day: 7, packs: 3 })
  var stock = Stock.of([late, expired, Lot { last_day: 5, packs: 2 }])
  expect not stock.use_earliest(5, 6) and stock.usable(5) == 5
  expect stock.use_earliest(5, 3)
  expect stock.lots == [expired, Lot { ..late, packs: 2 }]
}
