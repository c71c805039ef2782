// The purchase list: what the kits would still be short of after the round.
import ./survey { Survey }

// `packs` keeps the kit full until the next round, and `missing` of those are needed already.
pub data Shortage { kit_id: Int, kit: Text, packs: Int, missing: Int }
pub data Purchase { supply_id: Int, supply: Text, packs: Int, kits: List<Shortage> }

spec fn packs_for(shortages: [Shortage], kit_id: Int) -> Int {
  shortages.sum(shortage => if shortage.kit_id == kit_id { shortage.packs } else { 0 })
}

// How many packs of a supply the list asks for, for one kit.
pub spec fn asked_for(purchases: [Purchase], kit_id: Int, supply_id: Int) -> Int {
  purchases.sum(purchase => if purchase.supply_id == supply_id {
    packs_for(purchase.kits, kit_id)
  } else {
    0
  })
}

// Whether the list asks for just what each kit is short of, and its totals add up.
pub spec fn covers(purchases: [Purchase], kits: Survey) -> Bool {
  (every purchase in purchases {
    purchase.packs == purchase.kits.sum(shortage => shortage.packs)
  })
    and every kit_id: Int, supply_id: Int {
      is_known = kits.kit_names.has(kit_id) and kits.supply_names.has(supply_id)
      asked_for(purchases, kit_id, supply_id)
        == if is_known {
          kits.shelf(kit_id, supply_id).lacks(kits.outlook, :next_round)
        } else {
          0
        }
    }
}

// `kits` are as they'll be after the round.
pub fn list(kits: Survey) -> List<Purchase> {
  claim covers(result, kits)

  var purchases = List<Purchase>()
  for supply_id, supply in kits.supply_names {
    invariant every kit_id: Int, id: Int {
      is_done = kits.kit_names.has(kit_id) and kits.supply_names.has(id) and not _rest.has(id)
      asked_for(purchases, kit_id, id)
        == if is_done { kits.shelf(kit_id, id).lacks(kits.outlook, :next_round) } else { 0 }
    }

    short = shortages(kits, supply_id)
    if short.is_empty() { continue }
    packs = short.sum(shortage => shortage.packs)
    purchases.push(Purchase { supply_id, supply, packs, kits: short })
  }

  purchases
}

fn shortages(kits: Survey, supply_id: Int) -> List<Shortage> {
  claim every id: Int {
    packs_for(result, id)
      == if kits.kit_names.has(id) {
        kits.shelf(id, supply_id).lacks(kits.outlook, :next_round)
      } else {
        0
      }
  }

  claim every shortage in result {
    shortage.missing == kits.shelf(shortage.kit_id, supply_id).lacks(kits.outlook, :today)
  }

  var short = List<Shortage>()
  for kit_id, kit in kits.kit_names {
    invariant every id: Int {
      is_done = kits.kit_names.has(id) and not _rest.has(id)
      packs_for(short, id)
        == if is_done { kits.shelf(id, supply_id).lacks(kits.outlook, :next_round) } else { 0 }
    }

    shelf = kits.shelf(kit_id, supply_id)
    packs = shelf.shortfall(kits.outlook, :next_round)
    missing = shelf.shortfall(kits.outlook, :today)
    if packs > 0 { short.push(Shortage { kit_id, kit, packs, missing }) }
  }

  short
}
