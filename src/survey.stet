// Reads all that a forecast or a plan starts from.
import sql { Row }
import time { Date }
import server/db { Tx }
import ./access
import ./arrivals
import ./calendar
import ./holds
import ./inventory
import ./kits
import ./projection { Outlook, Pace, Shelf }
import ./round { Round }
import ./stock { Day }
import ./supplies

pub data Survey {
  outlook: Outlook,
  kit_names: Map<Int, Text>,
  supply_names: Map<Int, Text>,
  shelves: Map<(Int?, Int), Shelf>,
  regular_stops: List<Int> = [],  // the ids of the kits on the regular round
}

// If there's no kit, it's the spares in the bag. Held packs are on their kit's shelf instead.
pub fn Survey.shelf(self, kit_id: Int?, supply_id: Int) -> Shelf {
  @shelves.get((kit_id, supply_id)) else Shelf {}
}

// A supply's projected waste, in all the kits and in the bag, which uses none.
pub spec fn Survey.wastes(self, supply_id: Int) -> Int {
  Shelf { stock: @shelf(none, supply_id).stock }.wastes(@outlook)
    + @kit_names.keys().sum(kit_id => @shelf(kit_id, supply_id).wastes(@outlook))
}

pub fn Survey.waste(self, supply_id: Int) -> Int {
  claim result == @wastes(supply_id)

  Shelf { stock: @shelf(none, supply_id).stock }.waste(@outlook)
    + @kit_names.keys().sum(kit_id => @shelf(kit_id, supply_id).waste(@outlook))
}

data RequiredRow is Row { kit_id: Int, supply_id: Int, packs: Size }
data UsedRow is Row { kit_id: Int, supply_id: Int, packs: Size, added_at: Moment }

// To a new plan, what's held for the kits that it's `visiting` is spares.
pub fn load(edit tx: Tx, schedule: Round, today: Day, visiting: [Int] = []) -> Survey {
  kit_names = kits.names(edit tx)
  kit_ids = kit_names.keys()
  var shelves = Map<(Int?, Int), Shelf>()
  for key, packs in inventory.with_bag(edit tx, kit_ids) { shelves[key] = Shelf { stock: packs } }
  for row in tx.all<RequiredRow>(
    "select * from {access.requirements()} where kit_id = any({kit_ids})"
  ) {
    shelves.get_or_insert((row.kit_id, row.supply_id), Shelf {}).required = row.packs
  }

  used = tx.all<UsedRow>("""
    select usage.kit_id, usage.supply_id, sum(usage.packs)::bigint as packs, kit.added_at
    from {access.usage()} join {access.kits()} on kit.id = usage.kit_id
    where usage.kit_id = any({kit_ids})
      and usage.used_on > {Date.from_day_number(today - projection.longest_history)}
    group by usage.kit_id, usage.supply_id, kit.added_at
    """)
  for row in used {
    pace = Pace.of(row.packs, today - calendar.day_of(row.added_at) + 1)
    shelves.get_or_insert((row.kit_id, row.supply_id), Shelf {}).pace = pace
  }

  for hold in holds.current(edit tx, today) {
    if visiting.has(hold.kit_id) { continue }
    if not shelves[(none, hold.supply_id)].stock.remove(hold.lot()) {
      panic("held packs are in the bag")
    }

    edit shelf = shelves.get_or_insert((hold.kit_id, hold.supply_id), Shelf {})
    arrivals.add(edit shelf.held, hold.arrival())
  }

  Survey {
    outlook: Outlook {
      today,
      next_round: today + schedule.every_days,
      horizon: today + schedule.horizon_days,
    },
    kit_names,
    supply_names: supplies.names(edit tx),
    shelves,
    regular_stops: copy schedule.stops,
  }
}
