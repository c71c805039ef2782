// Undoes a recorded stop. It moves the stop's packs back between the kit and the bag as they now
// are, so the packs that were used or added since then stay that way.
import server/db { Tx }
import ./access { Inspector }
import ./carry_overs
import ./discards
import ./errand { Holdings }
import ./holds
import ./inventory
import ./kits
import ./lists { Line, Stop, listed }
import ./plan { ListedSwap }
import ./projection { Outlook, Shelf }
import ./recounts
import ./stock { Day, Stock }
import ./transfer
import ./walk

// Why the packs on one line of a stop's lists can't be moved back.
pub type Cause = recounted | gone_from_kit | gone_from_bag | older_release

// Why a stop can't be undone.
pub type Blocked = kit_retired | packs(Cause, Line)

data Obstacle { cause: Cause, last_day: Day }

// How many more packs with this last day the stop left than it took.
spec fn net_left(stop: Stop, supply_id: Int, day: Int) -> Int {
  listed(stop.to_leave, supply_id, day) - listed(stop.to_take, supply_id, day)
}

spec fn is_on_lists(stop: Stop, supply_id: Int, day: Int) -> Bool {
  listed(stop.to_leave, supply_id, day) > 0
    or listed(stop.to_take, supply_id, day) > 0
    or listed(stop.to_discard, supply_id, day) > 0
}

// Whether these are all the packs that the kit had of the dates on the stop's discard list.
spec fn was_discarded(packs: Stock, stop: Stop, supply_id: Int, kit: Stock) -> Bool {
  every day: Int {
    packs.dated(day) == if listed(stop.to_discard, supply_id, day) > 0 { kit.dated(day) } else { 0 }
  }
}

// Returns one supply's holdings without the stop. Only the spares in the bag are `carried`.
fn reversed(
  stop: Stop,
  supply_id: Int,
  discarded: Stock,
  recounted: Set<Day>,
  now: Holdings,
) -> Holdings {
  // It's only refused if a date on the lists has been recounted, or a count would go below zero.
  claim succeeds
    == ((every day in recounted { not is_on_lists(stop, supply_id, day) }) and every day: Int {
      -now.carried.dated(day)
        <= net_left(stop, supply_id, day)
        <= now.kit.dated(day) + discarded.dated(day)
    })

  // No count that someone has recounted changes.
  claim every kit: Stock {
    if succeeds and was_discarded(discarded, stop, supply_id, kit) {
      every day in recounted {
        result.kit.dated(day) == now.kit.dated(day)
          and result.carried.dated(day) == now.carried.dated(day)
      }
    }
  }

  // Just the stop's packs move, whatever else is there by now.
  claim if succeeds {
    every day: Int {
      moved = net_left(stop, supply_id, day)
      result.kit.dated(day) == now.kit.dated(day) + discarded.dated(day) - moved
        and result.carried.dated(day) == now.carried.dated(day) + moved
    }
  }

  // No pack is lost or made up.
  claim if succeeds {
    every day: Int {
      result.kit.dated(day) + result.carried.dated(day)
        == now.kit.dated(day) + now.carried.dated(day) + discarded.dated(day)
    }
  }

  // If these are the holdings that recording the stop led to, it returns those that it began with.
  claim every shelf: Shelf, spares: Stock, outlook: Outlook {
    if walk.keeps_rules(stop, supply_id, shelf, spares, outlook, now)
        and was_discarded(discarded, stop, supply_id, shelf.stock)
        and (every day in recounted { not is_on_lists(stop, supply_id, day) }) {
      succeeds and every day: Int {
        result.kit.dated(day) == shelf.stock.dated(day)
          and result.carried.dated(day) == spares.dated(day)
      }
    }
  }

  taken = lists.of_supply(stop.to_take, supply_id)
  left = lists.of_supply(stop.to_leave, supply_id)
  on_lists = taken.merged(left).merged(lists.of_supply(stop.to_discard, supply_id))
  for day in recounted {
    if on_lists.count(day) > 0 { fail Obstacle { cause: :recounted, last_day: day } }
  }

  (kit, carried) = (now.kit.merged(taken).merged(discarded), now.carried.merged(left))
  if not kit.has_all(left) {
    fail Obstacle { cause: :gone_from_kit, last_day: first_lacking(kit, left) }
  }

  if not carried.has_all(taken) {
    fail Obstacle { cause: :gone_from_bag, last_day: first_lacking(carried, taken) }
  }

  Holdings { kit: kit.without(left), carried: carried.without(taken) }
}

fn first_lacking(there: Stock, wanted: Stock) -> Day { wanted.without(there).lots[0].last_day }

// `stop` is the plan's last recorded one. If this fails, the transaction has to be rolled back.
pub fn put_back(
  by: Inspector,
  edit tx: Tx,
  plan_id: Int,
  stop: Stop,
  swaps: [ListedSwap],
  today: Day,
) {
  // Only the holdings that were worked out for this stop are saved, each in its own place. The bag
  // keeps its held packs.
  claim before inventory.save(_, custody, supply_id, saved) {
    last reversed(stop, supply_id) returned before and match custody.kit_id {
      some(kit_id) => kit_id == stop.kit_id and saved == before.kit
      none => last holds.packs_of(_, id) returned kept and id == supply_id and every day: Int {
        saved.dated(day) == before.carried.dated(day) + kept.dated(day)
      }
    }
  }

  if not kits.exists(edit tx, stop.kit_id) { fail Blocked.kit_retired }

  match recounts.since(by, edit tx, plan_id, stop) {
    some(recounted) => move_back(by, edit tx, plan_id, stop, swaps, recounted, today)

    // An older release recorded the stop, and noted no recounts. So it's only undone if its lists
    // are empty, and then there's nothing to move back.
    none => if stop.lines().first() is some(line) { fail Blocked.packs(:older_release, line) }
  }
}

// `recounted` has the dates of each supply that have been recounted since the stop.
fn move_back(
  by: Inspector,
  edit tx: Tx,
  plan_id: Int,
  stop: Stop,
  swaps: [ListedSwap],
  recounted: Map<Int, Set<Day>>,
  today: Day,
) {
  discarded = discards.take_back(by, edit tx, plan_id, stop)
  holds.take_back(by, edit tx, carry_overs.given_at(swaps, stop.number))
  transfer.save(by, edit tx, stop, today, (same_tx, supply_id, held) => {
    now = Holdings {
      kit: inventory.load(edit same_tx, stop.kit_id, supply_id),
      carried: inventory.load(edit same_tx, none, supply_id).without(held),
    }

    (thrown_away, dates) =
      (discarded.get(supply_id) else Stock(), recounted.get(supply_id) else Set())
    reversed(stop, supply_id, thrown_away, dates, now) catch e {
      fail Blocked.packs(e.cause, stop.line_of(supply_id, e.last_day) else panic("it's on a list"))
    }
  })

  holds.check_in_bag(edit tx, today)
}
