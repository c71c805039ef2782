// Holds the rest of a saved plan to the rules, by what the kits and the bag now have.
import time { Date }
import server/db { Tx }
import ./carry_overs
import ./plan { Plan }
import ./purchases
import ./round
import ./stock { Day }
import ./survey { Survey }
import ./walk
import ./worth

// Returns the kits at the round's end, or none if a stop that's left would break a rule, or the
// swaps that are left would save nothing, alone or together.
fn end_if_open(current: Plan, stops_done: Size, found: Survey) -> Survey? {
  if not walk.can_do(found, current.stops[stops_done..], current.swaps) { return none }

  after = walk.end_of_round(current, stops_done, found)
  for listed in current.swaps {
    if listed.last_stop() <= stops_done { continue }
    if not worth.still_stands(listed, current.stops, found, after) { return none }
  }

  if not worth.are_worth_taking(current.swaps, current, stops_done, found, after) { return none }
  after
}

pub fn is_open(current: Plan, stops_done: Size, found: Survey) -> Bool {
  end_if_open(current, stops_done, found) is not none
}

// Returns the plan to show, or none if it's stale. The purchases are worked out again, as the kits
// may need more by now.
pub fn rechecked(take current: Plan, stops_done: Size, found: Survey) -> Plan? {
  claim (result is not none) == is_open(old current, stops_done, found)
  claim if result is some(shown) {
    ahead = shown.stops[stops_done..]
    shown.stops == (old current).stops
      and shown.swaps == (old current).swaps
      and shown.next_round.day_number() == found.outlook.next_round
      and (every at in 0..ahead.size {
        every id: Int {
          walk.keeps_rules_after(found, ahead[..at], shown.swaps, ahead[at], id)
        }
      })
      and any after: Survey {
        walk.ends_as(shown, stops_done, found, after)
          and purchases.covers(shown.purchases, after)
          and every listed in shown.swaps {
            listed.last_stop() <= stops_done
              or (worth.is_needed(listed, shown.stops, after)
                and carry_overs.has_taker(listed, found))
          }
          and every listed in shown.swaps {
            worth.is_worth_taking(
              listed.aging.from_stop, listed.supply_id, shown, stops_done, found, after,
            )
          }
      }
  }

  after = try end_if_open(current, stops_done, found)
  current.next_round = Date.from_day_number(found.outlook.next_round)
  current.purchases = purchases.list(after)
  current
}

// Returns the plan to show, or none if it's stale. Nothing is saved.
pub fn recheck(edit tx: Tx, take current: Plan, stops_done: Size, today: Day) -> Plan? {
  claim if succeeds {
    any rechecked(_, done, _) returned checked { done == stops_done and checked == result }
  }

  schedule = round.load(edit tx)
  rechecked(current, stops_done, survey.load(edit tx, schedule, today))
}
