// The inspector's regular round: which kits it visits, in what order and how often.
import error
import json { Json }
import sql { Row }
import server/db { Tx }
import server/http { SignedIn }
import server/row
import server/verbs { Verbs }
import ./access { Coordinator }
import ./holds
import ./kits
import ./limits { Days }

pub fn add_routes(edit router: http.Router<Text>) {
  router.query("GET /round", show_round)
  router.change("PUT /round", set_round)
}

// Each stop is a kit's id. `carry_over` says whether new plans have carry-overs.
pub data Round is Json, Row {
  stops: List<Int>,
  every_days: Days,
  horizon_days: Days,
  carry_over: Bool = false,
}

pub fn load(edit tx: Tx) -> Round {
  row.required(tx.one<Round>("""
    select every_days, horizon_days, carry_over,
      array(select kit_id from {access.stops()} order by position) as stops
    from {access.round()}
    """))
}

pub fn check_stops(edit tx: Tx, stops: [Int]) {
  known = kits.names(edit tx)
  if not stops.all(kit_id => known.has(kit_id)) {
    fail error.bad_request("A stop isn't a kit's id.", code: "unknown_kit")
  }

  if Set.of(stops).size < stops.size {
    fail error.bad_request("A kit is listed twice.", code: "repeated_kit")
  }
}

fn show_round(_: SignedIn<Text>, edit tx: Tx) -> Round { load(edit tx) }

data StopRow is Row { position: Int, kit_id: Int }

fn set_round(by: Coordinator, edit tx: Tx, new: Round) {
  check_stops(edit tx, new.stops)
  if new.horizon_days < new.every_days {
    fail error.bad_request("The horizon can't come before the next round.", code: "short_horizon")
  }

  tx.must_change("""
    update {access.editable_round(by)}
    set every_days = {new.every_days}, horizon_days = {new.horizon_days},
      carry_over = {new.carry_over}
    """)

  stops = access.editable_stops(by)
  tx.execute("delete from {stops}")
  rows =
    List.filled_by(new.stops.size, position => StopRow { position, kit_id: new.stops[position] })
  _ = tx.insert_all(stops, rows)
  holds.end_for_other_kits(by, edit tx, new.stops)
}
