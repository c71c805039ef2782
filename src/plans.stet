// The routes that plan a round, and record or undo its stops. There's one bag, so there's one
// current plan.
import error
import json { Json }
import sql { Row }
import server/db { Tx }
import server/http { Created }
import server/row
import server/verbs { Verbs }
import ./access { Inspector }
import ./calendar
import ./holds
import ./kits
import ./limits
import ./plan { Plan }
import ./recounts
import ./refusals
import ./round
import ./staleness
import ./survey
import ./undo
import ./visit

pub fn add_routes(edit router: http.Router<Text>) {
  router.with(limits.survey_limits, group => {
    group.read("GET /plans/preview", preview)
    group.change_after("POST /plans", draw_up_new, start_plan)
    group.query("GET /plans/current", show_current)
    group.change("POST /plans/:id/stops/:number/done", finish_stop)
    group.change("DELETE /plans/:id/stops/:number/done", undo_stop)
  })
}

// With no stops, the plan is for the regular round.
data Wanted is http.Query { stop: List<Int> = [] }

fn preview(_: Inspector, request: http.Request, wanted: Wanted) -> Plan {
  draw_up(request, if wanted.stop.is_empty() { none } else { wanted.stop })
}

// A large plan takes too long for a transaction. If the stock changes meanwhile, that's noticed as
// any later change is, when the plan is shown or walked.
fn draw_up(request: http.Request, chosen_stops: List<Int>?) -> Plan {
  today = calendar.today()
  (found, stops, carries_over) = db.snapshot(tx => {
    schedule = round.load(edit tx)
    route = copy chosen_stops else copy schedule.stops
    round.check_stops(edit tx, route)
    (survey.load(edit tx, schedule, today, visiting: route), route, schedule.carry_over)
  })

  request.compute(() => plan.make(found, stops, carries_over))
}

data NewPlan is Json { stops: List<Int>? = none }

fn draw_up_new(_: Inspector, take _key: http.CallKey, request: http.Request, new: NewPlan) -> Plan {
  draw_up(request, new.stops)
}

data Started is Json, Row { id: Int }

// What was done of the last plan stays done, and the new one starts from what's now in the bag.
fn start_plan(by: Inspector, edit tx: Tx, drawn: Plan) -> Created<Started> {
  tx.execute("delete from {access.editable_plans(by)}")
  recounts.forget(by, edit tx)
  holds.end_for_visits(by, edit tx, drawn.stops.map(stop => stop.kit_id), calendar.today())
  Created(row.required(tx.execute_one<Started>("""
    insert into {access.editable_plans(by)} (content) values ({json.AsText(drawn)}) returning id
    """)))
}

data Saved is Row { id: Int, stops_done: Size, content: json.AsText<Plan> }

type Status =
  | open
  | finished
  | lapsed  // It was made on another day, so its projection no longer holds.
  | stale   // Something has changed, and a stop or a swap that's left would break a rule.

// `kits_left` is what to send as a new plan's stops, to carry on from here.
data Progress { id: Int, status: Status, stops_done: Int, kits_left: List<Int>, plan: Plan? }
Progress is Json { writes_null = true }

fn show_current(by: Inspector, edit tx: Tx) -> Progress {
  // No plan is shown unless it has just been checked from the stop that it has reached.
  claim if succeeds and result.plan is some(shown) {
    any staleness.recheck(_, _, done, _) returned checked {
      done == result.stops_done and checked == shown
    }
  }

  saved = error.found(tx.one<Saved>("select * from {access.editable_plans(by)}"))
  (current, today) = (saved.content.value, calendar.today())
  ahead = current.stops[saved.stops_done..]
  var status = Status.lapsed, shown: Plan? = none
  if ahead.is_empty() or current.is_for(today) {
    shown = staleness.recheck(edit tx, current, saved.stops_done, today)
    status = if ahead.is_empty() { :finished } else if shown is none { :stale } else { :open }
  }

  existing = kits.names(edit tx)
  Progress {
    id: saved.id,
    status,
    stops_done: saved.stops_done,
    kits_left: ahead.map(stop => stop.kit_id).filter(kit_id => existing.has(kit_id)),
    plan: shown,
  }
}

// Fails with 404 unless that's the current plan, and it has such a stop.
fn plan_with_stop(by: Inspector, edit tx: Tx, id: Int, number: Int) -> Saved {
  saved = error.found(tx.find<Saved>(access.editable_plans(by), id))
  if not (1 <= number <= saved.content.value.stops.size) { fail error.not_found() }
  saved
}

fn finish_stop(by: Inspector, edit tx: Tx, id: Int, number: Int) {
  claim if succeeds { visit.record returned true }

  saved = plan_with_stop(by, edit tx, id, number)
  if number <= saved.stops_done { fail refusals.stop_done() }
  if number > saved.stops_done + 1 { fail refusals.earlier_stop_not_done() }

  (current, today) = (saved.content.value, calendar.today())
  if not current.is_for(today) { fail refusals.too_late_to_record() }
  if not visit.record(by, edit tx, id, current, saved.stops_done, today) { fail refusals.stale() }
  set_stops_done(by, edit tx, id, number)
}

fn undo_stop(by: Inspector, edit tx: Tx, id: Int, number: Int) -> http.Response {
  saved = plan_with_stop(by, edit tx, id, number)
  if number > saved.stops_done { fail refusals.stop_not_done() }
  if number < saved.stops_done { fail refusals.later_stop_done() }

  (current, today) = (saved.content.value, calendar.today())
  if not current.is_for(today) { fail refusals.too_late_to_undo() }
  stop = current.stops[number - 1]
  undo.put_back(by, edit tx, id, stop, current.swaps, today) catch undo.Blocked(blocked) {
    return refusals.cannot_undo(blocked)
  }

  set_stops_done(by, edit tx, id, number - 1)
  http.empty(204)
}

fn set_stops_done(by: Inspector, edit tx: Tx, id: Int, stops_done: Int) {
  tx.must_change("update {access.editable_plans(by)} set stops_done = {stops_done} where id = {id}")
}
