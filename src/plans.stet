// The routes that plan a round, and record or undo its stops. There's one bag, so there's one
// current plan.
import error
import json { Json }
import sql { Row }
import server/db { Tx }
import server/http { Created }
import server/row
import server/verbs { Verbs }
import ./access { Inspector }
import ./calendar
import ./holds
import ./kits
import ./limits
import ./plan { Plan }
import ./recounts
import ./round
import ./staleness
import ./stock { Day }
import ./survey
import ./undo
import ./visit

pub fn add_routes(edit router: http.Router<Text>) {
  router.with(limits.survey_limits, group => {
    group.read("GET /plans/preview", preview)
    group.change_after("POST /plans", draw_up_new, start_plan)
    group.query("GET /plans/current", show_current)
    group.change("POST /plans/:id/stops/:number/done", finish_stop)
    group.change("DELETE /plans/:id/stops/:number/done", undo_stop)
  })
}

// With no stops, the plan is for the regular round.
data Wanted is http.Query { stop: List<Int> = [] }

fn preview(_: Inspector, request: http.Request, wanted: Wanted) -> Plan {
  draw_up(request, if wanted.stop.is_empty() { none } else { wanted.stop })
}

// A large plan takes too long for a transaction. If the stock changes meanwhile, that's noticed as
// any later change is, when the plan is shown or walked.
fn draw_up(request: http.Request, chosen_stops: List<Int>?) -> Plan {
  today = calendar.today()
  (found, stops, carries_over) = db.snapshot(tx => {
    schedule = round.load(edit tx)
    route = copy chosen_stops else copy schedule.stops
    round.check_stops(edit tx, route)
    (survey.load(edit tx, schedule, today, visiting: route), route, schedule.carry_over)
  })

  request.compute(() => plan.make(found, stops, carries_over))
}

data NewPlan is Json { stops: List<Int>? = none }

fn draw_up_new(_: Inspector, take _key: http.CallKey, request: http.Request, new: NewPlan) -> Plan {
  draw_up(request, new.stops)
}

data Started is Json, Row { id: Int }

// What was done of the last plan stays done, and the new one starts from what's now in the bag.
fn start_plan(by: Inspector, edit tx: Tx, drawn: Plan) -> Created<Started> {
  tx.execute("delete from {access.editable_plans(by)}")
  recounts.forget(by, edit tx)
  holds.end_for_visits(by, edit tx, drawn.stops.map(stop => stop.kit_id), calendar.today())
  Created(row.required(tx.execute_one<Started>("""
    insert into {access.editable_plans(by)} (content) values ({json.AsText(drawn)}) returning id
    """)))
}

data Saved is Row { id: Int, stops_done: Size, content: json.AsText<Plan> }

type Status =
  | open
  | finished
  | lapsed  // It was made on another day, so its projection no longer holds.
  | stale   // Something has changed, and a stop or a swap that's left would break a rule.

// `kits_left` is what to send as a new plan's stops, to carry on from here.
data Progress { id: Int, status: Status, stops_done: Int, kits_left: List<Int>, plan: Plan? }
Progress is Json { writes_null = true }

fn show_current(by: Inspector, edit tx: Tx) -> Progress {
  // No plan is shown unless it has just been checked from the stop that it has reached.
  claim if succeeds and result.plan is some(shown) {
    any staleness.recheck(_, _, done, _) returned checked {
      done == result.stops_done and checked == shown
    }
  }

  saved = error.found(tx.one<Saved>("select * from {access.editable_plans(by)}"))
  (current, today) = (saved.content.value, calendar.today())
  ahead = current.stops[saved.stops_done..]
  var status = Status.lapsed, shown: Plan? = none
  if ahead.is_empty() or current.made_on.day_number() == today {
    shown = staleness.recheck(edit tx, current, saved.stops_done, today)
    status = if ahead.is_empty() { :finished } else if shown is none { :stale } else { :open }
  }

  existing = kits.names(edit tx)
  Progress {
    id: saved.id,
    status,
    stops_done: saved.stops_done,
    kits_left: ahead.map(stop => stop.kit_id).filter(kit_id => existing.has(kit_id)),
    plan: shown,
  }
}

fn finish_stop(by: Inspector, edit tx: Tx, id: Int, number: Int) {
  claim if succeeds { visit.record returned true }

  saved = error.found(tx.find<Saved>(access.editable_plans(by), id))
  (current, today) = (saved.content.value, calendar.today())
  if not (1 <= number <= current.stops.size) { fail error.not_found() }
  if number <= saved.stops_done { fail error.conflict("That stop is done.", code: "stop_done") }
  if number > saved.stops_done + 1 {
    fail error.conflict("An earlier stop isn't done.", code: "out_of_order")
  }

  // The inspector may have swapped the packs before sending it.
  advice: error.Sentence =
    "If the stop was already made, recount the kit and the bag before you start a new plan."
  check_not_lapsed(current, today, advice)
  if not visit.record(by, edit tx, id, current, saved.stops_done, today) {
    fail error.conflict("The stop no longer fits the kits. {advice}", code: "plan_stale")
  }

  tx.must_change("update {access.editable_plans(by)} set stops_done = {number} where id = {id}")
}

fn undo_stop(by: Inspector, edit tx: Tx, id: Int, number: Int) {
  saved = error.found(tx.find<Saved>(access.editable_plans(by), id))
  (current, today) = (saved.content.value, calendar.today())
  if not (1 <= number <= current.stops.size) { fail error.not_found() }
  if number > saved.stops_done {
    fail error.conflict("That stop isn't done.", code: "stop_not_done")
  }

  if number < saved.stops_done {
    fail error.conflict("A later stop is done. Undo that first.", code: "out_of_order")
  }

  check_not_lapsed(
    current,
    today,
    "If the stop wasn't made, recount the kit and the bag before you start a new plan.",
  )
  undo.put_back(by, edit tx, id, current.stops[number - 1], current.swaps, today)
  tx.must_change("update {access.editable_plans(by)} set stops_done = {number - 1} where id = {id}")
}

fn check_not_lapsed(current: Plan, today: Day, advice: error.Sentence) {
  if current.made_on.day_number() != today {
    fail error.conflict("The plan is from another day. {advice}", code: "plan_lapsed")
  }
}
