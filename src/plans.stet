// The routes that plan a round.
import server/db { Tx }
import server/http
import server/verbs { Verbs }
import ./access { Inspector }
import ./calendar
import ./plan { Plan }
import ./round
import ./survey

pub fn add_routes(edit router: http.Router<Text>) { router.query("GET /plans/preview", preview) }

// With no stops, the plan is for the regular round.
data Wanted is http.Query { stop: List<Int> = [] }

fn preview(_: Inspector, edit tx: Tx, wanted: Wanted) -> Plan {
  draw_up(edit tx, if wanted.stop.is_empty() { none } else { wanted.stop })
}

fn draw_up(edit tx: Tx, chosen_stops: List<Int>?) -> Plan {
  schedule = round.load(edit tx)
  stops = chosen_stops else schedule.stops
  round.check_stops(edit tx, stops)
  found = survey.load(edit tx, schedule, calendar.today())
  plan.make(found, stops)
}
