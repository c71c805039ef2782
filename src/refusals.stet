// The words that a stop or its undo is refused in. If the inspector's packs may no longer be where
// the counts say, they ask for a recount, since a new plan would go by those counts.
import error { Sentence }
import json
import server/http
import ./lists { Line }
import ./undo { Blocked }

fn recount_if(condition: Literal) -> Sentence {
  "If the stop {condition}, recount the kit and the bag before you start a new plan."
}

fn lapsed(advice: Sentence) -> error.Error {
  error.conflict("The plan is from another day. {advice}", code: "plan_lapsed")
}

// ## Recording a stop

// The inspector may have swapped the packs before sending it.
fn recount_if_made() -> Sentence { recount_if("was already made") }

pub fn stop_done() -> error.Error { error.conflict("That stop is done.", code: "stop_done") }

pub fn earlier_stop_not_done() -> error.Error {
  error.conflict("An earlier stop isn't done.", code: "out_of_order")
}

pub fn too_late_to_record() -> error.Error { lapsed(recount_if_made()) }

pub fn stale() -> error.Error {
  error.conflict("The stop no longer fits the kits. {recount_if_made()}", code: "plan_stale")
}

// ## Undoing one

pub fn stop_not_done() -> error.Error {
  error.conflict("That stop isn't done.", code: "stop_not_done")
}

pub fn later_stop_done() -> error.Error {
  error.conflict("A later stop is done. Undo that first.", code: "out_of_order")
}

pub fn too_late_to_undo() -> error.Error { lapsed(recount_if("wasn't made")) }

// This is a reply and not an error, because it may have a supply's name. A person typed that, and
// an error's message is logged. Like an error, it rolls the transaction back.
pub fn cannot_undo(blocked: Blocked) -> http.Response {
  message = match blocked {
    :kit_retired => "That stop's kit has been retired. Recount the bag, and start a new plan."
    :packs(cause, line) => "{why(cause, line)} Recount the kit and the bag, and start a new plan."
  }

  http.json(409, json.object().put("error", message).put("code", "cannot_undo").finish())
}

fn why(cause: undo.Cause, line: Line) -> Text {
  expiry = line.expires.map(date => "expiry {date}") else "undated"
  packs = "{line.supply} ({expiry})"
  match cause {
    :recounted => "The packs of {packs} have been recounted since the stop."
    :gone_from_kit => "The kit no longer has all the packs of {packs} that the stop left."
    :gone_from_bag => "The bag can no longer spare all the packs of {packs} that the stop took."
    :older_release =>
      "An older release recorded that stop, so the packs of {packs} may have been recounted since."
  }
}
