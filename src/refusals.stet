// Refusals that name some packs, and ask for a recount. A supply's name is typed by a person, so it
// goes in the reply and is kept out of the error's own message, which is logged.
import error
import json
import server/http
import ./lists { Line }

const advice: Str = "Recount the kit and the bag, and start a new plan."

// `reason` has `{packs}` where they're to be named.
pub fn recount_needed(take refusal: error.Error, reason: Literal, line: Line) -> error.Error {
  expiry = line.expires.map(date => "expiry {date}") else "undated"
  error.with_sentence(refusal, reason, [("packs", "{line.supply} ({expiry})")])
}

// The reply to any failure.
pub fn reply(request: http.Request, e: error.Error) -> http.Response {
  (reason, [("packs", packs)]) = e.sentence() else return http.json_errors(request, e)
  message = "{reason.replace(`{packs}`, packs)} {advice}"
  http.json(e.status, json.object().put("error", message).put("code", e.client_code()).finish())
}
