// Shows which dated packs will go unused if they stay where they are.
import json { Json }
import time { Date }
import server/db { Tx }
import server/http { SignedIn }
import server/verbs { Verbs }
import ./calendar
import ./limits
import ./round
import ./survey

pub fn add_routes(edit router: http.Router<Text>) {
  router.with(limits.survey_limits, group => group.query("GET /forecast", show_forecast))
}

data Unused is Json { expires: Date, packs: Int }

// The kit is null for the inspector's bag.
data AtRisk {
  kit_id: Int?,
  kit: Text?,
  supply_id: Int,
  supply: Text,
  packs_used: Int,
  in_days: Int,
  unused: List<Unused>,
}

AtRisk is Json { writes_null = true }

data Forecast is Json { horizon: Date, waste: Int, at_risk: List<AtRisk> }

fn show_forecast(_: SignedIn<Text>, edit tx: Tx) -> Forecast {
  schedule = round.load(edit tx)
  found = survey.load(edit tx, schedule, calendar.today())

  var places: List<(Int?, Text?)> = [(none, none)], at_risk = List<AtRisk>()
  for kit_id, kit in found.kit_names { places.push((kit_id, kit)) }
  for (kit_id, kit) in places {
    for supply_id, supply in found.supply_names {
      shelf = found.shelf(kit_id, supply_id)
      unused = shelf.wasted_lots(found.outlook)
        .map(lot => Unused { expires: Date.from_day_number(lot.last_day), packs: lot.packs })
      if unused.is_empty() { continue }

      (packs_used, in_days) = (shelf.pace.packs, shelf.pace.days)
      at_risk.push(AtRisk { kit_id, kit, supply_id, supply, packs_used, in_days, unused })
    }
  }

  Forecast {
    horizon: Date.from_day_number(found.outlook.horizon),
    waste: at_risk.sum(line => line.unused.sum(lot => lot.packs)),
    at_risk,
  }
}
