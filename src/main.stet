// First Aid Kit Rotation: an HTTP service that swaps aging supplies out of quiet kits and into busy
// ones. NOTES.md lists the rules that must always hold, and README.md says what checks each.

import cores
import keys
import settings
import system
import zone
import server/config
import server/db { Db, Tx }
import server/http
import ./access { Role }
import ./accounts
import ./counts
import ./database
import ./forecast
import ./holds
import ./inventory
import ./kits
import ./limits
import ./plans
import ./round
import ./supplies
import ./undo
import ./usage
import ./visit

// Packs only come, go or move when they're entered or used, a stop is recorded or undone, or a kit
// is retired.
claim never uses access.editable_lots except [inventory.save]
claim never uses inventory.save except [counts.enter, usage.log_use, visit.record, undo.put_back]

// A hold only begins when a stop is recorded.
claim never uses holds.begin except [visit.record]

// What a kit or the bag holds and uses is only changed by someone who was given custody of it in
// the same transaction.
claim before access.editable_lots(custody) inside db.change { was_given(custody) }
claim before access.editable_usage(custody) inside db.change { was_given(custody) }
claim before access.editable_recounts(custody) inside db.change { was_given(custody) }

spec fn was_given(custody: access.Custody) -> Bool {
  (any access.custody_of_kit(_, _, _) returned given { given == custody })
    or (any access.custody_of_bag(_) returned given { given == custody })
}

// A kit's required contents are set in one place, which takes a coordinator.
claim never uses access.editable_requirements except [kits.set_required]

fn add_routes(edit router: http.Router<Text>) {
  accounts.add_routes(edit router)
  supplies.add_routes(edit router)
  kits.add_routes(edit router)
  counts.add_routes(edit router)
  usage.add_routes(edit router)
  round.add_routes(edit router)
  forecast.add_routes(edit router)
  plans.add_routes(edit router)
  router.health("/healthz", () => true)
}

// HOSTS lists the names that the server answers to, DATABASE_URL names the database, and TZ says
// when a day ends.
fn main() {
  system.private_file_modes()  // so that this machine's other users can't read what it saves
  host = settings.host("HOST") else "127.0.0.1"
  port = settings.port("PORT") else 8080
  admin_token = Keys.get("ADMIN_TOKEN") else fail config.invalid("ADMIN_TOKEN", "it isn't set")
  if not keys.has_min_size(admin_token, 16) {
    fail config.invalid("ADMIN_TOKEN", "it's under 16 bytes, so it could be guessed")
  }

  time_zone = zone.local(system.time_zone())
  http_config = http.Config { max_body: 65_536, staff_role: Int(Role.coordinator) }

  // Check the settings first, since a migration can't be undone.
  http_config.validate(host)

  // Transactions behave as if they ran one at a time, across all copies of the server. So what a
  // handler has checked is still true when it commits.
  var opened = db.open_from_settings(db.all_serializable())
  opened.idle_transaction_timeout = limits.longest_check
  opened.migrate<database.Migrations>()

  // Up to four cores serve requests. They share what's created above, and the database's
  // connections. Each has its own copy of anything that's created inside this call
  // (`stet doc SERVICE.cores`).
  cores.each(config.core_count(port), _ => {
    with Db = opened, settings.Given = settings.give(time_zone) {
      http.serve(
        host,
        port,
        http_config,
        request => access.sign_in(request, admin_token),
        http.json_errors,
        add_routes,
      )
    }
  })
}
