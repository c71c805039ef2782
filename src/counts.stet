// The routes that show, add to and recount what a kit or the inspector's bag holds.
import error
import json { Json }
import time { Date }
import server/db { Tx }
import server/http { SignedIn }
import server/verbs { Verbs }
import ./access { Custody, Inspector }
import ./calendar
import ./holds
import ./inventory
import ./kits
import ./limits { Packs }
import ./recounts
import ./stock { Day, Lot, Stock }
import ./supplies

pub fn add_routes(edit router: http.Router<Text>) {
  router.query("GET /kits/:id/stock", show_kit)
  router.change("POST /kits/:id/stock", add_to_kit)
  router.change("PUT /kits/:id/stock", recount_kit)
  router.query("GET /bag", show_bag)
  router.change("POST /bag", add_to_bag)
  router.change("PUT /bag", recount_bag)
}

data LotView { expires: Date?, packs: Int, is_expired: Bool }
LotView is Json { writes_null = true }

data SupplyView is Json {
  supply_id: Int,
  supply: Text,
  required: Int,
  in_date: Int,
  missing: Int,
  lots: List<LotView>,
}

data Contents is Json { supplies: List<SupplyView> }

fn show_kit(_: SignedIn<Text>, edit tx: Tx, id: Int) -> Contents {
  kits.check_found(edit tx, id)
  required = kits.required(edit tx, id)
  contents_of(edit tx, id, required)
}

data HoldView is Json {
  kit_id: Int,
  kit: Text,
  supply_id: Int,
  expires: Date,
  due: Date,
  packs: Int,
}

// The packs that are `held` are among its `supplies` too.
data Bag is Json { supplies: List<SupplyView>, held: List<HoldView> }

fn show_bag(_: SignedIn<Text>, edit tx: Tx) -> Bag {
  kit_names = kits.names(edit tx)
  held = holds.current(edit tx, calendar.today()).map(hold => HoldView {
    kit_id: hold.kit_id,
    kit: kit_names[hold.kit_id],
    supply_id: hold.supply_id,
    expires: hold.expires,
    due: hold.due,
    packs: hold.packs,
  })

  Bag { supplies: contents_of(edit tx, none, Map()).supplies, held }
}

fn contents_of(edit tx: Tx, kit_id: Int?, requirements: Map<Int, Packs>) -> Contents {
  (today, contents) = (calendar.today(), inventory.contents(edit tx, kit_id))
  var listed = List<SupplyView>()
  for supply_id, supply in supplies.names(edit tx) {
    there = contents.get(supply_id) else Stock()
    required = requirements.get(supply_id) else 0
    if required == 0 and there.lots.is_empty() { continue }

    in_date = there.usable(today)
    lots = there.lots.map(lot => LotView {
      expires: calendar.expiry(lot.last_day),
      packs: lot.packs,
      is_expired: lot.last_day < today,
    })

    missing = max(required - in_date, 0)
    listed.push(SupplyView { supply_id, supply, required, in_date, missing, lots })
  }

  Contents { supplies: listed }
}

// `expires` has to be sent, as null for undated packs. If it could be left out, a dated pack that
// was entered carelessly would count forever.
data SentLot is Json { supply_id: Int, expires: Date??, packs: Packs }

fn SentLot.lot(self) -> Lot {
  expires = error.check_field("expires", @expires, "is needed, as null for undated packs")
  Lot { last_day: calendar.last_day(expires), packs: @packs }
}

fn add_to_kit(caller: SignedIn<Text>, edit tx: Tx, id: Int, sent: SentLot) {
  enter(edit tx, access.custody_of_kit(caller, edit tx, id), sent, Stock.add)
}

fn recount_kit(caller: SignedIn<Text>, edit tx: Tx, id: Int, sent: SentLot) {
  recount(edit tx, access.custody_of_kit(caller, edit tx, id), sent)
}

fn add_to_bag(by: Inspector, edit tx: Tx, sent: SentLot) {
  enter(edit tx, access.custody_of_bag(by), sent, Stock.add)
}

fn recount_bag(by: Inspector, edit tx: Tx, sent: SentLot) {
  recount(edit tx, access.custody_of_bag(by), sent)
  holds.fit_to_bag(by, edit tx, sent.supply_id, calendar.today())
}

fn recount(edit tx: Tx, custody: Custody, sent: SentLot) {
  enter(edit tx, custody, sent, Stock.recount)
  recounts.note(edit tx, custody, sent.supply_id, sent.lot().last_day)
}

fn enter(edit tx: Tx, custody: Custody, sent: SentLot, change: fn(edit Stock, Lot)) {
  lot = sent.lot()
  supplies.check_known(edit tx, sent.supply_id)

  var there = inventory.load(edit tx, custody.kit_id, sent.supply_id)
  is_new_date = lot.packs > 0 and there.count(lot.last_day) == 0
  if is_new_date and not has_room(edit tx, custody.kit_id, sent.supply_id, there, lot.last_day) {
    fail error.conflict("That supply has too many expiry dates here.", code: "too_many_dates")
  }

  change(edit there, lot)
  inventory.save(edit tx, custody, sent.supply_id, there)
}

// Whether a kit or the bag, which has `there` of a supply, may take packs of one more date. A round
// can fill the bag with held packs, so those and expired ones don't keep out any that are in date.
fn has_room(edit tx: Tx, kit_id: Int?, supply_id: Int, there: Stock, last_day: Day) -> Bool {
  if there.lots.size < limits.max_dates { return true }

  today = calendar.today()
  if kit_id is not none or last_day < today { return false }
  spares = there.without(holds.packs_of(holds.current(edit tx, today), supply_id))
  spares.lots.count(lot => lot.last_day >= today) < limits.max_dates
}
