// Runs the server beside a plain count of every pack, while a round is walked and the kits change.
import json
import keys
import server/scenarios { Reply }
import server/test_db
import ./lists { Line, Stop }
import ./scene { admin, with_server }

with scenarios
with keys.Keys, keys.KeyChecks = scene.fake_keys()

// Place 0 is the bag.
type Place = Int where 0 <= it <= 3
type KitId = Int where 1 <= it <= 3
type SupplyId = Int where 1 <= it <= 2
type Few = Int where 0 <= it <= 4

// In order of expiry. The scene is on 2027-03-01.
table Age | expires: Str? {
  expired | "2027-02-28"
  aging   | "2027-04-30"
  fresh   | "2030-01-31"
  undated | none
}

type Action =
  | recount(Place, SupplyId, Age, Few)
  | add(Place, SupplyId, Age, Few)
  | use_one(KitId, SupplyId)
  | set_required(KitId, SupplyId, Few)
  | start_plan

// Each action is followed by a try at the plan's next stop.
type Actions = List<Action> where it.size <= 6

type Model {
  packs: Map<(Int, Int, Age), Int> = Map(),
  required: Map<Int, (Int, Int)> = Map(),  // Each kit requires packs of one supply.
  plan_id: Int = 0,
  stops_left: List<Stop> = [],
  recorded: List<Recorded> = [],
}

// `gains` has how far the stop changed each count, and `recounted` the counts that were set since.
data Recorded {
  stop: Stop,
  gains: Map<(Int, Int, Age), Int>,
  recounted: Set<(Int, Int, Age)> = Set(),
}

fn Model.count(self, place: Int, supply: Int, age: Age) -> Int {
  @packs.get((place, supply, age)) else 0
}

fn path_of(place: Int) -> Text {
  if place == 0 { "/bag" } else { "/kits/{place}/stock" }
}

fn Model.act(edit self, action: Action) {
  match action {
    :recount(place, supply, age, packs) => {
      expect admin().put(path_of(place), scene.lot_json(supply, age.expires, packs)).status() == 204
      @packs[(place, supply, age)] = packs
      for edit done in @recorded { _ = done.recounted.add((place, supply, age)) }
    }
    :add(place, supply, age, packs) => {
      expect admin().post(path_of(place), scene.lot_json(supply, age.expires, packs)).status()
        == 204
      @packs.get_or_insert((place, supply, age), 0) += packs
    }
    :use_one(kit, supply) => {
      earliest = Age.all.first_where(age => age != :expired and @count(kit, supply, age) > 0)
      expect scene.use_packs(admin(), kit, supply, 1).status()
        == if earliest is none { 409 } else { 201 }
      if earliest is some(age) { @packs[(kit, supply, age)] -= 1 }
    }
    :set_required(kit, supply, packs) => {
      scene.set_required(kit, supply, packs)
      @required[kit] = (supply, packs)
    }
    :start_plan => {
      @plan_id = scene.start_plan()
      @stops_left = json.decode<List<Stop>>(scene.current().json_at("plan.stops"))
      @recorded = []
    }
  }
}

fn age_of(line: Line) -> Age {
  expires = line.expires.map(date => "{date}")
  Age.all.first_where(age => age.expires == expires) else panic("no pack has that date")
}

fn Model.carry(edit self, line: Line, from: Int, to: Int) {
  age = age_of(line)
  expect age != :expired and line.packs <= @count(from, line.supply_id, age)
  @packs[(from, line.supply_id, age)] -= line.packs
  @packs.get_or_insert((to, line.supply_id, age), 0) += line.packs
}

// A refused stop may have been made, and one whose undo is refused wasn't. Either way, the saved
// counts may be wrong, and a new plan would go by them.
fn says_to_recount(refusal: Reply) -> Bool {
  advice = refusal.text_at("error").lower_ascii().cut_text("recount the ").1 else return false
  advice.contains("bag") and advice.contains("new plan")
}

// A stop is recorded if its plan is open, and any stop that's recorded keeps the rules.
fn Model.try_next_stop(edit self) {
  stop = copy @stops_left.first() else return
  is_open = scene.status() == "open"
  reply = scene.finish(stop.number, @plan_id)
  if reply.status() == 409 and not is_open {
    expect says_to_recount(reply)
    return
  }

  expect reply.status() == 204
  _ = @stops_left.remove(0)
  before = copy @packs
  for line in stop.to_leave { @carry(line, 0, stop.kit_id) }
  for line in stop.to_take { @carry(line, stop.kit_id, 0) }
  for line in stop.to_discard {
    expect age_of(line) == :expired
    @packs[(stop.kit_id, line.supply_id, Age.expired)] = 0
  }

  gains = Map.of_pairs(@packs.map((key, packs) => (key, packs - (before.get(key) else 0))))
  @recorded.push(Recorded { stop: copy stop, gains })

  (supply, required) = @required.get(stop.kit_id) else return
  in_date = Age.all.sum(age => if age == :expired { 0 } else { @count(stop.kit_id, supply, age) })
  expect in_date >= required or not stop.to_take.any(line => line.supply_id == supply)
}

// The last stop is undone just if that takes no count below zero, and nothing on its lists has been
// recounted since, in its kit or in the bag.
fn Model.try_undo(edit self) {
  last = copy @recorded.last() else return
  reply = scene.undo(last.stop.number, @plan_id)

  // Whatever the rule is, a count that someone has set since stays as it is.
  for key in last.recounted { expect saved_count(key) == @packs[key] }

  is_recounted = (last.stop.to_leave + last.stop.to_take + last.stop.to_discard).any(line => {
    [0, last.stop.kit_id].any(place => last.recounted.has((place, line.supply_id, age_of(line))))
  })

  is_possible = not is_recounted and last.gains.all((key, gain) => @packs[key] >= gain)
  expect reply.status() == if is_possible { 204 } else { 409 }
  if not is_possible {
    expect says_to_recount(reply)
    return
  }

  for key, gain in last.gains { @packs[key] -= gain }
  _ = @recorded.pop()
  @stops_left.insert(0, last.stop)
}

fn saved_rows() -> List<Text> {
  test_db.rows(
    "select concat_ws(' ', coalesce(kit_id, 0), supply_id, coalesce(expires::text, '-'), packs) from lot"
  ).filter_map(row => copy row[0])
}

fn saved_count(key: (Int, Int, Age)) -> Int {
  (place, supply, age) = key
  saved_rows()
    .sum(row => row.strip_prefix("{place} {supply} {age.expires else "-"} ")?.to_int() else 0)
}

fn Model.check_rows(self) {
  var counted = List<Text>()
  for (place, supply, age), packs in @packs {
    if packs > 0 {
      counted.push("{place} {supply} {age.expires else "-"} {packs}")
    }
  }

  expect saved_rows().sorted() == counted.sorted()
}

// Kit 2's aging dressings go to kit 3, and it gets undated ones from kit 1. Kit 1's tape goes too.
const opening: List<Action> = [
  :recount(0, 1, :fresh, 2),
  :recount(1, 1, :undated, 2),
  :recount(1, 2, :aging, 3),
  :recount(2, 1, :aging, 3),
  :recount(2, 2, :expired, 1),
  :set_required(2, 1, 3),
  :set_required(3, 1, 2),
  :start_plan,
]

fn open_round() -> Model {
  scene.set_round(["Store", "Lobby", "Workshop"].map(name => scene.add_kit(name)))
  for name in ["dressing", "tape"] { scene.set_pace(3, scene.add_supply(name), 2) }
  var model = Model {}
  for action in opening { model.act(action) }
  model
}

test "the saved rows match a plain count, whatever happens during a round" (actions: Actions) {
  set_time_limit(2m)
  with_server(() => {
    var model = open_round()
    for action in actions {
      model.act(action)
      model.try_next_stop()
      model.check_rows()
    }

    model.act(:start_plan)
    for _ in 0..3 { model.try_next_stop() }
    expect model.stops_left.is_empty()
    model.check_rows()
  })
}

// Each action is followed by a try at undoing the last stop, or else at recording the next.
type Turns = List<(Action, Bool)> where it.size <= 6

test "the saved rows match a plain count as stops are undone and recorded again" (turns: Turns) {
  set_time_limit(2m)
  with_server(() => {
    var model = open_round()
    for _ in 0..2 { model.try_next_stop() }
    for (action, goes_back) in turns {
      model.act(action)
      if goes_back { model.try_undo() } else { model.try_next_stop() }
      model.check_rows()
    }

    for _ in 0..3 { model.try_undo() }
    expect scene.current().int_at("stops_done") == model.recorded.size
    model.check_rows()
  })
}

test "an undo changes no count that has been recounted, whichever it is and whenever that was" {
  set_time_limit(2m)
  (place, supply, age, stops_before) = (each(0..=3), each(1..=2), each(Age.all), each(1..=3))
  with_server(() => {
    var model = open_round()
    for done in 1..=3 {
      model.try_next_stop()
      if done != stops_before { continue }
      model.act(:recount(place, supply, age, model.count(place, supply, age)))
    }

    for _ in 0..3 { model.try_undo() }
    model.check_rows()
  })
}

type Setback = kit_changed | bag_emptied | retired | day_passed

test "whatever keeps a stop from being recorded or undone, the refusal says to recount" {
  (setback, number, is_undo) = (each(Setback.all), each(2, 3), each(false, true))
  with_server(() => {
    var model = open_round()
    for _ in 0..if is_undo { number } else { number - 1 } { model.try_next_stop() }
    match setback {
      :kit_changed => {
        model.act(:recount(number, 1, :aging, 0))
        expect admin().delete("/kits/3/uses/1").status() == 204
      }
      :bag_emptied => for age in Age.all { model.act(:recount(0, 1, age, 0)) }
      :retired => expect admin().delete("/kits/{number}").status() == 204
      :day_passed => scene.skip_days(1)
    }

    refusal = if is_undo { scene.undo(number) } else { scene.finish(number) }
    expect refusal.status() == 409 and says_to_recount(refusal)
  })
}
