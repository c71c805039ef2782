// Sets up a round whose quiet kit comes before its busy one, so that packs can go forward.
import ./scene { day }

pub const lobby = 1
pub const workshop = 2
pub const van = 3

// Plan 1 swaps the Lobby's 3 of day 100 for fresh ones and discards its expired pack, leaves those
// 3 in the Workshop, and fills the Van.
pub fn start_round(workshop_keeper: scene.Person? = none) {
  _ = scene.add_supply("dressing")
  _ = (scene.add_kit("Lobby"), scene.add_kit("Workshop", workshop_keeper), scene.add_kit("Van"))
  for (kit, packs) in [(lobby, 3), (workshop, 3), (van, 2)] { scene.set_required(kit, 1, packs) }
  scene.set_round([lobby, workshop, van])
  scene.set_pace(workshop, 1, 3)
  for (kit, expires, packs) in [(lobby, 100, 3), (lobby, -5, 1), (workshop, 900, 6)] {
    scene.stock_kit(kit, 1, day(expires), packs)
  }

  scene.stock_bag(1, day(900), 5)
  expect scene.start_plan() == 1
}
