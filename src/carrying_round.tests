// Sets up a round whose quiet kit comes after its busy one, so that packs have to be carried over.
import ./scene { ListedHold, admin, day, finish, start_plan }

pub const workshop = 1
pub const lobby = 2

// The round is Workshop, Lobby, and each requires 3 dressings. The Workshop uses one every 10 days,
// and has fresh ones. The Lobby uses none, and has 3 aging ones. The spares are fresh.
pub fn add_kits(aging: Int = 100, in_workshop: Int = 6, spares: Int = 3) {
  _ = scene.add_supply("dressing")
  for name in ["Workshop", "Lobby"] { scene.set_required(scene.add_kit(name), 1, 3) }
  scene.set_pace(workshop, 1, 3)
  scene.stock_kit(workshop, 1, day(900), in_workshop)
  scene.stock_kit(lobby, 1, day(aging), 3)
  scene.stock_bag(1, day(900), spares)
  scene.set_round([workshop, lobby], carry_over: true)
}

pub fn carry_the_lobbys_over() {
  add_kits()
  expect start_plan() == 1 and finish(1).status() == 204 and finish(2).status() == 204
}

pub fn for_workshop(packs: Int, due: Int = 30) -> ListedHold {
  ListedHold { kit_id: workshop, supply_id: 1, expires: day(100), due: day(due), packs }
}

pub type Letdown = use_struck | taken_off_round | retired | taker_filled

pub fn let_down(letdown: Letdown) {
  match letdown {
    :use_struck => expect admin().delete("/kits/1/uses/1").status() == 204
    :taken_off_round => scene.set_round([lobby], carry_over: true)
    :retired => expect admin().delete("/kits/1").status() == 204
    :taker_filled => scene.stock_kit(workshop, 1, day(100), 10)
  }
}
