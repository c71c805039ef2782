// Projects which of a kit's packs will go unused, and how far it will be from its required
// contents. A kit is taken to use a supply steadily from tomorrow on, earliest expiry first.
import ./stock { Day, Lot, Stock }

// The days that a projection looks at. Packs that outlast the horizon aren't waste yet.
pub data Outlook { today: Day, next_round: Day, horizon: Day } where today < next_round <= horizon

pub const longest_history = 90

// A new kit's uses are spread over this many days, so one bad morning doesn't make it look busy.
pub const shortest_history = 30

pub type HistoryDays = Int where shortest_history <= it <= longest_history

// A kit has used `packs` in `days`.
pub data Pace { packs: Size = 0, days: HistoryDays = longest_history }

pub fn Pace.of(packs: Size, days_observed: Int) -> Pace {
  Pace { packs, days: days_observed.clamp(shortest_history, longest_history) }
}

// One supply in one kit. The inspector's bag is a shelf that requires and uses nothing.
pub data Shelf { stock: Stock = Stock(), required: Size = 0, pace: Pace = Pace {} }

// The whole packs that will have been used by the end of `day`.
fn Shelf.demand(self, today: Day, day: Day) -> Int { @pace.packs * (day - today) / @pace.days }

// The packs that are in date today, but will pass a last day up to `through` without being used.
// By each expiry date, the packs that have come due beyond the demand are lost.
fn Shelf.unused(self, today: Day, through: Int) -> Int {
  var due = 0, lost = 0
  for lot in @stock.lots {
    if lot.last_day < today or lot.last_day > through or lot.last_day == stock.undated { continue }
    due += lot.packs
    lost = max(lost, due - @demand(today, lot.last_day))
  }

  lost
}

// Packs that have already expired are past saving, and aren't counted.
pub fn Shelf.waste(self, outlook: Outlook) -> Int { @unused(outlook.today, outlook.horizon) }

// The packs that make up `waste`.
pub fn Shelf.wasted_lots(self, outlook: Outlook) -> List<Lot> {
  var wasted = List<Lot>(), earlier = 0
  for lot in @stock.lots {
    so_far = @unused(outlook.today, min(lot.last_day, outlook.horizon))
    if so_far > earlier { wasted.push(Lot { ..lot, packs: so_far - earlier }) }
    earlier = so_far
  }

  wasted
}

// How many more packs with this last day the shelf could take without wasting any more.
pub fn Shelf.room(self, outlook: Outlook, last_day: Day) -> Int {
  require outlook.today <= last_day <= outlook.horizon

  var due = 0, slack = @demand(outlook.today, last_day)
  for lot in @stock.lots {
    if lot.last_day < outlook.today or lot.last_day > outlook.horizon { continue }
    due += lot.packs
    slack = min(slack, @demand(outlook.today, max(lot.last_day, last_day)) - due)
  }

  slack + @waste(outlook)
}

// When a shelf has to hold its required contents.
pub type Deadline = today | next_round

// How many long-lasting packs the shelf needs to hold its required contents at the deadline. It's
// negative if the shelf has that many to spare.
pub fn Shelf.gap(self, outlook: Outlook, deadline: Deadline) -> Int {
  gap_today = @required - @stock.usable(outlook.today)
  if deadline is :today { return gap_today }

  expiring = @unused(outlook.today, outlook.next_round - 1)
  gap_today + expiring + @demand(outlook.today, outlook.next_round)
}

// A kit is never short of a supply that it doesn't require, even if it uses it.
pub fn Shelf.shortfall(self, outlook: Outlook, deadline: Deadline) -> Size {
  if @required == 0 { 0 } else { max(@gap(outlook, deadline), 0) }
}
