// Projects which of a kit's packs will go unused, and how far it will be from its required
// contents. A kit is taken to use a supply steadily from tomorrow on, earliest expiry first.
import ./arrivals { Arrival, joining }
import ./stock { Day, Lot, Stock }

part proofs/projection

// The days that a projection looks at. Packs that outlast the horizon aren't waste yet.
pub data Outlook { today: Day, next_round: Day, horizon: Day } where today < next_round <= horizon

pub const longest_history = 90

// A new kit's uses are spread over this many days, so one bad morning doesn't make it look busy.
pub const shortest_history = 30

pub type HistoryDays = Int where shortest_history <= it <= longest_history

// A kit has used `packs` in `days`.
pub data Pace { packs: Size = 0, days: HistoryDays = longest_history }

pub fn Pace.of(packs: Size, days_observed: Int) -> Pace {
  Pace { packs, days: days_observed.clamp(shortest_history, longest_history) }
}

// One supply in one kit. The spares in the inspector's bag are a shelf that requires and uses
// nothing. What's `held` for a kit counts toward its waste, but never toward its required contents.
pub data Shelf {
  stock: Stock = Stock(),
  required: Size = 0,
  pace: Pace = Pace {},
  held: List<Arrival> = [],
}

// Whether it uses nothing, and has nothing held for it.
pub fn Shelf.is_idle(self) -> Bool { @pace.packs == 0 and @held.is_empty() }

// ## What the projection means

// The whole packs that are called for from tomorrow to the end of `day`.
pub spec fn Pace.calls_for(self, today: Int, day: Int) -> Int { @packs * (day - today) / @days }

// Of the packs with a last day from today to `last`, how many go unused. The packs of each date get
// whatever demand the earlier ones have left by that date, and the rest are thrown away.
pub spec fn thrown_away(dated: fn(Int) -> Int, pace: Pace, today: Int, last: Int) -> Int {
  decreases max(last - today + 1, 0)

  if last < today { return 0 }
  earlier = thrown_away(dated, pace, today, last - 1)
  demand_left = pace.calls_for(today, last) - (range_list(today, last).sum(dated) - earlier)
  earlier + max(dated(last) - demand_left, 0)
}

// The same for a kit that also has packs held for it. Those that come in time compete with its own,
// and the rest are thrown away.
pub spec fn wasted(
  dated: fn(Int) -> Int,
  held: fn(Int, Int) -> Int,
  pace: Pace,
  today: Int,
  last: Int,
) -> Int {
  decreases max(last - today + 1, 0)

  if last < today { return 0 }
  earlier = wasted(dated, held, pace, today, last - 1)
  used = range_list(today, last).sum(day => dated(day) + held(today, day)) - earlier
  in_time = arrivals.in_time(held, pace, today, today, last)
  demand_left = pace.calls_for(today, last) - used
  earlier + max(dated(last) + in_time - demand_left, 0) + (held(today, last) - in_time)
}

// What the kit would lose with just its own packs. An undated pack is never thrown away.
pub spec fn Shelf.lost_by(self, today: Int, last: Int) -> Int {
  thrown_away(day => @stock.dated(day), @pace, today, min(last, stock.undated - 1))
}

pub spec fn Shelf.wastes_by(self, today: Int, last: Int) -> Int {
  wasted(
    day => @stock.dated(day),
    (from, day) => joining(@held, from, day),
    @pace,
    today,
    min(last, stock.undated - 1),
  )
}

pub spec fn Shelf.wastes(self, outlook: Outlook) -> Int {
  @wastes_by(outlook.today, outlook.horizon)
}

// The packs that expire by the horizon, and are used before they do, if these are held for it.
pub spec fn Shelf.uses_holding(self, held: fn(Int, Int) -> Int, outlook: Outlook) -> Int {
  (today, last) = (outlook.today, min(outlook.horizon, stock.undated - 1))
  @stock.dated_between(today, last)
    + range_list(today, last + 1).sum(day => held(today, day))
    - wasted(day => @stock.dated(day), held, @pace, today, last)
}

pub spec fn Shelf.uses_in_time(self, outlook: Outlook) -> Int {
  @uses_holding((from, day) => joining(@held, from, day), outlook)
}

// The in-date packs that the shelf holds at the deadline. It's negative if it runs out before then.
pub spec fn Shelf.holds_at(self, outlook: Outlook, deadline: Deadline) -> Int {
  (today, then) =
    (outlook.today, if deadline is :today { outlook.today } else { outlook.next_round })
  @stock.in_date(today) - @pace.calls_for(today, then) - @lost_by(today, then - 1)
}

pub spec fn Shelf.lacks(self, outlook: Outlook, deadline: Deadline) -> Int {
  if @required == 0 { 0 } else { max(@required - @holds_at(outlook, deadline), 0) }
}

// Expired packs never count. Shelves that differ only in those are as short, and waste as much.
pub proof fn expired_packs_are_ignored(a: Shelf, b: Shelf, outlook: Outlook, deadline: Deadline) {
  require a.required == b.required and a.pace == b.pace and a.held == b.held
  require every day: Int {
    day < outlook.today or a.stock.dated(day) == b.stock.dated(day)
  }

  claim a.lacks(outlook, deadline) == b.lacks(outlook, deadline)
  claim a.wastes(outlook) == b.wastes(outlook)

  alike(a, b, outlook.today, outlook.next_round - 1)
  alike(a, b, outlook.today, stock.undated)
  counts_as(
    b,
    day => a.stock.dated(day),
    (from, day) => joining(a.held, from, day),
    a.pace,
    outlook,
  )
}

// What's missing today is never left out of what's needed by the next round.
pub proof fn missing_packs_are_needed(shelf: Shelf, outlook: Outlook) {
  claim shelf.lacks(outlook, :today) == max(shelf.required - shelf.stock.in_date(outlook.today), 0)
  claim shelf.lacks(outlook, :today) <= shelf.lacks(outlook, :next_round)
}

// Each pack that lasts until the next round makes up one of the shortfall, so buying that many is
// enough, and none of them is spare.
pub proof fn buying_the_shortfall_fills(
  before: Shelf,
  bought: Lot,
  after: Shelf,
  outlook: Outlook,
) {
  require bought.last_day >= outlook.next_round
  require after.required == before.required and after.pace == before.pace
  require every day: Int {
    after.stock.dated(day) == before.stock.dated(day) + bought.dated(day)
  }

  claim after.lacks(outlook, :next_round)
    == max(before.lacks(outlook, :next_round) - bought.packs, 0)

  alike(before, after, outlook.today, outlook.next_round - 1)
  gains(before.stock, bought, after.stock, outlook.today, stock.undated)
}

// ## Working it out

// The whole packs that will have been used by the end of `day`.
pub fn Pace.demand(self, today: Day, day: Day) -> Int { @packs * (day - today) / @days }

// The kit's own packs that are in date today, but will pass a last day up to `through` without
// being used. By each expiry date, the packs that have expired beyond the demand are lost.
fn Shelf.unused(self, today: Day, through: Int) -> Int {
  claim result == @lost_by(today, through)

  var expired = 0, lost = 0

  // `reached` is the last day that's been accounted for. Nothing expires between two lots.
  spec last = min(through, stock.undated - 1)
  spec var reached = min(today - 1, last)
  for at, lot in @stock.lots {
    invariant reached <= last
      and (reached < today or (at > 0 and reached <= @stock.lots[at - 1].last_day))
    invariant reached >= min(today - 1, last)
    invariant at == 0 or min(@stock.lots[at - 1].last_day, last) <= reached or every day: Int {
      if reached < day <= last { @stock.dated(day) == 0 }
    }

    invariant expired == @stock.dated_between(today, reached) and lost == @lost_by(today, reached)

    proof stock.listed_once(@stock, at)
    if lot.last_day < today or lot.last_day > through or lot.last_day == stock.undated { continue }
    proof quiet_days(self, today, reached, lot.last_day - 1)
    proof one_more_day(self, today, lot.last_day)
    spec reached = lot.last_day
    expired += lot.packs
    lost = max(lost, expired - @pace.demand(today, lot.last_day))
  }

  proof quiet_days(self, today, reached, last)
  lost
}

// A shelf that has the held packs that come in time as its own, and the ones that don't.
data Pooled { shelf: Shelf, too_late: Stock }

fn Shelf.pooled(self, today: Day) -> Pooled {
  claim result.is_of(self, today)

  arrivals.Split { in_time, too_late } = arrivals.split(@held, @pace, today)
  Pooled { shelf: Shelf { stock: @stock.merged(in_time), pace: @pace }, too_late }
}

fn Pooled.unused(self, today: Day, through: Int) -> Int {
  @shelf.unused(today, through) + @too_late.expiring(today, through)
}

// Packs that have already expired are past saving, and aren't counted.
pub fn Shelf.waste(self, outlook: Outlook) -> Int {
  claim result == @wastes(outlook)

  if @held.is_empty() {
    proof nothing_held(self, outlook.today, outlook.horizon)
    return @unused(outlook.today, outlook.horizon)
  }

  pooled = @pooled(outlook.today)
  proof pooling(self, pooled, outlook.today, outlook.horizon)
  pooled.unused(outlook.today, outlook.horizon)
}

pub fn Shelf.used_in_time(self, outlook: Outlook) -> Int {
  claim result == @uses_in_time(outlook)

  (today, last) = (outlook.today, min(outlook.horizon, stock.undated - 1))
  proof held_by_days(@held, today, last)
  held = @held.sum(arrival => if arrival.due >= today and today <= arrival.lot.last_day <= last {
    arrival.lot.packs
  } else {
    0
  })

  @stock.expiring(today, last) + held - @waste(outlook)
}

// The packs that make up `waste`.
pub fn Shelf.wasted_lots(self, outlook: Outlook) -> List<Lot> {
  claim result.sum(lot => lot.packs) == @wastes(outlook)
  claim every lot in result {
    outlook.today <= lot.last_day <= outlook.horizon
      and lot.packs
        == @wastes_by(outlook.today, lot.last_day) - @wastes_by(outlook.today, lot.last_day - 1)
  }

  pooled = @pooled(outlook.today)
  all = pooled.shelf.stock.merged(pooled.too_late)
  var unused = List<Lot>(), earlier = 0
  spec var reached = outlook.today - 1
  for at, lot in all.lots {
    invariant reached
      == if at == 0 { outlook.today - 1 } else { max(all.lots[at - 1].last_day, outlook.today - 1) }

    invariant earlier == @wastes_by(outlook.today, min(reached, outlook.horizon))
    invariant unused.sum(each => each.packs) == earlier

    proof stock.listed_once(all, at)
    proof nothing_expires(
      self,
      pooled,
      outlook.today,
      min(reached, outlook.horizon),
      min(max(lot.last_day - 1, reached), outlook.horizon),
    )
    spec reached = max(lot.last_day, reached)
    proof pooling(self, pooled, outlook.today, min(lot.last_day, outlook.horizon))
    so_far = pooled.unused(outlook.today, min(lot.last_day, outlook.horizon))
    if so_far > earlier { unused.push(Lot { ..lot, packs: so_far - earlier }) }
    earlier = so_far
  }

  proof nothing_expires(self, pooled, outlook.today, min(reached, outlook.horizon), outlook.horizon)
  unused
}

// How many more packs with this last day the shelf could take without wasting any more, if
// nothing is held for it.
pub fn Shelf.room(self, outlook: Outlook, last_day: Day) -> Int {
  require outlook.today <= last_day <= outlook.horizon

  var expired = 0, slack = @pace.demand(outlook.today, last_day)
  for lot in @stock.lots {
    if lot.last_day < outlook.today or lot.last_day > outlook.horizon { continue }
    expired += lot.packs
    slack = min(slack, @pace.demand(outlook.today, max(lot.last_day, last_day)) - expired)
  }

  slack + @waste(outlook)
}

// How many more packs with this last day could be held for the shelf until the next round, without
// its wasting any more.
pub fn Shelf.room_later(self, outlook: Outlook, last_day: Day) -> Int {
  require outlook.today <= last_day <= outlook.horizon

  most = @pace.demand(outlook.today, last_day) - @pace.demand(outlook.today, outlook.next_round)
  if most <= 0 { return 0 }
  var offered = copy self
  arrivals.add(edit offered.held, Arrival {
    due: outlook.next_round,
    lot: Lot { last_day, packs: most },
  })

  most - (offered.waste(outlook) - @waste(outlook))
}

// When a shelf has to hold its required contents.
pub type Deadline = today | next_round

// How many long-lasting packs the shelf needs to hold its required contents at the deadline. It's
// negative if the shelf has that many to spare.
pub fn Shelf.gap(self, outlook: Outlook, deadline: Deadline) -> Int {
  claim result == @required - @holds_at(outlook, deadline)

  gap_today = @required - @stock.usable(outlook.today)
  if deadline is :today { return gap_today }

  expiring = @unused(outlook.today, outlook.next_round - 1)
  gap_today + expiring + @pace.demand(outlook.today, outlook.next_round)
}

// A kit is never short of a supply that it doesn't require, even if it uses it.
pub fn Shelf.shortfall(self, outlook: Outlook, deadline: Deadline) -> Size {
  claim result == @lacks(outlook, deadline)

  if @required == 0 { 0 } else { max(@gap(outlook, deadline), 0) }
}

// Whether the shelf would be shorter by the next round once it's changed. A kit that's full today
// could still be left to run short before the inspector is back.
pub fn Shelf.falls_behind(self, changed: Shelf, outlook: Outlook) -> Bool {
  changed.shortfall(outlook, :next_round) > @shortfall(outlook, :next_round)
}

// Whether the shelf has all that it had before, up to the horizon, and all that's held for it is
// due at the next round.
pub spec fn Shelf.has_gained_on(self, before: Shelf, outlook: Outlook) -> Bool {
  due = outlook.next_round
  @pace == before.pace
    and arrivals.are_due_on((from, day) => joining(before.held, from, day), due)
    and arrivals.are_due_on((from, day) => joining(@held, from, day), due)
    and every day: Int {
      (day > outlook.horizon or before.stock.dated(day) <= @stock.dated(day))
        and joining(before.held, due, day) <= joining(@held, due, day)
    }
}

pub fn Shelf.only_gains_on(self, before: Shelf, outlook: Outlook) -> Bool {
  claim if result { @has_gained_on(before, outlook) }

  @pace == before.pace
    and before.held.all(arrival => arrival.due == outlook.next_round)
    and @held.all(arrival => arrival.due == outlook.next_round)
    and arrivals.has_all(@held, before.held, outlook.next_round)
    and before.stock.without(@stock).lots.all(lot => lot.last_day > outlook.horizon)
}
