// The packs of one supply that a kit or the inspector's bag holds, counted by expiry date.
import time

pub type Day = time.DayNumber

// A pack with no date on it is good until the calendar's last day.
pub const undated: Day = 2_932_896

// A pack is in date up to and including its last day.
pub data Lot { last_day: Day, packs: Size }

pub spec fn Lot.dated(self, day: Int) -> Int {
  if day == @last_day { @packs } else { 0 }
}

pub type Stock { pub readonly lots: List<Lot> = [] }
  // The earliest date comes first, and each is listed once.
  claim every i in 0..@lots.size {
    every j in 0..i { @lots[j].last_day < @lots[i].last_day }
  }

  claim every lot in @lots { lot.packs > 0 }

// How many packs have this last day.
pub spec fn Stock.dated(self, day: Int) -> Int {
  claim result >= 0

  @lots.sum(lot => lot.dated(day))
}

// How many packs haven't expired.
pub spec fn Stock.in_date(self, today: Int) -> Int {
  claim result >= 0

  @lots.sum(lot => if lot.last_day >= today { lot.packs } else { 0 })
}

// How many packs have a last day from `first` to `last`.
pub spec fn Stock.dated_between(self, first: Int, last: Int) -> Int {
  claim result >= 0

  @lots.sum(lot => if first <= lot.last_day <= last { lot.packs } else { 0 })
}

// A lot has all the packs of its date, and there are none between it and the lot before.
pub proof fn listed_once(stock: Stock, at: Int) {
  require 0 <= at < stock.lots.size
  claim stock.dated(stock.lots[at].last_day) == stock.lots[at].packs
  claim every day: Int {
    if day < stock.lots[at].last_day and (at == 0 or day > stock.lots[at - 1].last_day) {
      stock.dated(day) == 0
    }
  }
}

pub fn Stock.new() -> Stock { Stock {} }

pub fn Stock.of(lots: [Lot]) -> Stock {
  var stock = Stock()
  for lot in lots { stock.add(lot) }
  stock
}

pub fn Stock.count(self, day: Day) -> Size {
  claim result == @dated(day)

  @lots.sum(lot => if lot.last_day == day { lot.packs } else { 0 })
}

// The packs that count toward a kit's required contents.
pub fn Stock.usable(self, today: Day) -> Size {
  claim result == @in_date(today)

  @lots.sum(lot => if lot.last_day >= today { lot.packs } else { 0 })
}

// The dated packs that have a last day from `first` to `last`.
pub fn Stock.expiring(self, first: Day, last: Int) -> Size {
  claim result == @dated_between(first, min(last, undated - 1))

  @lots.sum(lot => if first <= lot.last_day <= min(last, undated - 1) { lot.packs } else { 0 })
}

pub fn Stock.expired(self, today: Day) -> List<Lot> {
  claim every day: Int {
    result.sum(lot => lot.dated(day)) == if day < today { @dated(day) } else { 0 }
  }

  @lots.filter(lot => lot.last_day < today)
}

// Replaces the count for the lot's date.
pub fn Stock.recount(edit self, lot: Lot) {
  claim every day: Int {
    @dated(day) == if day == lot.last_day { lot.packs } else { (old self).dated(day) }
  }

  claim every today: Int {
    gained = if lot.last_day >= today { lot.packs - (old self).dated(lot.last_day) } else { 0 }
    @in_date(today) == (old self).in_date(today) + gained
  }

  at = @lots.find_where(other => other.last_day >= lot.last_day) else @lots.size
  if at < @lots.size and @lots[at].last_day == lot.last_day { _ = @lots.remove(at) }
  if lot.packs > 0 { @lots.insert(at, lot) }
}

pub fn Stock.add(edit self, lot: Lot) {
  claim every day: Int { @dated(day) == (old self).dated(day) + lot.dated(day) }
  claim every today: Int {
    @in_date(today) == (old self).in_date(today) + if lot.last_day >= today { lot.packs } else { 0 }
  }

  if lot.packs == 0 { return }

  // Lots mostly come in order, so the search starts from the end.
  var at = @lots.size
  while at > 0 and @lots[at - 1].last_day > lot.last_day { at -= 1 }
  if at > 0 and @lots[at - 1].last_day == lot.last_day {
    @lots[at - 1].packs += lot.packs
  } else {
    @lots.insert(at, lot)
  }
}

// Returns false, and changes nothing, if those packs aren't all here.
pub fn Stock.remove(edit self, lot: Lot) -> Bool {
  claim result == (lot.packs <= (old self).dated(lot.last_day))
  claim result or self == old self

  left = Size.of(@count(lot.last_day) - lot.packs) else return false
  @recount(Lot { ..lot, packs: left })
  true
}

// Removes these packs, as far as they're here.
pub fn Stock.remove_up_to(edit self, lot: Lot) {
  claim every day: Int {
    @dated(day) == max((old self).dated(day) - lot.dated(day), 0)
  }

  @recount(Lot { ..lot, packs: max(@count(lot.last_day) - lot.packs, 0) })
}

// Removes in-date packs, those that expire first. Returns false, and changes nothing, if there
// aren't enough.
pub fn Stock.use_earliest(edit self, today: Day, packs: Size) -> Bool {
  claim result == (packs <= (old self).in_date(today))
  claim if result { @in_date(today) == (old self).in_date(today) - packs } else { self == old self }

  // No pack is added, and expired ones aren't touched.
  claim every day: Int { @dated(day) <= (old self).dated(day) }
  claim every day: Int {
    if day < today { @dated(day) == (old self).dated(day) }
  }

  // No pack is used while one that's in date and expires sooner is left.
  claim every sooner: Int, later: Int {
    if today <= sooner < later and @dated(later) < (old self).dated(later) { @dated(sooner) == 0 }
  }

  if @usable(today) < packs { return false }

  var wanted = packs
  lots = copy @lots
  for at, lot in lots {
    invariant 0
      <= wanted
      <= lots[at..].sum(rest => if rest.last_day >= today { rest.packs } else { 0 })
    invariant @in_date(today) == (old self).in_date(today) - packs + wanted
    invariant every day: Int {
      if day < today or at == 0 or day > lots[at - 1].last_day {
        @dated(day) == (old self).dated(day)
      }
    }

    invariant every day: Int {
      if wanted > 0 and at > 0 and today <= day <= lots[at - 1].last_day { @dated(day) == 0 }
    }

    proof listed_once(old self, at)
    if lot.last_day < today { continue }
    used = min(wanted, lot.packs)
    @recount(Lot { ..lot, packs: lot.packs - used })
    wanted -= used
  }

  true
}

// Adds all the packs in `more`.
pub fn Stock.add_all(edit self, more: Stock) {
  claim every day: Int { @dated(day) == (old self).dated(day) + more.dated(day) }

  for lot in more.lots { @add(lot) }
}

// These packs and those in `more`. It adds them in order, which is quicker if both have many dates.
pub fn Stock.merged(self, more: Stock) -> Stock {
  claim every day: Int { result.dated(day) == @dated(day) + more.dated(day) }

  var all = Stock(), at = 0
  all.lots.reserve(@lots.size + more.lots.size)
  for lot in more.lots {
    while at < @lots.size and @lots[at].last_day < lot.last_day {
      all.add(@lots[at])
      at += 1
    }

    all.add(lot)
  }

  for lot in @lots[at..] { all.add(lot) }
  all
}

// The packs that are left once those in `other` are taken out, as far as they're here.
pub fn Stock.without(self, other: Stock) -> Stock {
  claim every day: Int { result.dated(day) == max(@dated(day) - other.dated(day), 0) }

  var rest = copy self
  for lot in other.lots { rest.remove_up_to(lot) }
  rest
}

pub fn Stock.has_all(self, other: Stock) -> Bool {
  claim result == every day: Int { other.dated(day) <= @dated(day) }

  lacking = other.without(self)
  prove if lacking.lots.size > 0 {
    day = lacking.lots[0].last_day
    lacking.dated(day) > 0 and other.dated(day) > @dated(day)
  }

  lacking.lots.is_empty()
}
