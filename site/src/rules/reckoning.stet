// What a client's totals have to be, worked out a day at a time from the brief's rules. It's only
// for claims, and never runs. It knows just what was bought and how much was charged on each day,
// so totals that agree with it can't depend on when the work was reported, or on anything that's
// later.
import time { Date, YearMonth }
import ./books { Entry, Line, charged, charged_through, extra_in, priced }
import ./calendar { day_before, end_of_time, month_before, months }
import ./contract { Contract, grants_in_order, moves_one_block }
import ./ledger { Balance, Grant, drawn_by, granted_within }
import ./replay { Work, takes_all_it_can }

part proofs/longer
part proofs/reckoning

// The minutes that work through `day` has taken from the hours that expire by `deadline`. Each
// day's work takes as much of those as it can.
pub spec fn used(contract: Contract, entries: [Entry], day: Date, deadline: Date) -> Int {
  opaque

  decreases day.year * 372 + day.month * 31 + day.day

  if day < contract.start.first_day() { return 0 }
  eve = day_before(day)
  so_far = used(contract, entries, eve, deadline)
  if deadline < day { return so_far }
  gone = contract.bought(eve, eve) - used(contract, entries, eve, eve)
  worked = charged_through(contract, entries, day) - charged_through(contract, entries, eve)
  so_far + min(worked, max(0, contract.bought(day, deadline) - so_far - gone))
}

pub spec fn extra(contract: Contract, entries: [Entry], day: Date) -> Int {
  charged_through(contract, entries, day) - used(contract, entries, day, end_of_time)
}

// The price in cents of all the extra time through a month, with each month's at its own rate.
pub spec fn cost(contract: Contract, entries: [Entry], month: YearMonth) -> Int {
  opaque

  decreases month.year * 12 + month.month

  if month < contract.start { return 0 }
  previous = month_before(month)
  in_month =
    extra(contract, entries, month.last_day()) - extra(contract, entries, previous.last_day())
  cost(contract, entries, previous) + contract.terms_in(month).cents_for(in_month)
}

// Whether these are the totals at the end of `day`.
pub spec fn are_totals(balance: Balance, contract: Contract, entries: [Entry], day: Date) -> Bool {
  balance.granted == contract.bought(day, end_of_time)
    and balance.used == used(contract, entries, day, end_of_time)
    and balance.expired == contract.bought(day, day) - used(contract, entries, day, day)
    and balance.extra == extra(contract, entries, day)
}

// Whether the same work comes to the same totals, and the same money, under both contracts.
pub spec fn end_alike(a: Contract, b: Contract, entries: [Entry], month: YearMonth) -> Bool {
  day = month.last_day()
  a.bought(day, end_of_time) == b.bought(day, end_of_time)
    and used(a, entries, day, end_of_time) == used(b, entries, day, end_of_time)
    and a.bought(day, day) - used(a, entries, day, day)
      == b.bought(day, day) - used(b, entries, day, day)
    and extra(a, entries, day) == extra(b, entries, day)
    and cost(a, entries, month) == cost(b, entries, month)
}

// Whether `a` charges no more as extra than `b` does, both through `since` and from then through
// `day`.
pub spec fn has_no_more_extra(
  a: Contract,
  b: Contract,
  entries: [Entry],
  since: Date,
  day: Date,
) -> Bool {
  extra(a, entries, since) <= extra(b, entries, since)
    and extra(a, entries, day) - extra(a, entries, since)
      <= extra(b, entries, day) - extra(b, entries, since)
}

// Whether these lines have the right extra time on every day through `last_day`.
pub spec fn agrees(lines: [Line], contract: Contract, entries: [Entry], last_day: Date) -> Bool {
  opaque

  every day: Date {
    if day <= last_day { extra_through(lines, day) == extra(contract, entries, day) }
  }
}

pub spec fn extra_through(lines: [Line], day: Date) -> Int {
  lines.sum(line => if line.entry.report.day <= day { line.charge.extra } else { 0 })
}

// No work is dated before the contract.
pub spec fn is_within(contract: Contract, entries: [Entry]) -> Bool {
  every entry in entries { entry.report.day >= contract.start.first_day() }
}
