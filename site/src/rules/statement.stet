// A month's statement. It holds all that it shows, so nothing that changes later can reach it.
import time { Date, YearMonth }
import ./books {
  Entry, Line, books_through, charged, charged_through, cost_of_extra, is_drawn_in_order,
}
import ./calendar { month_before, months_after }
import ./contract { Contract, month_adds_its_hours }
import ./ledger { Balance, Pool, is_balance_of, left_of, unspent }
import ./reckoning
import ./terms { Money, Terms }

part proofs/statement

// An entry that an earlier statement listed, and that has since been taken back.
pub data Withdrawal { entry: Entry, minutes: Size }

pub data Statement {
  month: YearMonth,
  terms: Terms,
  // The totals at the start of the month as the last statement gave them, and as they're now known.
  opening: Balance,
  corrected: Balance,
  closing: Balance,
  work: List<Line>,
  late: List<Line>,
  withdrawn: List<Withdrawal>,
  // The hours that go forward to next month, in order of expiry.
  carried: List<Pool>,
  month_cost: Money,
  correction_cost: Money,
}

pub fn Statement.corrections(self) -> Balance {
  claim is_change(result, @opening, @corrected)

  @corrected.since(@opening)
}

pub fn Statement.this_month(self) -> Balance {
  claim is_change(result, @corrected, @closing)

  @closing.since(@corrected)
}

spec fn is_change(change: Balance, from: Balance, to: Balance) -> Bool {
  (
    from.granted + change.granted,
    from.used + change.used,
    from.expired + change.expired,
    from.extra + change.extra,
  ) == (to.granted, to.used, to.expired, to.extra)
}

pub fn Statement.total(self) -> Balance {
  claim @opening.remaining + result.granted == result.used + result.expired + @closing.remaining
  claim is_change(result, @opening, @closing)

  @closing.since(@opening)
}

pub fn Statement.cost(self) -> Money { @month_cost + @correction_cost }
pub fn Statement.has_corrections(self) -> Bool { @late.size + @withdrawn.size > 0 }

// The corrections are the late lines less the withdrawn ones, and grant nothing. If none is listed,
// there's none in the figures or the money.
pub spec fn Statement.explains_corrections(self) -> Bool {
  moved = @corrected.used + @corrected.extra - @opening.used - @opening.extra
  moved == @late.sum(line => line.charge.exact_minutes()) - @withdrawn.sum(it => it.minutes)
    and @corrected.granted == @opening.granted
    and (@late.size + @withdrawn.size > 0 or (@corrected == @opening and @correction_cost == 0))
}

// The month's figures are those of the work and the hours that it lists, counted by its own terms.
pub spec fn Statement.explains_month(self) -> Bool {
  extra = @work.sum(line => line.charge.extra)
  (every line in @work {
    line.charge.exact_minutes() == @terms.charged(line.entry.report.worked, line.entry.report.grade)
  })
    and @closing.used - @corrected.used + extra == @work.sum(line => line.charge.exact_minutes())
    and @closing.extra - @corrected.extra == extra
    and @month_cost.units == @terms.cents_for(extra)
    and @closing.remaining == @carried.sum(pool => pool.left)
}

// Tests both of those of a statement that comes from outside.
pub fn Statement.adds_up(self) -> Bool { @month_adds_up() and @corrections_add_up() }

fn Statement.corrections_add_up(self) -> Bool {
  claim result == @explains_corrections()

  fixes = @corrections()
  listed = @late.sum(line => line.charge.minutes()) - @withdrawn.sum(it => it.minutes)
  fixes.used + fixes.extra == listed
    and fixes.granted == 0
    and (@has_corrections() or (@corrected == @opening and @correction_cost == 0))
}

fn Statement.month_adds_up(self) -> Bool {
  claim result == @explains_month()

  extra = @work.sum(line => line.charge.extra)
  @work.all(
    line => line.charge.minutes()
      == @terms.charged(line.entry.report.worked, line.entry.report.grade)
  )
    and @this_month().used + extra == @work.sum(line => line.charge.minutes())
    and @this_month().extra == extra
    and @month_cost == @terms.price_of(extra)
    and @closing.remaining == @carried.sum(pool => pool.left)
}

// What the statements so far have told the client.
pub data Stated { balance: Balance, cost: Money }

// Whether these are the right totals for the end of `month`.
pub spec fn Stated.is_true_to(
  self,
  contract: Contract,
  entries: [Entry],
  month: YearMonth,
) -> Bool {
  reckoning.are_totals(@balance, contract, entries, month.last_day())
    and @cost.units == reckoning.cost(contract, entries, month)
}

pub spec fn late_minutes(contract: Contract, entries: [Entry], month: YearMonth) -> Int {
  entries.sum(entry => if entry.report.day < month.first_day() and entry.stated_in is none {
    charged(contract, entry.report)
  } else {
    0
  })
}

// What statements through `month` would have come to, if all these entries had been on time.
pub fn totals_through(contract: Contract, entries: [Entry], month: YearMonth) -> Stated {
  proved require reckoning.is_within(contract, entries)

  claim result.is_true_to(contract, entries, month)

  so_far = books_through(contract, entries, month.last_day())
  proof reckoning.costs_agree(so_far.lines, contract, entries, month.last_day(), month)
  Stated {
    balance: so_far.ledger.closing_balance(),
    cost: cost_of_extra(contract, so_far.lines, month),
  }
}

// A late entry can change more than its own month, as when it takes rollover hours that later work
// had used. So the corrections are the whole difference between what was stated and what's true.
pub fn draw_up(
  month: YearMonth,
  contract: Contract,
  entries: [Entry],
  withdrawn: [Entry],
  stated: Stated,
) -> Statement {
  proved require reckoning.is_within(contract, entries) and month >= contract.start

  spec history = books_through(contract, entries, month.last_day()).lines
  spec charges = history.map(line => line.charge)
  claim result.month == month and result.opening == stated.balance
  claim result.terms == contract.terms_in(month)

  // The lines are part of one history of all the work so far, in which each piece drew on the
  // contract's soonest-expiring hours.
  claim is_permutation(
    history.map(line => line.entry),
    entries.filter(entry => entry.report.day <= month.last_day()),
  )
  claim is_drawn_in_order(history, contract.grants(month))
  claim result.work == history.filter(line => line.entry.report.day >= month.first_day())
  claim result.late == history.filter(
    line => line.entry.report.day < month.first_day() and line.entry.stated_in is none
  )

  // The closing figures are those of that history and the contract's hours.
  claim is_balance_of(result.closing, month.last_day(), contract.grants(month), charges)
  claim result.closing.granted == result.corrected.granted + contract.bought_in(month)

  // The list of hours carried forward has what's left of each grant that runs on, and adds up.
  claim result.carried.sum(pool => pool.left) == result.closing.remaining
  claim every pool in result.carried { pool.grant.from <= month.last_day() < pool.grant.through }
  claim every grant in contract.grants(month) {
    if grant.from <= month.last_day() < grant.through {
      left_of(grant, result.carried) == unspent(grant, contract.grants(month), charges)
    }
  }

  // The corrections bring what was stated to the truth, and the month's work takes it from there.
  claim reckoning.are_totals(result.corrected, contract, entries, month_before(month).last_day())
  claim reckoning.are_totals(result.closing, contract, entries, month.last_day())
  claim result.closing.extra == result.corrected.extra + result.work.sum(line => line.charge.extra)
  claim result.month_cost.units
    == result.terms.cents_for(result.work.sum(line => line.charge.extra))
  claim stated.cost.units + result.correction_cost.units
    == reckoning.cost(contract, entries, month_before(month))
  claim stated.cost.units + result.correction_cost.units + result.month_cost.units
    == reckoning.cost(contract, entries, month)

  claim result.closing.used + result.closing.extra - result.corrected.used - result.corrected.extra
    == result.work.sum(line => line.charge.exact_minutes())

  // However late work was logged, the client has been charged for each piece exactly once.
  claim result.closing.used + result.closing.extra
    == charged_through(contract, entries, month.last_day())
  claim every line in result.work {
    line.charge.exact_minutes()
      == result.terms.charged(line.entry.report.worked, line.entry.report.grade)
  }

  claim every line in result.late {
    line.charge.exact_minutes() == charged(contract, line.entry.report)
  }

  claim every it in result.withdrawn { it.minutes == charged(contract, it.entry.report) }
  claim result.withdrawn.map(it => it.entry) == withdrawn
  claim result.late.sum(line => line.charge.exact_minutes())
    == late_minutes(contract, entries, month)
  claim every entry in entries {
    if entry.report.day < month.first_day() and entry.stated_in is none {
      any line in result.late { line.entry == entry }
    }
  }

  claim every entry in entries {
    if month.first_day() <= entry.report.day <= month.last_day() {
      any line in result.work { line.entry == entry }
    }
  }

  // Nothing is listed that isn't in the log, and a correction is never listed a second time.
  claim every line in result.late {
    entries.has(line.entry)
      and line.entry.stated_in is none
      and line.entry.report.day < month.first_day()
  }

  claim every line in result.work {
    entries.has(line.entry) and month.first_day() <= line.entry.report.day <= month.last_day()
  }

  (first_day, last_day) = (month.first_day(), month.last_day())
  previous = months_after(month, -1)
  prove previous == month_before(month)
  before = totals_through(contract, entries, previous)
  after = books_through(contract, entries, last_day)
  work = after.lines.filter(line => line.entry.report.day >= first_day)
  terms = contract.terms_in(month)
  proof lines_add_up(after.lines, contract, entries, month)
  proof month_adds_its_hours(contract, month, previous.last_day())
  proof reckoning.one_month(after.lines, contract, entries, last_day, month)
  prove every line in after.lines { line.entry.report.day <= last_day }
  prove work.sum(line => line.charge.extra) == books.extra_in(month, after.lines)
  prove every line in work { line.entry.report.day.year_month() == month }
  Statement {
    month,
    terms,
    opening: stated.balance,
    corrected: before.balance,
    closing: after.ledger.closing_balance(),
    work,
    late: after.lines.filter(
      line => line.entry.report.day < first_day and line.entry.stated_in is none
    ),
    withdrawn: withdrawn.map(entry => Withdrawal {
      entry,
      minutes: charged(contract, entry.report),
    }),
    carried: after.ledger.carried(),
    month_cost: terms.price_of(work.sum(line => line.charge.extra)),
    correction_cost: before.cost - stated.cost,
  }
}
