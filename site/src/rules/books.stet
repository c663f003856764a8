// Works out a client's position on any day, from the contract and the time log.
import time { Date, YearMonth }
import ./calendar { end_of_time, list_months, months }
import ./contract { Contract }
import ./ledger {
  Charge, Grant, Ledger, drew_soonest_first, is_balance_of, is_in_order_of_expiry, left_of, unspent,
}
import ./reckoning
import ./replay { Work, replay }
import ./terms { Grade, Money, Worked }

// What a consultant says was done. The grade is the one that they held when it was logged.
pub data Report { day: Date, consultant: Text, grade: Grade, worked: Worked, note: Text = "" }

// `stated_in` is the month of the issued statement that lists this entry, if there is one.
// `import_id` names the import that logged it, until it's edited. An entry's own id couldn't tell
// an import's work from other work, since ids are given out again after a backup is restored.
pub data Entry { id: Int, report: Report, stated_in: YearMonth? = none, import_id: Text? = none }

pub data Line { entry: Entry, charge: Charge }
pub data Books { lines: List<Line>, ledger: Ledger }

// Work is counted by the terms of the month that it was done in.
pub fn charged(contract: Contract, report: Report) -> Size {
  contract.terms_in(report.day.year_month()).charged(report.worked, report.grade)
}

pub spec fn charged_through(contract: Contract, entries: [Entry], last_day: Date) -> Int {
  entries
    .filter(entry => entry.report.day <= last_day)
    .sum(entry => charged(contract, entry.report))
}

spec fn turn_of(entry: Entry) -> (Date, Int) { (entry.report.day, entry.id) }

// The lines are in the order that the work was done, and each drew on the soonest-expiring hours
// that the ones before it had left.
pub spec fn is_drawn_in_order(lines: [Line], grants: [Grant]) -> Bool {
  opaque

  charges = lines.map(line => line.charge)
  every i, line in lines {
    (every earlier in 0..i { turn_of(lines[earlier].entry) <= turn_of(line.entry) })
      and drew_soonest_first(line.charge, line.entry.report.day, grants, charges[..i])
  }
}

// The books at the end of `last_day`. Work on the same day is charged in the order it was logged.
// To carry the ledger on into later months, name the last of them as `granted_through`.
pub fn books_through(
  contract: Contract,
  entries: [Entry],
  last_day: Date,
  granted_through: YearMonth? = none,
) -> Books {
  spec grants = contract.grants(granted_through else last_day.year_month())
  claim is_permutation(
    result.lines.map(line => line.entry),
    entries.filter(entry => entry.report.day <= last_day),
  )
  claim every line in result.lines {
    line.charge.exact_minutes() == charged(contract, line.entry.report)
  }

  claim every line in result.lines {
    is_in_order_of_expiry(line.charge, line.entry.report.day, result.ledger.pools)
  }

  claim is_drawn_in_order(result.lines, grants)
  claim every grant: Grant {
    left_of(grant, result.ledger.pools)
      == unspent(grant, grants, result.lines.map(line => line.charge))
  }

  claim is_balance_of(
    result.ledger.closing_balance(),
    last_day,
    grants,
    result.lines.map(line => line.charge),
  )
  claim if granted_through is none {
    result.ledger.closing_balance().granted == contract.bought(last_day, end_of_time)
  }

  claim if granted_through is none and reckoning.is_within(contract, entries) {
    reckoning.agrees(result.lines, contract, entries, last_day)
      and reckoning.are_totals(result.ledger.closing_balance(), contract, entries, last_day)
  }

  claim result.ledger.day == last_day
  claim result.ledger.used + result.ledger.extra == charged_through(contract, entries, last_day)

  done = entries
    .filter(entry => entry.report.day <= last_day)
    .sorted_by(entry => (entry.report.day, entry.id))
  work = done.map(entry => Work { day: entry.report.day, minutes: charged(contract, entry.report) })
  bought = contract.grants(granted_through else last_day.year_month())
  played = replay(bought, work, last_day)
  lines = List.filled_by(done.size, i => Line { entry: done[i], charge: played.charges[i] })
  prove lines.map(line => line.entry) == done
  prove lines.map(line => line.charge) == played.charges
  proof if granted_through is none and reckoning.is_within(contract, entries) {
    reckoning.replay_is_history(lines, work, contract, bought)
    reckoning.books_agree(lines, contract, entries, bought, last_day)
  }

  Books { lines, ledger: played.ledger }
}

// Each month's extra time is priced at that month's rate, and rounded once.
pub fn cost_of_extra(contract: Contract, lines: [Line], last: YearMonth) -> Money {
  claim result.units == priced(contract, lines, months(contract.start, last))

  overruns = lines.filter(line => line.charge.extra > 0)
  var total: Money = 0
  for done, month in list_months(contract.start, last) {
    invariant total.units == priced(contract, lines, months(contract.start, last)[..done])

    minutes = overruns.sum(line => if line.entry.report.day.year_month() == month {
      line.charge.extra
    } else {
      0
    })

    prove minutes == extra_in(month, lines)
    total += contract.terms_in(month).price_of(minutes)
  }

  total
}

pub spec fn priced(contract: Contract, lines: [Line], in_months: [YearMonth]) -> Int {
  in_months.sum(month => contract.terms_in(month).cents_for(extra_in(month, lines)))
}

pub spec fn extra_in(month: YearMonth, lines: [Line]) -> Int {
  lines.sum(line => if line.entry.report.day.year_month() == month { line.charge.extra } else { 0 })
}
