// Lemmas that each change to an account leaves it reconciled with its statements.
part of account

proof fn same_stated_work(
  contract: Contract,
  old_entries: [Entry],
  old_withdrawn: [Entry],
  entries: [Entry],
  withdrawn: [Entry],
  issued: [Issued],
) {
  spec before = stated_work(old_entries, old_withdrawn)
  spec after = stated_work(entries, withdrawn)

  require every day: Date {
    stated_minutes(contract, old_entries, old_withdrawn, day)
      == stated_minutes(contract, entries, withdrawn, day)
  }

  claim is_told_truly(contract, entries, withdrawn, issued)
    == is_told_truly(contract, old_entries, old_withdrawn, issued)

  prove every day: Date {
    charged_through(contract, before, day) == charged_through(contract, after, day)
  } by {
    stated_work_adds_up(contract, old_entries, old_withdrawn, day)

    // And the same for the work as it's now.
    stated_work_adds_up(contract, entries, withdrawn, day)
  }

  if issued.last() is some(last) {
    reckoning.same_totals(contract, before, contract, after, last.statement.month)
  }
}

spec fn stated_minutes(contract: Contract, entries: [Entry], withdrawn: [Entry], day: Date) -> Int {
  entries.sum(entry => if entry.stated_in is not none and entry.report.day <= day {
    charged(contract, entry.report)
  } else {
    0
  })
    + withdrawn.sum(entry => if entry.report.day <= day {
      charged(contract, entry.report)
    } else {
      0
    })
}

proof fn stated_work_adds_up(contract: Contract, entries: [Entry], withdrawn: [Entry], day: Date) {
  claim charged_through(contract, stated_work(entries, withdrawn), day)
    == stated_minutes(contract, entries, withdrawn, day)
}

proof fn same_stated_months(
  old_contract: Contract,
  contract: Contract,
  entries: [Entry],
  withdrawn: [Entry],
  issued: [Issued],
) {
  require if issued.last() is some(last) {
    contract.is_same_through(old_contract, last.statement.month)
  }

  claim is_told_truly(contract, entries, withdrawn, issued)
    == is_told_truly(old_contract, entries, withdrawn, issued)

  work = stated_work(entries, withdrawn)
  if issued.last() is some(last) {
    month = last.statement.month
    prove every day: Date, deadline: Date {
      if day <= month.last_day() {
        contract.bought(day, deadline) == old_contract.bought(day, deadline)
      }
    } by {
      same_hours(contract, old_contract, month, day, deadline)
    }

    reckoning.same_totals(contract, work, old_contract, work, month)
  }
}

proof fn all_work_is_stated(
  contract: Contract,
  old_entries: [Entry],
  entries: [Entry],
  issued: [Issued],
) {
  require issued.size > 0 and entries.size == old_entries.size

  spec last = issued[issued.size - 1].statement

  require every i, entry in entries {
    entry.report == old_entries[i].report
      and (entry.report.day > last.month.last_day() or entry.stated_in is not none)
  }

  require reckoning.are_totals(last.closing, contract, old_entries, last.month.last_day())
  require cents_billed(issued) == reckoning.cost(contract, old_entries, last.month)

  claim is_told_truly(contract, entries, [], issued)

  unfold is_told_truly(contract, entries, [], issued)
  work = stated_work(entries, [])
  prove every day: Date {
    if day <= last.month.last_day() {
      charged_through(contract, old_entries, day) == charged_through(contract, work, day)
    }
  } by {
    stated_work_adds_up(contract, entries, [], day)
    prove charged_through(contract, old_entries, day)
      == old_entries.sum(entry => if entry.report.day <= day {
        charged(contract, entry.report)
      } else {
        0
      })
  }

  reckoning.same_totals(contract, old_entries, contract, work, last.month)
}

// Before the first statement, nothing has been granted or charged.
proof fn opens_reconciled(account: Account, previous: YearMonth) {
  require account.is_reconciled()
  require account.contract.start.months_until(previous) == account.issued.size - 1

  spec work = stated_work(account.entries, account.withdrawn)
  spec opening = account.issued.last()?.statement.closing else Balance.zero()

  claim reckoning.are_totals(opening, account.contract, work, previous.last_day())
  claim cents_billed(account.issued) == reckoning.cost(account.contract, work, previous)

  unfold is_told_truly(account.contract, account.entries, account.withdrawn, account.issued)
}

// The corrections are the difference between the whole log's totals and the stated work's.
proof fn corrections_are_explained(account: Account, next: Statement) {
  require account.is_reconciled()

  spec contract = account.contract
  spec entries = account.entries

  require contract.start.months_until(next.month) == account.issued.size

  spec previous = month_before(next.month)

  require next.opening == (account.issued.last()?.statement.closing else Balance.zero())
  require reckoning.are_totals(next.corrected, contract, entries, previous.last_day())
  require cents_billed(account.issued) + next.correction_cost.units
    == reckoning.cost(contract, entries, previous)
  require next.late.sum(line => line.charge.exact_minutes())
    == late_minutes(contract, entries, next.month)
  require next.withdrawn.map(it => it.entry) == account.withdrawn
  require every it in next.withdrawn { it.minutes == charged(contract, it.entry.report) }

  claim next.explains_corrections()

  work = stated_work(entries, account.withdrawn)
  eve = previous.last_day()
  opens_reconciled(account, previous)
  prove every entry in account.withdrawn { entry.report.day <= eve }
  prove every entry in entries {
    (entry.report.day <= eve) == (entry.report.day < next.month.first_day())
  }

  late_or_stated(contract, entries, account.withdrawn, eve)
  prove unstated_minutes(contract, entries, eve) == late_minutes(contract, entries, next.month)
  prove charged_through(contract, account.withdrawn, eve) == next.withdrawn.sum(it => it.minutes)

  // With nothing listed, the log and the stated work charge the same on every day.
  if next.late.size + next.withdrawn.size == 0 {
    prove account.withdrawn.size == 0 and unstated_minutes(contract, entries, eve) == 0
    prove every day: Date {
      if day <= eve {
        charged_through(contract, entries, day) == charged_through(contract, work, day)
      }
    } by {
      late_or_stated(contract, entries, account.withdrawn, day)
      unstated_grows(contract, entries, day, eve)
    }

    reckoning.same_totals(contract, entries, contract, work, previous)
  }
}

spec fn unstated_minutes(contract: Contract, entries: [Entry], day: Date) -> Int {
  entries.sum(entry => if entry.stated_in is none and entry.report.day <= day {
    charged(contract, entry.report)
  } else {
    0
  })
}

proof fn late_or_stated(contract: Contract, entries: [Entry], withdrawn: [Entry], day: Date) {
  claim charged_through(contract, entries, day) + charged_through(contract, withdrawn, day)
    == charged_through(contract, stated_work(entries, withdrawn), day)
      + unstated_minutes(contract, entries, day)

  stated_work_adds_up(contract, entries, withdrawn, day)
}

proof fn unstated_grows(contract: Contract, entries: [Entry], day: Date, later: Date) {
  claim if day <= later {
    0 <= unstated_minutes(contract, entries, day) <= unstated_minutes(contract, entries, later)
  }
}
