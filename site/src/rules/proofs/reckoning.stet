// Lemmas that the books agree with the reckoning, and about what the reckoning depends on.
part of reckoning

spec fn drawn_through(lines: [Line], day: Date, deadline: Date) -> Int {
  lines.sum(line => if line.entry.report.day <= day {
    drawn_by(deadline, line.charge.draws)
  } else {
    0
  })
}

pub spec fn minutes_through(contract: Contract, lines: [Line], day: Date) -> Int {
  lines.sum(line => if line.entry.report.day <= day {
    charged(contract, line.entry.report)
  } else {
    0
  })
}

// What `replay` claims of its charges.
pub spec fn is_replayed(lines: [Line], contract: Contract, grants: [Grant]) -> Bool {
  every i, line in lines {
    report = line.entry.report
    (every earlier in 0..i { lines[earlier].entry.report.day <= report.day })
      and takes_all_it_can(
        line.charge,
        Work { day: report.day, minutes: charged(contract, report) },
        grants,
        lines[..i].map(it => it.charge),
      )
  }
}

// A day's pieces of work take between them what one piece of their total length would.
proof fn one_day(lines: [Line], contract: Contract, grants: [Grant], day: Date, deadline: Date) {
  require day.year > 0, is_replayed(lines, contract, grants)
  decreases lines.size

  spec eve = day_before(day)
  spec so_far = drawn_through(lines, eve, deadline)
  spec gone = granted_within(eve, eve, grants) - drawn_through(lines, eve, eve)
  spec worked = minutes_through(contract, lines, day) - minutes_through(contract, lines, eve)
  claim drawn_through(lines, day, deadline)
    == if deadline < day {
      so_far
    } else {
      so_far + min(worked, max(0, granted_within(day, deadline, grants) - so_far - gone))
    }

  if lines.size == 0 { return }
  rest = lines[..lines.size - 1]
  line = lines[lines.size - 1]
  report = line.entry.report
  one_day(rest, contract, grants, day, deadline)

  // The lines are in order, so none is on this day.
  if report.day < day {
    prove every it in lines { it.entry.report.day <= eve }
    prove drawn_through(lines, day, deadline) == so_far
  }

  // The last line takes all it can of what the day's earlier lines have left.
  if report.day == day {
    earlier = rest.map(it => it.charge)
    unfold takes_all_it_can(
      line.charge,
      Work { day, minutes: charged(contract, report) },
      grants,
      earlier,
    )
    one_day(rest, contract, grants, day, eve)
    prove earlier.sum(it => drawn_by(deadline, it.draws)) == drawn_through(rest, day, deadline)
    prove drawn_through(rest, eve, eve) == drawn_through(lines, eve, eve)
    prove worked
      == minutes_through(contract, rest, day)
        - minutes_through(contract, rest, eve)
        + charged(contract, report)
    prove minutes_through(contract, rest, day) >= minutes_through(contract, rest, eve)
  }
}

// The lines are those of the entries through `last_day`, and drew on the contract's grants.
pub spec fn is_history(
  lines: [Line],
  contract: Contract,
  entries: [Entry],
  grants: [Grant],
  last_day: Date,
) -> Bool {
  is_within(contract, entries)
    and is_replayed(lines, contract, grants)
    and is_permutation(
      lines.map(line => line.entry),
      entries.filter(entry => entry.report.day <= last_day),
    )
    and (every line in lines {
      line.charge.exact_minutes() == charged(contract, line.entry.report)
    })
    and every day: Date, deadline: Date {
      if day <= last_day {
        granted_within(day, deadline, grants) == contract.bought(day, deadline)
      }
    }
}

pub proof fn same_minutes(
  lines: [Line],
  contract: Contract,
  entries: [Entry],
  last_day: Date,
  day: Date,
) {
  require is_permutation(
    lines.map(line => line.entry),
    entries.filter(entry => entry.report.day <= last_day),
  )
  require day <= last_day

  claim minutes_through(contract, lines, day) == charged_through(contract, entries, day)

  permutation_sum(
    lines.map(line => line.entry),
    entries.filter(entry => entry.report.day <= last_day),
    entry => if entry.report.day <= day { charged(contract, entry.report) } else { 0 },
  )
  prove charged_through(contract, entries, day) == entries.sum(entry => if entry.report.day <= day {
    charged(contract, entry.report)
  } else {
    0
  })
}

proof fn every_day(
  lines: [Line],
  contract: Contract,
  entries: [Entry],
  grants: [Grant],
  last_day: Date,
  day: Date,
  deadline: Date,
) {
  require is_history(lines, contract, entries, grants, last_day), day <= last_day
  decreases day.year * 372 + day.month * 31 + day.day

  claim drawn_through(lines, day, deadline) == used(contract, entries, day, deadline)

  if day < contract.start.first_day() {
    prove every line in lines { line.entry.report.day > day }
    return
  }

  eve = day_before(day)
  every_day(lines, contract, entries, grants, last_day, eve, deadline)
  every_day(lines, contract, entries, grants, last_day, eve, eve)
  one_day(lines, contract, grants, day, deadline)
  same_minutes(lines, contract, entries, last_day, day)
}

pub proof fn replay_is_history(lines: [Line], work: [Work], contract: Contract, grants: [Grant]) {
  spec charges = lines.map(line => line.charge)

  require work.size == lines.size
  require every i, line in lines {
    work[i] == Work { day: line.entry.report.day, minutes: charged(contract, line.entry.report) }
  }

  require every later in 0..work.size {
    every earlier in 0..later { work[earlier].day <= work[later].day }
  }

  require every i, charge in charges { takes_all_it_can(charge, work[i], grants, charges[..i]) }

  claim is_replayed(lines, contract, grants)
}

pub proof fn books_agree(
  lines: [Line],
  contract: Contract,
  entries: [Entry],
  grants: [Grant],
  last_day: Date,
) {
  spec charges = lines.map(line => line.charge)

  require is_history(lines, contract, entries, grants, last_day)

  claim agrees(lines, contract, entries, last_day)
  claim every balance: Balance {
    if ledger.is_balance_of(balance, last_day, grants, charges) {
      are_totals(balance, contract, entries, last_day)
    }
  }

  prove every day: Date {
    if day <= last_day { extra_through(lines, day) == extra(contract, entries, day) }
  } by {
    every_day(lines, contract, entries, grants, last_day, day, end_of_time)
    same_minutes(lines, contract, entries, last_day, day)
    drawn_or_extra(lines, contract, day)
  }

  every_day(lines, contract, entries, grants, last_day, last_day, end_of_time)
  every_day(lines, contract, entries, grants, last_day, last_day, last_day)
  prove every line in lines { line.entry.report.day <= last_day }

  prove ledger.granted_by(last_day, grants) == granted_within(last_day, last_day, grants)
  prove charges.sum(charge => charge.draws.sum(draw => draw.minutes))
    == drawn_through(lines, last_day, end_of_time)
  prove charges.sum(charge => drawn_by(last_day, charge.draws))
    == drawn_through(lines, last_day, last_day)
}

proof fn drawn_or_extra(lines: [Line], contract: Contract, day: Date) {
  require every line in lines {
    line.charge.exact_minutes() == charged(contract, line.entry.report)
  }

  claim minutes_through(contract, lines, day)
    == drawn_through(lines, day, end_of_time) + extra_through(lines, day)
}

pub proof fn one_month(
  lines: [Line],
  contract: Contract,
  entries: [Entry],
  last_day: Date,
  month: YearMonth,
) {
  require agrees(lines, contract, entries, last_day),
    contract.start <= month,
    month.last_day() <= last_day

  spec previous = month_before(month)

  claim extra_in(month, lines)
    == extra(contract, entries, month.last_day()) - extra(contract, entries, previous.last_day())
  claim cost(contract, entries, month)
    == cost(contract, entries, previous)
      + contract.terms_in(month).cents_for(extra_in(month, lines))

  unfold agrees(lines, contract, entries, last_day)
  prove every line in lines {
    day = line.entry.report.day
    (day.year_month() == month) == (previous.last_day() < day <= month.last_day())
  }
}

pub proof fn costs_agree(
  lines: [Line],
  contract: Contract,
  entries: [Entry],
  last_day: Date,
  month: YearMonth,
) {
  require agrees(lines, contract, entries, last_day), month.last_day() <= last_day
  decreases month.year * 12 + month.month

  claim priced(contract, lines, months(contract.start, month)) == cost(contract, entries, month)

  if month < contract.start { return }

  one_month(lines, contract, entries, last_day, month)
  costs_agree(lines, contract, entries, last_day, month_before(month))
}

// Two sets of records with the same work and the same contract, up to the end of a month.
pub spec fn have_same_past(
  a: Contract,
  in_a: [Entry],
  b: Contract,
  in_b: [Entry],
  last: YearMonth,
) -> Bool {
  a.buys_the_same_through(b, last) and every day: Date {
    if day <= last.last_day() {
      charged_through(a, in_a, day) == charged_through(a, in_b, day)
    }
  }
}

proof fn same_inputs(
  a: Contract,
  in_a: [Entry],
  b: Contract,
  in_b: [Entry],
  last: YearMonth,
  day: Date,
) {
  require have_same_past(a, in_a, b, in_b, last), day <= last.last_day()

  claim charged_through(a, in_a, day) == charged_through(b, in_b, day)

  prove every entry in in_b {
    if entry.report.day <= day { charged(a, entry.report) == charged(b, entry.report) }
  }
}

proof fn same_use(
  a: Contract,
  in_a: [Entry],
  b: Contract,
  in_b: [Entry],
  last: YearMonth,
  day: Date,
  deadline: Date,
) {
  require have_same_past(a, in_a, b, in_b, last), day <= last.last_day()
  require deadline <= last.last_day() or deadline == end_of_time
  decreases day.year * 372 + day.month * 31 + day.day

  claim used(a, in_a, day, deadline) == used(b, in_b, day, deadline)

  if day < a.start.first_day() { return }
  eve = day_before(day)
  same_use(a, in_a, b, in_b, last, eve, deadline)
  same_use(a, in_a, b, in_b, last, eve, eve)
  same_inputs(a, in_a, b, in_b, last, day)
  same_inputs(a, in_a, b, in_b, last, eve)
}

proof fn same_cost(
  a: Contract,
  in_a: [Entry],
  b: Contract,
  in_b: [Entry],
  last: YearMonth,
  month: YearMonth,
) {
  require have_same_past(a, in_a, b, in_b, last), month <= last
  decreases month.year * 12 + month.month

  claim cost(a, in_a, month) == cost(b, in_b, month)

  if month < a.start { return }
  previous = month_before(month)
  same_cost(a, in_a, b, in_b, last, previous)
  same_use(a, in_a, b, in_b, last, month.last_day(), end_of_time)
  same_use(a, in_a, b, in_b, last, previous.last_day(), end_of_time)
  same_inputs(a, in_a, b, in_b, last, month.last_day())
  same_inputs(a, in_a, b, in_b, last, previous.last_day())
}

// The totals at the end of a month depend on nothing else.
pub proof fn same_totals(a: Contract, in_a: [Entry], b: Contract, in_b: [Entry], last: YearMonth) {
  require have_same_past(a, in_a, b, in_b, last)

  claim every balance: Balance {
    are_totals(balance, a, in_a, last.last_day()) == are_totals(balance, b, in_b, last.last_day())
  }

  claim cost(a, in_a, last) == cost(b, in_b, last)

  day = last.last_day()
  same_cost(a, in_a, b, in_b, last, last)
  same_use(a, in_a, b, in_b, last, day, end_of_time)
  same_use(a, in_a, b, in_b, last, day, day)
  same_inputs(a, in_a, b, in_b, last, day)
}

// A month's totals don't depend on the last day of a block that outlasts it.
pub proof fn outlasts(a: Contract, b: Contract, position: Int, entries: [Entry], month: YearMonth) {
  require b.is_same_but_for_last_day(a, position)
  require month.last_day() < min(a.blocks[position].through, b.blocks[position].through)

  claim end_alike(a, b, entries, month)

  day = month.last_day()
  moves_one_block(a, b, position)
  same_cost(a, entries, b, entries, month, month)
  same_use(a, entries, b, entries, month, day, end_of_time)
  same_use(a, entries, b, entries, month, day, day)
}
