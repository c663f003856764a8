// Lemmas about the lines that a statement picks from the books.
part of statement

proof fn lines_add_up(lines: [Line], contract: Contract, entries: [Entry], month: YearMonth) {
  spec done = entries.filter(entry => entry.report.day <= month.last_day())

  require is_permutation(lines.map(line => line.entry), done)
  require every line in lines {
    line.charge.exact_minutes() == charged(contract, line.entry.report)
  }

  claim lines
      .filter(line => line.entry.report.day < month.first_day() and line.entry.stated_in is none)
      .sum(line => line.charge.exact_minutes())
    == late_minutes(contract, entries, month)
  claim if month >= contract.start {
    lines
        .filter(line => line.entry.report.day >= month.first_day())
        .sum(line => line.charge.exact_minutes())
      == charged_through(contract, entries, month.last_day())
        - charged_through(contract, entries, month_before(month).last_day())
  }

  if month >= contract.start {
    eve = month_before(month).last_day()
    reckoning.same_minutes(lines, contract, entries, month.last_day(), month.last_day())
    reckoning.same_minutes(lines, contract, entries, month.last_day(), eve)
    prove every line in lines {
      line.entry.report.day <= month.last_day()
        and (line.entry.report.day <= eve) == (line.entry.report.day < month.first_day())
    }

    prove reckoning.minutes_through(contract, lines, month.last_day())
      == lines.sum(line => line.charge.exact_minutes())
    prove reckoning.minutes_through(contract, lines, eve)
      == lines.sum(line => if line.entry.report.day < month.first_day() {
        line.charge.exact_minutes()
      } else {
        0
      })
  }

  prove late_minutes(contract, lines.map(line => line.entry), month)
    == late_minutes(contract, done, month)
  prove late_minutes(contract, done, month) == late_minutes(contract, entries, month)
}
