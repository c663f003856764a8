// Lemmas about the lines that a statement picks from the books.
part of statement

proof fn late_lines_add_up(lines: [Line], contract: Contract, entries: [Entry], month: YearMonth) {
  spec done = entries.filter(entry => entry.report.day <= month.last_day())

  require is_permutation(lines.map(line => line.entry), done)
  require every line in lines {
    line.charge.exact_minutes() == charged(contract, line.entry.report)
  }

  claim lines
      .filter(line => line.entry.report.day < month.first_day() and line.entry.stated_in is none)
      .sum(line => line.charge.exact_minutes())
    == late_minutes(contract, entries, month)

  prove late_minutes(contract, lines.map(line => line.entry), month)
    == late_minutes(contract, done, month)
  prove late_minutes(contract, done, month) == late_minutes(contract, entries, month)
}
