// What logging a piece of work would do, so that the desk can see it first.
import time { Date }
import ./account { Account }
import ./books { Entry, Report, books_through }
import ./ledger { Charge }
import ./refusal { Refusal }
import ./terms { Terms }

pub data Preview {
  terms: Terms,
  charge: Charge,
  // The minutes of later work that would become extra, because this takes the hours they had used.
  displaced: Int,
  is_late: Bool,
}

// `replacing` is an entry in this account that the report would take the place of.
pub fn preview(
  take account: Account,
  report: Report,
  today: Date,
  replacing: Entry? = none,
) -> Preview {
  before = books_through(account.contract, account.entries, today).lines
    .sum(line => if line.entry.id == replacing?.id { 0 } else { line.charge.extra })
  id = match replacing {
    none => account.log(report, today).id
    // Saving an entry unchanged does nothing, even if it's stated.
    some(seen) if seen.report == report => seen.id
    some(seen) => account.amend(seen, report, today).id
  }

  after = books_through(account.contract, account.entries, today)
  line = after.lines.first_where(it => it.entry.id == id and it.entry.report == report)
    else fail Refusal.out_of_date
  Preview {
    terms: account.contract.terms_in(report.day.year_month()),
    charge: line.charge,
    displaced: after.ledger.extra - before - line.charge.extra,
    is_late: account.is_closed(report.day),
  }
}
