// What the tests of the rules and of the page share.
// The page's tests also have ../fixtures.tests and ../steps.tests.
import time { Date, YearMonth }
import ./account { Account }
import ./books { Report }
import ./calendar { days_after }
import ./ledger { Balance }
import ./team { Consultant }
import ./terms { Grade, Terms, Worked }

pub const ada_and_sam: List<Consultant> = [
  Consultant { name: "Ada", grade: :standard },
  Consultant { name: "Sam", grade: :senior },
]

pub fn day(text: Str) -> Date { Date.parse(text) else panic("that isn't a date") }
pub fn month(text: Str) -> YearMonth { YearMonth.parse(text) else panic("that isn't a month") }

// The figures of a balance, in the order that a statement gives them.
pub fn figures(balance: Balance) -> List<Int> {
  [balance.granted, balance.used, balance.expired, balance.remaining, balance.extra]
}

pub fn report(date: Str, worked: Worked, grade: Grade = :standard) -> Report {
  Report { day: day(date), consultant: "Ada", grade, worked }
}

// Issues the open month's statement, this many days after that month has ended.
pub fn issue_next(edit account: Account, days_late: Int = 1) {
  account.issue(account.next_statement(), days_after(account.open_month().last_day(), days_late))
}

// Changes the terms as someone would who has seen the contract as it is now.
pub fn revise_from(edit account: Account, from: Str, terms: Terms) {
  account.revise(copy account.contract, month(from), terms)
}

// Edits the JSON of an account or a backup by hand, so that its stated 11h 50m has another length.
pub fn tampered(records: Str, worked: Worked = 110) -> Text {
  require records.contains(`"worked":710`)

  records.replace(`"worked":710`, "\"worked\":{worked}")
}
