import time { Date, YearMonth }
import ./books { Report }
import ./ledger { Balance }
import ./terms { Grade, Worked }

pub fn day(text: Str) -> Date { Date.parse(text) else panic("that isn't a date") }
pub fn month(text: Str) -> YearMonth { YearMonth.parse(text) else panic("that isn't a month") }

// The figures of a balance, in the order that a statement gives them.
pub fn figures(balance: Balance) -> List<Int> {
  [balance.granted, balance.used, balance.expired, balance.remaining, balance.extra]
}

pub fn report(date: Str, worked: Worked, grade: Grade = :standard) -> Report {
  Report { day: day(date), consultant: "Ada", grade, worked }
}
