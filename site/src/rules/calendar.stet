// Steps through the calendar. The page's dates are thousands of years from either end of it.
import time { Date, YearMonth }

pub const end_of_time = Date { year: 9999, month: 12, day: 31 }

pub fn days_after(day: Date, count: Int) -> Date {
  day.plus_days(count) else panic("the calendar doesn't go that far")
}

pub fn months_after(month: YearMonth, count: Int) -> YearMonth {
  month.plus_months(count) else panic("the calendar doesn't go that far")
}

// The months from `first` through `last`. The prover can't follow `YearMonth.through`.
pub fn list_months(first: YearMonth, last: YearMonth) -> List<YearMonth> {
  claim result == months(first, last)

  var found = List<YearMonth>()
  for count in 0..first.months_until(last) + 1 { found.push(months_after(first, count)) }

  found
}

pub spec fn months(first: YearMonth, last: YearMonth) -> [YearMonth] {
  decreases first.months_until(last)
  claim result.size == max(0, first.months_until(last) + 1)
  claim every i, month in result { first.months_until(month) == i }
  claim every month in result { first <= month <= last }

  if last < first { return [] }
  if last == first { return [first] }
  months(first, month_before(last)) + [last]
}

pub spec fn month_before(month: YearMonth) -> YearMonth {
  require month.year > 0 or month.month > 1

  if month.month > 1 {
    YearMonth { ..month, month: time.Month(month.month - 1) }
  } else {
    YearMonth { year: time.Year(month.year - 1), month: 12 }
  }
}

pub spec fn day_before(day: Date) -> Date {
  require day.year > 0

  if day.day > 1 {
    Date { ..day, day: time.Day(day.day - 1) }
  } else {
    month_before(day.year_month()).last_day()
  }
}

// A sum that leaves out the months after `cut` is the sum that stops there.
pub proof fn sum_of_months(
  first: YearMonth,
  cut: YearMonth,
  last: YearMonth,
  f: fn(YearMonth) -> Int,
) {
  decreases first.months_until(last)
  claim if cut <= last {
    months(first, last).sum(month => if month <= cut { f(month) } else { 0 })
      == months(first, cut).sum(f)
  }

  if first < last and cut < last { sum_of_months(first, cut, month_before(last), f) }
}

pub fn is_working_day(day: Date) -> Bool { day.weekday() <= 5 }
