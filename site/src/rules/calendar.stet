// Steps through the calendar. The page's dates are thousands of years from either end of it.
import time { Date, YearMonth }

pub fn days_after(day: Date, count: Int) -> Date {
  day.plus_days(count) else panic("the calendar doesn't go that far")
}

pub fn months_after(month: YearMonth, count: Int) -> YearMonth {
  month.plus_months(count) else panic("the calendar doesn't go that far")
}

pub fn is_working_day(day: Date) -> Bool { day.weekday() <= 5 }
