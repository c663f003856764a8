import time { Date, YearMonth }

pub fn day(text: Str) -> Date { Date.parse(text) else panic("that isn't a date") }
pub fn month(text: Str) -> YearMonth { YearMonth.parse(text) else panic("that isn't a month") }
