// Follows a client's hours day by day: as they were up to today, and after that as they would be if
// work went on at a steady pace. Both parts are charged by the same ledger as a statement is.
import time { Date }
import ./books { Entry, books_through, charged }
import ./calendar { days_after, is_working_day, months_after }
import ./contract { Contract }
import ./ledger { Pool }

pub const pace_days = 28
const months_back = 2
const months_ahead = 2

// An outlook covers this many days, so it always takes in the end of the month.
const outlook_days = 31

// Less than this going unused isn't worth a warning.
const notable_minutes = 60

pub data DayOfWork {
  day: Date,
  // The hours that were available before and after the day's work.
  morning: List<Pool>,
  evening: List<Pool>,
  charged: Int,
  extra: Int,
}

pub fn DayOfWork.left(self) -> Int { @evening.sum(pool => pool.left) }

pub fn DayOfWork.expiring(self) -> Int {
  @evening.sum(pool => if pool.grant.through == @day { pool.left } else { 0 })
}

// `days` has an item for every day of some whole months, one of which is today's.
pub data Forecast { today: Date, contract_start: Date, days: List<DayOfWork> }

// The minutes charged in an average week of the last four. A contract that's younger is averaged
// over the working days that it has had, but never fewer than five, so one long day isn't a trend.
pub fn recent_pace(contract: Contract, entries: [Entry], today: Date) -> Int {
  since = max(days_after(today, 1 - pace_days), contract.start.first_day())
  recent = entries.filter(entry => since <= entry.report.day <= today)
  working_days = max(since.through(today).count(is_working_day), 5)
  recent.sum(entry => charged(contract, entry.report)) * 5 / working_days
}

// `pace` is in minutes a week, and is shared over the working days from tomorrow on.
pub fn forecast(contract: Contract, entries: [Entry], today: Date, pace: Int) -> Forecast {
  month = today.year_month()
  first_day = max(months_after(month, -months_back), min(contract.start, month)).first_day()
  last_month = months_after(month, months_ahead)
  logged = charged_by_day(contract, entries.filter(entry => entry.report.day >= first_day))

  var ledger =
    books_through(contract, entries, days_after(first_day, -1), granted_through: last_month).ledger
  var days = List<DayOfWork>()
  for day in first_day.through(last_month.last_day()) {
    minutes = (logged.get(day) else 0) + if day > today { share_of_week(pace, day) } else { 0 }
    ledger.advance_to(day)
    morning = ledger.available()
    extra = ledger.charge(minutes).extra
    days.push(DayOfWork { day, morning, evening: ledger.available(), charged: minutes, extra })
  }

  Forecast { today, contract_start: contract.start.first_day(), days }
}

fn charged_by_day(contract: Contract, entries: [Entry]) -> Map<Date, Int> {
  var totals = Map<Date, Int>()
  for entry in entries {
    totals.get_or_insert(entry.report.day, 0) += charged(contract, entry.report)
  }

  totals
}

// The five shares add up to the whole week, to the minute.
fn share_of_week(pace: Int, day: Date) -> Int {
  if not is_working_day(day) { return 0 }
  pace * day.weekday() / 5 - pace * (day.weekday() - 1) / 5
}

pub fn Forecast.now(self) -> DayOfWork {
  @days.first_where(it => it.day == @today) else panic("a forecast includes today")
}

pub fn Forecast.last_day(self) -> Date { @days[@days.size - 1].day }

pub fn Forecast.whole_month(self) -> List<DayOfWork> {
  @days.filter(it => it.day.year_month() == @today.year_month())
}

// This month's days up to and including today.
pub fn Forecast.month_so_far(self) -> List<DayOfWork> {
  @whole_month().filter(it => it.day <= @today)
}

// An overrun has the first day that's short of hours, and all that month's extra time still to
// come.
pub type EventKind = overrun | expiry
pub data Event { kind: EventKind, day: Date, minutes: Int }

// What's still to come, in order.
pub fn Forecast.events(self) -> List<Event> {
  var events = List<Event>()
  for it in @days {
    if it.day > @today and it.extra > 0 { add_overrun(edit events, it.day, it.extra) }
    if it.day >= @today and it.expiring() > 0 {
      events.push(Event { kind: :expiry, day: it.day, minutes: it.expiring() })
    }
  }

  events
}

fn add_overrun(edit events: List<Event>, day: Date, minutes: Int) {
  earlier = events.find_where(it => it.kind == :overrun and it.day.year_month() == day.year_month())
  if earlier is some(position) {
    events[position].minutes += minutes
  } else {
    events.push(Event { kind: :overrun, day, minutes })
  }
}

pub fn Forecast.next_overrun(self) -> Event? { @events().first_where(it => it.kind == :overrun) }

pub type Outlook = dry | running_dry(Event) | going_unused(Event) | on_track | not_begun(Date)

// A key to sort by, which puts the most pressing first.
pub fn Outlook.urgency(self) -> (Int, Int) {
  match self {
    :dry => (0, 0)
    :running_dry(event) => (1, event.day.day_number())
    :going_unused(event) => (2, event.day.day_number())
    :on_track => (3, 0)
    :not_begun(start) => (4, start.day_number())
  }
}

// The first thing that needs attention.
pub fn Forecast.outlook(self) -> Outlook {
  if @today < @contract_start { return :not_begun(@contract_start) }
  if @now().left() == 0 { return :dry }
  last_day = days_after(@today, outlook_days - 1)
  for event in @events() {
    if event.day > last_day { break }
    if event.kind == :overrun { return :running_dry(event) }
    if event.minutes >= notable_minutes { return :going_unused(event) }
  }

  :on_track
}
