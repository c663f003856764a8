import ./helpers { day, month, report }
import ./contract { Block }
import ./terms { Terms }

// January 2026 begins on a Thursday, and has 22 working days. February has 20, and March has 22.
fn forty_hours(rollover: Int = 0) -> Contract {
  Contract { start: month("2026-01"), first_terms: Terms { monthly: 2400, rollover } }
}

fn entries(reports: [(Str, Int)]) -> List<Entry> {
  reports.map(((date, minutes)) => Entry { id: 0, report: report(date, minutes) })
}

fn outline(forecast: Forecast) -> List<Text> {
  forecast.events().map(event => "{event.kind.name} {event.day} {event.minutes}")
}

test "the pace is a week's share of the last 28 days, as charged" {
  work = entries([("2026-02-10", 600), ("2026-02-11", 50), ("2026-03-10", 420), ("2026-03-11", 60)])
  expect recent_pace(forty_hours(), work, day("2026-03-10")) == 120
}

test "a young contract's pace is averaged over the days it has had, and at least a week" {
  work = entries([("2026-01-01", 300)])
  expect recent_pace(forty_hours(), work, day("2026-01-01")) == 300
  expect recent_pace(forty_hours(), work, day("2026-01-14")) == 150
  expect recent_pace(forty_hours(), [], day("2025-12-01")) == 0
}

test "a client runs dry on the first day that hours fall short" {
  // 20 hours are left, which is exactly ten days at two hours a day. 15 working days remain.
  ahead = forecast(forty_hours(), entries([("2026-01-09", 1200)]), day("2026-01-09"), 600)
  expect ahead.now().left() == 1200
  expect outline(ahead) == ["overrun 2026-01-26 600", "overrun 2026-03-30 240"]
  expect ahead.outlook() == :running_dry(ahead.events()[0])
}

test "hours that won't be used expire, unless they roll over" {
  ahead = forecast(forty_hours(rollover: 600), [], day("2026-01-31"), 600)
  expect outline(ahead) == ["expiry 2026-01-31 1800"]
  expect ahead.outlook() == :going_unused(ahead.events()[0])
  expect ahead.days.last()?.left() == 360
}

test "a block puts off the overrun, and its own expiry is foreseen" {
  block = Block {
    id: 1,
    label: "",
    minutes: 3000,
    from: day("2026-01-01"),
    through: day("2026-02-03"),
  }

  contract = Contract { ..forty_hours(), blocks: [block] }
  ahead = forecast(contract, entries([("2026-01-09", 1200)]), day("2026-01-09"), 600)
  expect outline(ahead)[..2] == ["expiry 2026-02-03 2160", "expiry 2026-02-28 240"]
}

test "a client whose hours have gone is dry, and one that hasn't begun isn't" {
  work = entries([("2026-01-05", 1200), ("2026-01-06", 1200)])
  expect forecast(forty_hours(), work, day("2026-01-09"), 0).outlook() == :dry
  expect forecast(forty_hours(), [], day("2025-06-09"), 0).outlook()
    == :not_begun(day("2026-01-01"))
}

test "trouble that's over a month away, or under an hour of waste, leaves a client on track" {
  work = entries([("2026-01-05", 1200), ("2026-01-06", 1155)])
  ahead = forecast(forty_hours(), work, day("2026-01-20"), 0)
  expect outline(ahead)[..2] == ["expiry 2026-01-31 45", "expiry 2026-02-28 2400"]
  expect ahead.outlook() == :on_track
}

test "a week's shares add up to its pace" (pace: u16) {
  expect day("2026-01-05").through(day("2026-01-11")).sum(it => share_of_week(pace, it)) == pace
}
