// A made-up consultancy for the first visit. Its history is played through the real rules, and ends
// today, so there's always something to see.
import random
import time { Date }
import ./rules/account { Account, Currency }
import ./rules/books { Report }
import ./rules/calendar { days_after, is_working_day, months_after }
import ./rules/contract { FirstMonth }
import ./rules/team { Consultant }
import ./rules/terms { Terms }

const months_of_history = 3

pub const consultants: List<Consultant> = [
  Consultant { name: "Amara Okafor", grade: :senior },
  Consultant { name: "Jonas Lindqvist", grade: :standard },
  Consultant { name: "Mei Tanaka", grade: :standard },
  Consultant { name: "Rafael Duarte", grade: :standard },
]

const notes: List<Text> = [
  "Weekly check-in", "Reviewed the draft proposal", "Fixed the billing export", "Call with finance",
  "Updated the risk register", "Workshop preparation", "Answered audit questions",
  "Board pack figures", "Supplier comparison", "Onboarded a new manager", "Tidied the dashboard",
]

// A block that began some days ago, and has some days to run.
data Prepaid { label: Text, hours: Int, began: Int, ends_in: Int }

data Story {
  name: Text,
  currency: Currency = :usd,
  terms: Terms,
  prepaid: Prepaid? = none,
  // The hours a week that the client used to take, and has taken lately.
  usual_pace: Int,
  recent_pace: Int,
  is_last_statement_out: Bool = true,
}

const stories: List<Story> = [
  Story {
    name: "Harbor & Finch",
    terms: Terms { monthly: 40 * 60, rollover: 10 * 60, extra_rate: 180 },
    prepaid: Prepaid { label: "Merger support", hours: 15, began: 45, ends_in: 75 },
    usual_pace: 7,
    recent_pace: 15,
  },
  Story {
    name: "Meridian Health",
    terms: Terms {
      monthly: 60 * 60,
      rollover: 8 * 60,
      step: 6,
      senior_percent: 125,
      extra_rate: 165,
    },
    usual_pace: 14,
    recent_pace: 9,
    is_last_statement_out: false,
  },
  Story {
    name: "Oakline Freight",
    currency: :gbp,
    terms: Terms { monthly: 24 * 60, rollover: 24 * 60, rollover_months: 2, extra_rate: 140 },
    usual_pace: 4,
    recent_pace: 6,
  },
  Story {
    name: "Tessellate Studio",
    currency: :eur,
    terms: Terms { monthly: 0, rounding: :nearest, minimum: 15, extra_rate: 150 },
    prepaid: Prepaid { label: "Launch package", hours: 100, began: 130, ends_in: 200 },
    usual_pace: 4,
    recent_pace: 5,
  },
  Story {
    name: "Bluebell Foods",
    terms: Terms { monthly: 16 * 60, step: 30, senior_percent: 200, extra_rate: 195 },
    usual_pace: 4,
    recent_pace: 5,
    is_last_statement_out: false,
  },
  Story {
    name: "Northgate Housing",
    terms: Terms { monthly: 30 * 60, rollover: 6 * 60, step: 10, extra_rate: 150 },
    prepaid: Prepaid { label: "Audit readiness", hours: 30, began: 70, ends_in: 12 },
    usual_pace: 7,
    recent_pace: 6,
  },
]

pub fn accounts(today: Date) -> List<Account> {
  List.filled_by(stories.size, i => play(stories[i], today, seed: i) catch _ {
    panic("the sample breaks a rule")
  })
}

fn play(story: Story, today: Date, seed: Int = 0) -> Account {
  start = FirstMonth.of(months_after(today.year_month(), -months_of_history))
    else panic("the device's clock is centuries out")
  var account = Account(story.name, story.currency, start, story.terms)
  if story.prepaid is some(block) {
    from = max(days_after(today, -block.began), start.first_day())
    account.add_block(block.label, block.hours * 60, from, days_after(today, block.ends_in))
  }

  var rng = random.new(u64(seed)), owed = 0
  for day in start.first_day().through(today) {
    is_held = day.year_month() == today.year_month() and not story.is_last_statement_out
    if account.is_statement_due(day) and not is_held {
      account.issue(account.next_statement(), day)
      if seed % 2 == 0 {
        account.log(some_work(edit rng, last_working_day(days_after(day, -3))), day)
      }
    }

    if not is_working_day(day) { continue }
    pace = if time.days_between(day, today) < 28 { story.recent_pace } else { story.usual_pace }
    owed += pace * 60 / 5
    while owed > 30 {
      report = some_work(edit rng, day)
      account.log(report, day)
      owed -= story.terms.charged(report.worked, report.grade)
    }
  }

  account
}

fn some_work(edit rng: random.Rng, day: Date) -> Report {
  consultant = consultants[rng.below(consultants.size)]
  Report {
    day,
    consultant: consultant.name,
    grade: consultant.grade,
    worked: 10 + 5 * rng.below(26),
    note: notes[rng.below(notes.size)],
  }
}

fn last_working_day(day: Date) -> Date { days_after(day, -max(0, day.weekday() - 5)) }
