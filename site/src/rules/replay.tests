import ./calendar { days_after }
import ./helpers { day }

// A short calendar and small amounts make grants overlap and run out.
type Offset = Int where 0 <= it <= 7
type Amount = Int where 0 <= it <= 9
data Offer { from: Offset, days: Offset, minutes: Amount }
data Job { on: Offset, minutes: Amount }

fn date(offset: Int) -> Date { days_after(day("2026-12-28"), offset) }

fn play(offers: [Offer], jobs: [Job], last: Int) -> Replay {
  grants = offers.map(offer => Grant {
    source: :block(0, ""),
    minutes: offer.minutes,
    from: date(offer.from),
    through: date(offer.from + offer.days),
  })

  work = jobs.map(job => Work { day: date(job.on), minutes: job.minutes })
  replay(grants, work.filter(it => it.day <= date(last)).sorted_by(it => it.day), date(last))
}

test "the totals match a model that spends one minute at a time" (
  offers: List<Offer>,
  jobs: List<Job>,
  last: Offset,
) {
  // Each granted minute is a token that holds its last day.
  var tokens = List<Int>(), granted = 0, used = 0, expired = 0, extra = 0
  for today in 0..=last {
    for offer in offers {
      if offer.from == today {
        tokens.grow_by(offer.minutes, offer.from + offer.days)
        granted += offer.minutes
      }
    }

    tokens.sort_by(last_day => -last_day)
    for _ in 0..jobs.filter(job => job.on == today).sum(job => job.minutes) {
      if tokens.pop() is none { extra += 1 } else { used += 1 }
    }

    expired += tokens.count(last_day => last_day == today)
    tokens.retain(last_day => last_day > today)
  }

  balance = play(offers, jobs, last).ledger.closing_balance()
  expect (balance.granted, balance.used, balance.expired) == (granted, used, expired)
  expect (balance.remaining, balance.extra) == (tokens.size, extra)
}

// The work on any set of days can use only the grants that touch those days, so the largest such
// shortfall is extra however the hours are shared out.
test "no other way of drawing the hours would charge less as extra" (
  offers: List<Offer>,
  jobs: List<Job>,
) {
  unavoidable = List.filled_by(256, days => {
    needed = jobs.filter(job => (days >> job.on) & 1 == 1).sum(job => job.minutes)
    in_reach = offers.filter(offer => (days >> offer.from) & ((2 << offer.days) - 1) != 0)
    needed - in_reach.sum(offer => offer.minutes)
  })

  expect play(offers, jobs, 7).ledger.extra == unavoidable.max()
}
