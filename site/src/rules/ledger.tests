import ./helpers { day }

fn block(id: Int, minutes: Size, from: Str, through: Str) -> Grant {
  Grant { source: :block(id, ""), minutes, from: day(from), through: day(through) }
}

test "work draws on the soonest-expiring hours, then the next, and then is extra" {
  (long, short) =
    (block(1, 60, "2026-01-01", "2026-06-30"), block(2, 30, "2026-01-05", "2026-01-31"))
  var ledger = Ledger([long, short], day("2026-01-10"))
  expect ledger.charge(20) == Charge { draws: [Draw { grant: short, minutes: 20 }], extra: 0 }
  expect ledger.charge(100) == Charge {
    draws: [Draw { grant: short, minutes: 10 }, Draw { grant: long, minutes: 60 }],
    extra: 30,
  }
}

test "hours are valid on their first and last days, and on no others" {
  var ledger = Ledger([block(1, 60, "2026-01-05", "2026-01-31")], day("2026-01-04"))
  expect ledger.charge(10).extra == 10
  expect ledger.closing_balance() == Balance { extra: 10 }
  ledger.advance_to(day("2026-01-05"))
  expect ledger.charge(10).extra == 0
  expect ledger.closing_balance() == Balance { granted: 60, used: 10, remaining: 50, extra: 10 }
  ledger.advance_to(day("2026-01-31"))
  expect ledger.charge(10).extra == 0
  expect ledger.closing_balance() == Balance { granted: 60, used: 20, expired: 40, extra: 10 }
  ledger.advance_to(day("2026-02-01"))
  expect ledger.charge(10).extra == 10
}

test "of two grants that expire together, the older goes first" {
  (newer, older) =
    (block(1, 60, "2026-02-01", "2026-02-28"), block(2, 60, "2026-01-01", "2026-02-28"))
  expect Ledger([newer, older], day("2026-02-02")).available().map(it => it.grant) == [older, newer]
}
