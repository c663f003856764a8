import ./helpers { figures, month, report }
import ./ledger { Source }

// Ten hours a month, of which four roll over. Extra time costs 120 an hour, and 180 from February.
fn ten_hours() -> Contract {
  terms = Terms { monthly: 600, rollover: 240, extra_rate: 120 }
  var contract = Contract { start: month("2026-01"), first_terms: terms }
  contract.revise(month("2026-02"), Terms { ..terms, extra_rate: 180 })
  contract
}

fn nothing_stated() -> Stated { Stated { balance: Balance.zero(), cost: 0 } }

test "a statement shows what was used, expired and carried forward" {
  entries = [
    Entry { id: 1, report: report("2026-01-31", 100, grade: :senior) },
    Entry { id: 2, report: report("2026-01-01", 50) },
    Entry { id: 3, report: report("2026-02-01", 60) },
  ]
  january = draw_up(month("2026-01"), ten_hours(), entries, [], nothing_stated())
  expect january.work.map(line => (line.entry.id, line.charge.minutes())) == [(2, 60), (1, 158)]
  expect figures(january.total()) == [600, 218, 142, 240, 0]
  expect january.carried.map(pool => pool.left) == [240]
  expect not january.has_corrections() and january.cost() == 0
}

test "a late entry takes back expired hours, and pushes later work into extra" {
  in_february = Entry { id: 1, report: report("2026-02-10", 840) }
  february = draw_up(month("2026-02"), ten_hours(), [in_february], [], nothing_stated())
  expect figures(february.closing) == [1200, 840, 360, 0, 0]

  // It takes January's six expired hours, and one of the four that February had used.
  entries = [
    Entry { ..in_february, stated_in: month("2026-02") },
    Entry { id: 2, report: report("2026-01-20", 420) },
  ]
  stated = Stated { balance: february.closing, cost: 0 }
  march = draw_up(month("2026-03"), ten_hours(), entries, [], stated)
  expect march.late.map(line => line.entry.id) == [2]
  expect figures(march.corrections()) == [0, 360, -360, 0, 60]
  expect figures(march.this_month()) == [600, 0, 360, 240, 0]
  expect (march.correction_cost, march.month_cost) == (180, 0)
}

// Both grants end up empty, so the totals would be the same if the first piece had skipped ahead.
test "early work takes the hours that expire first, even if later work would have emptied them" {
  entries = [
    Entry { id: 1, report: report("2026-01-20", 540) },
    Entry { id: 3, report: report("2026-01-05", 60) },
    Entry { id: 2, report: report("2026-01-05", 30) },
  ]
  january = draw_up(month("2026-01"), ten_hours(), entries, [], nothing_stated())
  (monthly, rollover) = (Source.monthly(month("2026-01")), Source.rollover(month("2026-01")))
  expect january.work.map(line => (line.entry.id, line.charge.extra)) == [(2, 0), (3, 0), (1, 30)]
  expect january.work.flat_map(line => line.charge.draws.map(it => (it.grant.source, it.minutes)))
    == [(monthly, 30), (monthly, 60), (monthly, 270), (rollover, 240)]
}

test "late extra time is priced at the rate of the month that it was done in" {
  entries = [Entry { id: 1, report: report("2026-01-20", 660) }]
  expect draw_up(month("2026-02"), ten_hours(), entries, [], nothing_stated()).correction_cost
    == 120
}
