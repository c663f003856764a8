import ./calendar { days_after }
import ./helpers { day, issue_next, month, report }
import ./terms { Worked }

type Offset = Int where 0 <= it <= 58
data Piece { offset: Offset, worked: Worked }

fn Piece.report(self) -> Report { report("{days_after(day("2026-01-01"), @offset)}", @worked) }

test "a preview is what the log then shows, for new work and for an edit" (
  pieces: List<Piece>,
  piece: Piece,
  choice: u8,
  is_january_stated: Bool,
) {
  today = day("2026-03-01")
  var account = Account("Acme", :usd, month("2026-01"), Terms { monthly: 600, rollover: 240 })
  for it in pieces { account.log(it.report(), today) }
  if is_january_stated { issue_next(edit account) }
  edited = account.entries.get(choice % (pieces.size + 1))
  same_day = Report { ..piece.report(), day: edited?.report.day else today }
  report = each(piece.report(), same_day, edited?.report else same_day)
  shown = preview(account, report, today, replacing: edited)

  others = account.all_lines().filter(line => line.entry != edited)
  entry = match edited {
    none => account.log(report, today)
    some(it) => if it.report == report { it } else { account.amend(it, report, today) }
  }

  lines = account.all_lines()
  expect lines.first_where(line => line.entry == entry)?.charge == shown.charge
  expect lines.filter(line => line.entry != entry).sum(line => line.charge.extra)
    == others.sum(line => line.charge.extra) + shown.displaced
}
