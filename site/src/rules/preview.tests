import ./calendar { days_after }
import ./helpers { day, month, report }
import ./terms { Worked }

type Offset = Int where 0 <= it <= 58
data Piece { offset: Offset, worked: Worked }

fn Piece.report(self) -> Report { report("{days_after(day("2026-01-01"), @offset)}", @worked) }

test "a preview is what the log then shows, for new work and for an edit" (
  pieces: List<Piece>,
  piece: Piece,
  choice: u8,
) {
  today = day("2026-03-01")
  var account = Account("Acme", :usd, month("2026-01"), Terms { monthly: 600, rollover: 240 })
  for it in pieces { account.log(it.report(), today) }
  edited = account.entries.get(choice % (pieces.size + 1))
  shown = preview(account, piece.report(), today, replacing: edited)

  others = account.all_lines().filter(line => line.entry != edited)
  entry = account.log(piece.report(), today)
  if edited is some(it) { account.withdraw(it) }
  lines = account.all_lines()
  expect lines.first_where(line => line.entry == entry)?.charge == shown.charge
  expect lines.filter(line => line.entry != entry).sum(line => line.charge.extra)
    == others.sum(line => line.charge.extra) + shown.displaced
}
