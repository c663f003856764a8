import ./helpers { day, report }

fn noted(note: Str, worked: Int = 100) -> Piece {
  Piece {
    gist: Gist { client_id: "birch", day: day("2027-03-05"), consultant: "ada", worked },
    note,
  }
}

fn repeats_of(rows: [Text], logged: [Text]) -> List<Repeat> {
  find_repeats(rows.map(it => noted(it)), logged.map(it => noted(it))).map(it => it.repeat)
}

test "an entry accounts for one row, and for an exact match before a possible one" {
  expect repeats_of(["Chasing", "Follow-up", "Follow-up"], ["Follow-up"])
    == [:fresh, :exact, :fresh]
  expect repeats_of(["A", "B", "C"], ["B", "D"]) == [:possible("D"), :exact, :fresh]
  expect repeats_of(["A", "A"], []) == [:fresh, :fresh]
}

test "grade and the case of a name play no part, and all else does" {
  logged = Report { ..report("2027-03-05", 100), note: "Call" }
  entries = [Entry { id: 1, report: logged }]
  expect repeat_among(entries, Report { ..logged, consultant: "ADA", grade: :senior }) == :exact
  expect repeat_among(entries, Report { ..logged, note: "call" }) == :possible("Call")
  for other in [
    Report { ..logged, consultant: "Adá" },
    Report { ..logged, worked: 101 },
    Report { ..logged, day: day("2027-03-04") },
  ] {
    expect repeat_among(entries, other) == :fresh
  }

  expect find_repeats([piece_of("acme", logged)], [piece_of("birch", logged)])[0].repeat == :fresh
}

type Few = Int where 0 <= it <= 2

test "repeats are those that are found by crossing entries off a list" (
  sheet: List<(Few, Few)>,
  log: List<(Few, Few)>,
) {
  var left = copy log, expected = List.filled(sheet.size, Repeat.fresh)
  for i, row in sheet {
    _ = left.remove(left.find(row) else continue)
    expected[i] = :exact
  }

  for i, row in sheet {
    if expected[i] == :exact { continue }
    expected[i] = :possible("{left.remove(left.find_where(it => it.0 == row.0) else continue).1}")
  }

  (rows, logged) =
    (sheet.map(it => noted("{it.1}", worked: it.0)), log.map(it => noted("{it.1}", worked: it.0)))
  expect find_repeats(rows, logged).map(it => it.repeat) == expected
}
