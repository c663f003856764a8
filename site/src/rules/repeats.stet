// Tells work that's being reported a second time from work that's new.
import time { Date }
import ./books { Entry, Report }
import ./team { consultant_key }

// All that counts of a piece of work, but for its note. The grade plays no part.
pub data Gist { client_id: Text, day: Date, consultant: Text, worked: Int }
pub data Piece { gist: Gist, note: Text }

pub type Repeat = fresh | exact | possible(logged_note: Text)
pub data Finding { piece: Piece, repeat: Repeat }

pub fn piece_of(client_id: Str, report: Report) -> Piece {
  consultant = consultant_key(report.consultant)
  Piece {
    gist: Gist { client_id, day: report.day, consultant, worked: report.worked },
    note: report.note,
  }
}

// Each logged piece accounts for one row at most: exact matches first, and then possible repeats,
// both from the top.
pub fn find_repeats(rows: [Piece], logged: [Piece]) -> List<Finding> {
  claim result.map(it => it.piece) == rows

  // A row is already logged unless the rows above it have used up its exact matches.
  claim every i, it in result {
    (it.repeat == :exact) == (copies(it.piece, rows[..i]) < copies(it.piece, logged))
  }

  // Nothing is billed twice, and nothing is lost: the new rows are just those by which the
  // timesheet outnumbers the log, whatever the notes say.
  claim every gist: Gist {
    found_as(:fresh, gist, result) == max(0, alike(gist, rows) - alike(gist, logged))
  }

  // The notes of the logged pieces that haven't accounted for a row yet.
  var spare = Map<Gist, List<Text>>()
  for at, piece in logged {
    invariant every gist: Gist { (spare.get(gist)?.size else 0) == alike(gist, logged[..at]) }
    invariant every it: Piece { spare_copies(it, spare) == copies(it, logged[..at]) }

    spare.get_or_insert(piece.gist, []).push(piece.note)
  }

  var first_pass = List<Finding>()
  for at, piece in rows {
    invariant first_pass.map(it => it.piece) == rows[..at]
    invariant every it in first_pass { it.repeat is :exact | :fresh }
    invariant every it: Piece {
      spare_copies(it, spare) == max(0, copies(it, logged) - copies(it, rows[..at]))
    }

    invariant every gist: Gist {
      (spare.get(gist)?.size else 0) == alike(gist, logged) - found_as(:exact, gist, first_pass)
        and found_as(:exact, gist, first_pass) + found_as(:fresh, gist, first_pass)
          == alike(gist, rows[..at])
    }

    invariant every i, it in first_pass {
      (it.repeat == :exact) == (copies(it.piece, rows[..i]) < copies(it.piece, logged))
    }

    edit notes = spare.get_or_insert(piece.gist, [])
    if notes.find(piece.note) is some(position) {
      _ = notes.remove(position)
      first_pass.push(Finding { piece, repeat: :exact })
    } else {
      first_pass.push(Finding { piece, repeat: :fresh })
    }
  }

  var findings = List<Finding>()
  for at, found in first_pass {
    invariant findings.size == at and every i, it in findings {
      it.piece == first_pass[i].piece and (it.repeat == :exact) == (first_pass[i].repeat == :exact)
    }

    invariant every gist: Gist {
      over = found_as(:fresh, gist, first_pass[..at])
        + found_as(:exact, gist, first_pass)
        - alike(gist, logged)
      (spare.get(gist)?.size else 0) == max(0, -over)
        and found_as(:fresh, gist, findings) == max(0, over)
    }

    edit notes = spare.get_or_insert(found.piece.gist, [])
    if found.repeat == :fresh and not notes.is_empty() {
      findings.push(Finding { piece: found.piece, repeat: :possible(notes.remove(0)) })
    } else {
      findings.push(found)
    }
  }

  findings
}

spec fn copies(piece: Piece, pieces: [Piece]) -> Int { pieces.count(it => it == piece) }
spec fn alike(gist: Gist, pieces: [Piece]) -> Int { pieces.count(it => it.gist == gist) }

spec fn spare_copies(piece: Piece, spare: Map<Gist, List<Text>>) -> Int {
  spare.get(piece.gist)?.count(note => note == piece.note) else 0
}

spec fn found_as(repeat: Repeat, gist: Gist, findings: [Finding]) -> Int {
  findings.count(it => it.piece.gist == gist and it.repeat == repeat)
}

// Once the new rows have been logged, with anything else, none of the same rows is new.
pub proof fn nothing_is_new_twice(rows: [Piece], logged: [Piece], later: [Piece]) {
  claim if find_repeats(rows, logged) returns first and find_repeats(rows, later) returns second {
    is_logged = every gist: Gist {
      alike(gist, later) >= alike(gist, logged) + found_as(:fresh, gist, first)
    }

    if is_logged {
      every it in second {
        found_as(:fresh, it.piece.gist, second) == 0 and it.repeat != :fresh
      }
    }
  }
}

// The same for one report, against one client's entries.
pub fn repeat_among(entries: [Entry], report: Report) -> Repeat {
  that_day = entries.filter(entry => entry.report.day == report.day)
  find_repeats([piece_of("", report)], that_day.map(entry => piece_of("", entry.report)))[0].repeat
}
