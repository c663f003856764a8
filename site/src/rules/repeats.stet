// Tells work that's being reported a second time from work that's new.
import time { Date }
import unicode
import ./books { Entry, Report }

// All that counts of a piece of work, but for its note. The grade plays no part.
pub data Gist { client_id: Text, day: Date, consultant: Text, worked: Int }
pub data Piece { gist: Gist, note: Text }

pub type Repeat = fresh | exact | possible(logged_note: Text)
pub data Finding { piece: Piece, repeat: Repeat }

pub fn piece_of(client_id: Str, report: Report) -> Piece {
  consultant = unicode.name_key(report.consultant)
  Piece {
    gist: Gist { client_id, day: report.day, consultant, worked: report.worked },
    note: report.note,
  }
}

// Each logged piece accounts for one row at most: exact matches first, and then possible repeats,
// both from the top.
pub fn find_repeats(rows: [Piece], logged: [Piece]) -> List<Finding> {
  // The notes of the logged pieces that haven't accounted for a row yet.
  var spare = Map<Gist, List<Text>>()
  for piece in logged { spare.get_or_insert(piece.gist, []).push(piece.note) }

  var first_pass = List<Finding>()
  for piece in rows {
    edit notes = spare.get_or_insert(piece.gist, [])
    if notes.find(piece.note) is some(position) {
      _ = notes.remove(position)
      first_pass.push(Finding { piece, repeat: :exact })
    } else {
      first_pass.push(Finding { piece, repeat: :fresh })
    }
  }

  var findings = List<Finding>()
  for found in first_pass {
    edit notes = spare.get_or_insert(found.piece.gist, [])
    if found.repeat == :fresh and not notes.is_empty() {
      findings.push(Finding { piece: found.piece, repeat: :possible(notes.remove(0)) })
    } else {
      findings.push(found)
    }
  }

  findings
}

// The same for one report, against one client's entries.
pub fn repeat_among(entries: [Entry], report: Report) -> Repeat {
  that_day = entries.filter(entry => entry.report.day == report.day)
  find_repeats([piece_of("", report)], that_day.map(entry => piece_of("", entry.report)))[0].repeat
}
