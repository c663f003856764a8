// What importing a timesheet would do. The preview shows a plan, and a yes carries it out.
import time { Date, YearMonth }
import ./account { Account, Currency, client_key }
import ./books { Report, books_through, charged }
import ./reckoning
import ./refusal { Refusal }
import ./repeats { Piece, Repeat, find_repeats, piece_of }
import ./statement { totals_through }
import ./team { Consultant, consultant_key, member_called }
import ./terms { Money }
import ./timesheet/row { Flaw, Row }

// Why a row can't be logged.
pub type Reason = unreadable(Flaw) | unknown_client | shared_name | archived | bad_day(Refusal)

pub type Verdict =
  | new
  | late
  | already_logged
  // It can't be ticked if it's barred.
  | possible_repeat(logged_note: Text, barred_by: Reason?)
  | refused(Reason)

pub data Booking { client_id: Text, report: Report, charged: Int, is_late: Bool }

// A row that has no booking is skipped.
pub data Outcome { row: Row, verdict: Verdict, booking: Booking? = none }

// What its rows do to one client. The extra time includes other work that they push into extra.
pub data Effect {
  key client_id: Text,
  name: Text,
  currency: Currency,
  charged: Int,
  in_hand_before: Int,
  in_hand_after: Int,
  extra: Int,
  cost: Money,
}

// There's an outcome for each row, and an effect for each client with a row that can be logged.
pub data ImportPlan { outcomes: List<Outcome>, newcomers: List<Consultant>, effects: List<Effect> }

pub fn ImportPlan.logged(self) -> Int { @outcomes.count(it => it.booking is not none) }
pub fn ImportPlan.skipped(self) -> Int { @outcomes.size - @logged() }
pub fn ImportPlan.client_ids(self) -> List<Text> { @effects.map(it => it.client_id) }

pub fn reports_for(outcomes: [Outcome], client_id: Str) -> List<Report> {
  outcomes.filter_map(it => if it.booking?.client_id == client_id {
    it.booking?.report
  } else {
    none
  })
}

// `ticked` has the lines of the possible repeats that are to be logged all the same.
pub fn plan_import(
  rows: [Row],
  ticked: Set<Int>,
  accounts: Map<Text, Account>,
  team: [Consultant],
  today: Date,
) -> ImportPlan {
  claim result.outcomes.map(it => it.row) == rows

  // Just the new, the late and the ticked are logged, and only if the form would take them.
  claim every it in result.outcomes {
    is_rightly_booked(it, ticked.has(it.row.line), accounts, today)
  }

  var roster = Roster(team), outcomes = List<Outcome>(), client_ids = Set<Text>()
  for position, reading in read_against(rows, accounts) {
    invariant outcomes.map(it => it.row) == rows[..position]

    row = rows[position]
    match reading {
      :refused(reason) => outcomes.push(Outcome { row, verdict: :refused(reason) })
      :work(client_id, report, repeat) => {
        account = accounts.get(client_id) else panic("a row's client is one of these")
        verdict = judge(account, report.day, repeat, today)
        if verdict.can_be_logged() { client_ids.add(client_id) }
        booking = if verdict.is_logged(ticked.has(row.line)) {
          book(client_id, account, roster.sign(report, not row.grade.is_empty()))
        } else {
          none
        }

        outcomes.push(Outcome { row, verdict, booking })
      }
    }
  }

  var effects = List<Effect>()
  for id in client_ids {
    account = accounts.get(id) else panic("a row's client is one of these")
    effects.push(effect_on(id, account, reports_for(outcomes, id), today))
  }

  ImportPlan { outcomes, newcomers: roster.newcomers, effects }
}

spec fn is_rightly_booked(
  it: Outcome,
  is_ticked: Bool,
  accounts: Map<Text, Account>,
  today: Date,
) -> Bool {
  is_wanted = match it.verdict {
    :new | :late => true
    :possible_repeat(_, barred_by) => is_ticked and barred_by is none
    :already_logged | :refused(_) => false
  }

  booking = it.booking else return not is_wanted
  account = accounts.get(booking.client_id) else return false
  is_wanted
    and not account.is_archived
    and account.contract.start.first_day() <= booking.report.day <= today
}

type Reading = refused(Reason) | work(client_id: Text, report: Report, repeat: Repeat)

// Finds each row's client, and whether their log has its work.
fn read_against(rows: [Row], accounts: Map<Text, Account>) -> List<Reading> {
  claim result.size == rows.size

  var ids_by_name = Map<Text, List<Text>>()
  for id, account in accounts {
    ids_by_name.get_or_insert(client_key(account.name), []).push(id)
  }

  var readings = rows.map(row => identify(row, ids_by_name))
  pieces =
    readings.filter_map(it => if it is :work(id, report, _) { piece_of(id, report) } else { none })
  findings = find_repeats(pieces, logged_beside(pieces, accounts))
  var next = 0
  for edit reading in readings {
    :work(id, report, _) = reading else continue
    reading = :work(id, report, findings[next].repeat)
    next += 1
  }

  readings
}

fn identify(row: Row, ids_by_name: Map<Text, List<Text>>) -> Reading {
  report = row.report() catch flaw { return :refused(:unreadable(flaw)) }
  ids = ids_by_name.get(client_key(row.client)) else return :refused(:unknown_client)
  if ids is [id] { :work(id, report, :fresh) } else { :refused(:shared_name) }
}

// The work that's logged on the days of these pieces, since no other could match them.
fn logged_beside(pieces: [Piece], accounts: Map<Text, Account>) -> List<Piece> {
  days = Set.of(pieces.map(piece => piece.gist.day))
  var logged = List<Piece>()
  for id, account in accounts {
    for entry in account.entries {
      if days.has(entry.report.day) { logged.push(piece_of(id, entry.report)) }
    }
  }

  logged
}

fn judge(account: Account, day: Date, repeat: Repeat, today: Date) -> Verdict {
  match (repeat, bar_to(account, day, today)) {
    (:exact, _) => :already_logged
    (:possible(note), bar) => :possible_repeat(note, bar)
    (:fresh, some(reason)) => :refused(reason)
    (:fresh, none) => if account.is_closed(day) { :late } else { :new }
  }
}

fn bar_to(account: Account, day: Date, today: Date) -> Reason? {
  if account.is_archived { return :archived }
  account.check_day(day, today) catch refusal { return :bad_day(refusal) }
  none
}

fn Verdict.can_be_logged(self) -> Bool { @is_logged(true) }

fn Verdict.is_logged(self, is_ticked: Bool) -> Bool {
  self is :new | :late or (is_ticked and self is :possible_repeat(_, none))
}

fn book(client_id: Str, account: Account, report: Report) -> Booking {
  Booking {
    client_id,
    report,
    charged: charged(account.contract, report),
    is_late: account.is_closed(report.day),
  }
}

// The team as it is when a row's turn comes.
type Roster { by_key: Map<Text, List<Consultant>>, newcomers: List<Consultant> = [] }

fn Roster.new(team: [Consultant]) -> Roster {
  var by_key = Map<Text, List<Consultant>>()
  for member in team {
    by_key.get_or_insert(consultant_key(member.name), []).push(member)
  }

  Roster { by_key }
}

// A name that's new joins the team, and one that isn't is spelled as it was before.
fn Roster.sign(edit self, report: Report, has_grade: Bool) -> Report {
  edit alike = @by_key.get_or_insert(consultant_key(report.consultant), [])
  if member_called(report.consultant, alike) is some(known) {
    grade = if has_grade { report.grade } else { known.grade }
    return Report { ..report, consultant: known.name, grade }
  }

  newcomer = Consultant { name: report.consultant, grade: report.grade }
  alike.push(newcomer)
  @newcomers.push(newcomer)
  report
}

fn effect_on(client_id: Str, before: Account, reports: [Report], today: Date) -> Effect {
  var after = copy before
  after.log_import("", reports, today) catch _ { panic("these days have been checked") }
  (extra, cost) = added_extra(before, after, today.year_month())
  Effect {
    client_id,
    name: before.name,
    currency: before.currency,
    charged: reports.sum(report => charged(before.contract, report)),
    in_hand_before: in_hand(before, today),
    in_hand_after: in_hand(after, today),
    extra,
    cost,
  }
}

// The difference to the extra time and the money that the statements through `month` will come to.
fn added_extra(before: Account, after: Account, month: YearMonth) -> (Int, Money) {
  claim result.0
    == reckoning.extra(after.contract, after.entries, month.last_day())
      - reckoning.extra(before.contract, before.entries, month.last_day())
  claim result.1.units
    == reckoning.cost(after.contract, after.entries, month)
      - reckoning.cost(before.contract, before.entries, month)

  was = totals_through(before.contract, before.entries, month)
  now = totals_through(after.contract, after.entries, month)
  (now.balance.extra - was.balance.extra, now.cost - was.cost)
}

fn in_hand(account: Account, today: Date) -> Int {
  books_through(account.contract, account.entries, today).ledger.available().sum(pool => pool.left)
}
