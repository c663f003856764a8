import unicode
import ../fixtures { acme, birch }
import ./forecast { forecast }
import ./helpers { ada_and_sam, day, issue_next, month, revise_from }
import ./terms { Grade, Terms }
import ./timesheet

const today = Date { year: 2027, month: 3, day: 10 }

fn desk_of(accounts: [Account]) -> Map<Text, Account> {
  Map.of(accounts, it => (it.name.lower_ascii(), it))
}

fn rows_of(lines: [Text]) -> List<Row> {
  timesheet.read("Day,Client,Consultant,Hours,Note,Grade\n{lines.join("\n")}")
}

fn plan_of(
  lines: [Text],
  ticked: List<Int> = [],
  accounts: List<Account> = [acme(), birch()],
) -> ImportPlan {
  plan_import(rows_of(lines), Set.of(ticked), desk_of(accounts), ada_and_sam, today)
}

fn verdicts(plan: ImportPlan) -> List<Verdict> { plan.outcomes.map(it => it.verdict) }

test "a newcomer's grade and spelling are those of their first row that's logged" {
  plan = plan_of([
    "2027-03-11,Acme,NOOR,1,,senior",
    "2027-03-08,Birch,Noor,1,,",
    "2027-03-08,Acme,noor,1,,senior",
    "2027-03-08,Acme,noor,1,,",
    "2027-03-08,Acme,sam,1,,standard",
    "2027-03-08,Acme,sam,1,,",
  ])
  expect plan.newcomers == [Consultant { name: "Noor", grade: :standard }]
  expect plan.outcomes.filter_map(it => it.booking).map(it => (it.report.consultant, it.charged))
    == [("Noor", 60), ("Noor", 90), ("Noor", 60), ("Sam", 60), ("Sam", 90)]
}

test "of two spellings on the team, the closer gives the grade" {
  both = [
    Consultant { name: "O'Neil", grade: :standard },
    Consultant { name: "O’Neil", grade: :senior },
  ]
  rows = rows_of(["O'Neil", "O’Neil", "o'neil", "o’neil"].map(it => "2027-03-08,Acme,{it},2"))
  plan = plan_import(rows, Set<Int>(), desk_of([acme()]), each(both, both.reversed()), today)
  expect plan.outcomes.filter_map(it => it.booking).map(it => (it.report.consultant, it.charged))
    == [("O'Neil", 120), ("O’Neil", 180), ("O'Neil", 120), ("O’Neil", 180)]
}

test "an archived client's rows can be repeats, but a tick doesn't log one" {
  var account = birch()
  account.set_archived(true)
  plan = plan_of(
    [
      "2027-03-05,Birch,Ada,1:40,Follow-up", "2027-02-03,Birch,Ada,11:40,",
      "2027-03-08,Birch,Ada,1",
    ],
    ticked: [2, 3, 4],
    accounts: [account],
  )
  expect verdicts(plan)
    == [:already_logged, :possible_repeat("Workshop", :archived), :refused(:archived)]
  expect plan.logged() == 0 and plan.effects.is_empty()
}

test "removed work accounts for no row, even before it has been credited" {
  var account = acme()
  account.withdraw(copy account.entries[0])
  expect verdicts(plan_of(["2027-02-15,Acme,Ada,11:50,Migration"], accounts: [account])) == [:late]
}

test "a row is refused if two clients have its name" {
  accounts = Map.of([1, 2], id => ("{id}", birch()))
  plan = plan_import(rows_of(["2027-03-08,Birch,Ada,1"]), Set<Int>(), accounts, ada_and_sam, today)
  expect verdicts(plan) == [:refused(:shared_name)]
}

// February is 2h over already, and March has 8h left.
test "added extra time is priced at the rate of its own month" {
  var account = birch()
  revise_from(edit account, "2027-03", Terms { monthly: 600, step: 30, extra_rate: 100 })
  plan = plan_of(["2027-02-08,Birch,Ada,1", "2027-03-08,Birch,Ada,10"], accounts: [account])
  expect plan.effects.map(it => (it.charged, it.extra, it.cost)) == [(660, 180, Money.units(29000))]
}

test "hours that run out tonight are still in hand" {
  var account = birch()
  account.add_block("Today", 120, today, today)
  plan = plan_of(["2027-03-10,Birch,Ada,1"], accounts: [account])
  expect plan.effects.map(it => (it.in_hand_before, it.in_hand_after)) == [(600, 540)]
}

// There are few choices, so that rows often match each other and the log.
type Choice = Int where 0 <= it <= 3

data Drawn {
  day: Choice,
  client: Choice,
  name: Choice,
  is_long: Bool,
  has_note: Bool,
  grade: Grade?,
}

fn Drawn.line(self) -> Text {
  date = ["2027-02-15", "2027-03-05", "2027-03-05", "2027-03-11"][@day]
  client = ["Acme", "birch", "Birch", "Cedar"][@client]
  name = ["Ada", "sam", "Noor", "noor"][@name]
  hours = if @is_long { "7.1" } else { "1:40" }
  "{date},{client},{name},{hours},{if @has_note { "Follow-up" } else { "" }},{@grade?.name else ""}"
}

data Desk { accounts: Map<Text, Account>, team: List<Consultant> }

fn Desk.plan(self, rows: [Row], ticked: List<Int> = []) -> ImportPlan {
  plan_import(rows, Set.of(ticked), @accounts, @team, today)
}

fn Desk.carry_out(edit self, plan: ImportPlan) {
  for id, edit account in @accounts {
    account.log_import("import", reports_for(plan.outcomes, id), today)
  }

  @team += plan.newcomers
}

// What the form does, with its tick for senior time left alone unless the row has a grade.
fn Desk.type_in(edit self, row: Row) {
  known = @team.first_where(it => it.name.equals_no_case_ascii(row.consultant))
  var report = row.report()
  if row.grade.is_empty() and known is some(member) { report.grade = member.grade }
  edit account = @accounts.get(row.client.lower_ascii()) else fail Refusal.out_of_date
  account.log(Report { ..report, consultant: known?.name else row.consultant }, today)
  if known is none {
    @team.push(Consultant { name: row.consultant, grade: report.grade })
  }
}

fn desk_after(earlier: [Drawn]) -> Desk {
  var desk = Desk { accounts: desk_of([acme(), birch()]), team: ada_and_sam }
  for row in rows_of(earlier.map(it => it.line())) {
    desk.type_in(row) catch _ {}
  }

  desk
}

test "importing the same rows again logs nothing" (
  earlier: List<Drawn>,
  sheet: List<Drawn>,
  ticks: List<Choice>,
) {
  var desk = desk_after(earlier)
  rows = rows_of(sheet.map(it => it.line()))
  desk.carry_out(desk.plan(rows, ticked: ticks.map(it => it + 2)))
  again = desk.plan(rows)
  expect again.logged() == 0 and again.newcomers.is_empty()
}

// The time charged, the hours in hand and the extra time as the screens have them, and the cents
// that the statements through March come to.
fn standing(take account: Account) -> List<Int> {
  lines = account.all_lines()
  left = forecast(account.contract, account.entries, today, 0).now().left()
  while account.issued.size < 2 { issue_next(edit account) }
  cents = account.issued.sum(it => it.statement.cost().units)
  [lines.sum(it => it.charge.minutes()), left, lines.sum(it => it.charge.extra), cents]
}

test "an import charges what its plan shows, and what typing its rows in order would have" (
  earlier: List<Drawn>,
  sheet: List<Drawn>,
  ticks: List<Choice>,
) {
  before = desk_after(earlier)
  plan = before.plan(rows_of(sheet.map(it => it.line())), ticked: ticks.map(it => it + 2))
  var imported = copy before, typed = copy before
  imported.carry_out(plan)
  for it in plan.outcomes {
    is_ticked = it.verdict is :possible_repeat(_, _) and ticks.any(tick => tick + 2 == it.row.line)
    if is_ticked or it.verdict is :new | :late { typed.type_in(it.row) }
  }

  expect imported.team == typed.team
  for id, account in imported.accounts {
    old_account = before.accounts.get(id) else panic("no client is added")
    expect typed.accounts.get(id)?.all_lines().map(it => (it.entry.report, it.charge))
      == account.all_lines().map(it => (it.entry.report, it.charge))
    (was, now) = (standing(old_account), standing(account))
    if plan.effects.first_where(it => it.client_id == id) is some(effect) {
      expect effect.in_hand_before == was[1]
      expect now == [
        was[0] + effect.charged,
        effect.in_hand_after,
        was[2] + effect.extra,
        was[3] + effect.cost.units,
      ]
    } else {
      expect account == old_account
    }
  }
}

data Spelling { person: Choice, gaps: (Choice, List<Choice>), is_curly: Bool, is_upper: Bool }

// The four people differ by a space, an apostrophe or an accent.
fn Spelling.name(self) -> Text {
  gap = ([@gaps.0] + @gaps.1).map(it => [" ", "\u{a0}", "\u{202f}", "\u{2007}"][it]).join("")
  name = ["Jo O'Neil", "JoO'Neil", "Jo ONeil", "Jo O'Néil"][@person]
    .replace(" ", gap)
    .replace("'", if @is_curly { "’" } else { "'" })
  if @is_upper { unicode.upper(name) } else { name }
}

test "however a name is spaced or its apostrophe drawn, it's that person's and nobody else's" (
  first: Spelling,
  second: Spelling,
) {
  var desk = desk_after([])
  desk.carry_out(desk.plan(rows_of(["2027-03-08,Acme,{first.name()},2,,senior"])))
  plan = desk.plan(rows_of([
    "2027-03-08,Acme,{second.name()},2,,",
    "2027-03-09,Acme,{second.name()},2,,",
  ]))

  logged = plan.outcomes.filter_map(it => it.booking).map(it => (it.report.consultant, it.charged))
  if first.person == second.person {
    expect logged == [(first.name(), 180)] and plan.newcomers.is_empty()
  } else {
    expect logged == List.filled(2, (second.name(), 120)) and plan.newcomers.size == 1
  }
}
