import ./calendar { days_after }
import ./helpers { day, figures, issue_next, month, report, revise_from }
import ./terms { Grade, Worked }

fn ten_hours() -> Account {
  Account("Acme", :usd, month("2026-01"), Terms { monthly: 600, rollover: 240, extra_rate: 120 })
}

test "work can't be dated in the future or before the contract" {
  var account = ten_hours()
  today = day("2026-01-15")
  expect account.log(report("2026-01-16", 30), today) fails :in_the_future
  expect account.log(report("2025-12-31", 30), today) fails :before_contract(_)
  account.log(report("2026-01-01", 30), today)
  account.log(report("2026-01-15", 30), today)
}

test "a statement is issued once, after its month, and only as it was shown" {
  var account = ten_hours()
  stale = account.next_statement()
  account.log(report("2026-01-10", 30), day("2026-01-31"))
  shown = account.next_statement()
  expect account.issue(shown, day("2026-01-31")) fails :month_not_over
  expect account.issue(stale, day("2026-02-01")) fails :out_of_date
  account.issue(shown, day("2026-02-01"))
  expect account.issue(shown, day("2026-03-01")) fails :out_of_date
}

test "a late entry is a correction on the next statement, and on no later one" {
  var account = ten_hours()
  issue_next(edit account)
  account.log(report("2026-01-31", 420), day("2026-02-03"))
  expect figures(account.issued[0].statement.total()) == [600, 0, 360, 240, 0]
  expect figures(account.next_statement().corrections()) == [0, 420, -360, -60, 0]
  issue_next(edit account)
  expect not account.next_statement().has_corrections()
  expect account.next_statement().corrections() == Balance.zero()
}

test "withdrawing stated work credits it, and putting it back cancels the credit" {
  var account = ten_hours()
  logged = account.log(report("2026-01-10", 660), day("2026-02-01"))
  issue_next(edit account)
  entry = account.withdraw(logged)
  expect figures(account.next_statement().corrections()) == [0, -600, 360, 240, -60]
  expect account.next_statement().cost() == -120
  account.put_back(entry)
  expect not account.next_statement().has_corrections()
  expect account.put_back(entry) fails :out_of_date
  account = ten_hours()
  expect account.put_back(entry) fails :out_of_date
}

test "an edit keeps its turn only if the entry is on no statement, and its day is the same" {
  today = day("2026-02-03")
  var account = ten_hours()

  // The month may be stated before this is logged, which makes it late, or after it was seen.
  stated = each("never", "before", "after")
  if stated == "before" { issue_next(edit account) }
  seen = account.log(report(each("2026-01-10", "2026-01-09"), 600), today)
  account.log(report("2026-01-10", 60), today)
  if stated == "after" { issue_next(edit account) }

  account.amend(seen, Report { ..report("2026-01-10", 600), note: "Mended" }, today)
  keeps_turn = stated != "after" and seen.report.day == day("2026-01-10")
  expect account.all_lines().map(line => (line.entry.report.worked, line.charge.extra))
    == if keeps_turn { [(600, 0), (60, 60)] } else { [(60, 0), (600, 60)] }
  expect account.withdrawn.size == if stated == "after" { 1 } else { 0 }
  expect account.amend(seen, report("2026-01-10", 30), today) fails :out_of_date
}

test "an import is logged whole or not at all" {
  var account = ten_hours()
  reports = [report("2026-01-10", 30), report(each("2026-01-16", "2025-12-31"), 30)]
  expect account.log_import("x", reports, day("2026-01-15")) fails _
  expect account == ten_hours()
}

test "taking back an import leaves what was edited, even back again, and what it didn't log" {
  today = day("2026-01-15")
  var account = ten_hours()
  same = report("2026-01-10", 30)
  account.log(same, today)
  account.log_import("first", [same, same, same], today)
  account.log_import("second", [same], today)
  account.amend(account.amend(account.entries[1], report("2026-01-10", 45), today), same, today)
  account.put_back(account.withdraw(copy account.entries[2]))
  account.withdraw_import("first")
  expect account.entries.map(entry => entry.id) == [1, 2, 5]
}

// A backup can put another contract under the same id, while Undo is still on offer.
test "work from before the contract isn't put back" {
  var earlier = Account("Acme", :usd, month("2025-12"), Terms { monthly: 600 })
  entry = earlier.log(report("2025-12-31", 30), day("2026-01-15"))
  var account = ten_hours()
  account.withdraw(account.log(report("2026-01-01", 30), day("2026-01-15")))
  expect account.put_back(entry) fails :before_contract(_)
}

test "what was bought for a stated month can't change" {
  var account = ten_hours()
  account.add_block("Audit", 60, day("2026-01-31"), day("2026-01-31"))
  audit = account.contract.blocks[0]
  issue_next(edit account)
  expect account.remove_block(audit) fails :already_stated(_)
  expect account.add_block("", 60, day("2026-01-31"), day("2026-03-01")) fails :already_stated(_)
  expect revise_from(edit account, "2026-01", Terms { monthly: 0 }) fails :already_stated(_)

  expect account.add_block(
    "",
    60,
    day("2026-02-02"),
    day("2026-02-01"),
  ) fails :ends_before_it_begins
  revise_from(edit account, "2026-02", Terms { monthly: 0 })
}

test "new terms are refused after a change to any month's terms, but not to the blocks" {
  var account = ten_hours()
  seen = copy account.contract
  account.add_block("Audit", 60, day("2026-01-31"), day("2026-01-31"))
  account.revise(seen, month(each("2026-01", "2026-06")), Terms { monthly: 60 })
  expect account.revise(seen, month("2026-03"), Terms { monthly: 0 }) fails :terms_out_of_date
}

// January's 8h take its 6h that don't roll over, and then 2h of the block or of the 4h that do.
fn with_two_statements(last_day: Str) -> Account {
  var account = ten_hours()
  account.add_block("Audit", 180, day("2026-01-05"), day(last_day))
  account.log(report("2026-01-10", 480), day("2026-01-31"))
  for _ in 0..2 { issue_next(edit account) }
  account
}

fn change_first_block(edit account: Account, last_day: Str) {
  account.change_last_day(copy account.contract.blocks[0], day(last_day))
}

test "a block that outlasts the statements can be given any day after them" {
  before = with_two_statements(each("2026-03-01", "2026-06-30"))
  var account = copy before
  last_day = each("2026-03-01", "2026-04-15", "9999-12-31")
  change_first_block(edit account, last_day)
  expect account.contract.blocks == [Block { ..before.contract.blocks[0], through: day(last_day) }]
  expect account.issued == before.issued and account.agrees_with_statements()
  expect account.next_statement().corrections() == Balance.zero()
}

test "a last day is refused if it would change a stated month's figures" {
  (was, last_day, first_changed) = each(
    // Hours that were carried forward would expire.
    ("2026-03-01", "2026-02-28", "2026-02"),
    ("2026-06-30", "2026-01-05", "2026-01"),
    // Hours that expired would come back.
    ("2026-02-28", "2026-03-01", "2026-02"),
    ("2026-01-31", "2026-06-30", "2026-01"),
    // Stated work would draw on other hours, and leave these to expire.
    ("2026-01-10", "2026-01-09", "2026-01"),
    // The hours would expire a month later, though the totals since would be the same.
    ("2026-01-31", "2026-02-01", "2026-01"),
  )
  var account = with_two_statements(was)
  expected = Refusal.alters_stated(month(first_changed))
  change_first_block(edit account, last_day) catch refusal { expect refusal == expected }
  expect account == with_two_statements(was)
}

test "a last day in a stated month is taken if the month's figures stay the same" {
  var account = with_two_statements("2026-01-09")

  // The block's 3h and 2h of January's rollover expired unused, and late work can draw on them.
  account.log(report("2026-01-08", 300), day("2026-03-02"))
  expect figures(account.next_statement().corrections()) == [0, 300, -300, 0, 0]
  change_first_block(edit account, "2026-01-07")
  expect figures(account.next_statement().corrections()) == [0, 120, -120, 0, 180]
  expect account.agrees_with_statements()
}

test "work that's been withdrawn still holds a stated month's figures, until it's credited" {
  var account = with_two_statements("2026-01-10")
  account.withdraw(copy account.entries[0])
  expect change_first_block(edit account, "2026-01-09") fails :alters_stated(_)
  issue_next(edit account)
  change_first_block(edit account, "2026-01-09")
  expect account.agrees_with_statements()
}

test "a last day can't be before the first, or be given to a block that isn't as it was seen" {
  var account = ten_hours()
  account.add_block("Audit", 60, day("2026-01-05"), day("2026-01-31"))
  seen = copy account.contract.blocks[0]
  expect account.change_last_day(seen, day("2026-01-04")) fails :ends_before_it_begins
  account.change_last_day(seen, day("2026-01-05"))
  expect account.change_last_day(
    seen,
    day(each("2026-01-05", "2026-01-31")),
  ) fails :last_day_out_of_date
}

test "an archived client needs statements until all their work is stated" {
  var account = ten_hours()
  account.set_archived(true)
  entry = account.log(report("2026-01-10", 30), day("2026-01-31"))
  expect account.needs_statements()
  issue_next(edit account)
  expect not account.needs_statements()
  account.withdraw(entry)
  expect account.needs_statements()
}

// The page's first version saved this, after a change of terms, late work and a withdrawal.
const first_saved: [u8] = embed "golden/first_account.json"

test "an account that an earlier version saved is read, and is saved again as it was" {
  account = json.decode<Account>(first_saved)
  expect json.encode(account).bytes == first_saved.trim()
  expect account.next_statement().late.size == 1 and account.next_statement().withdrawn.size == 1
}

// Reads that account, with the first `text` in it changed.
fn read_altered(text: Str, altered: Str) -> Account? {
  (before, some(after)) = first_saved.utf8_lossy().cut_text(text) else panic("that isn't in it")
  json.try_decode<Account>("{before}{altered}{after}")
}

test "no statement is issued if the log or the contract disagrees with those that are out" {
  (text, altered) = each(
    // Stated work is shorter, senior, unstated, or moved to a day that other hours cover.
    (`"worked":710`, `"worked":110`),
    (`"standard","worked":710`, `"senior","worked":710`),
    (`,"stated_in":"2026-01"`, ""),
    (`"day":"2026-01-10"`, `"day":"2026-01-16"`),
    // Withdrawn work is shorter, or late work is passed off as stated.
    (`"worked":250`, `"worked":25`),
    (`"worked":40,"note":""}`, `"worked":40,"note":""},"stated_in":"2026-02"`),
    // A stated month has a larger block, or was billed for less.
    (`"minutes":120`, `"minutes":180`),
    (`"month_cost":240.00`, `"month_cost":24.00`),
    (`"correction_cost":0.00`, `"correction_cost":-9.00`),
    // A statement's own line is shorter, or it carries forward less than it says.
    (`"worked":710,"note":""}},"charge"`, `"worked":110,"note":""}},"charge"`),
    (`"left":120`, `"left":60`),
  )
  var account = read_altered(text, altered) else panic("it can still be read")
  expect not account.agrees_with_statements()
  expect issue_next(edit account) fails :unreconciled
}

test "an account doesn't agree if an issued statement's corrections don't add up" {
  var account = ten_hours()
  withdrawn = account.log(report("2026-01-10", 45), day("2026-01-31"))
  issue_next(edit account)
  account.withdraw(withdrawn)
  account.log(report("2026-01-20", 690), day("2026-02-03"))
  for _ in 0..2 { issue_next(edit account) }
  expect account.agrees_with_statements()

  edit february = account.issued[1].statement
  match each("late line", "late extra", "withdrawal", "charge") {
    "late line" => february.late.clear()
    "late extra" => february.late[0].charge.extra = 0
    "withdrawal" => february.withdrawn[0].minutes = 450
    else => {
      february.correction_cost = 0
      account.issued[2].statement.correction_cost = 180
    }
  }

  expect not account.agrees_with_statements()
}

test "an account isn't read if its dates or its terms don't fit its statements" {
  (text, altered) = each(
    (`"worked":20,"note":""}`, `"worked":20,"note":""},"stated_in":"2026-03"`),
    (`"day":"2026-02-02"`, `"day":"2025-12-31"`),
    (`"start":"2026-01"`, `"start":"2025-12"`),
    (`"monthly":600`, `"monthly":660`),
    (`"rollover":60`, `"rollover":0`),
    (`"extra_rate":120.00`, `"extra_rate":100.00`),
  )
  expect read_altered(text, altered) is none
}

test "an account still agrees if only what hasn't been stated differs" {
  (text, altered) = each((`"worked":40`, `"worked":400`), (`"name":"Acme"`, `"name":"Apex"`))
  expect read_altered(text, altered)?.agrees_with_statements() == true
}

type Offset = Int where 0 <= it <= 130
type Few = Int where 0 <= it <= 5

type Step =
  | log(Offset, Worked, Grade)
  | log_import(Few, List<(Offset, Worked)>)
  | withdraw_import(Few)
  | amend(Few, Offset?, Worked)
  | withdraw(Few)
  | put_back
  | add_block(Offset, Offset, Worked)
  | remove_block(Few)
  | change_last_day(Few, Offset)
  | revise(Few, Terms)
  | issue

fn play(edit account: Account, edit bin: List<Entry>, step: Step) {
  first = day("2026-01-01")
  match step {
    :log(offset, worked, grade) =>
      account.log(report("{days_after(first, offset)}", worked, grade: grade), day("2030-01-01"))
    :log_import(id, rows) => account.log_import(
      "{id}",
      rows.map(((offset, worked)) => report("{days_after(first, offset)}", worked)),
      day("2030-01-01"),
    )
    :withdraw_import(id) => account.withdraw_import("{id}")
    :amend(id, offset, worked) => if account.entries.first_where(it => it.id == id) is some(entry) {
      moved = offset.map(it => days_after(first, it)) else entry.report.day
      account.amend(entry, report("{moved}", worked), day("2030-01-01"))
    }
    :withdraw(id) => if account.entries.first_where(it => it.id == id) is some(entry) {
      bin.push(account.withdraw(entry))
    }
    :put_back => if bin.pop() is some(entry) { account.put_back(entry) }
    :add_block(from, through, minutes) =>
      account.add_block("", minutes, days_after(first, from), days_after(first, through))
    :remove_block(id) => if account.contract.blocks.first_where(it => it.id == id) is some(block) {
      account.remove_block(block)
    }
    :change_last_day(position, through) => if account.contract.blocks.get(position) is some(block) {
      account.change_last_day(copy block, days_after(first, through))
    }
    :revise(months, terms) =>
      revise_from(edit account, "{months_after(first.year_month(), months)}", terms)
    :issue => issue_next(edit account)
  }
}

test "statements add up to what they would have if all work had been reported on time" (
  steps: List<Step>,
) {
  var account = ten_hours(), bin = List<Entry>()
  for step in steps {
    play(edit account, edit bin, step) catch _ {}
  }

  issue_next(edit account)
  while account.issued.size < 5 { issue_next(edit account) }

  var punctual = Account { ..ten_hours(), contract: account.contract }
  for entry in account.entries.reversed() { punctual.log(entry.report, day("2030-01-01")) }
  for _ in account.issued { issue_next(edit punctual) }

  (statements, expected) =
    (account.issued.map(it => it.statement), punctual.issued.map(it => it.statement))
  for i in 0..5 {
    expect statements.sum(it => figures(it.total())[i])
      == expected.sum(it => figures(it.this_month())[i])
  }

  expect statements.sum(it => it.cost()) == expected.sum(it => it.month_cost)
  for statement in statements { expect_lines_explain_figures(statement) }
  expect account.agrees_with_statements()
  expect json.try_decode<Account>(json.encode(account)) == account
}

test "changing only the note of unstated work changes no line's hours or extra time" (
  steps: List<Step>,
  one_day: List<Worked>,
) {
  today = day("2030-01-01")
  var account = ten_hours(), bin = List<Entry>()
  for worked in one_day { account.log(report("2026-03-10", worked), today) }
  for step in steps {
    play(edit account, edit bin, step) catch _ {}
  }

  charges = account.all_lines().map(line => (line.entry.id, line.charge))
  for entry in account.entries.filter(it => it.stated_in is none) {
    account.amend(entry, Report { ..entry.report, note: "Mended" }, today)
    expect account.all_lines().map(line => (line.entry.id, line.charge)) == charges
  }
}

test "an import's work is taken back as removing each entry would" (steps: List<Step>, id: Few) {
  var account = ten_hours(), bin = List<Entry>()
  account.log_import(
    "{id}",
    [report("2026-01-10", 60), report("2026-02-10", 90)],
    day("2030-01-01"),
  )
  for step in steps {
    play(edit account, edit bin, step) catch _ {}
  }

  var by_hand = copy account
  for entry in account.entries_of_import("{id}") { by_hand.withdraw(entry) }
  account.withdraw_import("{id}")
  expect account == by_hand
}

// Each month's statement, had all this work been reported on time under this contract.
fn punctual_statements(contract: Contract, entries: [Entry], count: Int) -> List<Statement> {
  var account = Account { ..ten_hours(), contract }
  for entry in entries { account.log(entry.report, day("2030-01-01")) }
  for _ in 0..count { issue_next(edit account) }
  account.issued.map(it => it.statement)
}

test "a new last day buys nothing, a later one adds no extra time, and stated months stand" (
  steps: List<Step>,
  work: List<(Offset, Worked)>,
  from: Offset,
  days_before: Offset,
  days_now: Offset,
  minutes: Worked,
  stated: Few,
) {
  first = day("2026-01-01")
  var account = ten_hours(), bin = List<Entry>()
  account.add_block(
    "Audit",
    minutes,
    days_after(first, from),
    days_after(first, from + days_before),
  )
  seen = copy account.contract.blocks[0]
  for (offset, worked) in work {
    play(edit account, edit bin, :log(offset, worked, :standard))
  }

  for _ in 0..stated { issue_next(edit account) }
  for step in steps {
    if step is :remove_block(_) | :change_last_day(0, _) { continue }
    play(edit account, edit bin, step) catch _ {}
  }

  before = copy account
  var wanted = copy before.contract
  wanted.blocks[0].through = days_after(seen.from, days_now)
  account.change_last_day(seen, wanted.blocks[0].through) catch _ {}

  told = before.entries.filter(entry => entry.stated_in is not none) + before.withdrawn
  alters_stated = punctual_statements(before.contract, told, before.issued.size)
      .map(it => it.closing)
    != punctual_statements(wanted, told, before.issued.size).map(it => it.closing)
  expect account == if alters_stated { before } else { Account { ..before, contract: wanted } }
  expect account.agrees_with_statements()

  was = punctual_statements(before.contract, before.entries, 5)
  for i, now in punctual_statements(account.contract, account.entries, 5) {
    expect now.total().granted == was[i].total().granted
    expect days_now < days_before or now.total().extra <= was[i].total().extra
  }
}

fn expect_lines_explain_figures(statement: Statement) {
  (corrections, this_month) = (statement.corrections(), statement.this_month())
  expect corrections.granted == 0
  expect statement.has_corrections()
    or (corrections == Balance.zero() and statement.correction_cost == 0)
  expect corrections.used + corrections.extra
    == statement.late.sum(line => line.charge.minutes()) - statement.withdrawn.sum(it => it.minutes)
  expect this_month.used + this_month.extra == statement.work.sum(line => line.charge.minutes())
  expect this_month.extra == statement.work.sum(line => line.charge.extra)
  expect statement.carried.sum(pool => pool.left) == statement.closing.remaining
}
