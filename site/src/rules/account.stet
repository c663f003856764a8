// One client's contract, time log and issued statements. Other files can change an account only by
// the methods here, and each of those has to keep the claims on the type.
import json { Json }
import time { Date, YearMonth }
import unicode
import ./books { Entry, Line, Report, books_through, charged, charged_through }
import ./calendar { end_of_time, month_before, months_after }
import ./contract { Block, Contract, FirstMonth, moves_one_block, same_hours }
import ./ledger { Balance }
import ./reckoning
import ./refusal { Refusal }
import ./statement { Stated, Statement, draw_up, late_minutes, totals_through }
import ./terms { Allowance, Money, Terms }

part proofs/account

pub table Currency | code: Str {
  usd              | "USD"
  eur              | "EUR"
  gbp              | "GBP"
  cad              | "CAD"
  aud              | "AUD"
  chf              | "CHF"
}

// The client's name and currency are kept as they were on the day of issue.
pub data Issued { statement: Statement, on: Date, client: Text, currency: Currency }

pub type Account {
  pub readonly name: Text,
  pub readonly currency: Currency,
  pub readonly is_archived: Bool = false,
  pub readonly contract: Contract,
  pub readonly entries: List<Entry> = [],
  // Entries that were stated and then taken back, which the next statement will credit.
  pub readonly withdrawn: List<Entry> = [],
  pub readonly issued: List<Issued> = [],
  next_id: Int = 1,
}
  // Nothing alters an issued statement.
  claim every method {
    @issued.size >= old @issued.size and identical(@issued[..old @issued.size], old @issued)
  }
  claim every method except [issue] { @issued.size == old @issued.size }
  // No work is lost or changed along the way.
  claim every method except [log, log_import, amend, withdraw, withdraw_import, put_back] {
    @entries.size == old @entries.size and every i, entry in old @entries {
      @entries[i].report == entry.report and @entries[i].import_id == entry.import_id
    }
  }
  claim every method except [amend, withdraw, withdraw_import, put_back, issue] {
    @withdrawn == old @withdrawn
  }
  // Only a change of terms or of blocks alters what the client has bought.
  claim every method except [add_block, remove_block, change_last_day] {
    @contract.blocks == old @contract.blocks
  }
  claim every method except [revise] {
    @contract.first_terms == old @contract.first_terms
      and @contract.revisions == old @contract.revisions
  }
  // Each statement opens with the figures that the one before it closed with.
  claim every i in 1..@issued.size {
    @issued[i].statement.opening == @issued[i - 1].statement.closing
  }
  // There's a statement for each month from the first, with none skipped or issued twice.
  claim every i, it in @issued { @contract.start.months_until(it.statement.month) == i }
  claim every it in @issued { it.statement.terms == @contract.terms_in(it.statement.month) }
  // Nothing is dated before the contract, and only work from a stated month has been stated.
  claim every block in @contract.blocks { block.from >= @contract.start.first_day() }
  claim every entry in @entries {
    0 <= month_number(@contract, entry)
      and (entry.stated_in is none or month_number(@contract, entry) < @issued.size)
  }
  claim every entry in @withdrawn {
    0 <= month_number(@contract, entry) < @issued.size and entry.stated_in is not none
  }
  // What was bought for a month is settled once its statement is out. Only a block's last day can
  // still move, and then that month keeps its figures.
  claim every method except [change_last_day] {
    every it in old @issued { @contract.is_same_through(old @contract, it.statement.month) }
  }
  // Only an account that was altered outside the page can be unreconciled. This isn't a claim of
  // every account, so that such a one can still be read and looked at.
  claim every method {
    if (old self).is_reconciled() { @is_reconciled() }
  }

pub Account is Json

// The contract's first month is number 0.
fn month_number(contract: Contract, entry: Entry) -> Int {
  contract.start.months_until(entry.report.day.year_month())
}

// What the statements have told the client, in hours and in money, is just what the contract and
// the stated work come to, and each of them adds up.
pub spec fn Account.is_reconciled(self) -> Bool {
  is_told_truly(@contract, @entries, @withdrawn, @issued) and every it in @issued {
    it.statement.explains_month() and it.statement.explains_corrections()
  }
}

spec fn is_told_truly(
  contract: Contract,
  entries: [Entry],
  withdrawn: [Entry],
  issued: [Issued],
) -> Bool {
  opaque

  last = issued.last()?.statement else return true
  work = stated_work(entries, withdrawn)
  reckoning.are_totals(last.closing, contract, work, last.month.last_day())
    and cents_billed(issued) == reckoning.cost(contract, work, last.month)
}

// The work that the client has been told of, some of which may have been taken back since.
spec fn stated_work(entries: [Entry], withdrawn: [Entry]) -> [Entry] {
  entries.filter(entry => entry.stated_in is not none) + withdrawn
}

fn Account.gather_stated_work(self) -> List<Entry> {
  claim result == stated_work(@entries, @withdrawn)

  @entries.filter(entry => entry.stated_in is not none) + @withdrawn
}

spec fn cents_billed(issued: [Issued]) -> Int {
  issued.sum(it => it.statement.month_cost.units + it.statement.correction_cost.units)
}

fn total_billed(issued: [Issued]) -> Money {
  claim result.units == cents_billed(issued)

  issued.sum(it => it.statement.cost())
}

pub fn Account.agrees_with_statements(self) -> Bool {
  claim result == @is_reconciled()

  if not @issued.all(it => it.statement.adds_up()) { return false }
  last = @issued.last()?.statement else return true
  totals = totals_through(@contract, @gather_stated_work(), last.month)
  totals.balance == last.closing and totals.cost == total_billed(@issued)
}

pub fn Account.new(name: Str, currency: Currency, start: FirstMonth, terms: Terms) -> Account {
  claim result.is_reconciled() and result.issued.is_empty()

  Account { name, currency, contract: Contract { start, first_terms: terms } }
}

// Clients' names match if they have the same key, which ignores case. Unlike `consultant_key`, it
// tells ’ from ', and minds the spaces between words.
pub fn client_key(name: Str) -> Text { unicode.name_key(name) }

pub fn Account.rename(edit self, name: Str) { @name = name }
pub fn Account.set_archived(edit self, is_archived: Bool) { @is_archived = is_archived }

// The earliest month that has no statement yet.
pub fn Account.open_month(self) -> YearMonth {
  claim @contract.start.months_until(result) == @issued.size

  last = @issued.last() else return @contract.start
  months_after(last.statement.month, 1)
}

// An archived client needs no more statements, once all their work has been stated.
pub fn Account.needs_statements(self) -> Bool {
  not @is_archived or not @withdrawn.is_empty() or @entries.any(entry => entry.stated_in is none)
}

pub fn Account.is_statement_due(self, today: Date) -> Bool {
  claim result == (@contract.start.months_until(today.year_month()) > @issued.size)

  @open_month().last_day() < today
}

// Whether this day's statement has already gone out.
pub fn Account.is_closed(self, day: Date) -> Bool {
  claim result == (@contract.start.months_until(day.year_month()) < @issued.size)

  day < @open_month().first_day()
}

// Every entry as it's charged now, oldest first.
pub fn Account.all_lines(self) -> List<Line> {
  claim is_permutation(result.map(line => line.entry), @entries)
  claim if @entries.map(entry => entry.report.day).max() is some(last_day) {
    books.is_drawn_in_order(result, @contract.grants(last_day.year_month()))
  }

  last_day = @entries.map(entry => entry.report.day).max() else return []
  books_through(@contract, @entries, last_day).lines
}

pub fn Account.log(edit self, report: Report, today: Date) -> ignorable Entry {
  claim succeeds == (@contract.start.first_day() <= report.day <= today)
  claim if fails {
    identical(self, old self)
  } else {
    @entries == old @entries + [result] and result.report == report and result.stated_in is none
  }

  claim if succeeds { result.id == old @next_id and result.import_id is none }

  @check_day(report.day, today)
  entry = Entry { id: @next_id, report }
  @next_id += 1
  @entries.push(entry)
  entry
}

pub fn Account.check_day(self, day: Date, today: Date) {
  if day > today { fail Refusal.in_the_future }
  if day < @contract.start.first_day() { fail Refusal.before_contract(@contract.start) }
}

// Logs all these reports in order, or none of them.
pub fn Account.log_import(edit self, import_id: Str, reports: [Report], today: Date) {
  spec first = old @entries.size
  claim succeeds == every report in reports { @contract.start.first_day() <= report.day <= today }
  claim if fails {
    identical(self, old self)
  } else {
    @entries.size == first + reports.size and @entries[..first] == old @entries
  }

  // Each takes the turn that `log` would have given it.
  claim if succeeds {
    @next_id == old @next_id + reports.size and every i, report in reports {
      entry = @entries[first + i]
      entry.id == old @next_id + i
        and entry.report == report
        and entry.stated_in is none
        and entry.import_id == import_id
    }
  }

  for report in reports { @check_day(report.day, today) }
  for report in reports {
    @entries.push(Entry { id: @next_id, report, import_id: Text(import_id) })
    @next_id += 1
  }
}

// The entries that are still as that import logged them.
pub fn Account.entries_of_import(self, import_id: Str) -> List<Entry> {
  @entries.filter(entry => entry.import_id == import_id)
}

// Takes back each of those, as `withdraw` would.
pub fn Account.withdraw_import(edit self, import_id: Str) {
  claim @entries == (old @entries).filter(entry => entry.import_id != import_id)

  // Stated work never leaves the log without a credit, and nothing else is credited.
  claim @withdrawn
    == old @withdrawn
      + (old @entries).filter(entry => entry.import_id == import_id and entry.stated_in is not none)

  @withdrawn.append(
    @entries.filter(entry => entry.import_id == import_id and entry.stated_in is not none)
  )
  @entries.retain(entry => entry.import_id != import_id)
  proof same_stated_work(@contract, old @entries, old @withdrawn, @entries, @withdrawn, @issued)
}

// An id alone doesn't say which entry is meant, since ids are given out again after a backup is
// restored. The entry may have been stated since the person saw it.
pub fn Account.position_of(self, seen: Entry) -> Int? {
  @entries.find_where(entry => entry.id == seen.id and entry.report == seen.report)
}

pub fn Account.withdraw(edit self, seen: Entry) -> ignorable Entry {
  claim succeeds == any it in old @entries { it.id == seen.id and it.report == seen.report }
  claim if fails {
    identical(self, old self)
  } else {
    @withdrawn == if result.stated_in is none { old @withdrawn } else { old @withdrawn + [result] }
  }

  claim if succeeds {
    result.id == seen.id
      and result.report == seen.report
      and is_permutation(@entries + [result], old @entries)
  }

  position = @position_of(seen) else fail Refusal.out_of_date
  entry = @entries.remove(position)
  if entry.stated_in is not none { @withdrawn.push(entry) }
  proof same_stated_work(@contract, old @entries, old @withdrawn, @entries, @withdrawn, @issued)
  entry
}

// An entry's id is its turn within its day. Work that's on no statement keeps that while its day
// stays the same, and any other is withdrawn and logged afresh. Returns the entry as it's now.
pub fn Account.amend(edit self, seen: Entry, report: Report, today: Date) -> ignorable Entry {
  spec at = (old @entries).find_where(it => it.id == seen.id and it.report == seen.report)
  claim succeeds == (at is not none and @contract.start.first_day() <= report.day <= today)
  claim if fails {
    identical(self, old self)
  } else {
    result.report == report and result.stated_in is none and result.import_id is none
  }

  claim if succeeds and at is some(i) {
    was = (old @entries)[i]
    if was.stated_in is none and was.report.day == report.day {
      result.id == was.id and @entries == (old @entries)[..i] + [result] + (old @entries)[i + 1..]
    } else {
      result.id == old @next_id and is_permutation(@entries + [was], old @entries + [result])
    }
  }

  // Stated work is never changed without a correction.
  claim if succeeds and at is some(i) {
    was = (old @entries)[i]
    @withdrawn == if was.stated_in is none { old @withdrawn } else { old @withdrawn + [was] }
  }

  position = @position_of(seen) else fail Refusal.out_of_date
  if @entries[position].stated_in is not none or report.day != seen.report.day {
    entry = @log(report, today)
    @withdraw(seen)
    return entry
  }

  if report.day > today { fail Refusal.in_the_future }
  @entries[position].report = report
  @entries[position].import_id = none
  @entries[position]
}

// Undoes `withdraw`. If a statement has credited the entry since then, it comes back as late work.
pub fn Account.put_back(edit self, entry: Entry) {
  claim if fails {
    identical(self, old self)
  } else {
    @entries[..old @entries.size] == old @entries
      and @entries.size == old @entries.size + 1
      and @entries[@entries.size - 1].id == entry.id
      and @entries[@entries.size - 1].report == entry.report
  }

  // An id that hasn't been given out yet means that an older backup has been restored meanwhile.
  if entry.id >= @next_id or @entries.any(other => other.id == entry.id) {
    fail Refusal.out_of_date
  }

  if entry.report.day < @contract.start.first_day() {
    fail Refusal.before_contract(@contract.start)
  }

  if @withdrawn.find_where(other => other.id == entry.id) is some(position) {
    if @withdrawn[position].report != entry.report { fail Refusal.out_of_date }
    @entries.push(@withdrawn.remove(position))
  } else {
    @entries.push(Entry { ..entry, stated_in: none })
  }

  proof same_stated_work(@contract, old @entries, old @withdrawn, @entries, @withdrawn, @issued)
}

pub fn Account.add_block(edit self, label: Str, minutes: Allowance, from: Date, through: Date) {
  claim succeeds
    == (from <= through and @contract.start.months_until(from.year_month()) >= @issued.size)
  claim if fails {
    identical(self, old self)
  } else {
    @contract.blocks
      == old @contract.blocks + [Block { id: old @next_id, label, minutes, from, through }]
  }

  if through < from { fail Refusal.ends_before_it_begins }
  @refuse_unless_open(from)
  @contract.blocks.push(Block { id: @next_id, label, minutes, from, through })
  @next_id += 1
  proof same_stated_months(old @contract, @contract, @entries, @withdrawn, @issued)
}

pub fn Account.remove_block(edit self, seen: Block) {
  claim succeeds == ((old @contract.blocks).has(seen) and not (old self).is_closed(seen.from))
  claim if fails {
    identical(self, old self)
  } else {
    is_permutation(@contract.blocks + [seen], old @contract.blocks)
  }

  position = @contract.blocks.find(seen) else fail Refusal.out_of_date
  @refuse_unless_open(seen.from)
  _ = @contract.blocks.remove(position)
  proof same_stated_months(old @contract, @contract, @entries, @withdrawn, @issued)
}

// The block may have begun in a stated month, so long as each such month keeps its figures.
pub fn Account.change_last_day(edit self, seen: Block, through: Date) {
  spec was = old @contract
  spec at = was.blocks.find(seen)
  spec told = stated_work(old @entries, old @withdrawn)
  claim succeeds
    == (at is some(i) and seen.from <= through and every it in @issued {
      reckoning.end_alike(was, was.with_last_day(i, through), told, it.statement.month)
    })

  claim if succeeds and at is some(i) {
    @contract.is_same_but_for_last_day(was, i) and @contract.blocks[i].through == through
  }

  claim identical(self, Account { ..old self, contract: @contract })
  claim if fails or through == seen.through { identical(self, old self) }

  // However long a block has run, statements are no bar while both its days come after them.
  spec is_open = was.start.months_until(min(through, seen.through).year_month()) >= old @issued.size
  claim if at is not none and seen.from <= through and is_open { succeeds }

  // The client has bought just as many hours, and no stated month has other figures.
  claim every day: Date {
    @contract.bought(day, end_of_time) == was.bought(day, end_of_time)
  }

  claim every it in @issued {
    reckoning.end_alike(was, @contract, told, it.statement.month)
  }

  // Giving a block longer adds no extra time, either in all or between any two days.
  claim every since: Date, day: Date {
    if seen.through <= through and since <= day {
      reckoning.has_no_more_extra(@contract, was, @entries, since, day)
    }
  }

  position = @contract.blocks.find(seen) else fail Refusal.last_day_out_of_date
  if through < seen.from { fail Refusal.ends_before_it_begins }
  if through == seen.through { return }
  changed = @contract.with_last_day(position, through)
  work = @gather_stated_work()
  for done, it in @issued {
    invariant every earlier in @issued[..done] {
      reckoning.end_alike(@contract, changed, work, earlier.statement.month)
    }

    month = it.statement.month
    if month.last_day() < min(through, seen.through) {
      proof reckoning.outlasts(@contract, changed, position, work, month)
      continue
    }

    if totals_through(changed, work, month) != totals_through(@contract, work, month) {
      fail Refusal.alters_stated(month)
    }
  }

  proof moves_one_block(@contract, changed, position)
  prove every since: Date, day: Date {
    if seen.through <= through and since <= day {
      reckoning.has_no_more_extra(changed, @contract, @entries, since, day)
    }
  } by {
    reckoning.adds_no_extra(@contract, changed, position, @entries, since, day)
  }

  @contract = changed
}

// `seen` is the contract as it was when the person began. Its blocks may have changed since.
pub fn Account.revise(edit self, seen: Contract, from: YearMonth, terms: Terms) {
  claim succeeds
    == (@contract.start.months_until(from) >= @issued.size and (old @contract).has_terms_of(seen))
  claim if fails { identical(self, old self) }

  // No terms are replaced that the person hasn't seen.
  claim if succeeds {
    every month: YearMonth { (old @contract).terms_in(month) == seen.terms_in(month) }
  }

  claim if succeeds {
    every month: YearMonth {
      @contract.terms_in(month)
        == if max(month, @contract.start) >= from { terms } else { (old @contract).terms_in(month) }
    }
  }

  if not @contract.has_terms_of(seen) { fail Refusal.terms_out_of_date }
  @refuse_unless_open(from.first_day())
  @contract.revise(from, terms)
  proof same_stated_months(old @contract, @contract, @entries, @withdrawn, @issued)
}

fn Account.refuse_unless_open(self, day: Date) {
  if day < @contract.start.first_day() { fail Refusal.before_contract(@contract.start) }
  if @is_closed(day) { fail Refusal.already_stated(@open_month()) }
}

// The statement for the open month, as it would be issued now.
pub fn Account.next_statement(self) -> Statement {
  // Its lines are charged as the whole log is.
  spec history = books_through(@contract, @entries, @open_month().last_day()).lines
  claim every line in result.work + result.late { history.has(line) }

  // A late entry appears as a correction on the next statement.
  claim every entry in @entries {
    if @is_closed(entry.report.day) and entry.stated_in is none {
      any line in result.late { line.entry == entry }
    }
  }

  claim result.month == @open_month()
    and result.opening == (@issued.last()?.statement.closing else Balance.zero())
  claim result.terms == @contract.terms_in(result.month)
  claim result.withdrawn.map(it => it.entry) == @withdrawn
  claim result.explains_month()
  claim if @is_reconciled() { result.explains_corrections() }

  // With this one, the statements come to what they would have if all work had been on time.
  claim reckoning.are_totals(result.closing, @contract, @entries, result.month.last_day())
  claim cents_billed(@issued) + result.month_cost.units + result.correction_cost.units
    == reckoning.cost(@contract, @entries, result.month)

  stated = Stated {
    balance: @issued.last()?.statement.closing else Balance.zero(),
    cost: total_billed(@issued),
  }

  next = draw_up(@open_month(), @contract, @entries, @withdrawn, stated)
  proof if @is_reconciled() { corrections_are_explained(self, next) }
  next
}

// Issues the statement that the person was shown, unless it has changed since then.
pub fn Account.issue(edit self, shown: Statement, today: Date) {
  claim if fails {
    identical(self, old self)
  } else {
    @issued.size == old @issued.size + 1 and @issued[@issued.size - 1].statement == shown
  }

  claim succeeds
    == ((old self).is_statement_due(today)
      and (old self).is_reconciled()
      and shown == (old self).next_statement())
  claim if succeeds { shown.explains_corrections() }
  claim if succeeds {
    @withdrawn.is_empty() and every entry in @entries {
      entry.report.day > shown.month.last_day() or entry.stated_in is not none
    }
  }

  // An entry is marked as stated only by a statement that lists it.
  claim @entries.size == old @entries.size and every i, entry in old @entries {
    @entries[i] == entry
      or (any line in shown.work { line.entry == entry })
      or (any line in shown.late { line.entry == entry })
  }

  if not @is_statement_due(today) { fail Refusal.month_not_over }
  if not @agrees_with_statements() { fail Refusal.unreconciled }
  if shown != @next_statement() { fail Refusal.out_of_date }
  month = @open_month()
  for edit entry in @entries {
    if entry.stated_in is none and entry.report.day <= month.last_day() { entry.stated_in = month }
  }

  @withdrawn.clear()
  @issued.push(Issued { statement: shown, on: today, client: @name, currency: @currency })
  proof all_work_is_stated(@contract, old @entries, @entries, @issued)
}
