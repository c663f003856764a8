// The billing desk's records, which are saved in the browser. Other files can read them, and can
// change them only by the functions here.
import json { Json }
import locale
import page
import storage
import time { Date, YearMonth }
import unicode
import ./rules/account { Account, Refusal }
import ./rules/books { Entry, Report }
import ./rules/forecast { Forecast, forecast, recent_pace }
import ./rules/statement { Statement }
import ./rules/team { Consultant }
import ./rules/terms { Allowance, Grade, Terms }
import ./sample

const sample_prefix = "sample-"

pub data Client { key id: Text, account: Account, pace: Int, forecast: Forecast }
pub data Member { key id: Text, consultant: Consultant }
pub data Backup { accounts: Map<Text, Account>, consultants: Map<Text, Consultant> }
pub Backup is Json { is_saved = true }

live accounts = storage.records<Account>("accounts")
live consultants = storage.records<Consultant>("consultants")
live has_visited = storage.slot("has-visited", false)

pub var today = local_today()

pub live is_loading = @accounts.is_loading or @consultants.is_loading
pub live is_unavailable = @accounts.is_unavailable
pub live unreadable = @accounts.unreadable.size
pub live has_sample = @accounts.all.any((id, _) => is_sample(id))

pub live clients = by_name(@accounts.all.map((id, account) => client_of(id, account, @today)))
pub live active_clients = @clients.filter(client => not client.account.is_archived)

pub live due_a_statement = @clients.filter(
  client => client.account.needs_statements() and client.account.is_statement_due(@today)
)

pub live team = @consultants.all
  .map((id, consultant) => Member { id, consultant })
  .sorted_by(member => unicode.name_key(member.consultant.name))

pub fn find_consultant(name: Str) -> Consultant? {
  @team.first_where(
    it => unicode.name_key(it.consultant.name) == unicode.name_key(name)
  )?.consultant
}

pub fn find(id: Str) -> Client? { @clients.first_where(client => client.id == id) }

fn local_today() -> Date {
  locale.local_date(Clock.now()) else panic("the clock has no date")
}

// The page may be left open overnight, or over the end of a month.
task follow_the_date {
  loop {
    await sleep(1m)
    if local_today() != @today { @today = local_today() }
  }
}

fn client_of(id: Str, account: Account, today: Date) -> Client {
  pace = recent_pace(account.contract, account.entries, today)
  Client { id, account, pace, forecast: forecast(account.contract, account.entries, today, pace) }
}

fn by_name(take clients: List<Client>) -> List<Client> {
  locale.sort_by(edit clients, client => client.account.name)
  clients
}

task greet_first_visit {
  run while not @is_loading

  if not @has_visited.value and @accounts.all.is_empty() { load_sample() }
  @has_visited.set(true)
}

pub fn load_sample() {
  for i, account in sample.accounts(@today) { @accounts.set("{sample_prefix}{i + 1}", account) }
  for i, consultant in sample.consultants { @consultants.set("{sample_prefix}{i + 1}", consultant) }
}

pub fn clear_sample() {
  for id in @accounts.all.keys().filter(is_sample) { @accounts.remove(id) }
  for id in @consultants.all.keys().filter(is_sample) { @consultants.remove(id) }
}

fn is_sample(id: Str) -> Bool { id.starts_with(sample_prefix) }

fn change(id: Str, make_change: fn(edit Account) fails Refusal) fails Refusal {
  if not @accounts.change(id, make_change) { fail Refusal.out_of_date }
}

// A name that's new joins the team, and one that isn't is spelled as it was before.
pub fn log(client_id: Str, report: Report) {
  known = find_consultant(report.consultant)
  spelled = Report { ..report, consultant: known?.name else report.consultant }
  change(client_id, account => { account.log(spelled, @today) })
  if known is none {
    @consultants.set(page.uuid(), Consultant { name: report.consultant, grade: report.grade })
  }
}

// The entry may move to another client. It's only withdrawn once its replacement has been accepted.
pub fn amend(old_client_id: Str, entry: Entry, client_id: Str, report: Report) {
  is_there = @accounts.all.get(old_client_id)?.entries.any(it => it.id == entry.id) else false
  if not is_there { fail Refusal.out_of_date }
  if client_id == old_client_id and report == entry.report { return }
  log(client_id, report)
  _ = withdraw(old_client_id, entry.id)
}

pub fn withdraw(client_id: Str, entry_id: Int) -> Entry {
  var removed: Entry? = none
  change(client_id, account => removed = account.withdraw(entry_id))
  removed else panic("a change either runs or fails")
}

pub fn restore(client_id: Str, entry: Entry) {
  change(client_id, account => account.restore(entry))
}

pub fn issue(client_id: Str, shown: Statement) {
  change(client_id, account => account.issue(shown, @today))
}

// Returns the new client's id.
pub fn add_client(account: Account) -> Text {
  id = page.uuid()
  @accounts.set(id, account)
  id
}

pub fn revise(client_id: Str, from: YearMonth, terms: Terms) {
  change(client_id, account => account.revise(from, terms))
}

pub fn add_block(client_id: Str, label: Str, minutes: Allowance, from: Date, through: Date) {
  change(client_id, account => account.add_block(label, minutes, from, through))
}

pub fn remove_block(client_id: Str, block_id: Int) {
  change(client_id, account => account.remove_block(block_id))
}

pub fn rename(client_id: Str, name: Str) { change(client_id, account => account.rename(name)) }

pub fn set_archived(client_id: Str, is_archived: Bool) {
  change(client_id, account => account.set_archived(is_archived))
}

pub fn delete_client(id: Str) { @accounts.remove(id) }

pub fn set_grade(member_id: Str, grade: Grade) {
  @consultants.change(member_id, consultant => consultant.grade = grade)
}

pub fn remove_member(id: Str) { @consultants.remove(id) }

pub fn backup() -> Backup {
  Backup { accounts: @accounts.all, consultants: @consultants.all }
}

// The name of a client whose records don't agree with their statements.
pub fn Backup.altered_client(self) -> Text? {
  claim (result is none) == every _, account in @accounts { account.is_reconciled() }

  for _, account in @accounts {
    if not account.agrees_with_statements() { return account.name }
  }

  none
}

pub fn restore_backup(saved: Backup) {
  proved require every _, account in saved.accounts { account.is_reconciled() }

  for id in @accounts.all.keys() + @accounts.unreadable { @accounts.remove(id) }
  for id in @consultants.all.keys() + @consultants.unreadable { @consultants.remove(id) }
  for id, account in saved.accounts { @accounts.set(id, account) }
  for id, consultant in saved.consultants { @consultants.set(id, consultant) }
}
