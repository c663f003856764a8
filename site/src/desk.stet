// The billing desk's records as the screens see them, and the changes that the screens can make.
import json { Json }
import locale
import page
import time { Date, YearMonth }
import unicode
import ./rules/account { Account, Refusal }
import ./rules/books { Entry, Report }
import ./rules/contract { Block, Contract }
import ./rules/forecast { Forecast, forecast, recent_pace }
import ./rules/import_plan { ImportPlan, plan_import, reports_for }
import ./rules/restore { RestorePlan, altered, is_sample, plan_restore, sample_prefix }
import ./rules/statement { Statement }
import ./rules/team { Consultant, member_called }
import ./rules/terms { Allowance, Grade, Terms }
import ./rules/timesheet { Row }
import ./sample
import ./vault { Turn, in_turn }

pub data Client { key id: Text, account: Account, pace: Int, forecast: Forecast }
pub data Member { key id: Text, consultant: Consultant }
pub data Backup { accounts: Map<Text, Account>, consultants: Map<Text, Consultant> }
pub Backup is Json { is_saved = true }

pub var today = local_today()

pub live has_sample = vault.accounts.any((id, _) => is_sample(id))

pub live clients = by_name(vault.accounts.map((id, account) => client_of(id, account, @today)))
pub live active_clients = @clients.filter(client => not client.account.is_archived)

pub live due_a_statement = @clients.filter(
  client => client.account.needs_statements() and client.account.is_statement_due(@today)
)

pub live team = vault.consultants
  .map((id, consultant) => Member { id, consultant })
  .sorted_by(member => unicode.name_key(member.consultant.name))

pub live consultants = @team.map(it => it.consultant)

fn find_consultant(name: Str) -> Consultant? { member_called(name, @consultants) }

pub fn find(id: Str) -> Client? { @clients.first_where(client => client.id == id) }

fn local_today() -> Date {
  locale.local_date(Clock.now()) else panic("the clock has no date")
}

// The page may be left open overnight. It looks often, since a timer stops while a laptop sleeps.
task follow_the_date {
  loop {
    await sleep(1s)
    if local_today() != @today { @today = local_today() }
  }
}

fn client_of(id: Str, account: Account, today: Date) -> Client {
  pace = recent_pace(account.contract, account.entries, today)
  Client { id, account, pace, forecast: forecast(account.contract, account.entries, today, pace) }
}

fn by_name(take clients: List<Client>) -> List<Client> {
  locale.sort_by(edit clients, client => client.account.name)
  clients
}

task greet_first_visit {
  run while not vault.is_loading

  if not vault.has_visited and vault.accounts.is_empty() { load_sample() }
  vault.note_visit()
}

pub fn load_sample() {
  for i, account in sample.accounts(@today) { vault.add("{sample_prefix}{i + 1}", account) }
  for i, consultant in sample.consultants {
    vault.set_consultant("{sample_prefix}{i + 1}", consultant)
  }
}

pub fn clear_sample() {
  await in_turn([], turn => {
    await vault.with_team(turn, Map(), vault.consultants.keys().filter(is_sample), () => {
      for id in vault.accounts.keys().filter(is_sample) { vault.erase(turn, id) }
    })
  })
}

fn change(client_id: Text, make_change: fn(edit Account) fails Refusal) {
  await in_turn([client_id], turn => vault.change(turn, client_id, make_change))
}

pub fn log(client_id: Text, typed: Report) {
  await in_turn([client_id], turn => {
    report = as_team_spells(typed)
    await vault.with_team(turn, newcomer_in(report), [], () => {
      vault.change(turn, client_id, account => { account.log(report, @today) })
    })
  })
}

fn as_team_spells(report: Report) -> Report {
  Report { ..report, consultant: find_consultant(report.consultant)?.name else report.consultant }
}

// A name that's new joins the team.
fn newcomer_in(report: Report) -> Map<Text, Consultant> {
  if find_consultant(report.consultant) is not none { return Map() }
  with_new_ids([Consultant { name: report.consultant, grade: report.grade }])
}

fn with_new_ids(newcomers: [Consultant]) -> Map<Text, Consultant> {
  claim every _, it in result { newcomers.has(it) }

  var by_id = Map<Text, Consultant>()
  for newcomer in newcomers { by_id[page.uuid()] = newcomer }
  by_id
}

// The entry may move to another client. It's only withdrawn once its replacement has been accepted.
pub fn amend(old_client_id: Text, entry: Entry, client_id: Text, typed: Report) {
  await in_turn([old_client_id, client_id], turn => {
    is_there = vault.accounts.get(old_client_id)?.entries
        .any(it => it.id == entry.id and it.report == entry.report)
      else false
    if not is_there { fail Refusal.out_of_date }
    report = if typed.consultant == entry.report.consultant { typed } else { as_team_spells(typed) }
    if client_id == old_client_id and report == entry.report { return }
    await vault.with_team(turn, newcomer_in(report), [], () => {
      if client_id == old_client_id {
        vault.change(turn, client_id, account => { account.amend(entry, report, @today) })
      } else {
        vault.change(turn, client_id, account => { account.log(report, @today) })
        vault.change(turn, old_client_id, account => { account.withdraw(entry) })
      }
    })
  })
}

pub fn withdraw(client_id: Text, seen: Entry) {
  await change(client_id, account => { account.withdraw(seen) })
}

pub fn put_back(client_id: Text, entry: Entry) {
  await change(client_id, account => account.put_back(entry))
}

// What an import would do if nothing here changed first.
pub fn plan_for_import(rows: [Row], ticked: Set<Int>) -> ImportPlan {
  plan_import(rows, ticked, vault.accounts, @consultants, @today)
}

// Carries out the plan that was shown, unless it's no longer the plan. Any client's name, or
// anyone's grade, could make a difference to that. Returns the import's id.
pub fn import_work(rows: List<Row>, ticked: Set<Int>, shown: ImportPlan) -> Text {
  import_id = page.uuid()
  await in_turn(
    shown.client_ids(),
    turn => await log_as_shown(turn, import_id, rows, ticked, shown),
    is_for_all: true,
  )
  import_id
}

fn log_as_shown(turn: Turn, import_id: Text, rows: [Row], ticked: Set<Int>, shown: ImportPlan) {
  claim before vault.change { last plan_for_import returned plan and plan == shown }
  claim before vault.with_team(_, joining, leaving, _) {
    last plan_for_import returned plan
      and plan == shown
      and leaving.is_empty()
      and every _, it in joining { shown.newcomers.has(it) }
  }

  claim vault.set_grade never called
    and vault.set_consultant never called
    and vault.remove_consultant never called

  if plan_for_import(rows, ticked) != shown { fail Refusal.out_of_date }

  await vault.with_team(turn, with_new_ids(shown.newcomers), [], () => {
    // Nothing waits in here, so the accounts are stored all or none.
    for id in shown.client_ids() {
      reports = reports_for(shown.outcomes, id)
      vault.change(turn, id, account => account.log_import(import_id, reports, @today))
    }
  })
}

// Returns the entries that were removed. Any of these clients may have been deleted since.
pub fn undo_import(import_id: Text, client_ids: List<Text>) -> List<Entry> {
  await in_turn(client_ids, turn => {
    var removed = List<Entry>()
    for id in client_ids {
      removed += vault.accounts.get(id)?.entries_of_import(import_id) else continue
      vault.withdraw_import(turn, id, import_id)
    }

    removed
  })
}

pub fn issue(client_id: Text, shown: Statement) {
  if vault.is_unavailable { fail Refusal.cant_save }
  await change(client_id, account => account.issue(shown, @today))
}

// Returns the new client's id.
pub fn add_client(account: Account) -> Text {
  id = page.uuid()
  vault.add(id, account)
  id
}

pub fn revise(client_id: Text, seen: Contract, from: YearMonth, terms: Terms) {
  await change(client_id, account => account.revise(seen, from, terms))
}

pub fn add_block(client_id: Text, label: Text, minutes: Allowance, from: Date, through: Date) {
  await change(client_id, account => account.add_block(label, minutes, from, through))
}

pub fn remove_block(client_id: Text, seen: Block) {
  await change(client_id, account => account.remove_block(seen))
}

pub fn change_last_day(client_id: Text, seen: Block, through: Date) {
  await change(client_id, account => account.change_last_day(seen, through))
}

pub fn rename(client_id: Text, name: Text) {
  await change(client_id, account => account.rename(name))
}

pub fn set_archived(client_id: Text, is_archived: Bool) {
  await change(client_id, account => account.set_archived(is_archived))
}

pub fn delete_client(id: Text) { await in_turn([], turn => vault.erase(turn, id)) }

pub fn set_grade(member_id: Str, grade: Grade) { vault.set_grade(member_id, grade) }

pub fn remove_member(id: Str) { vault.remove_consultant(id) }

pub fn backup() -> Backup {
  Backup { accounts: vault.accounts, consultants: vault.consultants }
}

// What a restore would do if nothing here changed first.
pub fn plan_for_restore(saved: Backup) -> RestorePlan {
  plan = plan_restore(vault.accounts, saved.accounts)
  plan.refuse_shared_names(vault.accounts)
  plan
}

// The names of the altered clients whom this plan would replace or erase.
pub fn altered_lost_to(plan: RestorePlan) -> List<Text> {
  altered(vault.accounts).filter((id, _) => not plan.spares(id)).values()
}

pub fn unreadable_lost_to(plan: RestorePlan) -> Int {
  vault.unreadable_accounts.count(id => not plan.spares(id))
}

// Returns what was really done. Another tab may have issued a statement since the question was put.
pub fn restore_backup(saved: Backup) -> RestorePlan {
  claim never uses vault.add except [replace_with]

  await in_turn([], turn => await replace_with(turn, saved), is_for_all: true)
}

fn replace_with(turn: Turn, saved: Backup) -> RestorePlan {
  claim before vault.add(_, account) { account.is_reconciled() }
  claim before vault.erase(_, id) {
    last plan_for_restore(saved) returned plan and not plan.spares(id)
  }

  claim before vault.add(id, account) {
    last plan_for_restore(saved) returned plan and plan.restored.get(id) == account
  }

  // A restore that's refused changes nothing.
  claim before vault.with_team { last plan_for_restore(saved) returned _ }
  claim vault.remove_consultant never called and vault.set_consultant never called

  plan = plan_for_restore(saved)

  // A member who differs is replaced and not written over, so that the restore can be called off.
  joining = saved.consultants.filter((id, it) => vault.consultants.get(id) != it)
  leaving = vault.consultants.filter((id, it) => saved.consultants.get(id) != it).keys()
  await vault.with_team(turn, joining, leaving + vault.unreadable_consultants, () => {
    for id in vault.accounts.keys() + vault.unreadable_accounts {
      if not plan.spares(id) { vault.erase(turn, id) }
    }

    for id, account in plan.restored { vault.add(id, account) }
  })

  plan
}
