// The clients as the screens see them, and the changes that the screens can make to a client.
import locale
import page
import time { Date, YearMonth }
import ./clock
import ./rules/account { Account }
import ./rules/books { Entry, Report }
import ./rules/contract { Block, Contract }
import ./rules/forecast { Forecast, forecast, recent_pace }
import ./rules/refusal { Refusal }
import ./rules/statement { Statement }
import ./rules/terms { Allowance, Terms }
import ./staff
import ./vault { in_turn }

pub data Client { key id: Text, account: Account, pace: Int, forecast: Forecast }

pub live clients = by_name(vault.accounts.map((id, account) => client_of(id, account, clock.today)))
pub live active_clients = @clients.filter(client => not client.account.is_archived)

pub live due_a_statement = @clients.filter(
  client => client.account.needs_statements() and client.account.is_statement_due(clock.today)
)

pub fn find(id: Str) -> Client? { @clients.first_where(client => client.id == id) }

fn client_of(id: Str, account: Account, today: Date) -> Client {
  pace = recent_pace(account.contract, account.entries, today)
  Client { id, account, pace, forecast: forecast(account.contract, account.entries, today, pace) }
}

fn by_name(take clients: List<Client>) -> List<Client> {
  locale.sort_by(edit clients, client => client.account.name)
  clients
}

fn change(client_id: Text, make_change: fn(edit Account) fails Refusal) {
  await in_turn([client_id], turn => vault.change(turn, client_id, make_change))
}

pub fn log(client_id: Text, typed: Report) {
  await in_turn([client_id], turn => {
    report = staff.as_team_spells(typed)
    await vault.with_team(turn, staff.newcomer_in(report), [], () => {
      vault.change(turn, client_id, account => { account.log(report, clock.today) })
    })
  })
}

// The entry may move to another client. It's only withdrawn once its replacement has been accepted.
pub fn amend(old_client_id: Text, entry: Entry, client_id: Text, typed: Report) {
  await in_turn([old_client_id, client_id], turn => {
    if vault.accounts.get(old_client_id)?.position_of(entry) is none { fail Refusal.out_of_date }
    report = if typed.consultant == entry.report.consultant {
      typed
    } else {
      staff.as_team_spells(typed)
    }

    if client_id == old_client_id and report == entry.report { return }
    await vault.with_team(turn, staff.newcomer_in(report), [], () => {
      if client_id == old_client_id {
        vault.change(turn, client_id, account => { account.amend(entry, report, clock.today) })
      } else {
        vault.change(turn, client_id, account => { account.log(report, clock.today) })
        vault.change(turn, old_client_id, account => { account.withdraw(entry) })
      }
    })
  })
}

pub fn withdraw(client_id: Text, seen: Entry) {
  await change(client_id, account => { account.withdraw(seen) })
}

pub fn put_back(client_id: Text, entry: Entry) {
  await change(client_id, account => account.put_back(entry))
}

pub fn issue(client_id: Text, shown: Statement) {
  if vault.is_unavailable { fail Refusal.cant_save }
  await change(client_id, account => account.issue(shown, clock.today))
}

// Returns the new client's id.
pub fn add_client(account: Account) -> Text {
  id = page.uuid()
  vault.add(id, account)
  id
}

pub fn revise(client_id: Text, seen: Contract, from: YearMonth, terms: Terms) {
  await change(client_id, account => account.revise(seen, from, terms))
}

pub fn add_block(client_id: Text, label: Text, minutes: Allowance, from: Date, through: Date) {
  await change(client_id, account => account.add_block(label, minutes, from, through))
}

pub fn remove_block(client_id: Text, seen: Block) {
  await change(client_id, account => account.remove_block(seen))
}

pub fn change_last_day(client_id: Text, seen: Block, through: Date) {
  await change(client_id, account => account.change_last_day(seen, through))
}

pub fn rename(client_id: Text, name: Text) {
  await change(client_id, account => account.rename(name))
}

pub fn set_archived(client_id: Text, is_archived: Bool) {
  await change(client_id, account => account.set_archived(is_archived))
}

pub fn delete_client(id: Text) { await in_turn([], turn => vault.erase(turn, id)) }
