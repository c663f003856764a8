// What restoring a backup does to each client. A client is known by their id, whatever their name.
import time { YearMonth }
import unicode
import ./account { Account, Refusal }

pub const sample_prefix = "sample-"

pub fn is_sample(id: Str) -> Bool { id.starts_with(sample_prefix) }

// `month` is that of the client's first statement which the backup lacks, or has differently.
pub data Kept { name: Text, month: YearMonth }

// Any client here who isn't spared is erased, and then the `restored` ones are brought in. Those
// who are left out have the names that the backup gives them.
pub data Plan { restored: Map<Text, Account>, kept: Map<Text, Kept>, left_out: Map<Text, Text> }

// Whether whatever is here for this client stays as it is.
pub fn Plan.spares(self, id: Str) -> Bool { @kept.has(id) or @left_out.has(id) }
pub fn Plan.spares_anyone(self) -> Bool { @kept.size + @left_out.size > 0 }

// `here` has the clients in this browser who can be read.
pub fn plan_restore(here: Map<Text, Account>, backup: Map<Text, Account>) -> Plan {
  // No real client whose records are sound loses an issued statement.
  claim every id, account in here {
    if not is_sample(id) and account.is_reconciled() and not result.spares(id) {
      every issued in account.issued { result.restored.get(id)?.issued.has(issued) == true }
    }
  }

  // Records that disagree with their statements are never brought in.
  claim every _, account in result.restored { account.is_reconciled() }

  left_out = altered(backup)
  var kept = Map<Text, Kept>()
  for id, account in here {
    if is_sample(id) or left_out.has(id) { continue }
    month = first_month_lost(account, backup.get(id)) else continue
    if account.agrees_with_statements() { kept[id] = Kept { name: account.name, month } }
  }

  restored = backup.filter((id, _) => not kept.has(id) and not left_out.has(id))
  Plan { restored, kept, left_out }
}

fn first_month_lost(account: Account, replacement: read Account?) -> YearMonth? {
  account.issued.first_where(it => replacement?.issued.has(it) != true)?.statement.month
}

// Two clients with one name couldn't be told apart when work is logged.
pub fn Plan.refuse_shared_names(self, here: Map<Text, Account>) {
  var taken = Set<Text>()
  for _, account in @restored {
    if not taken.add(unicode.name_key(account.name)) {
      fail Refusal.name_twice_in_backup(account.name)
    }
  }

  for id, account in here {
    if @spares(id) and not taken.add(unicode.name_key(account.name)) {
      fail Refusal.name_taken(account.name)
    }
  }
}

// The names, by id, of the clients whose records don't agree with their statements.
pub fn altered(accounts: Map<Text, Account>) -> Map<Text, Text> {
  claim every id: Text {
    result.get(id)
      == if accounts.get(id) is some(it) and not it.is_reconciled() { it.name } else { none }
  }

  var names = Map<Text, Text>()
  for id, account in accounts {
    if not account.agrees_with_statements() { names[id] = account.name }
  }

  names
}
