// What restoring a backup does to each client. A client is known by their id, whatever their name.
import time { YearMonth }
import unicode
import ./account { Account, client_key }
import ./refusal { Refusal }

pub const sample_prefix = "sample-"

pub fn is_sample(id: Str) -> Bool { id.starts_with(sample_prefix) }

// `month` is that of the client's first statement which the backup lacks, or has differently.
pub data Kept { name: Text, month: YearMonth }

// Any client here who isn't spared is erased, and then the `restored` ones are brought in. Those
// who are left out have the names that the backup gives them.
pub data RestorePlan {
  restored: Map<Text, Account>,
  kept: Map<Text, Kept>,
  left_out: Map<Text, Text>,
}

// Whether whatever is here for this client stays as it is.
pub fn RestorePlan.spares(self, id: Str) -> Bool { @kept.has(id) or @left_out.has(id) }
pub fn RestorePlan.spares_anyone(self) -> Bool { @kept.size + @left_out.size > 0 }

// `here` has the clients in this browser who can be read.
pub fn plan_restore(here: Map<Text, Account>, backup: Map<Text, Account>) -> RestorePlan {
  // No real client whose records are sound loses an issued statement.
  claim every id, account in here {
    if not is_sample(id) and account.is_reconciled() and not result.spares(id) {
      every issued in account.issued { result.restored.get(id)?.issued.has(issued) == true }
    }
  }

  // Records that disagree with their statements are never brought in.
  claim every _, account in result.restored { account.is_reconciled() }

  // Nobody is kept or left out without cause, and everyone else is just as the backup has them.
  claim every id: Text {
    result.left_out.has(id) == (backup.get(id) is some(saved) and not saved.is_reconciled())
  }

  claim every id: Text {
    result.kept.has(id)
      == (here.get(id) is some(account)
        and not is_sample(id)
        and account.is_reconciled()
        and not result.left_out.has(id)
        and any issued in account.issued { backup.get(id)?.issued.has(issued) != true })
  }

  claim every id: Text {
    result.restored.get(id) == if result.spares(id) { none } else { backup.get(id) }
  }

  left_out = altered(backup)
  var kept = Map<Text, Kept>()
  for id, account in here {
    invariant every other: Text {
      kept.has(other)
        == (here.get(other) is some(it)
          and not _rest.has(other)
          and not is_sample(other)
          and it.is_reconciled()
          and not left_out.has(other)
          and first_month_lost(it, backup.get(other)) is not none)
    }

    if is_sample(id) or left_out.has(id) { continue }
    month = first_month_lost(account, backup.get(id)) else continue
    if account.agrees_with_statements() { kept[id] = Kept { name: account.name, month } }
  }

  restored = backup.filter((id, _) => not kept.has(id) and not left_out.has(id))
  RestorePlan { restored, kept, left_out }
}

fn first_month_lost(account: Account, replacement: read Account?) -> YearMonth? {
  claim (result is none) == every it in account.issued { replacement?.issued.has(it) == true }

  account.issued.first_where(it => replacement?.issued.has(it) != true)?.statement.month
}

// Two clients with one name couldn't be told apart when work is logged.
pub fn RestorePlan.refuse_shared_names(self, here: Map<Text, Account>) {
  spec spared = here.filter((id, _) => @spares(id))
  claim succeeds
    == (are_distinct(@restored, @restored)
      and are_distinct(spared, @restored)
      and are_distinct(spared, spared))

  for id, account in @restored {
    if has_namesake(id, account, @restored) { fail Refusal.name_twice_in_backup(account.name) }
  }

  staying = here.filter((id, _) => @spares(id))
  for id, account in staying {
    if has_namesake(id, account, @restored) or has_namesake(id, account, staying) {
      fail Refusal.name_taken(account.name)
    }
  }
}

fn has_namesake(id: Str, account: Account, others: Map<Text, Account>) -> Bool {
  name = client_key(account.name)
  others.any((other_id, other) => other_id != id and client_key(other.name) == name)
}

spec fn are_distinct(these: Map<Text, Account>, those: Map<Text, Account>) -> Bool {
  every i, a in these {
    every j, b in those {
      i == j or unicode.name_key(a.name) != unicode.name_key(b.name)
    }
  }
}

// The names, by id, of the clients whose records don't agree with their statements.
pub fn altered(accounts: Map<Text, Account>) -> Map<Text, Text> {
  claim every id: Text {
    result.get(id)
      == if accounts.get(id) is some(it) and not it.is_reconciled() { it.name } else { none }
  }

  var names = Map<Text, Text>()
  for id, account in accounts {
    if not account.agrees_with_statements() { names[id] = account.name }
  }

  names
}
