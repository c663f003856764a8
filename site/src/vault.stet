// What's saved in the browser. package.stet lets no other file write there, so `add`, `change` and
// `erase` are all that can happen to an account, and none of them replaces one.
import storage
import ./rules/account { Account, Issued, Refusal }
import ./rules/team { Consultant }
import ./rules/terms { Grade }

live saved_accounts = storage.records<Account>("accounts")
live saved_consultants = storage.records<Consultant>("consultants")
live visit = storage.slot("has-visited", false)

pub live accounts = @saved_accounts.all
pub live consultants = @saved_consultants.all
pub live unreadable_accounts = @saved_accounts.unreadable
pub live unreadable_consultants = @saved_consultants.unreadable
pub live has_visited = @visit.value
pub live is_loading = @saved_accounts.is_loading or @saved_consultants.is_loading
pub live is_unavailable = @saved_accounts.is_unavailable

// Does nothing if the id is taken, even by a record that can't be read.
pub fn add(id: Str, account: Account) {
  claim before put(_, _) { last is_taken(id) returned false }

  if not is_taken(id) { put(id, account) }
}

fn is_taken(id: Str) -> Bool { @accounts.has(id) or @unreadable_accounts.has(id) }
fn put(id: Str, account: Account) { @saved_accounts.set(id, account) }

pub fn change(id: Str, make_change: fn(edit Account) fails Refusal) fails Refusal {
  if not @saved_accounts.change(id, account => apply(edit account, make_change)) {
    fail Refusal.out_of_date
  }
}

fn apply(edit account: Account, make_change: fn(edit Account) fails Refusal) fails Refusal {
  spec before = account.issued
  make_change(edit account)
  keeps_statements(proof_only(before), account)
}

// A caller's closure could put another account in this one's place, so each has to prove this.
fn keeps_statements(_before: ProofOnly<List<Issued>>, _after: Account) {
  proved require _after.issued.size >= _before.size
    and identical(_after.issued[.._before.size], _before)
}

pub fn erase(id: Str) { @saved_accounts.remove(id) }

pub fn set_consultant(id: Str, consultant: Consultant) { @saved_consultants.set(id, consultant) }
pub fn remove_consultant(id: Str) { @saved_consultants.remove(id) }

pub fn set_grade(id: Str, grade: Grade) {
  @saved_consultants.change(id, consultant => consultant.grade = grade)
}

pub fn note_visit() { @visit.set(true) }
