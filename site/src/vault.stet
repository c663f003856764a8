// What's saved in the browser. package.stet lets no other file write there, so `add`, `change` and
// `erase` are all that can happen to an account, and none of them replaces one.
import storage
import ./rules/account { Account, Refusal }
import ./rules/team { Consultant }
import ./rules/terms { Grade }

live saved_accounts = storage.records<Account>("accounts", shows_notice: false)
live saved_consultants = storage.records<Consultant>("consultants", shows_notice: false)
live visit = storage.slot("has-visited", false)

pub live accounts = @saved_accounts.all
pub live consultants = @saved_consultants.all
pub live unreadable_accounts = @saved_accounts.unreadable
pub live unreadable_consultants = @saved_consultants.unreadable
pub live has_visited = @visit.value
pub live is_loading = @saved_accounts.is_loading or @saved_consultants.is_loading
pub live is_unavailable = @saved_accounts.is_unavailable

// A change that couldn't be saved stays in this tab's copy of its account, and the next write would
// store that copy over whatever other tabs had issued since. So nothing more is written until the
// page is reloaded. Where the browser allows no storage at all, there's nothing to write over.
pub live has_failed =
  (@saved_accounts.has_failed or @saved_consultants.has_failed) and not @is_unavailable

// Waits for the changes so far to reach the disk, and returns false if they couldn't.
pub fn settle() -> Bool {
  await until (@saved_accounts.is_saved and @saved_consultants.is_saved)
    or @has_failed
    or @is_unavailable
  not @has_failed
}

// Does nothing if the id is taken, even by a record that can't be read.
pub fn add(id: Str, account: Account) {
  claim before put(_, _) { last is_taken(id) returned false }

  if not @has_failed and not is_taken(id) { put(id, account) }
}

fn is_taken(id: Str) -> Bool { @accounts.has(id) or @unreadable_accounts.has(id) }
fn put(id: Str, account: Account) { @saved_accounts.set(id, account) }

pub fn change(id: Str, make_change: fn(edit Account) fails Refusal) fails Refusal {
  if @has_failed { fail Refusal.cant_save }
  if not @saved_accounts.change(id, account => apply(edit account, make_change)) {
    fail Refusal.out_of_date
  }
}

fn apply(edit account: Account, make_change: fn(edit Account) fails Refusal) fails Refusal {
  spec before = account
  make_change(edit account)
  require_same_account(proof_only(before), account)
}

// A caller's closure could put another account in this one's place, so each has to prove that it
// keeps every statement, and loses at most the one entry that it withdraws.
fn require_same_account(_before: ProofOnly<Account>, _after: Account) {
  proved require _after.issued.size >= _before.issued.size
    and identical(_after.issued[.._before.issued.size], _before.issued)
  proved require _after.entries.size >= _before.entries.size - 1
  proved require _after.contract.start == _before.contract.start
    and _after.currency == _before.currency
}

pub fn erase(id: Str) {
  if not @has_failed { @saved_accounts.remove(id) }
}

pub fn set_consultant(id: Str, consultant: Consultant) {
  if not @has_failed { @saved_consultants.set(id, consultant) }
}

pub fn remove_consultant(id: Str) {
  if not @has_failed { @saved_consultants.remove(id) }
}

pub fn set_grade(id: Str, grade: Grade) {
  if not @has_failed {
    @saved_consultants.change(id, consultant => consultant.grade = grade)
  }
}

pub fn note_visit() { @visit.set(true) }
