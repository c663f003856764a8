// What's saved in the browser. package.stet lets no other file write there, so `add`, `change`,
// `withdraw_import` and `erase` are all that can happen to an account, and none replaces one.
import browser
import json
import page
import storage
import ./rules/account { Account }
import ./rules/refusal { Refusal }
import ./rules/team { Consultant }
import ./rules/terms { Grade }

const accounts_prefix = "accounts/"
const consultants_prefix = "consultants/"

live saved_accounts = storage.records<Account>("accounts", shows_notice: false)
live saved_consultants = storage.records<Consultant>("consultants", shows_notice: false)
live visit = storage.slot("has-visited", false)

pub live accounts = @saved_accounts.all
pub live consultants = @saved_consultants.all
pub live unreadable_accounts = @saved_accounts.unreadable
pub live unreadable_consultants = @saved_consultants.unreadable
pub live has_visited = @visit.value
pub live is_loading = @saved_accounts.is_loading or @saved_consultants.is_loading
pub live is_unavailable = @saved_accounts.is_unavailable

// A change that couldn't be saved stays in this tab's copy of its account, and the next write would
// store that copy over whatever other tabs had issued since. So nothing more is written until the
// page is reloaded. Where the browser allows no storage at all, there's nothing to write over.
pub live has_failed =
  (@saved_accounts.has_failed or @saved_consultants.has_failed) and not @is_unavailable

// An account is saved whole, so a tab that changed an old copy would undo another tab's work. Only
// `in_turn` makes one of these, and there's no changing or erasing an account without it. `ids` are
// the accounts that are known to be up to date.
pub check Turn { pub ids: List<Text> }

// Does `work` while no other tab can, on these accounts as they were last saved by any tab. It
// returns what `work` did, once the changes are on disk. With `is_for_all`, every other account is
// up to date too, and so is the team.
pub fn in_turn<T: Owned>(
  ids: List<Text>,
  work: fn(Turn) -> T fails Refusal,
  is_for_all: Bool = false,
) -> T fails Refusal {
  if @is_unavailable { return await work(Turn { ids }) }

  // A browser has locks only for a site that's served over https, or from its own machine.
  if not navigator.supports("locks") { return await save_on_latest(ids, work, is_for_all) }

  // A lock's callback can't hand anything to its caller, so it only holds the lock, and the work is
  // done beside it. However the work ends, the race stops the callback, which lets the lock go.
  ticket = page.uuid()
  await race(
    () => await hold_lock(ticket),
    () => {
      await until @lock_holder == ticket
      await save_on_latest(ids, work, is_for_all)
    },
  )
}

// The ticket of this tab's latest turn to have been given the lock.
var lock_holder: Text? = none

fn hold_lock(ticket: Text) -> never fails Refusal {
  _ = await navigator.locks.request("vault", _ => {
    @lock_holder = ticket
    await until false
  }) catch _ {
    fail Refusal.cant_save
  }

  panic("the lock is held until this is stopped")
}

fn save_on_latest<T: Owned>(
  ids: List<Text>,
  work: fn(Turn) -> T fails Refusal,
  is_for_all: Bool,
) -> T fails Refusal {
  await settle()
  for id in if is_for_all { await all_ids() } else { ids } { await catch_up(id) }
  if is_for_all { await catch_up_on_team() }
  done = await work(Turn { ids })
  await settle()
  done
}

// Another tab may have added or erased an account that this one hasn't heard about yet.
fn all_ids() -> List<Text> fails Refusal {
  stored = (await Storage.files(accounts_prefix)) else fail Refusal.cant_save
  ids = stored.filter_map(((key, _)) => key.strip_prefix(accounts_prefix).map(id => Text(id)))
  ids + @accounts.keys().filter(id => not ids.has(id))
}

// A tab hears of another's save a moment after it's made.
fn catch_up(id: Text) fails Refusal {
  latest = match await Storage.get_file("{accounts_prefix}{id}") {
    :found(file) => json.try_decode<Account>((await Files.read_text(file)) else "")
    :missing => none
    :failed(_) => fail Refusal.cant_save
  }

  await race(() => await until @accounts.get(id) == latest, () => await sleep(5s))
  if @accounts.get(id) != latest { fail Refusal.out_of_date }
}

fn catch_up_on_team() fails Refusal {
  var latest = Map<Text, Consultant>()
  for (key, file) in (await Storage.files(consultants_prefix)) else fail Refusal.cant_save {
    id = key.strip_prefix(consultants_prefix) else continue
    latest[id] = json.try_decode<Consultant>((await Files.read_text(file)) else "") else continue
  }

  await race(() => await until @consultants == latest, () => await sleep(5s))
  if @consultants != latest { fail Refusal.out_of_date }
}

fn settle() fails Refusal {
  await until (@saved_accounts.is_saved and @saved_consultants.is_saved)
    or @has_failed
    or @is_unavailable
  if @has_failed { fail Refusal.cant_save }
}

// A change is `cut_short` if it has left members on the team who should have been taken off.
pub type TeamChange = settled | under_way | cut_short
pub var team_change = TeamChange.settled

// Changes the accounts and the team together, or neither. They're stored apart, and either write
// may find no room. So those who are joining go first, under ids of their own, and all that's left
// after the accounts is to remove members, which needs no room.
pub fn with_team(
  _turn: Turn,
  joining: Map<Text, Consultant>,
  leaving: List<Text>,
  change_accounts: fn() fails Refusal,
) fails Refusal {
  var joined = List<Text>()
  for wanted, consultant in joining {
    id = free_member_id(wanted)
    @saved_consultants.set(id, consultant)
    joined.push(id)
  }

  await settle()
  @team_change = :under_way
  {
    change_accounts()
    await settle()
  } catch refusal {
    await finish_by_removing(joined)
    fail refusal
  }

  await finish_by_removing(leaving)
}

// It begins with the one that's wanted, which may mark a member as one of the sample.
fn free_member_id(wanted: Str) -> Text {
  is_free = not @consultants.has(wanted) and not @unreadable_consultants.has(wanted)
  if is_free { wanted } else { "{wanted}-{page.uuid()}" }
}

// This writes even after an account's save has failed, since the team's own copy is still good.
fn finish_by_removing(ids: List<Text>) fails Refusal {
  for id in ids { @saved_consultants.remove(id) }
  await until @saved_consultants.is_saved or @saved_consultants.has_failed or @is_unavailable
  @team_change = if @saved_consultants.is_saved or @is_unavailable { :settled } else { :cut_short }
  if @team_change == :cut_short { fail Refusal.partly_saved }
}

// Does nothing if the id is taken, even by a record that can't be read.
pub fn add(id: Str, account: Account) {
  claim before put(_, _) { last is_taken(id) returned false }

  if not @has_failed and not is_taken(id) { put(id, account) }
}

fn is_taken(id: Str) -> Bool { @accounts.has(id) or @unreadable_accounts.has(id) }
fn put(id: Str, account: Account) { @saved_accounts.set(id, account) }

pub fn change(turn: Turn, id: Str, make_change: fn(edit Account) fails Refusal) fails Refusal {
  require turn.ids.has(id)

  if not @saved_accounts.change(id, account => apply(edit account, make_change)) {
    fail Refusal.out_of_date
  }
}

fn apply(edit account: Account, make_change: fn(edit Account) fails Refusal) fails Refusal {
  spec before = account
  make_change(edit account)
  require_same_account(proof_only(before), account)
}

// A caller's closure could put another account in this one's place, so each has to prove that it
// keeps every statement, and loses at most the one entry that it withdraws.
fn require_same_account(_before: ProofOnly<Account>, _after: Account) {
  proved require _after.issued.size >= _before.issued.size
    and identical(_after.issued[.._before.issued.size], _before.issued)
  proved require _after.entries.size >= _before.entries.size - 1
  proved require _after.contract.start == _before.contract.start
    and _after.currency == _before.currency
}

// This is the one change that can take out several entries, so it takes no closure.
pub fn withdraw_import(turn: Turn, id: Str, import_id: Text) {
  require turn.ids.has(id)

  @saved_accounts.change(id, account => account.withdraw_import(import_id))
}

pub fn erase(_turn: Turn, id: Str) { @saved_accounts.remove(id) }

pub fn set_consultant(id: Str, consultant: Consultant) {
  if not @has_failed { @saved_consultants.set(id, consultant) }
}

pub fn remove_consultant(id: Str) {
  if not @has_failed { @saved_consultants.remove(id) }
}

pub fn set_grade(id: Str, grade: Grade) {
  if not @has_failed {
    @saved_consultants.change(id, consultant => consultant.grade = grade)
  }
}

pub fn note_visit() { @visit.set(true) }
