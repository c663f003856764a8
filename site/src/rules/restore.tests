import json
import ./helpers { day, issue_next, month, report, tampered }
import ./terms { Terms }

fn client(name: Str, statements: Int = 0, worked: Int = 710, days_late: Int = 1) -> Account {
  var account = Account(name, :usd, month("2026-01"), Terms { monthly: 600, extra_rate: 120 })
  account.log(report("2026-01-10", worked), day("2026-01-31"))
  for _ in 0..statements { issue_next(edit account, days_late: days_late) }
  account
}

// A client whose log disagrees with their one statement.
fn unsound(name: Str) -> Account {
  json.decode<Account>(tampered(json.encode(client(name, statements: 1))))
}

fn only(id: Str, account: Account?) -> Map<Text, Account> {
  var accounts = Map<Text, Account>()
  if account is some(it) { accounts[id] = it }
  accounts
}

test "a client is kept from the first statement that the backup lacks or has differently" {
  var forked = client("Acme", statements: 1)
  for _ in 0..2 { issue_next(edit forked, days_late: 2) }
  var renamed = client("Acme", statements: 3)
  renamed.rename("Apex")
  (saved, first_lost) = each<(Account?, Text?)>(
    (none, "2026-01"),
    (client("Acme"), "2026-01"),
    (client("Acme", statements: 2), "2026-03"),
    (client("Acme", statements: 3, worked: 60), "2026-01"),
    // Only the day of issue differs, or the name on the statement.
    (forked, "2026-02"),
    (client("Apex", statements: 3), "2026-01"),
    (renamed, none),
    (client("Acme", statements: 4), none),
  )
  plan = plan_restore(only("a", client("Acme", statements: 3)), only("a", saved))
  expect plan.kept.get("a") == first_lost.map(it => Kept { name: "Acme", month: month(it) })
  expect plan.restored == only("a", if first_lost is none { saved } else { none })
}

test "a sample client isn't kept, nor one who's altered or has no statement" {
  stated = client("Acme", statements: 1)
  (id, here) = each(("sample-1", stated), ("a", unsound("Acme")), ("a", client("Acme")))
  backup = only(id, each<Account?>(none, client("Acme", worked: 60)))
  plan = plan_restore(only(id, here), backup)
  expect not plan.spares(id) and plan.restored == backup
}

test "a client who's left out is spared, and isn't also said to be kept" {
  id = each("a", "sample-1")
  here = each<Account?>(none, client("Apex"), client("Acme", statements: 2))
  plan = plan_restore(only(id, here), only(id, unsound("Acme")))
  expect plan.spares(id) and plan.left_out.get(id) == "Acme"
  expect plan.kept.is_empty() and plan.restored.is_empty()
}

fn checked_plan(here: Map<Text, Account>, backup: Map<Text, Account>) -> RestorePlan {
  plan = plan_restore(here, backup)
  plan.refuse_shared_names(here)
  plan
}

test "a name counts as shared only among the clients who would be left" {
  (stated, edited) = (client("ÉCLAIR", statements: 1), unsound("Éclair"))
  backup = only("b", client("éclair"))
  expect checked_plan(only("a", stated), backup) fails :name_taken("ÉCLAIR")
  expect checked_plan(only("a", client("Éclair")), backup).restored == backup
  expect checked_plan(only("a", stated), only("b", edited)).kept.has("a")

  var two = only("b", client("éclair"))
  two["a"] = edited
  expect checked_plan(only("a", client("Éclair")), two) fails :name_taken("Éclair")
  expect checked_plan(only("a", client("Apex")), two).restored == backup
  two["a"] = stated
  expect checked_plan(Map(), two) fails :name_twice_in_backup(_)
  expect checked_plan(only("a", client("Apex", statements: 1)), two).restored == backup
}
