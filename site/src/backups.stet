// Makes a backup, and restores one. rules/restore.stet decides what becomes of each client.
import json { Json }
import ./rules/account { Account }
import ./rules/restore { RestorePlan, altered, plan_restore }
import ./rules/team { Consultant }
import ./vault { Turn, in_turn }

pub data Backup { accounts: Map<Text, Account>, consultants: Map<Text, Consultant> }
pub Backup is Json { is_saved = true }

pub fn make_backup() -> Backup {
  Backup { accounts: vault.accounts, consultants: vault.consultants }
}

// What a restore would do if nothing here changed first.
pub fn plan_for_restore(saved: Backup) -> RestorePlan {
  plan = plan_restore(vault.accounts, saved.accounts)
  plan.refuse_shared_names(vault.accounts)
  plan
}

// The names of the altered clients whom this plan would replace or erase.
pub fn altered_lost_to(plan: RestorePlan) -> List<Text> {
  altered(vault.accounts).filter((id, _) => not plan.spares(id)).values()
}

pub fn unreadable_lost_to(plan: RestorePlan) -> Int {
  vault.unreadable_accounts.count(id => not plan.spares(id))
}

// Returns what was really done. Another tab may have issued a statement since the question was put.
pub fn restore_backup(saved: Backup) -> RestorePlan {
  claim never uses vault.add except [replace_with]

  await in_turn([], turn => await replace_with(turn, saved), is_for_all: true)
}

fn replace_with(turn: Turn, saved: Backup) -> RestorePlan {
  claim before vault.add(_, account) { account.is_reconciled() }
  claim before vault.erase(_, id) {
    last plan_for_restore(saved) returned plan and not plan.spares(id)
  }

  claim before vault.add(id, account) {
    last plan_for_restore(saved) returned plan and plan.restored.get(id) == account
  }

  // A restore that's refused changes nothing.
  claim before vault.with_team { last plan_for_restore(saved) returned _ }
  claim vault.remove_consultant never called and vault.set_consultant never called

  plan = plan_for_restore(saved)

  // A member who differs is replaced and not written over, so that the restore can be called off.
  joining = saved.consultants.filter((id, it) => vault.consultants.get(id) != it)
  leaving = vault.consultants.filter((id, it) => saved.consultants.get(id) != it).keys()
  await vault.with_team(turn, joining, leaving + vault.unreadable_consultants, () => {
    for id in vault.accounts.keys() + vault.unreadable_accounts {
      if not plan.spares(id) { vault.erase(turn, id) }
    }

    for id, account in plan.restored { vault.add(id, account) }
  })

  plan
}
