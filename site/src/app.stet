// A consultancy's time log. The views in screens/ and parts/ make their changes through desk.stet,
// staff.stet, imports.stet, backups.stet and sample.stet. Those apply the rules in rules/ to what's
// saved in vault.stet.
import calls { CallError }
import widgets/dialog
import widgets/toasts
import ./backups
import ./desk
import ./imports
import ./layout { Layout, Missing }
import ./sample
import ./screens/client
import ./screens/overview
import ./screens/settings
import ./screens/statement
import ./screens/statements
import ./screens/time_log
import ./staff
import ./vault

// An account is erased only after a yes to the question for that, and is never written over.
claim never uses vault.erase except [desk.delete_client, sample.clear, backups.restore_backup]
claim before desk.delete_client(_) { dialog.confirm(accept: "Delete client") returned true }
claim before sample.clear() { dialog.confirm(accept: "Clear") returned true }
claim before backups.restore_backup(_) { dialog.confirm(accept: "Restore") returned true }
claim never uses vault.put except [vault.add]

// Nothing but an import's Undo takes several entries out of a log.
claim never uses vault.withdraw_import except [imports.undo_import]
claim before imports.undo_import(_, _) { toasts.show_with_button(button: "Undo") returned true }

// Only loading the sample and the team's controls under Settings write a member directly. Any other
// change to the team goes through `vault.with_team`, and so stands or falls with its accounts.
claim never uses vault.set_consultant except [sample.load]
claim never uses vault.remove_consultant except [staff.remove_member]
claim never uses vault.set_grade except [staff.set_grade]

view NotFound(_error: CallError) at else in Layout {
  <Missing what="page"/>
}
