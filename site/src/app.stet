// A consultancy's time log. The rules are in rules/, and what's saved is in vault.stet.
import calls { CallError }
import widgets/dialog
import ./desk
import ./layout { Layout, Missing }
import ./screens/client
import ./screens/overview
import ./screens/settings
import ./screens/statement
import ./screens/statements
import ./screens/time_log
import ./vault

// An account is erased only after a yes to the question for that, and is never written over.
claim never uses vault.erase except [desk.delete_client, desk.clear_sample, desk.restore_backup]
claim before desk.delete_client(_) { dialog.confirm(accept: "Delete client") returned true }
claim before desk.clear_sample() { dialog.confirm(accept: "Clear") returned true }
claim before desk.restore_backup(_) { dialog.confirm(accept: "Restore") returned true }
claim never uses vault.put except [vault.add]

view NotFound(_error: CallError) at else in Layout {
  <Missing what="page"/>
}
