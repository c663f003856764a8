// A consultancy's time log. The rules are in rules/, and what's saved is in vault.stet.
import calls { CallError }
import widgets/dialog
import ./layout { Layout, Missing }
import ./screens/client
import ./screens/overview
import ./screens/settings
import ./screens/statement
import ./screens/statements
import ./screens/time_log
import ./vault

// An account is erased only after a yes, and is never written over.
claim before vault.erase(_, _) { dialog.confirm returned true }
claim never uses vault.put except [vault.add]

view NotFound(_error: CallError) at else in Layout {
  <Missing what="page"/>
}
