// A consultancy's time log. The rules are in rules/, and what's saved is in desk.stet.
import calls { CallError }
import ./layout { Layout, Missing }
import ./screens/client
import ./screens/overview
import ./screens/settings
import ./screens/statement
import ./screens/statements
import ./screens/time_log

view NotFound(_error: CallError) at else in Layout {
  <Missing what="page"/>
}
