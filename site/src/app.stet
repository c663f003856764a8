// A consultancy's time log. The rules are in rules/, and what's saved is in desk.stet.
import calls { CallError }
import ./layout { Layout }
import ./screens/overview

view NotFound(error: CallError) at else in Layout {
  <title>"Not found · Burndown"</title>
  <div class="empty"><h1>{error.message}</h1><a href="/">"Go to the overview"</a></div>
}
