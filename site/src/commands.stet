// What the keyboard and the search palette can do.
import router
import widgets/shortcuts { Command }
import ./desk
import ./parts/work_form

type Action = search | log_work | overview | time_log | statements | client(Text)

var is_searching = false
var listener = shortcuts.Listener()

live commands = [
  Command { id: Action.log_work, label: "Log work", keys: "l" },
  Command { id: Action.overview, label: "Go to the overview", keys: "g o" },
  Command { id: Action.time_log, label: "Go to the time log", keys: "g t" },
  Command { id: Action.statements, label: "Go to the statements", keys: "g s" },
] + desk.clients.map(client => Command { id: Action.client(client.id), label: client.account.name })

pub fn press(key: KeyEvent) {
  search = Command { id: Action.search, label: "Search", keys: "mod+k" }
  if @listener.press(key, [search] + @commands) is some(action) { run(action) }
}

fn run(chosen: Action) {
  match chosen {
    :search => @is_searching = true
    :log_work =>
      work_form.open(client_id: if router.segments() is ["clients", id, ..] { id } else { "" })
    :overview => router.push("/")
    :time_log => router.push("/log")
    :statements => router.push("/statements")
    :client(id) => router.push("/clients/{id}")
  }
}

pub view SearchButton() {
  <button class="ghost wide-only" aria-label="Jump to" on.click={run(:search)}>
    "Jump to…" <shortcuts.KeyCaps keys="mod+k"/>
  </button>
}

pub view Palette() {
  if @is_searching {
    <shortcuts.Palette commands={@commands} on.run={run(value)} on.close={@is_searching = false}/>
  }
}
