// The frame around every screen.
import icons { Icon }
import router
import widgets/dialog
import widgets/toasts
import widgets/tooltips
import ./commands
import ./desk
import ./parts/notices { SaveFailed, StorageNotice }
import ./parts/work_form { WorkDialog }
import ./vault

pub view Layout(children: view()) {
  live section = if router.segments().has("statements") {
    "statements"
  } else {
    router.segments().first() else ""
  }

  <div class="shell" on.keydown={commands.press(event)}>
    <header>
      <a class="brand" href="/"><Icon name={icons.hourglass}/>"Burndown"</a>
      <nav>
        <a href="/" aria-current={if @section is "" | "clients" { "page" }}>
          <Icon name={icons.layout_dashboard}/>"Overview"
        </a>
        <a href="/log" aria-current={if @section == "log" { "page" }}>
          <Icon name={icons.clock}/>"Time log"
        </a>
        <a href="/statements" aria-current={if @section == "statements" { "page" }}>
          <Icon name={icons.file_text}/>"Statements"
          if desk.due_a_statement.size > 0 {
            <span class="badge warning" data-tip="Ready to issue">{desk.due_a_statement.size}</span>
          }
        </a>
        <a href="/settings" aria-current={if @section == "settings" { "page" }}>
          <Icon name={icons.settings}/>"Settings"
        </a>
      </nav>
      <div><commands.SearchButton/></div>
    </header>
    <main class="flow" aria-busy={vault.is_loading}>
      <StorageNotice/>
      if vault.has_failed { <SaveFailed/> } else if not vault.is_loading { children() }
    </main>
    <WorkDialog/>
    <commands.Palette/>
    <dialog.ConfirmDialog/>
    <toasts.ToastList/>
    <tooltips.Tooltips/>
  </div>
}

pub view Missing(what: Str) {
  <title>"Not found · Burndown"</title>
  <div class="empty"><h1>"There's no such {what}"</h1><a href="/">"Go to the overview"</a></div>
}
