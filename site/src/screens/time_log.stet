import ../desk
import ../layout { Layout }
import ../parts/import_form { ImportButton }
import ../parts/log_table { LogTable }
import ../parts/work_form { LogWorkButton }

view TimeLog() at "/log" in Layout {
  <title>"Time log · Burndown"</title>
  <header>
    <hgroup>
      <h1>"Time log"</h1>
      <p>
        "Late work was logged after its month's statement went out, and will be a correction on the next."
      </p>
    </hgroup>
    <div class="row"><ImportButton/><LogWorkButton/></div>
  </header>
  <LogTable clients={desk.clients} names_clients={true}/>
}
