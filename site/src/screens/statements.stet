import ../desk
import ../layout { Layout }
import ../parts/statement_table { StatementTable }

view Statements() at "/statements" in Layout {
  <title>"Statements · Burndown"</title>
  <header>
    <hgroup>
      <h1>"Statements"</h1>
      <p>
        "Each is a draft until its month is over and you issue it. These figures include corrections."
      </p>
    </hgroup>
  </header>
  <StatementTable clients={desk.clients} names_clients={true}/>
}
