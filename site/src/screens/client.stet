// One client's screen, whose open tab is kept in the address.
import widgets/tabs
import ../clock
import ../desk
import ../layout { Layout, Missing }
import ../parts/client_menu { ClientMenu }
import ../parts/log_table { LogTable }
import ../parts/outlook { OutlookBadge }
import ../parts/statement_table { StatementTable }
import ../parts/work_form { LogWorkButton }
import ../words
import ./burndown { BurndownPanel }
import ./contract { ContractPanel }

table Tab    | label: Str {
  burndown   | "Burndown"
  work       | "Work"
  statements | "Statements"
  contract   | "Contract"
}

view ClientScreen(id: Text, edit tab: Tab = :burndown) at "/clients/{id}" in Layout {
  if desk.find(id) is some(client) {
    <title>"{client.account.name} · Burndown"</title>
    <header>
      <hgroup>
        <h1 class="row">
          {client.account.name}
          if client.account.is_archived {
            <span class="badge">"Archived"</span>
          } else {
            <OutlookBadge outlook={client.forecast.outlook()}/>
          }
        </h1>
        <p>{words.allowance(client.account.contract.terms_in(clock.today.year_month()))}</p>
      </hgroup>
      <div class="row"><ClientMenu key={id} client={client}/><LogWorkButton client_id={id}/></div>
    </header>
    <tabs.Tabs
      id="client"
      aria-label="Client"
      items={Tab.all}
      selected={@tab}
      on.select={@tab = value}
    >
      view label(it) { {it.label} }
    </tabs.Tabs>
    <tabs.Panel id="client" class="panel">
      match @tab {
        :burndown => <BurndownPanel client={client}/>
        :work => <LogTable clients={[copy client]} names_clients={false}/>
        :statements => <StatementTable clients={[copy client]} names_clients={false}/>
        :contract => <ContractPanel key={id} client={client}/>
      }
    </tabs.Panel>
  } else {
    <Missing what="client"/>
  }
}
