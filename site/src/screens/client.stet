// One client's screen.
import ../desk
import ../layout { Layout, Missing }
import ../parts/outlook { OutlookBadge }
import ../parts/work_form { LogWorkButton }
import ../words
import ./burndown { BurndownPanel }

view ClientScreen(id: Text) at "/clients/{id}" in Layout {
  if desk.find(id) is some(client) {
    <title>"{client.account.name} · Burndown"</title>
    <header>
      <hgroup>
        <h1 class="row">
          {client.account.name}<OutlookBadge outlook={client.forecast.outlook()}/>
        </h1>
        <p>{words.allowance(client.account.contract.terms_in(desk.today.year_month()))}</p>
      </hgroup>
      <LogWorkButton client_id={id}/>
    </header>
    <BurndownPanel client={client}/>
  } else {
    <Missing what="client"/>
  }
}
