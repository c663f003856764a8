// Every client at a glance, with those who need attention first.
import icons { Icon }
import locale
import ../clock
import ../desk { Client }
import ../layout { Layout }
import ../parts/chart { Legend, Sparkline }
import ../parts/client_form { AddClientButton }
import ../parts/notices { SampleNotice }
import ../parts/outlook { OutlookBadge }
import ../parts/work_form { LogWorkButton }
import ../rules/forecast { Forecast }
import ../rules/lengths { show }
import ../sample
import ../words

view Overview() at "/" in Layout {
  live clients = desk.active_clients.sorted_by(client => client.forecast.outlook().urgency())

  <title>"Overview · Burndown"</title>
  <header>
    <hgroup><h1>"Overview"</h1><p>{locale.date(clock.today, :full)}</p></hgroup>
    if not @clients.is_empty() { <div class="row"><AddClientButton/><LogWorkButton/></div> }
  </header>
  <SampleNotice/>
  if not @clients.is_empty() { <Totals clients={@clients}/> }
  if not desk.due_a_statement.is_empty() { <DueStatements/> }
  if @clients.is_empty() {
    <Welcome/>
  } else {
    <ul class="clients">
      for client in @clients { <ClientCard client={client}/> }
    </ul>
    <Legend/>
  }
  if desk.clients.size > @clients.size { <Archived/> }
}

view Welcome() {
  <div class="empty">
    <Icon name={icons.hourglass}/>
    <h2>
      if desk.clients.is_empty() { "No clients yet" } else { "No active clients" }
    </h2>
    <p>"Add a client and their monthly hours, and then log work as it's reported."</p>
    <div class="row">
      <AddClientButton is_primary={true}/>
      if not sample.is_loaded {
        <button on.click={sample.load()}>"Look at a sample"</button>
      }
    </div>
  </div>
}

view Totals(clients: List<Client>) {
  live month = words.month_name(clock.today.year_month())
  live left = clients.sum(client => client.forecast.now().left())
  live charged = clients.sum(client => client.forecast.month_so_far().sum(day => day.charged))
  live extra = clients.sum(client => client.forecast.whole_month().sum(day => day.extra))
  live expiring = clients.sum(client => client.forecast.whole_month().sum(day => day.expiring()))

  <dl class="stats">
    <div><dt>"Hours in hand"</dt><dd>{show(@left)}</dd></div>
    <div><dt>"Charged so far in {@month}"</dt><dd>{show(@charged)}</dd></div>
    <div>
      <dt>"Likely extra in {@month}"</dt><dd class.danger={@extra > 0}>{show(@extra)}</dd>
    </div>
    <div>
      <dt>"Likely unused in {@month}"</dt>
      <dd class.warning={@expiring > 0}>{show(@expiring)}</dd>
    </div>
  </dl>
}

view DueStatements() {
  <p class="row due">
    <span class="muted">"Statements ready to issue"</span>
    for client in desk.due_a_statement {
      <a class="button small" href="/clients/{client.id}/statements/{client.account.open_month()}">
        <Icon name={icons.file_text}/>
        "{client.account.name}, {words.month_name(client.account.open_month())}"
      </a>
    }
  </p>
}

view Archived() {
  <p class="row">
    <span class="muted">"Archived"</span>
    for client in desk.clients if client.account.is_archived {
      <a href="/clients/{client.id}">{client.account.name}</a>
    }
  </p>
}

view ClientCard(client: Client) {
  <li class="card client">
    <hgroup>
      <h2><a class="cover" href="/clients/{client.id}">{client.account.name}</a></h2>
      <p>{words.allowance(client.account.contract.terms_in(clock.today.year_month()))}</p>
    </hgroup>
    <div class="figures">
      <p class="left"><strong>{show(client.forecast.now().left())}</strong>" left"</p>
      <small class="pace">"{show(client.pace)} a week"</small>
    </div>
    <Sparkline forecast={client.forecast}/>
    <div class="figures">
      <OutlookBadge outlook={client.forecast.outlook()}/>
      <small class="lasts">{how_long_hours_last(client.forecast)}</small>
    </div>
  </li>
}

// The badge has only the most pressing thing, so this says when the hours run dry if it doesn't.
fn how_long_hours_last(ahead: Forecast) -> Text {
  match (ahead.outlook(), ahead.next_overrun()) {
    (:dry | :running_dry(_), some(overrun)) =>
      "{show(overrun.minutes)} more needed in {words.month_name(overrun.day.year_month())}"
    (_, some(overrun)) => "Runs dry {words.day(overrun.day)}"
    (:dry | :not_begun(_), none) => ""
    (_, none) => "Enough through {words.month_name(ahead.last_day().year_month())}"
  }
}
