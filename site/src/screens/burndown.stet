// A client's chart, the hours that are left, and what's coming at a pace that can be changed.
import ../clock
import ../desk { Client }
import ../parts/chart { Burndown }
import ../parts/shapes { layer_of }
import ../rules/account { Account }
import ../rules/forecast { Event, Forecast, forecast }
import ../rules/ledger { Pool }
import ../rules/lengths { show }
import ../words

pub view BurndownPanel(client: Client) {
  var tried_pace: Int? = none
  live pace = @tried_pace else client.pace
  live ahead = forecast(client.account.contract, client.account.entries, clock.today, @pace)
  live monthly = client.account.contract.terms_in(clock.today.year_month()).monthly
  live top_pace = max(max(2 * client.pace, @monthly / 2), 600).ceil_div(60) * 60

  <div class="card stack">
    <Burndown forecast={@ahead}/>
    <div class="pace">
      <label for="pace">"Forecast at " <strong>"{show(@pace)} a week"</strong></label>
      <input
        id="pace"
        type="range"
        min="0"
        max={@top_pace}
        step="15"
        aria-label="Pace"
        aria-valuetext="{show(@pace)} a week"
        value={@pace}
        on.input={@tried_pace = value}
      />
      if @tried_pace is none {
        <small>"That's the recent average. Drag to try another pace."</small>
      } else {
        <small>
          <button class="link" on.click={@tried_pace = none}>
            "Back to the recent {show(client.pace)}"
          </button>
        </small>
      }
    </div>
  </div>
  <div class="columns">
    <Queue pools={@ahead.now().evening}/>
    <Events account={client.account} ahead={@ahead}/>
  </div>
}

view Queue(pools: List<Pool>) {
  <section class="queue">
    <hgroup>
      <h2>"{show(pools.sum(pool => pool.left))} in hand"</h2>
      <p>"Work draws on the top one first, since it expires soonest."</p>
    </hgroup>
    <ol class="list">
      for i, pool in pools key i {
        <li class="layer-{layer_of(pool.grant.source).name}">
          <span class="swatch"></span>
          <div>
            {words.source(pool.grant.source)}
            <small>"Use by {words.full_day(pool.grant.through)}"</small>
          </div>
          <div class="amount">
            <span><strong>{show(pool.left)}</strong>" of {show(pool.grant.minutes)}"</span>
            <span class="gauge">
              <span style.width="{100 * pool.left / pool.grant.minutes}%"></span>
            </span>
          </div>
        </li>
      }
    </ol>
    if pools.is_empty() {
      <p class="muted">"No hours are valid today, so any work is charged as extra."</p>
    }
  </section>
}

view Events(account: Account, ahead: Forecast) {
  live events = ahead.events()

  <section class="events">
    <hgroup>
      <h2>"What's coming"</h2>
      <p>"At this pace, up to {words.full_day(ahead.last_day())}."</p>
    </hgroup>
    <ol class="list">
      for i, event in @events key i { <EventRow account={account} event={event}/> }
    </ol>
    if @events.is_empty() {
      <p class="muted">"Nothing runs dry, and nothing expires unused."</p>
    }
  </section>
}

view EventRow(account: Account, event: Event) {
  live month = event.day.year_month()
  live price = account.contract.terms_in(@month).price_of(event.minutes)

  match event.kind {
    :overrun => <li class="layer-extra">
      <span class="swatch"></span>
      <div>
        "Short of hours from {words.day(event.day)}"
        <small>
          "{words.money(@price, account.currency)} of extra time to come in {words.month_name(@month)}"
        </small>
      </div>
      <strong class="danger">{show(event.minutes)}</strong>
    </li>
    :expiry => <li class="layer-expired">
      <span class="swatch"></span>
      <div>
        "Unused on {words.day(event.day)}"<small>"These hours expire at the end of that day"</small>
      </div>
      <strong class="warning">{show(event.minutes)}</strong>
    </li>
  }
}
