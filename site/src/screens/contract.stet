// A client's terms over time and their prepaid blocks, with the forms that change them.
import icons { Icon }
import time { Date, YearMonth }
import unicode
import widgets/dialog
import widgets/toasts
import ../clock
import ../desk { Client }
import ../parts/form_dialog { FormDialog }
import ../parts/terms_fields { Field, Hours, MonthField, TermsDraft, TermsFields, allowance_of }
import ../rules/account { Currency }
import ../rules/calendar { months_after }
import ../rules/contract { Block, Revision }
import ../rules/lengths { show }
import ../words { Problem }

pub view ContractPanel(client: Client) {
  <div class="columns cards"><TermsHistory client={client}/><Blocks client={client}/></div>
}

view TermsHistory(client: Client) {
  var is_revising = false

  <section class="card stack terms">
    <header><h2>"Terms"</h2><button on.click={@is_revising = true}>"Change terms"</button></header>
    <ul class="list">
      for revision in client.account.contract.history().reversed() key "{revision.from}" {
        <Period revision={revision} currency={client.account.currency}/>
      }
    </ul>
  </section>
  if @is_revising {
    <TermsForm client={client} on.close={@is_revising = false}/>
  }
}

view Period(revision: Revision, currency: Currency) {
  live terms = revision.terms

  <li>
    <div class="period">
      <strong>"From {words.month(revision.from)}"</strong>
      <span>
        {words.allowance(@terms)}
        if @terms.rollover > 0 { " for {@terms.rollover_months.with_noun("month", "months")}" }
      </span>
      <span>{words.rounding(@terms)}</span>
      <span>"Senior time counts at {@terms.senior_percent}%"</span>
      <span>"Extra time is {words.money(@terms.extra_rate, currency)} an hour"</span>
    </div>
  </li>
}

view TermsForm(client: Client, on.close) {
  // The contract as it was when the form was opened. Another tab may change its terms meanwhile.
  var seen = client.account.contract
  var from = max(client.account.open_month(), clock.today.year_month())
  var terms = TermsDraft.of(@seen.terms_in(@from))
  var changed = Set<Field>()
  live last = months_after(max(client.account.open_month(), clock.today.year_month()), 12)

  fn choose(month: YearMonth) {
    @terms = @terms.moved(@seen.terms_in(@from), @seen.terms_in(month), edit @changed)
    @from = month
  }

  fn save() {
    checked = @terms.terms()
    await desk.revise(client.id, @seen, @from, checked)
    on.close()
  }

  <FormDialog title="Change terms" save={save} on.close={on.close()}>
    <MonthField
      label="From"
      month={@from}
      first={client.account.open_month()}
      last={@last}
      on.choose={choose(value)}
    />
    <TermsFields draft={edit @terms}/>
    <p class="muted">
      "These apply to all work from the start of {words.month(@from)}, including what's already "
      "logged, and replace any later terms."
    </p>
    view buttons() { <button class="primary">"Save terms"</button> }
  </FormDialog>
}

view Blocks(client: Client) {
  var is_adding = false

  // The block as it was when its form was opened. Another tab may change or remove it meanwhile.
  var changing: Block? = none
  live blocks = client.account.contract.blocks

  <section class="card stack blocks">
    <header>
      <h2>"Prepaid blocks"</h2><button on.click={@is_adding = true}>"Add block"</button>
    </header>
    <ul class="list">
      for block in @blocks.reversed() key block.id {
        <li>
          <div>
            {block.label}
            <small>"{words.full_day(block.from)} to {words.full_day(block.through)}"</small>
          </div>
          <strong>{show(block.minutes)}</strong>
          <button
            class="small"
            aria-label="Change last day of {block.label}"
            on.click={@changing = block}
          >
            "Change last day"
          </button>
          if not client.account.is_closed(block.from) {
            <button
              class="ghost icon small"
              aria-label="Remove {block.label}"
              data-tip="Remove"
              on.click={remove(client.id, block)}
            >
              <Icon name={icons.trash_2}/>
            </button>
          }
        </li>
      }
    </ul>
    if @blocks.is_empty() {
      <p class="muted">"None yet. A block adds hours that last until a day you choose."</p>
    }
  </section>
  if @is_adding {
    <BlockForm client={client} on.close={@is_adding = false}/>
  }
  if @changing is some(seen) {
    <LastDayForm client_id={client.id} seen={seen} on.close={@changing = none}/>
  }
}

action remove(client_id: Text, block: Block) {
  skip if running

  detail = "Any work that drew on it will draw on other hours, or be charged as extra."
  if await dialog.confirm(
    "Remove {block.label}?",
    detail: detail,
    accept: "Remove",
    is_destructive: true,
  ) {
    await desk.remove_block(client_id, block) catch refusal { words.complain(refusal) }
  }
}

view BlockForm(client: Client, on.close) {
  var label = ""
  var hours: Hours? = none
  var from: Date? = max(clock.today, client.account.open_month().first_day())
  var through: Date? = months_after((@from else clock.today).year_month(), 6).last_day()

  fn save() {
    minutes = allowance_of(@hours) else 0
    if minutes == 0 {
      fail Problem { message: "Give the block's hours, up to 10,000." }
    }

    (some(first), some(last)) = (@from, @through)
      else fail Problem { message: "Give the block's first and last days." }
    name = if @label.is_blank() { "Prepaid block" } else { unicode.trim(@label) }
    await desk.add_block(client.id, name, minutes, first, last)
    on.close()
  }

  <FormDialog title="Add a prepaid block" save={save} on.close={on.close()}>
    <div class="fields">
      <label>"Hours" <input inputmode="decimal" value={edit @hours}/></label>
      <label>
        "Label" <input autocomplete="off" placeholder="Prepaid block" value={edit @label}/>
      </label>
      <label>"First day" <input type="date" value={edit @from}/></label>
      <label>"Last day" <input type="date" value={edit @through}/></label>
    </div>
    view buttons() { <button class="primary">"Save block"</button> }
  </FormDialog>
}

view LastDayForm(client_id: Text, seen: Block, on.close) {
  var through: Date? = seen.through

  fn save() {
    last = @through else fail Problem { message: "Give the block's last day." }
    await desk.change_last_day(client_id, seen, last)
    toasts.show("The last day of {seen.label} is {words.full_day(last)}.", kind: :success)
    on.close()
  }

  <FormDialog title="Change last day" save={save} on.close={on.close()}>
    <label>"Last day" <input type="date" value={edit @through}/></label>
    <p class="muted">
      "{seen.label} has {show(seen.minutes)} from {words.full_day(seen.from)}. Work that's already "
      "logged will draw on it by its new last day."
    </p>
    view buttons() { <button class="primary">"Save last day"</button> }
  </FormDialog>
}
