import icons { Icon }
import router
import unicode
import ../clock
import ../desk
import ../rules/account { Account, Currency, client_key }
import ../rules/calendar { months_after }
import ../rules/contract { FirstMonth }
import ../words { Problem }
import ./form_dialog { FormDialog }
import ./terms_fields { MonthField, TermsDraft, TermsFields }

pub view AddClientButton(is_primary: Bool = false) {
  var is_open = false

  <button class.primary={is_primary} on.click={@is_open = true}>
    <Icon name={icons.building_2}/>"Add client"
  </button>
  if @is_open { <ClientForm on.close={@is_open = false}/> }
}

// Two clients with one name couldn't be told apart when work is logged.
pub fn checked_name(typed: Str, own_id: Str = "") -> Text {
  name = unicode.trim(typed)
  if name.is_empty() { fail Problem { message: "Give the client a name." } }
  if desk.clients.any(it => it.id != own_id and client_key(it.account.name) == client_key(name)) {
    fail Problem { message: "There's already a client called {name}." }
  }

  name
}

view ClientForm(on.close) {
  var name = ""
  var currency = Currency.usd
  var start = clock.today.year_month()
  var terms = TermsDraft {}
  live this_month = clock.today.year_month()

  fn save() {
    first_month = FirstMonth.of(@start) else panic("the device's clock is centuries out")
    account = Account(checked_name(@name), @currency, first_month, @terms.terms())
    router.push("/clients/{desk.add_client(account)}")
  }

  <FormDialog title="Add a client" save={save} on.close={on.close()}>
    <div class="fields three">
      <label>"Name" <input autocomplete="off" value={edit @name}/></label>
      <MonthField
        label="First month"
        month={@start}
        first={months_after(@this_month, -24)}
        last={months_after(@this_month, 6)}
        on.choose={@start = value}
      />
      <label>
        "Currency"
        <select value={edit @currency}>
          for choice in Currency.all { <option value={choice.name}>{choice.code}</option> }
        </select>
      </label>
    </div>
    <TermsFields draft={edit @terms}/>
    view buttons() { <button class="primary">"Create client"</button> }
  </FormDialog>
}
