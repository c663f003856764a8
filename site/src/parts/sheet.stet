// A statement as the client gets it. It's drawn from the statement alone, and never from the
// account.
import time { Date }
import ../rules/account { Currency }
import ../rules/books { Line, Report }
import ../rules/lengths { show, show_signed }
import ../rules/statement { Statement }
import ../words
import ./draws { Draws }
import ./log_table { Who }
import ./shapes { layer_of }

pub view Sheet(statement: Statement, client: Str, currency: Currency, issued_on: Date?) {
  <article class="card sheet">
    <header>
      <hgroup><p>"Statement of hours, {words.month(statement.month)}"</p><h2>{client}</h2></hgroup>
      <p class="stamp" class.draft={issued_on is none}>
        if issued_on is some(day) { "Issued {words.full_day(day)}" } else { "Draft" }
      </p>
    </header>
    <Summary statement={statement} currency={currency}/>
    if not statement.carried.is_empty() { <Carried statement={statement}/> }
    if statement.has_corrections() { <Corrections statement={statement}/> }
    <section class="work">
      <h3>"Work in {words.month_name(statement.month)}"</h3>
      if statement.work.is_empty() {
        <p class="muted">"None was logged."</p>
      } else {
        <WorkTable>
          for line in statement.work key line.entry.id { <WorkRow line={line}/> }
        </WorkTable>
      }
    </section>
    <footer>
      "{words.rounding(statement.terms)}. Senior time counts at {statement.terms.senior_percent}%. "
      "Extra time is {words.money(statement.terms.extra_rate, currency)} an hour."
    </footer>
  </article>
}

view Summary(statement: Statement, currency: Currency) {
  live fixes = statement.corrections()
  live month = statement.this_month()
  live total = statement.total()
  live is_split = statement.has_corrections()

  <table class="summary">
    if @is_split {
      <thead>
        <tr>
          <th><span class="sr-only">"Figure"</span></th>
          <th>{words.month_name(statement.month)}</th>
          <th>"Corrections"</th>
          <th>"Total"</th>
        </tr>
      </thead>
    }
    <tbody>
      <Held label="Brought forward" minutes={statement.opening.remaining} is_split={@is_split}/>
      <Moved
        label="Granted"
        in_month={@month.granted}
        corrected={@fixes.granted}
        is_split={@is_split}
      />
      <Moved label="Used" in_month={@month.used} corrected={@fixes.used} is_split={@is_split}/>
      <Moved
        label="Expired"
        in_month={@month.expired}
        corrected={@fixes.expired}
        is_split={@is_split}
      />
      <Held label="Carried forward" minutes={statement.closing.remaining} is_split={@is_split}/>
      <Moved
        label="Charged as extra"
        in_month={@month.extra}
        corrected={@fixes.extra}
        is_split={@is_split}
      />
      <tr class="held due">
        <th scope="row">
          if statement.cost() < 0 { "Credit for extra time" } else { "To pay for extra time" }
        </th>
        if @is_split {
          <td>{words.money(statement.month_cost, currency)}</td>
          <td class="fix">{words.money(statement.correction_cost, currency)}</td>
        }
        <td>{words.money(statement.cost(), currency)}</td>
      </tr>
    </tbody>
  </table>
  <p class="tally">
    <span>{show(statement.opening.remaining)}</span>" brought forward "
    <span>"+ {show(@total.granted)}"</span>" granted "
    <span>"= {show(@total.used)}"</span>" used "
    <span>{plus(@total.expired)}</span>" expired "
    <span>"+ {show(statement.closing.remaining)}"</span>" carried forward"
  </p>
}

// Corrections can make a figure negative, and "+ −45m" is hard to read.
fn plus(minutes: Int) -> Text {
  "{if minutes < 0 { "−" } else { "+" }} {show(minutes.abs())}"
}

expect [plus(45), plus(0), plus(-45)] == ["+ 45m", "+ 0h", "− 45m"]

view Held(label: Str, minutes: Int, is_split: Bool) {
  <tr class="held">
    <th scope="row" colspan={if is_split { 3 } else { 1 }}>
      {label}
    </th>
    <td>{show(minutes)}</td>
  </tr>
}

view Moved(label: Str, in_month: Int, corrected: Int, is_split: Bool) {
  <tr>
    <th scope="row">{label}</th>
    if is_split {
      <td>{show(in_month)}</td><td class="fix">{show_signed(corrected)}</td>
    }
    <td>{show(in_month + corrected)}</td>
  </tr>
}

view Corrections(statement: Statement) {
  <section class="corrections">
    <h3>"Corrections to earlier months"</h3>
    <p class="muted">
      "Earlier statements stand as they were issued. The corrections above bring them to what they "
      "would have said, including any change to the hours that later work drew on."
      if statement.corrections().expired < 0 {
        " Hours that had expired are given back where late work could use them."
      }
    </p>
    <WorkTable>
      for it in statement.withdrawn key it.entry.id {
        <Row report={it.entry.report} charged={-it.minutes}>"Taken back"</Row>
      }
      for line in statement.late key line.entry.id { <WorkRow line={line}/> }
    </WorkTable>
  </section>
}

view WorkTable(children: view()) {
  <table class="lines">
    <thead>
      <tr>
        <th>"Day"</th><th>"Work"</th><th class="time">"Worked"</th><th class="time">"Charged"</th>
        <th>"Drawn from"</th>
      </tr>
    </thead>
    <tbody>children()</tbody>
  </table>
}

view WorkRow(line: Line) {
  <Row report={line.entry.report} charged={line.charge.minutes()}>
    <Draws charge={line.charge}/>
  </Row>
}

view Row(report: Report, charged: Int, children: view()) {
  <tr>
    <td class="day">{words.day(report.day)}</td>
    <td><Who report={report}/></td>
    <td class="time worked">{show(report.worked)}</td>
    <td class="time"><strong>{show(charged)}</strong></td>
    <td class="source">children()</td>
  </tr>
}

view Carried(statement: Statement) {
  <section class="carried">
    <h3>"Carried forward"</h3>
    <ul>
      for i, pool in statement.carried key i {
        <li class="layer-{layer_of(pool.grant.source).name}">
          <span class="swatch"></span>
          "{show(pool.left)} of {words.source(pool.grant.source)}, to use by {words.full_day(pool.grant.through)}"
        </li>
      }
    </ul>
  </section>
}
