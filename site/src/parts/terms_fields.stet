// The fields for a contract's terms, which a new client and a revision share.
import time { YearMonth }
import ../rules/terms {
  Allowance, Minimum, Money, Percent, Rate, RolloverMonths, Rounding, Step, Terms,
}
import ../words { Problem }

pub type Hours = Decimal(2)

// The hours to the nearest minute, if they're within a contract's limits.
pub fn allowance_of(hours: Hours?) -> Allowance? {
  hundredths = (try hours).units
  if 0 <= hundredths <= 1_000_000 { (hundredths * 60 + 50) / 100 } else { none }
}

fn hours_of(minutes: Allowance) -> Hours { Hours.units((minutes * 100 + 30) / 60) }

pub data TermsDraft {
  monthly: Hours? = none,
  rollover: Hours? = none,
  rollover_months: RolloverMonths = 1,
  rounding: Rounding = :up,
  step: Int? = 15,
  minimum: Int? = none,
  senior_percent: Int? = 150,
  extra_rate: Money? = none,
}

pub fn TermsDraft.of(terms: Terms) -> TermsDraft {
  TermsDraft {
    monthly: hours_of(terms.monthly),
    rollover: hours_of(terms.rollover),
    rollover_months: terms.rollover_months,
    rounding: terms.rounding,
    step: terms.step,
    minimum: terms.minimum,
    senior_percent: terms.senior_percent,
    extra_rate: terms.extra_rate,
  }
}

pub fn TermsDraft.terms(self) -> Terms {
  monthly = allowance_of(@monthly)
    else fail Problem { message: "Give the hours a month, from 0 to 10,000." }
  rollover = allowance_of(@rollover else 0) else fail too_much_rollover()
  if rollover > monthly { fail too_much_rollover() }
  step = Step.of(@step else 0)
    else fail Problem { message: "The step has to be from 1 to 60 minutes." }
  minimum = Minimum.of(@minimum else 0)
    else fail Problem { message: "The minimum has to be from 0 to 480 minutes." }
  senior_percent = Percent.of(@senior_percent else 0)
    else fail Problem { message: "Senior time has to count at 100% to 500%." }
  extra_rate = Rate.of(@extra_rate else -1)
    else fail Problem { message: "Give the price of an extra hour, from 0 to 100,000." }
  Terms {
    monthly,
    rollover,
    rollover_months: @rollover_months,
    rounding: @rounding,
    step,
    minimum,
    senior_percent,
    extra_rate,
  }
}

fn too_much_rollover() -> Problem {
  Problem { message: "The hours that roll over have to be from 0 to the hours a month." }
}

pub type Field =
  | monthly
  | rollover
  | rollover_months
  | rounding
  | step
  | minimum
  | senior_percent
  | extra_rate

// The draft for another month's terms, with just the fields that the person has changed carried
// over. Those are noted in `changed`, since one may happen to agree with a month on the way.
pub fn TermsDraft.moved(self, from: Terms, to: Terms, edit changed: Set<Field>) -> TermsDraft {
  (was, now) = (TermsDraft.of(from), TermsDraft.of(to))
  TermsDraft {
    monthly: follow(:monthly, @monthly, was.monthly, now.monthly, edit changed),
    rollover: follow(:rollover, @rollover, was.rollover, now.rollover, edit changed),
    rollover_months: follow(
      :rollover_months,
      @rollover_months,
      was.rollover_months,
      now.rollover_months,
      edit changed,
    ),
    rounding: follow(:rounding, @rounding, was.rounding, now.rounding, edit changed),
    step: follow(:step, @step, was.step, now.step, edit changed),
    minimum: follow(:minimum, @minimum, was.minimum, now.minimum, edit changed),
    senior_percent: follow(
      :senior_percent,
      @senior_percent,
      was.senior_percent,
      now.senior_percent,
      edit changed,
    ),
    extra_rate: follow(:extra_rate, @extra_rate, was.extra_rate, now.extra_rate, edit changed),
  }
}

fn follow<T: Equal + Copy>(field: Field, typed: T, was: T, now: T, edit changed: Set<Field>) -> T {
  if typed != was { changed.add(field) }
  if changed.has(field) { typed } else { now }
}

pub view TermsFields(edit draft: TermsDraft) {
  <div class="fields three">
    <label>
      "Hours a month"
      <input inputmode="decimal" placeholder="0 for prepaid only" value={edit @draft.monthly}/>
    </label>
    <label>
      "Hours that can roll over"
      <input inputmode="decimal" placeholder="None" value={edit @draft.rollover}/>
    </label>
    <label>
      "Rollover lasts"
      <select value={edit @draft.rollover_months}>
        for months in 1..=12 {
          <option value={months}>{months.with_noun("month", "months")}</option>
        }
      </select>
    </label>
    <label>
      "Round work"
      <select value={edit @draft.rounding}>
        <option value="up">"Up to the step"</option>
        <option value="nearest">"To the nearest step"</option>
      </select>
    </label>
    <label>"Step, in minutes" <input inputmode="numeric" value={edit @draft.step}/></label>
    <label>
      "Minimum minutes" <input inputmode="numeric" placeholder="None" value={edit @draft.minimum}/>
    </label>
    <label>
      "Senior weight, in %" <input inputmode="numeric" value={edit @draft.senior_percent}/>
    </label>
    <label>
      "Price of an extra hour" <input inputmode="decimal" value={edit @draft.extra_rate}/>
    </label>
  </div>
}

pub view MonthField(
  label: Str,
  month: YearMonth,
  first: YearMonth,
  last: YearMonth,
  on.choose: YearMonth,
) {
  <label>
    {label}
    <select value={month} on.change={on.choose(value)}>
      for choice in first.through(last) key "{choice}" {
        <option value="{choice}">{words.month(choice)}</option>
      }
    </select>
  </label>
}
