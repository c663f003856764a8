// The words that several screens use for the same things.
import locale
import time { Date, YearMonth }
import widgets/toasts
import ./rules/account { Currency }
import ./rules/ledger { Source }
import ./rules/lengths { show }
import ./rules/refusal { Refusal }
import ./rules/terms { Money, Terms }

pub fn day(date: Date) -> Text { locale.date(date, :month_and_day) }
pub fn full_day(date: Date) -> Text { locale.date(date) }
pub fn month(it: YearMonth) -> Text { locale.date(it.first_day(), :month_and_year) }
pub fn month_name(it: YearMonth) -> Text { locale.date(it.first_day(), :month) }

pub fn money(amount: Money, currency: Currency) -> Text { locale.money(amount, currency.code) }

pub fn source(it: Source) -> Text {
  match it {
    :monthly(granted_in) => "{month_name(granted_in)} allowance"
    :rollover(granted_in) => "{month_name(granted_in)} rollover"
    :block(_, label) => label
  }
}

pub fn allowance(terms: Terms) -> Text {
  if terms.monthly == 0 { return "Prepaid hours only" }
  rollover = if terms.rollover == 0 {
    "no rollover"
  } else if terms.rollover == terms.monthly {
    "all of which can roll over"
  } else {
    "{show(terms.rollover)} can roll over"
  }

  "{show(terms.monthly)} a month, {rollover}"
}

pub fn rounding(terms: Terms) -> Text {
  rule = match terms.rounding {
    :up => "Work is rounded up to the next {show(terms.step)}"
    :nearest => "Work is rounded to the nearest {show(terms.step)}"
  }

  if terms.minimum == 0 { rule } else { "{rule}, with a minimum of {show(terms.minimum)}" }
}

pub fn same_work(logged_note: Str) -> Text {
  how = if logged_note.is_empty() { "with no note" } else { "as “{logged_note}”" }
  "The same work is logged {how}."
}

// Something that's wrong with what a person asked for, in words for them.
pub data Problem { message: Text }

pub fn refused(refusal: Refusal) -> Problem {
  Problem {
    message: match refusal {
      :in_the_future => "That day hasn't come yet."
      :before_contract(start) => "This contract only begins in {month(start)}."
      :already_stated(open) =>
        "Statements are out for the months before {month(open)}, so those can't change."
      :ends_before_it_begins => "The last day can't be before the first."
      :alters_stated(stated) =>
        "That would change the figures for {month(stated)}, whose statement is out."
      :last_day_out_of_date =>
        "This block has been removed or changed, perhaps in another tab. Take another look."
      :terms_out_of_date => "This client's terms have changed since this form was opened, perhaps in another tab. Cancel, and open it again."
      :month_not_over => "A statement can be issued once its month is over."
      :unreconciled => "This client's records have been altered, and don't agree with the statements that are out. Restore a backup before you issue another."
      :name_taken(name) => "That backup would leave two clients called {name}, so nothing has changed. Rename {name} here, and then restore it."
      :name_twice_in_backup(name) =>
        "That backup has two clients called {name}, so nothing has changed."
      :cant_save => "This browser can't save that, so it hasn't been done."
      :partly_saved => "This browser saved only part of that."
      :out_of_date => "That has just changed, perhaps in another tab. Take another look."
    },
  }
}

pub fn complain(refusal: Refusal) { toasts.show(refused(refusal).message, kind: :error) }
