// Why a change wasn't made, whichever part of the page turned it down. words.stet has their words.
import time { YearMonth }

pub type Refusal =
  // These come from an account's own rules.
  | in_the_future
  | before_contract(YearMonth)
  | already_stated(open_month: YearMonth)
  | ends_before_it_begins
  // A block's new last day would change the figures of this month, whose statement is out.
  | alters_stated(YearMonth)
  | month_not_over
  | unreconciled
  // What the change was about has been removed or changed since it was seen, perhaps in another
  // tab.
  | out_of_date
  // These two mean the same, for the forms that go on showing a block or the terms as they were.
  // Their words say what has changed. Removing a block has no form, and so uses the plain one.
  | last_day_out_of_date
  | terms_out_of_date
  // Restoring a backup would leave two clients with this name. Either one is here, or both are in
  // the backup.
  | name_taken(Text)
  | name_twice_in_backup(Text)
  // The browser's storage has failed.
  | cant_save
  | partly_saved
