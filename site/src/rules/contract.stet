// What a client has bought: an allowance for each month, and blocks of prepaid hours.
import time { Date, YearMonth }
import ./calendar { end_of_time, list_months, months, months_after, sum_of_months }
import ./ledger { Grant, granted_within }
import ./terms { Allowance, Terms }

part proofs/contract

pub type FirstMonth = YearMonth where 2000 <= it.year <= 2199

pub data Block { id: Int, label: Text, minutes: Allowance, from: Date, through: Date }
  where from <= through

// New terms, which hold from this month until the next revision.
pub data Revision { from: YearMonth, terms: Terms }

pub data Contract {
  start: FirstMonth,
  first_terms: Terms,
  revisions: List<Revision> = [],
  blocks: List<Block> = [],
}

// Until the contract begins, its terms are those that it will begin on.
pub fn Contract.terms_in(self, month: YearMonth) -> Terms {
  claim if @revisions.is_empty() { result == @first_terms }

  @revisions.last_where(revision => revision.from <= max(month, @start))?.terms else @first_terms
}

// Each set of terms that holds in some month, oldest first.
pub fn Contract.history(self) -> List<Revision> {
  // Whatever month is asked about, nobody is given terms that have been replaced.
  claim every month: YearMonth {
    any it in result { it.terms == @terms_in(month) }
  }

  [Revision { from: @start, terms: @terms_in(@start) }] + @revisions.filter(it => it.from > @start)
}

pub fn Contract.has_terms_of(self, other: Contract) -> Bool {
  claim result == (self == Contract { ..other, blocks: @blocks })

  @start == other.start and @first_terms == other.first_terms and @revisions == other.revisions
}

// The new terms replace any that were due to begin in that month or later.
pub fn Contract.revise(edit self, from: YearMonth, terms: Terms) {
  claim every month: YearMonth {
    @terms_in(month) == if max(month, @start) >= from { terms } else { (old self).terms_in(month) }
  }

  claim self == Contract { ..old self, revisions: @revisions }

  @revisions.retain(revision => revision.from < from)
  if @terms_in(from) != terms { @revisions.push(Revision { from, terms }) }
}

// The same contract, except that the block at `position` has another last day.
pub fn Contract.with_last_day(self, position: Int, through: Date) -> Contract {
  require 0 <= position < @blocks.size and @blocks[position].from <= through

  claim result.is_same_but_for_last_day(self, position)
    and result.blocks[position].through == through

  var changed = self
  changed.blocks[position] = Block { ..@blocks[position], through }
  changed
}

pub spec fn Contract.is_same_but_for_last_day(self, other: Contract, position: Int) -> Bool {
  (@start, @first_terms, @revisions) == (other.start, other.first_terms, other.revisions)
    and 0 <= position < @blocks.size == other.blocks.size
    and every i, block in @blocks {
      was = other.blocks[i]
      (block.id, block.label, block.minutes, block.from)
          == (was.id, was.label, was.minutes, was.from)
        and (i == position or block.through == was.through)
    }
}

// The minutes that the client has bought which have begun by `day`, and expire by `deadline`.
pub spec fn Contract.bought(self, day: Date, deadline: Date) -> Int {
  opaque

  months(@start, day.year_month()).sum(month => allowed_by(deadline, month, @terms_in(month)))
    + @blocks.sum(block => if block.from <= day and block.through <= deadline {
      block.minutes
    } else {
      0
    })
}

// A month's hours last to its end, except that the rollover lasts to the end of a later month.
spec fn allowed_by(deadline: Date, month: YearMonth, terms: Terms) -> Int {
  is_last_day = deadline == deadline.year_month().last_day()
  months_over = month.months_until(deadline.year_month()) + if is_last_day { 1 } else { 0 }
  if months_over > terms.rollover_months or deadline == end_of_time {
    terms.monthly
  } else if months_over > 0 {
    terms.monthly - terms.rollover
  } else {
    0
  }
}

// A month's allowance, and the blocks that begin in it.
pub spec fn Contract.bought_in(self, month: YearMonth) -> Int {
  opaque

  (if month >= @start { @terms_in(month).monthly } else { 0 })
    + @blocks.sum(block => if block.from.year_month() == month { block.minutes } else { 0 })
}

// Whether two contracts have the same terms and blocks, up to the end of `last`.
pub spec fn Contract.is_same_through(self, other: Contract, last: YearMonth) -> Bool {
  @start == other.start
    and (every month: YearMonth { month > last or @terms_in(month) == other.terms_in(month) })
    and @blocks.filter(block => block.from <= last.last_day())
      == other.blocks.filter(block => block.from <= last.last_day())
}

// The same, except that hours which outlast `last` may end on different days.
pub spec fn Contract.buys_the_same_through(self, other: Contract, last: YearMonth) -> Bool {
  @start == other.start
    and (every month: YearMonth { month > last or @terms_in(month) == other.terms_in(month) })
    and every day: Date, deadline: Date {
      if day <= last.last_day() and (deadline <= last.last_day() or deadline == end_of_time) {
        @bought(day, deadline) == other.bought(day, deadline)
      }
    }
}

// Every block, and the allowance of each month up to and including `last`.
pub fn Contract.grants(self, last: YearMonth) -> List<Grant> {
  claim every day: Date, deadline: Date {
    if day <= last.last_day() {
      granted_within(day, deadline, result) == @bought(day, deadline)
    }
  }

  spec all = months(@start, last)
  var grants = List<Grant>()
  for done, month in list_months(@start, last) {
    invariant every day: Date, deadline: Date {
      granted_within(day, deadline, grants) == all[..done].sum(it => if it <= day.year_month() {
        allowed_by(deadline, it, @terms_in(it))
      } else {
        0
      })
    }

    grants.append(allowance(month, @terms_in(month)))
  }

  grants.append(@blocks.map(grant_of))
  prove every day: Date, deadline: Date {
    if day <= last.last_day() {
      granted_within(day, deadline, grants) == @bought(day, deadline)
    }
  } by {
    unfold @bought(day, deadline)
    sum_of_months(@start, day.year_month(), last, it => allowed_by(deadline, it, @terms_in(it)))
  }

  grants
}

// The part that rolls over expires later, so it's drawn last. That makes it the part that's left
// whenever a month ends with hours unused.
fn allowance(month: YearMonth, terms: Terms) -> List<Grant> {
  claim result.sum(grant => grant.minutes) == terms.monthly
  claim every grant in result { grant.from == month.first_day() }
  claim result.sum(grant => if grant.through > month.last_day() { grant.minutes } else { 0 })
    == terms.rollover
  claim every day: Date, deadline: Date {
    granted_within(day, deadline, result)
      == if month <= day.year_month() { allowed_by(deadline, month, terms) } else { 0 }
  }

  from = month.first_day()
  [
    Grant {
      source: :monthly(month),
      minutes: terms.monthly - terms.rollover,
      from,
      through: month.last_day(),
    },
    Grant {
      source: :rollover(month),
      minutes: terms.rollover,
      from,
      through: months_after(month, terms.rollover_months).last_day(),
    },
  ].filter(grant => grant.minutes > 0)
}

fn grant_of(block: Block) -> Grant {
  Grant {
    source: :block(block.id, block.label),
    minutes: block.minutes,
    from: block.from,
    through: block.through,
  }
}
