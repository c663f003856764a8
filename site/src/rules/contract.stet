// What a client has bought: an allowance for each month, and blocks of prepaid hours.
import time { Date, YearMonth }
import ./calendar { months_after }
import ./ledger { Grant }
import ./terms { Allowance, Terms }

pub type FirstMonth = YearMonth where 2000 <= it.year <= 2199

pub data Block { id: Int, label: Text, minutes: Allowance, from: Date, through: Date }
  where from <= through

// New terms, which hold from this month until the next revision.
pub data Revision { from: YearMonth, terms: Terms }

pub data Contract {
  start: FirstMonth,
  first_terms: Terms,
  revisions: List<Revision> = [],
  blocks: List<Block> = [],
}

pub fn Contract.terms_in(self, month: YearMonth) -> Terms {
  claim if @revisions.is_empty() { result == @first_terms }

  @revisions.last_where(revision => revision.from <= month)?.terms else @first_terms
}

// Each set of terms that holds in some month, oldest first.
pub fn Contract.history(self) -> List<Revision> {
  [Revision { from: @start, terms: @terms_in(@start) }] + @revisions.filter(it => it.from > @start)
}

// The new terms replace any that were due to begin in that month or later.
pub fn Contract.revise(edit self, from: YearMonth, terms: Terms) {
  claim every month: YearMonth {
    @terms_in(month) == if month >= from { terms } else { (old self).terms_in(month) }
  }

  claim self == Contract { ..old self, revisions: @revisions }

  @revisions.retain(revision => revision.from < from)
  if @terms_in(from) != terms { @revisions.push(Revision { from, terms }) }
}

// Every block, and the allowance of each month up to and including `last`.
pub fn Contract.grants(self, last: YearMonth) -> List<Grant> {
  @start.through(last).flat_map(month => allowance(month, @terms_in(month))) + @blocks.map(grant_of)
}

// The part that rolls over expires later, so it's drawn last. That makes it the part that's left
// whenever a month ends with hours unused.
fn allowance(month: YearMonth, terms: Terms) -> List<Grant> {
  claim result.sum(grant => grant.minutes) == terms.monthly
  claim every grant in result { grant.from == month.first_day() }
  claim result.sum(grant => if grant.through > month.last_day() { grant.minutes } else { 0 })
    == terms.rollover

  from = month.first_day()
  [
    Grant {
      source: :monthly(month),
      minutes: terms.monthly - terms.rollover,
      from,
      through: month.last_day(),
    },
    Grant {
      source: :rollover(month),
      minutes: terms.rollover,
      from,
      through: months_after(month, terms.rollover_months).last_day(),
    },
  ].filter(grant => grant.minutes > 0)
}

fn grant_of(block: Block) -> Grant {
  Grant {
    source: :block(block.id, block.label),
    minutes: block.minutes,
    from: block.from,
    through: block.through,
  }
}
