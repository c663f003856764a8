// Draws work from granted hours in order of expiry, and accounts for every minute.
import json { Json }
import time { Date, YearMonth }
import ./calendar { end_of_time }

part proofs/ledger

// Where hours came from. A month's allowance is two grants: the part that ends with the month, and
// the part that rolls over.
pub type Source = monthly(YearMonth) | rollover(YearMonth) | block(id: Int, label: Text)

// Minutes that can be used from one day through another, both included.
pub data Grant { source: Source, minutes: Size, from: Date, through: Date } where from <= through

pub fn Grant.is_valid_on(self, day: Date) -> Bool { @from <= day <= @through }
fn Grant.runs_past(self, day: Date) -> Bool { @from <= day < @through }

pub data Pool { grant: Grant, left: Size } where left <= grant.minutes
pub data Draw { grant: Grant, minutes: Size }

// How one piece of work was paid for. `extra` is the part that no hours covered.
pub data Charge { draws: List<Draw>, extra: Size }

pub fn Charge.minutes(self) -> Int {
  claim result == @exact_minutes()

  @draws.sum(draw => draw.minutes) + @extra
}

// Claims use this in place of `minutes`, since a spec function's sum can't overflow.
pub spec fn Charge.exact_minutes(self) -> Int { @draws.sum(draw => draw.minutes) + @extra }

// The totals since a contract began, or else the difference between two such totals.
pub type Balance {
  pub readonly granted: Int = 0,
  pub readonly used: Int = 0,
  pub readonly expired: Int = 0,
  pub readonly remaining: Int = 0,
  pub readonly extra: Int = 0,
}
  claim @granted == @used + @expired + @remaining

pub Balance is Json

pub fn Balance.zero() -> Balance { Balance {} }

pub fn Balance.since(self, earlier: Balance) -> Balance {
  Balance {
    granted: @granted - earlier.granted,
    used: @used - earlier.used,
    expired: @expired - earlier.expired,
    remaining: @remaining - earlier.remaining,
    extra: @extra - earlier.extra,
  }
}

// The hours that are left on a day. A ledger only moves forward in time.
pub type Ledger {
  pub readonly pools: List<Pool>,
  pub readonly day: Date,
  pub readonly used: Int = 0,
  pub readonly extra: Int = 0,
}
  claim every later in 0..@pools.size {
    every earlier in 0..later { @pools[earlier].grant.through <= @pools[later].grant.through }
  }
  claim @used == @pools.sum(pool => pool.grant.minutes - pool.left)
  // Hours can't be spent before they begin.
  claim every pool in @pools { pool.grant.from <= @day or pool.left == pool.grant.minutes }

// Of two grants that expire together, the older is used first.
pub fn Ledger.new(grants: [Grant], day: Date) -> Ledger {
  claim is_permutation(result.pools.map(pool => pool.grant), grants)
  claim result.day == day and result.used == 0 and result.extra == 0
  claim every grant: Grant { left_of(grant, result.pools) == unspent(grant, grants, []) }
  claim every pool in result.pools { pool.left == pool.grant.minutes }

  in_order = grants.sorted_by(grant => (grant.through, grant.from))
  Ledger { pools: in_order.map(grant => Pool { grant, left: grant.minutes }), day }
}

pub fn Ledger.advance_to(edit self, day: Date) {
  require day >= @day

  @day = day
}

// Pays for work that was done on the ledger's day.
pub fn Ledger.charge(edit self, minutes: Size) -> Charge {
  claim result.exact_minutes() == minutes
  claim @used + @extra == old @used + old @extra + minutes
  claim @used == old @used + result.draws.sum(draw => draw.minutes)
  claim @extra == old @extra + result.extra and @day == old @day
  claim only_shrinks(old @pools, @pools)
  claim every i, pool in @pools {
    pool.grant.is_valid_on(@day) or pool.left == (old @pools)[i].left
  }

  claim is_in_order_of_expiry(result, @day, @pools)
  claim every draw in result.draws {
    any pool in @pools { pool.grant == draw.grant }
  }

  // What the charge says was drawn from a grant is what that grant lost.
  claim every grant: Grant {
    drawn_from(grant, result.draws) == left_of(grant, old @pools) - left_of(grant, @pools)
  }

  // Whatever the deadline, the work takes all that it can of the hours that expire by then.
  claim every deadline: Date {
    drawn_by(deadline, result.draws) == min(minutes, in_hand(@day, deadline, old @pools))
  }

  claim every deadline: Date {
    drawn_by(deadline, result.draws) == left_by(deadline, old @pools) - left_by(deadline, @pools)
  }

  spec before = @pools
  var draws = List<Draw>(), due = minutes
  for at, edit pool in @pools {
    invariant draws.sum(draw => draw.minutes) + due == minutes
    invariant every draw in draws { draw.grant.is_valid_on(@day) }
    invariant every draw in draws {
      every i in at..@pools.size { draw.grant.through <= @pools[i].grant.through }
    }

    invariant every i in 0..at {
      if @pools[i].left > 0 and @pools[i].grant.is_valid_on(@day) {
        due == 0 and every draw in draws { draw.grant.through <= @pools[i].grant.through }
      }
    }

    // What has been drawn so far is what the pools have lost.
    invariant every deadline: Date {
      drawn_by(deadline, draws) == left_by(deadline, before) - left_by(deadline, @pools)
    }

    if due == 0 or pool.left == 0 or not pool.grant.is_valid_on(@day) { continue }
    taken = min(due, pool.left)
    pool.left -= taken
    due -= taken
    draws.push(Draw { grant: pool.grant, minutes: taken })
  }

  // The order of expiry is what makes it take all that it can.
  prove is_in_order_of_expiry(Charge { draws, extra: due }, @day, @pools)
    and only_shrinks(before, @pools)
  prove every deadline: Date {
    drawn_by(deadline, draws) == min(minutes, in_hand(@day, deadline, before))
  } by {
    takes_what_is_in_hand(Charge { draws, extra: due }, @day, deadline, before, @pools)
  }

  @used += minutes - due
  @extra += due
  Charge { draws, extra: due }
}

// The totals at the end of the ledger's day, when the hours that ran through that day have gone.
pub fn Ledger.closing_balance(self) -> Balance {
  claim result.used == @used and result.extra == @extra
  claim result.expired >= 0 and result.remaining >= 0
  claim result.granted == granted_within(@day, end_of_time, @pools.map(pool => pool.grant))
  claim result.expired == left_by(@day, @pools)
  claim result.remaining == @carried().sum(pool => pool.left)

  Balance {
    granted: @pools.sum(pool => if pool.grant.from <= @day { pool.grant.minutes } else { 0 }),
    used: @used,
    expired: @pools.sum(pool => if pool.grant.through <= @day { pool.left } else { 0 }),
    remaining: @pools.sum(pool => if pool.grant.runs_past(@day) { pool.left } else { 0 }),
    extra: @extra,
  }
}

// The hours that work on the ledger's day could draw on, in the order that it would.
pub fn Ledger.available(self) -> List<Pool> {
  @pools.filter(pool => pool.left > 0 and pool.grant.is_valid_on(@day))
}

// The hours that outlast the ledger's day, in order of expiry.
pub fn Ledger.carried(self) -> List<Pool> {
  claim every pool in result {
    pool.left > 0 and pool.grant.from <= @day < pool.grant.through
  }

  claim every i in 1..result.size { result[i - 1].grant.through <= result[i].grant.through }
  claim every grant: Grant {
    if grant.from <= @day < grant.through { left_of(grant, result) == left_of(grant, @pools) }
  }

  @pools.filter(pool => pool.left > 0 and pool.grant.runs_past(@day))
}

// The minutes that have begun by `day`, and expire by the end of `deadline`.
pub spec fn granted_within(day: Date, deadline: Date, grants: [Grant]) -> Int {
  grants.sum(grant => if grant.from <= day and grant.through <= deadline {
    grant.minutes
  } else {
    0
  })
}

// These four count only the hours that expire by the end of `deadline`.
pub spec fn granted_by(deadline: Date, grants: [Grant]) -> Int {
  grants.sum(grant => if grant.through <= deadline { grant.minutes } else { 0 })
}

pub spec fn drawn_by(deadline: Date, draws: [Draw]) -> Int {
  draws.sum(draw => if draw.grant.through <= deadline { draw.minutes } else { 0 })
}

pub spec fn left_by(deadline: Date, pools: [Pool]) -> Int {
  pools.sum(pool => if pool.grant.through <= deadline { pool.left } else { 0 })
}

pub spec fn in_hand(day: Date, deadline: Date, pools: [Pool]) -> Int {
  pools.sum(pool => if pool.grant.from <= day <= pool.grant.through <= deadline {
    pool.left
  } else {
    0
  })
}

// What each figure means at the end of `day`. Minutes have expired if their last day is over and no
// charge drew on them. A Balance always adds up, so that settles the remaining minutes too.
pub spec fn is_balance_of(balance: Balance, day: Date, grants: [Grant], charges: [Charge]) -> Bool {
  opaque

  balance.granted == granted_within(day, end_of_time, grants)
    and balance.used == charges.sum(charge => charge.draws.sum(draw => draw.minutes))
    and balance.extra == charges.sum(charge => charge.extra)
    and balance.expired
      == granted_by(day, grants) - charges.sum(charge => drawn_by(day, charge.draws))
}

pub spec fn drawn_from(grant: Grant, draws: [Draw]) -> Int {
  draws.sum(draw => if draw.grant == grant { draw.minutes } else { 0 })
}

pub spec fn left_of(grant: Grant, pools: [Pool]) -> Int {
  pools.sum(pool => if pool.grant == grant { pool.left } else { 0 })
}

// What's left of a grant once these charges have been paid. Equal grants count as one.
pub spec fn unspent(grant: Grant, grants: [Grant], charges: [Charge]) -> Int {
  opaque

  grants.sum(it => if it == grant { it.minutes } else { 0 })
    - charges.sum(charge => drawn_from(grant, charge.draws))
}

pub spec fn only_shrinks(before: [Pool], after: [Pool]) -> Bool {
  after.size == before.size and every i, pool in after {
    pool.grant == before[i].grant and pool.left <= before[i].left
  }
}

// The brief's first rule, for work on `day`, judged by the `pools` that are left at a later time.
pub spec fn is_in_order_of_expiry(charge: Charge, day: Date, pools: [Pool]) -> Bool {
  (every draw in charge.draws { draw.grant.from <= day <= draw.grant.through })
    and every pool in pools {
      if pool.left > 0 and pool.grant.from <= day <= pool.grant.through {
        // Nothing is charged as extra while valid hours go unused, and none of those were due to
        // expire before the ones that were drawn.
        charge.extra == 0
          and every draw in charge.draws { draw.grant.through <= pool.grant.through }
      }
    }
}

// The same rule at the moment that the work was charged, when only the `earlier` charges had been
// paid. So it's no excuse for skipping some hours that later work went on to use them.
pub spec fn drew_soonest_first(
  charge: Charge,
  day: Date,
  grants: [Grant],
  earlier: [Charge],
) -> Bool {
  (every draw in charge.draws {
    grants.has(draw.grant) and draw.grant.from <= day <= draw.grant.through
  })
    and every grant in grants {
      left = unspent(grant, grants, earlier) - drawn_from(grant, charge.draws)
      left >= 0
        and if left > 0 and grant.from <= day <= grant.through {
          charge.extra == 0 and every draw in charge.draws { draw.grant.through <= grant.through }
        }
    }
}
