// Charges a whole history of work, in the order that it was done. The order that it was reported in
// plays no part, so a late report never costs a client anything.
import time { Date }
import ./calendar { end_of_time }
import ./ledger {
  granted_within, is_balance_of, left_by, granted_by, drawn_by, Charge, Grant, Ledger, Pool,
  drawn_from, drew_soonest_first, is_in_order_of_expiry, left_of, unspent,
}

// A piece of work that has been rounded and weighted.
pub data Work { day: Date, minutes: Size }

// There's a charge for each piece of work, in the same order.
pub data Replay { ledger: Ledger, charges: List<Charge> }

pub fn replay(grants: [Grant], work: [Work], last_day: Date) -> Replay {
  proved require every later in 0..work.size {
    work[later].day <= last_day
      and every earlier in 0..later { work[earlier].day <= work[later].day }
  }

  claim result.ledger.day == last_day
  claim is_permutation(result.ledger.pools.map(pool => pool.grant), grants)
  claim result.charges.size == work.size
  claim every i, charge in result.charges { charge.minutes() == work[i].minutes }
  claim every i, charge in result.charges {
    is_in_order_of_expiry(charge, work[i].day, result.ledger.pools)
  }

  claim every i, charge in result.charges {
    drew_soonest_first(charge, work[i].day, grants, result.charges[..i])
  }

  claim every grant: Grant {
    left_of(grant, result.ledger.pools) == unspent(grant, grants, result.charges)
  }

  claim is_balance_of(result.ledger.closing_balance(), last_day, grants, result.charges)
  claim result.ledger.used + result.ledger.extra == work.sum(piece => piece.minutes)
  claim result.ledger.extra == result.charges.sum(charge => charge.extra)

  var ledger = Ledger(grants, work.first()?.day else last_day), charges = List<Charge>()
  for piece in work {
    invariant every grant: Grant {
      left_of(grant, ledger.pools) == unspent(grant, grants, charges)
    }

    invariant every deadline: Date {
      left_by(deadline, ledger.pools)
        == granted_by(deadline, grants) - charges.sum(charge => drawn_by(deadline, charge.draws))
    }

    invariant ledger.used == charges.sum(charge => charge.draws.sum(draw => draw.minutes))
    invariant every i, charge in charges {
      drew_soonest_first(charge, work[i].day, grants, charges[..i])
    }

    ledger.advance_to(piece.day)
    charge = ledger.charge(piece.minutes)
    proof order_holds_of_grants(charge, piece.day, ledger.pools, grants, charges)
    charges.push(charge)
  }

  ledger.advance_to(last_day)
  prove granted_within(last_day, end_of_time, ledger.pools.map(pool => pool.grant))
    == granted_within(last_day, end_of_time, grants)
  prove left_by(last_day, ledger.pools)
    == granted_by(last_day, grants) - charges.sum(charge => drawn_by(last_day, charge.draws))
  prove ledger.extra == charges.sum(charge => charge.extra)
  Replay { ledger, charges }
}

// Just after a charge, the pools hold what the charges so far have left of the grants.
proof fn order_holds_of_grants(
  charge: Charge,
  day: Date,
  pools: [Pool],
  grants: [Grant],
  earlier: [Charge],
) {
  require is_in_order_of_expiry(charge, day, pools)
  require is_permutation(pools.map(pool => pool.grant), grants)
  require every draw in charge.draws {
    any pool in pools { pool.grant == draw.grant }
  }

  require every grant: Grant {
    left_of(grant, pools) == unspent(grant, grants, earlier) - drawn_from(grant, charge.draws)
  }

  claim drew_soonest_first(charge, day, grants, earlier)
}
