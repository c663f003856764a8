// Charges a whole history of work, in the order that it was done. The order that it was reported in
// plays no part, so a late report never costs a client anything.
import time { Date }
import ./calendar { day_before, end_of_time }
import ./ledger {
  Charge, Grant, Ledger, Pool, drawn_by, drawn_from, drew_soonest_first, granted_by, granted_within,
  in_hand, is_balance_of, is_in_order_of_expiry, left_by, left_of, unspent,
}

part proofs/replay

// A piece of work that has been rounded and weighted.
pub data Work { day: Date, minutes: Size }

// There's a charge for each piece of work, in the same order.
pub data Replay { ledger: Ledger, charges: List<Charge> }

pub fn replay(grants: [Grant], work: [Work], last_day: Date) -> Replay {
  proved require every later in 0..work.size {
    work[later].day <= last_day
      and every earlier in 0..later { work[earlier].day <= work[later].day }
  }

  claim result.ledger.day == last_day
  claim is_permutation(result.ledger.pools.map(pool => pool.grant), grants)
  claim result.charges.size == work.size
  claim every i, charge in result.charges { charge.exact_minutes() == work[i].minutes }
  claim every i, charge in result.charges {
    is_in_order_of_expiry(charge, work[i].day, result.ledger.pools)
  }

  claim every i, charge in result.charges {
    drew_soonest_first(charge, work[i].day, grants, result.charges[..i])
  }

  claim every i, charge in result.charges {
    takes_all_it_can(charge, work[i], grants, result.charges[..i])
  }

  claim every grant: Grant {
    left_of(grant, result.ledger.pools) == unspent(grant, grants, result.charges)
  }

  claim is_balance_of(result.ledger.closing_balance(), last_day, grants, result.charges)
  claim result.ledger.used + result.ledger.extra == work.sum(piece => piece.minutes)
  claim result.ledger.extra == result.charges.sum(charge => charge.extra)

  var ledger = Ledger(grants, work.first()?.day else last_day), charges = List<Charge>()
  for piece in work {
    invariant every grant: Grant {
      left_of(grant, ledger.pools) == unspent(grant, grants, charges)
    }

    invariant every deadline: Date {
      left_by(deadline, ledger.pools)
        == granted_by(deadline, grants) - charges.sum(charge => drawn_by(deadline, charge.draws))
    }

    invariant ledger.used == charges.sum(charge => charge.draws.sum(draw => draw.minutes))
    invariant every i, charge in charges {
      drew_soonest_first(charge, work[i].day, grants, charges[..i])
    }

    invariant every i, charge in charges { takes_all_it_can(charge, work[i], grants, charges[..i]) }

    ledger.advance_to(piece.day)
    spec before = ledger.pools
    charge = ledger.charge(piece.minutes)
    proof in_hand_is_the_rest(charge, piece, before, grants, charges)
    proof order_holds_of_grants(charge, piece.day, ledger.pools, grants, charges)
    charges.push(charge)
  }

  ledger.advance_to(last_day)
  prove granted_within(last_day, end_of_time, ledger.pools.map(pool => pool.grant))
    == granted_within(last_day, end_of_time, grants)
  prove left_by(last_day, ledger.pools)
    == granted_by(last_day, grants) - charges.sum(charge => drawn_by(last_day, charge.draws))
  prove ledger.extra == charges.sum(charge => charge.extra)
  Replay { ledger, charges }
}

// Whatever the deadline, the work took all that it could of the hours that expire by then: those
// that had begun, less what earlier work had used, less what had expired.
pub spec fn takes_all_it_can(
  charge: Charge,
  piece: Work,
  grants: [Grant],
  earlier: [Charge],
) -> Bool {
  opaque

  if piece.day.year == 0 { return true }
  eve = day_before(piece.day)
  expired = granted_within(eve, eve, grants) - earlier.sum(it => drawn_by(eve, it.draws))
  every deadline: Date {
    left = granted_within(piece.day, deadline, grants)
      - earlier.sum(it => drawn_by(deadline, it.draws))
      - expired
    drawn_by(deadline, charge.draws)
      == if deadline < piece.day { 0 } else { min(piece.minutes, max(0, left)) }
  }
}
