// Charges a whole history of work, in the order that it was done. The order that it was reported in
// plays no part, so a late report never costs a client anything.
import time { Date }
import ./ledger { Charge, Grant, Ledger, is_in_order_of_expiry }

// A piece of work that has been rounded and weighted.
pub data Work { day: Date, minutes: Size }

// There's a charge for each piece of work, in the same order.
pub data Replay { ledger: Ledger, charges: List<Charge> }

pub fn replay(grants: [Grant], work: [Work], last_day: Date) -> Replay {
  proved require every later in 0..work.size {
    work[later].day <= last_day
      and every earlier in 0..later { work[earlier].day <= work[later].day }
  }

  claim result.ledger.day == last_day
  claim is_permutation(result.ledger.pools.map(pool => pool.grant), grants)
  claim result.charges.size == work.size
  claim every i, charge in result.charges { charge.minutes() == work[i].minutes }
  claim every i, charge in result.charges {
    is_in_order_of_expiry(charge, work[i].day, result.ledger.pools)
  }

  claim result.ledger.used + result.ledger.extra == work.sum(piece => piece.minutes)
  claim result.ledger.extra == result.charges.sum(charge => charge.extra)

  var ledger = Ledger(grants, work.first()?.day else last_day), charges = List<Charge>()
  for piece in work {
    ledger.advance_to(piece.day)
    charges.push(ledger.charge(piece.minutes))
  }

  ledger.advance_to(last_day)
  Replay { ledger, charges }
}
