// Lemmas that restate what's known of a ledger's pools in terms of the grants and earlier charges.
part of replay

// Just after a charge, the pools hold what the charges so far have left of the grants.
proof fn order_holds_of_grants(
  charge: Charge,
  day: Date,
  pools: [Pool],
  grants: [Grant],
  earlier: [Charge],
) {
  require is_in_order_of_expiry(charge, day, pools)
  require is_permutation(pools.map(pool => pool.grant), grants)
  require every draw in charge.draws {
    any pool in pools { pool.grant == draw.grant }
  }

  require every grant: Grant {
    left_of(grant, pools) == unspent(grant, grants, earlier) - drawn_from(grant, charge.draws)
  }

  claim drew_soonest_first(charge, day, grants, earlier)
}

proof fn in_hand_is_the_rest(
  charge: Charge,
  piece: Work,
  pools: [Pool],
  grants: [Grant],
  earlier: [Charge],
) {
  require is_permutation(pools.map(pool => pool.grant), grants)
  require every pool in pools {
    pool.grant.from <= piece.day or pool.left == pool.grant.minutes
  }

  require every deadline: Date {
    left_by(deadline, pools)
      == granted_by(deadline, grants) - earlier.sum(it => drawn_by(deadline, it.draws))
  }

  require every deadline: Date {
    drawn_by(deadline, charge.draws) == min(piece.minutes, in_hand(piece.day, deadline, pools))
  }

  claim takes_all_it_can(charge, piece, grants, earlier)

  if piece.day.year == 0 { return }
  eve = day_before(piece.day)
  prove every deadline: Date {
    in_hand(piece.day, deadline, pools)
      == if deadline < piece.day {
        0
      } else {
        left_by(deadline, pools)
          - left_by(eve, pools)
          - granted_by(deadline, grants)
          + granted_within(piece.day, deadline, grants)
      }
  } by {
    split_by_dates(piece.day, deadline, pools, grants)
  }
}

proof fn split_by_dates(day: Date, deadline: Date, pools: [Pool], grants: [Grant]) {
  require is_permutation(pools.map(pool => pool.grant), grants), day.year > 0
  require every pool in pools { pool.grant.from <= day or pool.left == pool.grant.minutes }

  claim in_hand(day, deadline, pools)
    == if deadline < day {
      0
    } else {
      left_by(deadline, pools)
        - left_by(day_before(day), pools)
        - granted_by(deadline, grants)
        + granted_within(day, deadline, grants)
    }

  held = pools.map(pool => pool.grant)
  prove granted_by(deadline, held) == granted_by(deadline, grants)
  prove granted_within(day, deadline, held) == granted_within(day, deadline, grants)
  prove every pool in pools {
    (pool.grant.through <= day_before(day)) == (pool.grant.through < day)
  }
}
