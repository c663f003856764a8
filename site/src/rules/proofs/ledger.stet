// Lemmas about one charge.
part of ledger

// Either some hours that expire by the deadline are left, so they paid for everything, or none are.
proof fn takes_what_is_in_hand(
  charge: Charge,
  day: Date,
  deadline: Date,
  before: [Pool],
  after: [Pool],
) {
  require only_shrinks(before, after), is_in_order_of_expiry(charge, day, after)
  require every i, pool in after { pool.grant.is_valid_on(day) or pool.left == before[i].left }
  require drawn_by(deadline, charge.draws) == left_by(deadline, before) - left_by(deadline, after)

  claim drawn_by(deadline, charge.draws)
    == min(charge.exact_minutes(), in_hand(day, deadline, before))

  // Only valid hours were touched.
  prove left_by(deadline, before) - in_hand(day, deadline, before)
    == left_by(deadline, after) - in_hand(day, deadline, after)

  // If some are left, nothing went further.
  prove if in_hand(day, deadline, after) > 0 {
    charge.extra == 0 and every draw in charge.draws { draw.grant.through <= deadline }
  }
}
