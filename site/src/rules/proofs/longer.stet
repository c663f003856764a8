// Lemmas that giving a block longer adds no extra time. At the end of each day, the client has at
// least as many hours that outlast any deadline, so the next day's work finds at least as many.
part of reckoning

// What work through `day` has left of the hours that expire by `deadline`, even if they have.
spec fn left(contract: Contract, entries: [Entry], day: Date, deadline: Date) -> Int {
  contract.bought(day, deadline) - used(contract, entries, day, deadline)
}

spec fn left_after(contract: Contract, entries: [Entry], day: Date, deadline: Date) -> Int {
  left(contract, entries, day, end_of_time) - left(contract, entries, day, deadline)
}

// What a day's work could draw on, of the hours that expire by `deadline`.
spec fn at_dawn(contract: Contract, entries: [Entry], day: Date, deadline: Date) -> Int {
  require day.year > 0

  eve = day_before(day)
  contract.bought(day, deadline)
    - used(contract, entries, eve, deadline)
    - left(contract, entries, eve, eve)
}

proof fn left_in_order(contract: Contract, entries: [Entry], day: Date, soon: Date, late: Date) {
  require day.year > 0, day <= soon <= late
  decreases day.year * 372 + day.month * 31 + day.day

  claim left(contract, entries, day, soon) <= left(contract, entries, day, late)

  grants_in_order(contract, day, soon, late)
  if day < contract.start.first_day() { return }
  left_in_order(contract, entries, day_before(day), soon, late)
}

// A day's work reaches the hours that outlast a deadline only once it has had all the others.
proof fn spends_a_day(contract: Contract, entries: [Entry], day: Date, deadline: Date) {
  require contract.start.first_day() <= day <= deadline

  spec eve = day_before(day)
  spec worked = charged_through(contract, entries, day) - charged_through(contract, entries, eve)
  spec all = at_dawn(contract, entries, day, end_of_time)

  claim extra(contract, entries, day) - extra(contract, entries, eve) == max(0, worked - all)
  claim left_after(contract, entries, day, deadline)
    == min(all - at_dawn(contract, entries, day, deadline), max(0, all - worked))

  grants_in_order(contract, day, deadline, end_of_time)
  left_in_order(contract, entries, eve, eve, deadline)
  left_in_order(contract, entries, eve, deadline, end_of_time)
}

spec fn is_longer(b: Contract, a: Contract, position: Int) -> Bool {
  b.is_same_but_for_last_day(a, position)
    and b.blocks[position].through >= a.blocks[position].through
}

proof fn leaves_more(
  a: Contract,
  b: Contract,
  position: Int,
  entries: [Entry],
  day: Date,
  deadline: Date,
) {
  require is_longer(b, a, position), day <= deadline
  decreases day.year * 372 + day.month * 31 + day.day

  claim left_after(b, entries, day, deadline) >= left_after(a, entries, day, deadline)

  moves_one_block(a, b, position)
  if day < a.start.first_day() { return }
  eve = day_before(day)
  leaves_more(a, b, position, entries, eve, eve)
  leaves_more(a, b, position, entries, eve, deadline)
  spends_a_day(a, entries, day, deadline)
  spends_a_day(b, entries, day, deadline)
  same_work(a, b, position, entries)
}

proof fn same_work(a: Contract, b: Contract, position: Int, entries: [Entry]) {
  require b.is_same_but_for_last_day(a, position)

  claim every day: Date {
    charged_through(a, entries, day) == charged_through(b, entries, day)
  }
}

pub proof fn adds_no_extra(
  a: Contract,
  b: Contract,
  position: Int,
  entries: [Entry],
  since: Date,
  day: Date,
) {
  require is_longer(b, a, position), since <= day
  decreases day.year * 372 + day.month * 31 + day.day

  claim has_no_more_extra(b, a, entries, since, day)

  same_work(a, b, position, entries)
  if day < a.start.first_day() { return }
  eve = day_before(day)
  adds_no_extra(a, b, position, entries, min(since, eve), eve)
  moves_one_block(a, b, position)
  leaves_more(a, b, position, entries, eve, eve)
  spends_a_day(a, entries, day, day)
  spends_a_day(b, entries, day, day)
}
