// Lemmas about what a contract buys.
part of contract

pub proof fn month_adds_its_hours(contract: Contract, month: YearMonth, eve: Date) {
  require eve == eve.year_month().last_day() and eve.year_month().months_until(month) == 1

  claim contract.bought(month.last_day(), end_of_time)
    == contract.bought(eve, end_of_time) + contract.bought_in(month)

  unfold contract.bought(month.last_day(), end_of_time)
  unfold contract.bought(eve, end_of_time)
  prove eve.year_month() == calendar.month_before(month)
  prove every block in contract.blocks { (block.from <= eve) == (block.from.year_month() < month) }
}

pub proof fn same_hours(a: Contract, b: Contract, last: YearMonth, day: Date, deadline: Date) {
  require a.is_same_through(b, last), day <= last.last_day()

  claim a.bought(day, deadline) == b.bought(day, deadline)

  prove every month in months(a.start, day.year_month()) { a.terms_in(month) == b.terms_in(month) }

  filter_sum(
    a.blocks,
    block => block.from <= last.last_day(),
    block => if block.from <= day and block.through <= deadline { block.minutes } else { 0 },
  )
}

// A new last day only changes which deadlines that block's hours expire by.
pub proof fn moves_one_block(a: Contract, b: Contract, position: Int) {
  require b.is_same_but_for_last_day(a, position)

  spec was = a.blocks[position]
  spec now = b.blocks[position]

  claim every day: Date, deadline: Date {
    b.bought(day, deadline) - block_by(day, deadline, now)
      == a.bought(day, deadline) - block_by(day, deadline, was)
  }
}

spec fn block_by(day: Date, deadline: Date, block: Block) -> Int {
  if block.from <= day and block.through <= deadline { block.minutes } else { 0 }
}

// Of the hours that begin on a day, a later deadline takes in at least as many.
pub proof fn grants_in_order(contract: Contract, day: Date, soon: Date, late: Date) {
  require day.year > 0, soon <= late

  spec eve = calendar.day_before(day)

  claim contract.bought(day, soon) <= contract.bought(day, late)
  claim 0
    <= contract.bought(day, soon) - contract.bought(eve, soon)
    <= contract.bought(day, late) - contract.bought(eve, late)
}
