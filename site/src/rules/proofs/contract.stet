// Lemmas about what a contract buys.
part of contract

pub proof fn month_adds_its_hours(contract: Contract, month: YearMonth, eve: Date) {
  require eve == eve.year_month().last_day() and eve.year_month().months_until(month) == 1

  claim contract.bought(month.last_day(), end_of_time)
    == contract.bought(eve, end_of_time) + contract.bought_in(month)

  unfold contract.bought(month.last_day(), end_of_time)
  unfold contract.bought(eve, end_of_time)
  prove eve.year_month() == calendar.month_before(month)
  prove every block in contract.blocks { (block.from <= eve) == (block.from.year_month() < month) }
}
