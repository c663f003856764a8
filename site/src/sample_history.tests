import ./rules/helpers { day }

test "the sample has statements to issue and late work, whatever the day" {
  for date in ["2027-01-01", "2027-01-31", "2028-02-29", "2027-08-15"] {
    sample = accounts(day(date))
    expect sample.count(account => account.is_statement_due(day(date))) == 2
    expect sample.any(account => account.next_statement().has_corrections())
  }
}
