test "work is rounded up to the step" {
  terms = Terms { monthly: 600, step: 15 }
  expect terms.rounded(1) == 15
  expect terms.rounded(15) == 15
  expect terms.rounded(16) == 30
}

test "work is rounded to the nearest step, and a tie goes up" {
  terms = Terms { monthly: 600, rounding: :nearest, step: 6 }
  expect terms.rounded(2) == 0
  expect terms.rounded(8) == 6
  expect terms.rounded(9) == 12
}

test "the minimum applies to short work only" {
  terms = Terms { monthly: 600, step: 15, minimum: 30 }
  expect terms.rounded(5) == 30
  expect terms.rounded(31) == 45
  expect Terms { ..terms, minimum: 20 }.rounded(16) == 30
}

test "senior time is weighted after it's rounded" {
  terms = Terms { monthly: 600, step: 15, senior_percent: 150 }
  expect terms.charged(20, :standard) == 30
  expect terms.charged(20, :senior) == 45
  expect terms.charged(10, :senior) == 23
}

test "extra time is priced to the nearest cent" {
  terms = Terms { monthly: 600, extra_rate: 175 }
  expect terms.price_of(20) == 58.33
  expect terms.price_of(40) == 116.67
}
