// What a contract says about a month: the hours that it buys, and how work is counted against them.

// The upper limits are far beyond any real contract, and are there to catch a slip of the finger.
pub type Allowance = Int where 0 <= it <= 600_000
pub type Worked = Int where 1 <= it <= 1440
pub type Step = Int where 1 <= it <= 60
pub type Minimum = Int where 0 <= it <= 480
pub type Percent = Int where 100 <= it <= 500
pub type RolloverMonths = Int where 1 <= it <= 12
pub type Money = Decimal(2)
pub type Rate = Money where 0 <= it <= 100_000

pub type Rounding = up | nearest
pub type Grade = standard | senior

// Every length of time here is in minutes.
pub data Terms {
  monthly: Allowance,
  // This much of each month's allowance stays valid for `rollover_months` more months.
  rollover: Allowance = 0,
  rollover_months: RolloverMonths = 1,
  rounding: Rounding = :up,
  step: Step = 15,
  minimum: Minimum = 0,
  senior_percent: Percent = 150,
  // The price of an hour that no allowance covers.
  extra_rate: Rate = 0,
} where rollover <= monthly

// Rounds a piece of work to the contract's step, and then raises it to the minimum.
pub fn Terms.rounded(self, worked: Worked) -> Size {
  claim result >= @minimum and (result == @minimum or result % @step == 0)

  // The minimum never takes the place of a rounding that would be more.
  spec whole_steps = result - result % @step
  claim match @rounding {
    :up => whole_steps >= worked
    :nearest => 2 * (worked - whole_steps) < @step
  }

  // Unless the minimum applies, a client never pays for a whole step that wasn't worked.
  claim result == @minimum or match @rounding {
    :up => result - worked < @step
    :nearest => 2 * (result - worked) <= @step
  }

  steps = match @rounding {
    :up => worked.ceil_div(@step)
    :nearest => (2 * worked + @step) / (2 * @step)
  }

  max(steps * @step, @minimum)
}

// The minutes that a piece of work costs the client. Senior time is weighted after it's rounded,
// and half a minute goes up.
pub fn Terms.charged(self, worked: Worked, grade: Grade) -> Size {
  claim match grade {
    :standard => result == @rounded(worked)
    :senior => -50 < 100 * result - @rounded(worked) * @senior_percent <= 50
  }

  match grade {
    :standard => @rounded(worked)
    :senior => (@rounded(worked) * @senior_percent + 50) / 100
  }
}

// What these extra minutes cost, to the nearest cent.
pub fn Terms.price_of(self, minutes: Int) -> Money {
  claim if minutes >= 0 { -30 < 60 * result.units - minutes * @extra_rate.units <= 30 }
  claim result.units == @cents_for(minutes)

  Money.units((minutes * @extra_rate.units + 30) / 60)
}

pub spec fn Terms.cents_for(self, minutes: Int) -> Int {
  opaque

  (minutes * @extra_rate.units + 30) / 60
}
