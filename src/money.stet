// Exact amounts of money, and percentages of them.

pub type Euros = Decimal(2)

// An amount that the owner enters. The limit keeps every total far from overflow.
pub type Amount = Euros where 0 <= it <= 1_000_000_000

// A bank balance that the owner enters, which may be an overdraft.
pub type Balance = Euros where -1_000_000_000 <= it <= 1_000_000_000

pub type Hundredths = Decimal(2)
pub type Percent = Hundredths where 0 <= it <= 100

// The share is the nearest cent, and half a cent goes up.
pub spec fn is_percent_of(share: Euros, amount: Euros, rate: Percent) -> Bool {
  -5_000 < share.units * 10_000 - amount.units * rate.units <= 5_000
}

pub fn percent_of(amount: Euros, rate: Percent) -> Euros {
  require amount >= 0
  claim 0 <= result <= amount
  claim is_percent_of(result, amount, rate)

  amount.mul_div(rate.units, 10_000, :half_up) else panic("a share is no more than the whole")
}

test percent_of {
  100, 24    => 24
  0.25, 2    => 0.01
  0.24, 2    => 0
  2500, 1.6  => 40
  19.99, 100 => 19.99
}

pub fn show(amount: Euros) -> Text { amount.text().with_commas() }

test show {
  0          => "0.00"
  -0.05      => "-0.05"
  -123_456.7 => "-123,456.70"
}
