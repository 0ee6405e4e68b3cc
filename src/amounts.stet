// Money and percentages, both exact to two decimal places.

pub type Amount = Decimal(2)
pub type Money = Amount where it >= 0, "can't be negative"

pub type Percentage = Decimal(2)
pub type Percent = Percentage where 0 <= it <= 100, "must be from 0 to 100"

// An amount, written out for people.
pub fn money(amount: Amount) -> Text { amount.text().with_commas() }

// Returns `part / whole` of an amount, to the nearest cent. Half a cent rounds up.
pub fn share_of(amount: Money, part: Int, whole: Int) -> Money {
  require 0 <= part <= whole, whole > 0

  claim result.units == (2 * amount.units * part + whole) / (2 * whole)
  claim result <= amount
  claim if part == 0 { result == 0 }

  amount.mul_div(part, whole, :half_up) else panic("a share is no larger than the amount")
}

pub spec fn percent_in_cents(amount: Money, percent: Percent) -> Int {
  (amount.units * percent.units + 5_000) / 10_000
}

pub fn percent_of(amount: Money, percent: Percent) -> Money {
  claim result.units == percent_in_cents(amount, percent)

  share_of(amount, percent.units, 10_000)
}

// Whether a share is less than a cent away from exactly `part / whole` of so many cents.
pub spec fn is_within_a_cent(share: Amount, cents: Int, part: Int, whole: Int) -> Bool {
  -whole < share.units * whole - cents * part < whole
}

// Splits an amount in proportion to the weights, to the cent. Zero can be split even if there's no
// weight to split it by.
pub fn split(amount: Money, weights: [Int]) -> List<Amount> {
  claim result.size == weights.size and result.sum(share => share.units) == amount.units
  claim every at, weight in weights {
    if weight == 0 { result[at] == 0 }
  }

  claim if weights.sum() > 0 {
    every at, share in result {
      is_within_a_cent(share, amount.units, weights[at], weights.sum())
    }
  }

  // Weights that are themselves cents, and cover the amount, each cover their own share.
  claim if weights.all(weight => weight >= 0) and amount.units <= weights.sum() {
    every at, share in result { 0 <= share.units <= weights[at] }
  }

  if amount == 0 { return List<Amount>.filled(weights.size, 0) }

  amount.split_by_weights(weights) else panic("there's no weight to split an amount by")
}

expect split(1, [1, 0, 1, 1]) == [0.34, 0, 0.33, 0.33]
expect split(0, [0, 0]) == [0, 0]
expect share_of(100, 1, 3) == 33.33
expect share_of(0.01, 1, 2) == 0.01
expect percent_of(200, 2.5) == 5
expect percent_of(90_000_000_000_000_000, 100) == 90_000_000_000_000_000
