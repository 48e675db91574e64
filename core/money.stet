// Amounts of money, and how one is divided among the parties.

pub type Money = Decimal(2)
pub type Amount = Money where it >= 0

pub const largest_amount: Amount = Money.units(Int.max_value())

// Each party's weight in a cost, in the order of the parties. [1, 1, 0] halves it between the first
// two.
pub type Weights = List<Int> where it.all(weight => weight >= 0) and it.any(weight => weight > 0)

// Gives each party its share. Odd cents go to the largest remainders, and then to the earlier
// party.
pub fn divide(amount: Amount, weights: Weights) -> List<Money> {
  claim result.size == weights.size and result.sum() == amount
  claim every party, share in result { share == share_of(amount, weights, party) }
  claim every share in result { 0 <= share <= amount }
  claim every party, share in result {
    if weights[party] == 0 { share == 0 }
  }

  // Each share is less than a cent from its exact fraction.
  claim every party, share in result {
    (share.units * weights.sum() - amount.units * weights[party]).abs() < weights.sum()
  }

  amount.split_by_weights(weights) else panic("some weight is positive")
}

// What `divide` gives one party.
pub spec fn share_of(amount: Money, weights: Weights, party: Int) -> Money {
  if amount.split_by_weights(weights) is some(shares) { shares.get(party) else 0 } else { 0 }
}

// How far an amount is above a limit, or zero if it's within it.
pub fn excess(amount: Amount, limit: Amount) -> Amount {
  if amount > limit { amount - limit } else { 0 }
}

test divide {
  1.00, [1, 1, 1]  => [0.34, 0.33, 0.33]
  0.01, [0, 1, 1]  => [0, 0.01, 0]
  100.01, [30, 70] => [30.00, 70.01]
}

test "the largest amount can be divided by the largest weights" {
  most = Int.max_value()
  expect divide(Money.units(most), [most, most]).map(share => share.units)
    == [most / 2 + 1, most / 2]
}
