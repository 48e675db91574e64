// What a party pays the agent, as a percentage of what's spent for it.

import ./money { Amount, Money }
import ./terms { CommissionPercent }

// A percent has two places, so the whole cost is 10,000 of its units. Half a cent goes up.
pub spec fn commission_cents(cost: Money, percent: CommissionPercent) -> Int {
  (cost.units * percent.units + 5000) / 10_000
}

pub spec fn cents_with_commission(cost: Money, percent: CommissionPercent) -> Int {
  cost.units + commission_cents(cost, percent)
}

// Give it a party's whole cost, so that the commission is rounded only once.
pub fn commission_on(cost: Amount, percent: CommissionPercent) -> Amount {
  claim result.units == commission_cents(cost, percent)

  cost.mul_div(percent.units, 10_000, :half_up) else never
}

pub fn with_commission(cost: Amount, percent: CommissionPercent) -> Amount {
  cost + commission_on(cost, percent)
}

// The largest cost that, with its commission, comes to no more than this total.
pub fn largest_cost_within(total: Amount, percent: CommissionPercent) -> Amount {
  claim every cost: Amount {
    (cost <= result) == (cents_with_commission(cost, percent) <= total.units)
  }

  if percent == 0 { return total }  // This saves a slow division for each party and entry.

  // Before it's rounded, the sum may be just under half a cent more than the total.
  exact = i128(total.units) * 10_000 + 4999
  Money.units(Int(exact / (10_000 + percent.units)))
}

test commission_on {
  100.19, 2.5 => 2.50
  100.20, 2.5 => 2.51
  49.99, 0.01 => 0
  50, 0.01    => 0.01
  620, 0      => 0
  620, 100    => 620
}

test largest_cost_within {
  102.68, 2.5 => 100.18
  102.69, 2.5 => 100.19
  102.70, 2.5 => 100.19
  102.71, 2.5 => 100.20
  0.01, 100   => 0
}
