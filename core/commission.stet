// What a party pays the agent, as a percentage of what's spent for it.

import ./money { Amount }
import ./terms { CommissionPercent }

// Give it a party's whole cost, so that the commission is rounded only once.
pub fn commission_on(cost: Amount, percent: CommissionPercent) -> Amount {
  cost.mul_div(percent.units, 10_000, :half_up) else never
}

test commission_on {
  100.19, 2.5 => 2.50
  100.20, 2.5 => 2.51
  49.99, 0.01 => 0
  50, 0.01    => 0.01
  620, 0      => 0
  620, 100    => 620
}
