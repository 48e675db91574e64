// The rule that keeps every account within 64 bits of cents.
//
// A call's *turnover* is every price and charge so far, without its sign, so no party's costs can
// be more. Each party has to be able to owe the whole turnover, plus its commission on that, plus
// whatever a reversal has left its payments below 0. That gives each party a limit on the turnover.
// A service or a bill raises the turnover, and a reversal may lower a limit. Either is refused by
// `check_turnover` if the turnover would then be past a limit.

import ./commission { cents_with_commission, largest_cost_within }
import ./ledger { Ledger }
import ./money { Amount, Money, largest_amount }
import ./plan { Member }
import ./problem { Problem }

pub fn check_turnover(turnover: Amount, limit: Money) fails Problem {
  if turnover > limit { fail Problem.too_large }
}

// The turnover after one more price or charge, which is refused if that would pass the limit.
pub fn turnover_within_limit(before: Amount, amount: Money, limit: Money) -> Amount fails Problem {
  sum = if amount < 0 { before.checked_sub(amount) } else { before.checked_add(amount) }
  after = sum else fail Problem.too_large
  check_turnover(after, limit)
  after
}

// The largest turnover that a party can owe if it has paid this much. It's below 0 if the party's
// balance wouldn't fit even with no costs.
pub fn limit_for(member: Member, paid: Money) -> Money {
  claim every turnover: Amount { (turnover <= result) == can_owe(turnover, member, paid) }

  room: Money = largest_amount + min(paid, 0)
  if room < 0 { room } else { largest_cost_within(room, member.commission_percent) }
}

// The lowest of the parties' limits.
pub fn limit_for_all(members: [Member], ledgers: [Ledger]) -> Money {
  require members.size == ledgers.size
  claim every turnover: Amount {
    (turnover <= result)
      == every party, ledger in ledgers { can_owe(turnover, members[party], ledger.paid) }
  }

  var limit: Money = largest_amount
  for party, ledger in ledgers { limit = min(limit, limit_for(members[party], ledger.paid)) }
  limit
}

// This cost and the party's commission on it fit in Money, before and after what it has paid.
pub spec fn can_owe(cost: Money, member: Member, paid: Money) -> Bool {
  total = cents_with_commission(cost, member.commission_percent)
  total <= Int.max_value() and total - paid.units <= Int.max_value()
}
