// Sets the actual services against the estimate, and divides every cost among the parties.

import ./costs { Record, Voucher }
import ./money { Amount, Money, Weights, divide }
import ./name { Name }
import ./plan { Plan, PlannedItem, title }
import ./tariff { Quantity }

// How a cost departs from the plan. The first four are for an estimated item.
pub table Departure | words: Str {
  as_estimated      | "as estimated"
  dearer            | "over estimate"
  cheaper           | "under estimate"
  not_used          | "not used"
  extra             | "extra"  // the part of a paired service that its cause bears
  added             | "added"  // a service that wasn't in the estimate
}

// A cost that one clause of the agreement divides. The amounts are for all parties together.
pub data Cost {
  title: Text,
  departure: Departure,
  cause: Name?,
  estimated: Amount,
  actual: Amount,
  vouchers: List<Voucher>,  // the bills for the services that it comes from
  awaits_bill: Bool,        // whether one of those services is still at its tariff or quoted price
}

// A cost, with each party's share of what was estimated and of what it came to.
pub type Portion {
  pub readonly cost: Cost,
  pub readonly estimates: List<Money>,
  pub readonly shares: List<Money>,
}
  claim @shares.sum() == @cost.actual
  claim every share in @shares { share >= 0 }

pub Portion is Equal

// Returns a portion for each estimated item, and then one for each record, which holds what its
// cause bears. Records are never removed, so a position means the same in every later allocation.
pub fn allocate(plan: Plan, records: [Record]) -> List<Portion> {
  claim result.size == plan.items.size + records.size
  claim every portion in result { portion.shares.size == plan.members.size }
  claim result.sum(portion => portion.cost.actual) == records.sum(record => record.cost())

  // A party pays nothing toward a heading or a cause that it has no share of.
  claim every at, item in plan.items { is_borne_by(result[at], item.weights) }
  claim every at, record in records {
    is_borne_by_cause(result[plan.items.size + at], plan, record)
  }

  covered = covered_by_plan(plan, records)
  var totals = List<Amount>.filled(plan.items.size, 0)
  var paired = List.filled(plan.items.size, List<Record>())
  for at, record in records {
    invariant totals.sum() == covered[..at].sum()

    item = record.item else continue
    totals[item] += covered[at]
    if record.cause is none or covered[at] > 0 { paired[item].push(record) }
  }

  var portions = List<Portion>()
  for at, item in plan.items {
    invariant portions.sum(portion => portion.cost.actual) == totals[..at].sum()

    portions.push(item_portion(item, totals[at], paired[at]))
  }

  for at, record in records {
    invariant portions.sum(portion => portion.cost.actual) + covered[..at].sum()
      == covered.sum() + records[..at].sum(each => each.cost())

    portions.push(cause_portion(plan, record, record.cost() - covered[at]))
  }

  portions
}

spec fn is_borne_by(portion: Portion, weights: [Int]) -> Bool {
  portion.shares.size == weights.size
    and every party, share in portion.shares { share == 0 or weights[party] > 0 }
}

spec fn is_borne_by_cause(portion: Portion, plan: Plan, record: Record) -> Bool {
  cause = record.cause else return portion.cost.actual == 0
  cause < plan.causes.size and is_borne_by(portion, plan.causes[cause].weights)
}

// How much of each record's cost falls on those who bear its estimated item. That's all of it if it
// has no cause. If it has one, it's at most the estimate for the planned quantity that it used.
fn covered_by_plan(plan: Plan, records: [Record]) -> List<Amount> {
  claim result.size == records.size
  claim every at, record in records {
    result[at] <= record.cost()
      and (record.cause is not none or result[at] == record.cost())
      and (record.item is not none or result[at] == 0)
  }

  // Services with no cause use the plan up first, or an emergency tug that was entered early would
  // pass for a planned one.
  var left = plan.items.map(planned => Quantity(planned.item.quantity))
  for record in records {
    if record.cause is none and record.item is some(item) {
      left[item] -= min(left[item], record.actual.quantity)
    }
  }

  var covered = List<Amount>()
  for record in records {
    covered.push(match (record.item, record.cause) {
      (none, _) => 0
      (some(_), none) => record.cost()
      (some(item), some(_)) =>
        min(record.cost(), use_up(plan.items[item], edit left[item], record.actual.quantity))
    })
  }

  covered
}

// Takes up to `wanted` from what's left of an item, and returns what the estimate allowed for it.
fn use_up(planned: PlannedItem, edit left: Quantity, wanted: Quantity) -> Amount {
  before = estimate_for(planned, left)
  left -= min(left, wanted)
  before - estimate_for(planned, left)
}

fn estimate_for(planned: PlannedItem, quantity: Quantity) -> Amount {
  planned.price.mul_div(quantity.units, planned.item.quantity.units, :down)
    else panic("no more is left than was planned")
}

// An item's services are divided as one sum. Rounding each could make a party a cent over an
// estimate that was met exactly.
fn item_portion(planned: PlannedItem, actual: Amount, paired: [Record]) -> Portion {
  claim result.cost.actual == actual and is_borne_by(result, planned.weights)

  departure: Departure = if actual == 0 and paired.all(record => record.actual.quantity == 0) {
    :not_used
  } else if actual > planned.price {
    :dearer
  } else if actual < planned.price {
    :cheaper
  } else {
    :as_estimated
  }

  cost = Cost {
    title: title(planned.item.service, planned.item.occasion),
    departure,
    cause: none,
    estimated: planned.price,
    actual,
    vouchers: paired.flat_map(record => record.vouchers),
    awaits_bill: paired.any(record => record.awaits_bill()),
  }

  divided(cost, planned.weights)
}

fn cause_portion(plan: Plan, record: Record, actual: Amount) -> Portion {
  claim result.cost.actual == actual and result.shares.size == plan.members.size
  claim if record.cause is not none or actual == 0 { is_borne_by_cause(result, plan, record) }

  // With no cause there's nothing to divide, and the portion only keeps the record's position.
  weights = match (record.cause, record.item) {
    (some(cause), _) => plan.causes[cause].weights
    (none, some(item)) => plan.items[item].weights
    (none, none) => never
  }

  cost = Cost {
    title: title(record.actual.service, record.actual.occasion),
    departure: if record.item is none { :added } else { :extra },
    cause: record.cause.map(cause => plan.causes[cause].name),
    estimated: 0,
    actual,
    vouchers: record.vouchers,
    awaits_bill: record.awaits_bill(),
  }

  divided(cost, weights)
}

fn divided(take cost: Cost, weights: Weights) -> Portion {
  Portion { estimates: divide(cost.estimated, weights), shares: divide(cost.actual, weights), cost }
}
