// Builds one cost of the accounts, for an item, a cause or a part, and divides it among the
// parties.

part portion_spec, portion_proofs

import ./account_cost { Cost, Departure }
import ./costs { Record }
import ./cover { covered_for, covered_under, is_planned }
import ./division { Piece }
import ./money { Amount, Money, Weights, divide, share_of }
import ./plan { Clause, Plan, PlannedItem, known_title, title }
import ./terms { has_weight, weight_is_agreed }

// What a cost is for, by position in the plan or among the records. Records are never removed, so a
// source means the same in every later allocation.
pub type Source = item(Size) | cause(service: Size, cause: Size) | part(service: Size, cause: Size)

// The order of an account's lines.
pub fn Source.is_before(self, other: Source) -> Bool {
  match (self, other) {
    (:item(a), :item(b)) => a < b
    (:item(_), _) => true
    (_, :item(_)) => false
    (:cause(a, _), :part(b, _)) => a <= b
    (:part(a, _), :cause(b, _)) => a < b
    (:cause(a, first), :cause(b, second)) | (:part(a, first), :part(b, second)) =>
      a < b or (a == b and first < second)
  }
}

// A cost, with each party's share of what was estimated and of what it came to.
pub type Portion {
  pub readonly source: Source,
  pub readonly cost: Cost,
  pub readonly estimates: List<Money>,
  pub readonly shares: List<Money>,
}
  claim @shares.sum() == @cost.actual
  claim every share in @shares { share >= 0 }

pub Portion is Equal

// An item's services are divided as one sum. Rounding each could make a party a cent over an
// estimate that was met exactly.
pub fn item_portion(plan: Plan, at: Size, actual: Amount, paired: [Record]) -> Portion {
  require at < plan.items.size
  claim result.source == :item(at) and result.cost.actual == actual
  claim result.is_for_item(plan.items[at]) and result.spares_the_unweighted(plan.items[at].weights)
  claim result.cost.awaits_bill == paired.any(record => is_unbilled(record))
  claim result.falls_as_agreed(plan) by { item_falls_as_agreed(plan, at, result) }

  planned = plan.items[at]
  departure: Departure = if actual == 0 and paired.all(record => record.division.rest == 0) {
    :not_used
  } else if actual > planned.price {
    :dearer
  } else if actual < planned.price {
    :cheaper
  } else {
    :as_estimated
  }

  cost = Cost {
    title: title(planned.item.service, planned.item.occasion),
    departure,
    cause: none,
    estimated: planned.price,
    actual,
    vouchers: paired.flat_map(record => record.vouchers),
    awaits_bill: paired.any(record => record.awaits_bill()),
  }

  divided(:item(at), cost, planned.weights)
}

pub fn cause_portion(plan: Plan, at: Size, record: Record, cause: Size, actual: Amount) -> Portion {
  claim result.source == :cause(at, cause)
  claim result.cost.actual == actual and result.shares.size == plan.members.size
  claim result.is_for_cause(plan, record, cause)
  claim result.falls_as_agreed(plan) by { clause_falls_as_agreed(plan, cause, result) }

  departure: Departure = if record.item is none { :added } else { :extra }
  clause = plan.causes[cause]
  divided(:cause(at, cause), caused_cost(record, clause, departure, actual), clause.weights)
}

pub fn part_portions(plan: Plan, at: Size, record: Record) -> List<Portion> {
  // A service's rest and parts add up to its cost.
  claim record.rest_cost() + result.sum(portion => portion.cost.actual) == record.cost()

  claim result.size == record.division.pieces.size
  claim every index, piece in record.division.pieces {
    result[index].source == :part(at, piece.cause)
      and result[index].is_for_part(plan, record, piece)
  }

  claim every portion in result {
    portion.shares.size == plan.members.size and portion.falls_as_agreed(plan)
  }

  amounts = record.division.piece_costs(record.cost())
  var portions = List<Portion>()
  for index, piece in record.division.pieces {
    portions.push(part_portion(plan, at, record, piece, amounts[index]))
  }

  portions
}

fn part_portion(plan: Plan, at: Size, record: Record, piece: Piece, actual: Amount) -> Portion {
  proved require record.division.gives(piece, record.cost(), actual)
  claim result.source == :part(at, piece.cause) and result.cost.actual == actual
  claim result.shares.size == plan.members.size
  claim result.is_for_part(plan, record, piece)
  claim result.falls_as_agreed(plan) by { clause_falls_as_agreed(plan, piece.cause, result) }

  clause = plan.causes[piece.cause]
  var cost = caused_cost(record, clause, :part, actual)
  cost.quantity = piece.quantity
  cost.whole_quantity = record.actual.quantity
  divided(:part(at, piece.cause), cost, clause.weights)
}

// So much of one service, in a cause's name. None of it was estimated.
fn caused_cost(record: Record, cause: Clause, departure: Departure, actual: Amount) -> Cost {
  Cost {
    title: title(record.actual.service, record.actual.occasion),
    departure,
    cause: cause.name,
    estimated: 0,
    actual,
    vouchers: record.vouchers,
    awaits_bill: record.awaits_bill(),
  }
}

fn divided(source: Source, take cost: Cost, weights: Weights) -> Portion {
  claim result.is_divided_by(weights)

  Portion {
    source,
    estimates: divide(cost.estimated, weights),
    shares: divide(cost.actual, weights),
    cost,
  }
}
