// Sets the actual services against the estimate, and divides every cost among the parties.

part allocation_proofs

import ./costs { Actual, Record, Voucher }
import ./cover { covered_by_plan, covered_for, covered_under, is_planned, left_for }
import ./division { Division, Part, Piece, rest_cents }
import ./money { Amount, Money, Weights, divide, share_of }
import ./name { Name }
import ./plan { Plan, PlannedItem, known_title, title }
import ./tariff { Quantity }
import ./terms { Terms, has_weight, weight_is_agreed }

// How a cost departs from the plan. The first four are for an estimated item.
pub table Departure | words: Str {
  as_estimated      | "as estimated"
  dearer            | "over estimate"
  cheaper           | "under estimate"
  not_used          | "not used"
  extra             | "extra"  // what a paired service's cause bears
  added             | "added"  // a service that wasn't in the estimate
  part              | "part"   // a quantity of a service that has a cause of its own
}

// A cost that one clause of the agreement divides. The amounts are for all parties together.
pub data Cost {
  title: Text,
  departure: Departure,
  cause: Name?,
  quantity: Quantity? = none,        // only for a part, and 0 if it has been removed
  whole_quantity: Quantity? = none,  // of that part's service
  estimated: Amount,
  actual: Amount,
  vouchers: List<Voucher>,  // the bills for the services that it comes from
  awaits_bill: Bool,        // whether one of those services is still at its tariff or quoted price
}

// What a cost is for, by position in the plan or among the records. Records are never removed, so a
// source means the same in every later allocation.
pub type Source = item(Size) | cause(service: Size, cause: Size) | part(service: Size, cause: Size)

// The order of an account's lines.
pub fn Source.is_before(self, other: Source) -> Bool {
  match (self, other) {
    (:item(a), :item(b)) => a < b
    (:item(_), _) => true
    (_, :item(_)) => false
    (:cause(a, _), :part(b, _)) => a <= b
    (:part(a, _), :cause(b, _)) => a < b
    (:cause(a, first), :cause(b, second)) | (:part(a, first), :part(b, second)) =>
      a < b or (a == b and first < second)
  }
}

// A cost, with each party's share of what was estimated and of what it came to.
pub type Portion {
  pub readonly source: Source,
  pub readonly cost: Cost,
  pub readonly estimates: List<Money>,
  pub readonly shares: List<Money>,
}
  claim @shares.sum() == @cost.actual
  claim every share in @shares { share >= 0 }

pub Portion is Equal

// Returns a portion for each estimated item, and then for each record, one for its cause if it
// has one, or one for each of its parts.
pub fn allocate(plan: Plan, records: [Record]) -> List<Portion> {
  claim lists_sources(plan, records, result)
  claim every portion in result { portion.shares.size == plan.members.size }
  claim result.sum(portion => portion.cost.actual) == records.sum(record => record.cost())

  // Each cost has the amount and the shares that the terms and the services give it.
  claim every portion in result { portion.is_allocated_from(plan, records) }
  claim every portion in result { portion.falls_as_agreed(plan) }
  claim every portion in result { portion.names_its_cause(plan) }

  covered = covered_by_plan(plan, records)
  var totals = List<Amount>.filled(plan.items.size, 0)
  var paired = List.filled(plan.items.size, List<Record>())
  for at, record in records {
    invariant totals.sum() == covered[..at].sum(cover => cover.amount)
    invariant every each, total in totals { total.units == covered_under(each, plan, records, at) }

    invariant every each, services in paired {
      services.any(service => is_unbilled(service))
        == any done in 0..at { is_awaited_under(each, plan, records, done) }
    }

    item = record.item else continue
    totals[item] += covered[at].amount
    if covered[at].is_planned { paired[item].push(record) }
  }

  var portions = List<Portion>()
  portions.reserve(plan.items.size + records.size)
  for at in 0..plan.items.size {
    invariant portions.sum(portion => portion.cost.actual) == totals[..at].sum()
    invariant portions.size == at
    invariant every each, portion in portions { portion.source == :item(each) }
    invariant every portion in portions { portion.is_allocated_from(plan, records) }

    portions.push(item_portion(plan, at, totals[at], paired[at]))
  }

  proof items_come_first(plan, records[..0], portions)

  for at, record in records {
    invariant portions.sum(portion => portion.cost.actual)
        + covered[..at].sum(cover => cover.amount)
      == covered.sum(cover => cover.amount) + records[..at].sum(each => each.cost())
    invariant lists_sources(plan, records[..at], portions)
    invariant every portion in portions { portion.is_allocated_from(plan, records) }

    spec earlier = portions
    if record.cause is some(cause) {
      portions.push(cause_portion(plan, at, record, cause, record.rest_cost() - covered[at].amount))
    }

    parts = part_portions(plan, at, record)
    prove every portion in portions { portion.is_allocated_from(plan, records) }
    prove every portion in parts { portion.is_allocated_from(plan, records) }
    proof service_comes_next(plan, records, at, earlier, portions, parts)
    portions.append(parts)
  }

  portions
}

// An item's services are divided as one sum. Rounding each could make a party a cent over an
// estimate that was met exactly.
fn item_portion(plan: Plan, at: Size, actual: Amount, paired: [Record]) -> Portion {
  require at < plan.items.size
  claim result.source == :item(at) and result.cost.actual == actual
  claim result.is_for_item(plan.items[at]) and is_borne_by(result, plan.items[at].weights)
  claim result.cost.awaits_bill == paired.any(record => is_unbilled(record))
  claim result.falls_as_agreed(plan) by { item_falls_as_agreed(plan, at, result) }

  planned = plan.items[at]
  departure: Departure = if actual == 0 and paired.all(record => record.division.rest == 0) {
    :not_used
  } else if actual > planned.price {
    :dearer
  } else if actual < planned.price {
    :cheaper
  } else {
    :as_estimated
  }

  cost = Cost {
    title: title(planned.item.service, planned.item.occasion),
    departure,
    cause: none,
    estimated: planned.price,
    actual,
    vouchers: paired.flat_map(record => record.vouchers),
    awaits_bill: paired.any(record => record.awaits_bill()),
  }

  divided(:item(at), cost, planned.weights)
}

fn cause_portion(plan: Plan, at: Size, record: Record, cause: Size, actual: Amount) -> Portion {
  claim result.source == :cause(at, cause)
  claim result.cost.actual == actual and result.shares.size == plan.members.size
  claim result.is_for_cause(plan, record, cause)
  claim result.falls_as_agreed(plan) by { clause_falls_as_agreed(plan, cause, result) }

  clause = plan.causes[cause]
  cost = Cost {
    title: title(record.actual.service, record.actual.occasion),
    departure: if record.item is none { :added } else { :extra },
    cause: clause.name,
    estimated: 0,
    actual,
    vouchers: record.vouchers,
    awaits_bill: record.awaits_bill(),
  }

  divided(:cause(at, cause), cost, clause.weights)
}

fn part_portions(plan: Plan, at: Size, record: Record) -> List<Portion> {
  // A service's rest and parts add up to its cost.
  claim record.rest_cost() + result.sum(portion => portion.cost.actual) == record.cost()

  claim result.size == record.division.pieces.size
  claim every index, piece in record.division.pieces {
    result[index].source == :part(at, piece.cause)
      and result[index].is_for_part(plan, record, piece)
  }

  claim every portion in result {
    portion.shares.size == plan.members.size and portion.falls_as_agreed(plan)
  }

  amounts = record.division.piece_costs(record.cost())
  var portions = List<Portion>()
  for index, piece in record.division.pieces {
    portions.push(part_portion(plan, at, record, piece, amounts[index]))
  }

  portions
}

fn part_portion(plan: Plan, at: Size, record: Record, piece: Piece, actual: Amount) -> Portion {
  proved require record.division.gives(piece, record.cost(), actual)
  claim result.source == :part(at, piece.cause) and result.cost.actual == actual
  claim result.shares.size == plan.members.size
  claim result.is_for_part(plan, record, piece)
  claim result.falls_as_agreed(plan) by { clause_falls_as_agreed(plan, piece.cause, result) }

  clause = plan.causes[piece.cause]
  cost = Cost {
    title: title(record.actual.service, record.actual.occasion),
    departure: :part,
    cause: clause.name,
    quantity: piece.quantity,
    whole_quantity: record.actual.quantity,
    estimated: 0,
    actual,
    vouchers: record.vouchers,
    awaits_bill: record.awaits_bill(),
  }

  divided(:part(at, piece.cause), cost, clause.weights)
}

fn divided(source: Source, take cost: Cost, weights: Weights) -> Portion {
  claim result.is_divided_by(weights)

  Portion {
    source,
    estimates: divide(cost.estimated, weights),
    shares: divide(cost.actual, weights),
    cost,
  }
}

// The rest says what an allocation has to be, for the claims above.

pub spec fn Source.is_in(self, plan: Plan, records: [Record]) -> Bool {
  match self {
    :item(at) => at < plan.items.size
    :cause(at, cause) => records.get(at) is some(record) and record.cause == cause
    :part(at, cause) => records.get(at) is some(record) and record.division.has_cause(cause)
  }
}

// They're in the order of an account's lines, so no source is there twice.
pub spec fn are_in_order(portions: [Portion]) -> Bool {
  opaque
  every later in 0..portions.size {
    every at in 0..later { portions[at].source.is_before(portions[later].source) }
  }
}

pub spec fn has_source(portions: [Portion], source: Source) -> Bool {
  portions.any(portion => portion.source == source)
}

// There's one portion for each item, each service's cause and each part, and no other.
pub spec fn lists_sources(plan: Plan, records: [Record], portions: [Portion]) -> Bool {
  opaque
  are_in_order(portions)
    and (every portion in portions { portion.source.is_in(plan, records) })
    and every source: Source {
      if source.is_in(plan, records) { has_source(portions, source) }
    }
}

// The cost is the one that the services call for. It's divided by its own heading or cause, and a
// party with no share of that pays nothing. It looks settled only once each of its services has
// been billed, or costs nothing.
pub spec fn Portion.is_allocated_from(self, plan: Plan, records: [Record]) -> Bool {
  opaque
  match @source {
    :item(item) => plan.items.get(item) is some(planned)
      and @is_for_item(planned)
      and is_borne_by(self, planned.weights)
      and @cost.actual.units == covered_under(item, plan, records, records.size)
      and @cost.awaits_bill
        == any at in 0..records.size { is_awaited_under(item, plan, records, at) }
    :cause(at, cause) => records.get(at) is some(record)
      and record.cause == cause
      and @is_for_cause(plan, record, cause)
      and @cost.actual.units == record.rest_cost().units - covered_for(plan, records, at)
    :part(at, cause) => records.get(at) is some(record) and any piece in record.division.pieces {
      piece.cause == cause and @is_for_part(plan, record, piece)
    }
  }
}

spec fn is_awaited_under(item: Int, plan: Plan, records: [Record], at: Int) -> Bool {
  record = records.get(at) else return false
  record.item == item and is_unbilled(record) and is_planned(plan, records, at)
}

spec fn is_unbilled(record: Record) -> Bool { record.billed is none and record.price > 0 }

pub spec fn Portion.is_for_item(self, planned: PlannedItem) -> Bool {
  known_title(planned.item.service, planned.item.occasion) == @cost.title
    and @cost.cause is none
    and @cost.estimated == planned.price
    and @is_divided_by(planned.weights)
}

// The portion is in this cause's name, and is divided by its weights.
pub spec fn Portion.is_for_cause(self, plan: Plan, record: Record, cause: Int) -> Bool {
  @cost.estimated == 0
    and @cost.awaits_bill == is_unbilled(record)
    and plan.causes.get(cause) is some(clause)
    and @cost.cause == clause.name
    and @is_divided_by(clause.weights)
    and is_borne_by(self, clause.weights)
}

pub spec fn Portion.is_for_part(self, plan: Plan, record: Record, piece: Piece) -> Bool {
  opaque
  @is_for_cause(plan, record, piece.cause)
    and record.division.gives(piece, record.cost(), @cost.actual)
    and @cost.quantity == piece.quantity
    and @cost.whole_quantity == record.actual.quantity
}

// The cost names its source's cause, so one source has the same cause on every account.
pub spec fn Portion.names_its_cause(self, plan: Plan) -> Bool {
  opaque
  match @source {
    :item(_) => @cost.cause is none
    :cause(_, cause) | :part(_, cause) => @cost.cause == plan.causes.get(cause)?.name
  }
}

// The estimate and the cost are divided alike, and each share is less than a cent from its exact
// fraction.
pub spec fn Portion.is_divided_by(self, weights: Weights) -> Bool {
  opaque
  @shares.size == weights.size
    and @estimates.size == weights.size
    and every party, weight in weights {
      @estimates[party] == share_of(@cost.estimated, weights, party)
        and @shares[party] == share_of(@cost.actual, weights, party)
        and (@shares[party].units * weights.sum() - @cost.actual.units * weight).abs()
          < weights.sum()
    }
}

spec fn is_borne_by(portion: Portion, weights: [Int]) -> Bool {
  portion.shares.size == weights.size
    and every party, share in portion.shares { share == 0 or weights[party] > 0 }
}

// The agreement gives the party a weight in the cost's cause, or else in the heading of the
// estimated item that the cost is named for.
pub spec fn Cost.may_fall_on(self, party: Name, terms: Terms) -> Bool {
  opaque
  if @cause is some(cause) { return has_weight(party, cause, terms.agreement.causes) }
  any item in terms.estimate {
    known_title(item.service, item.occasion) == @title
      and has_weight(party, item.heading else item.service, terms.agreement.headings)
  }
}

pub spec fn Portion.falls_as_agreed(self, plan: Plan) -> Bool {
  opaque
  every party, member in plan.members {
    if (@shares.get(party) else 0) > 0 { @cost.may_fall_on(member.name, plan.terms) }
  }
}
