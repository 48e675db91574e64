// What a portion has to be, for the claims in portion.stet and allocation.stet.

part of portion

pub spec fn Source.is_in(self, plan: Plan, records: [Record]) -> Bool {
  match self {
    :item(at) => at < plan.items.size
    :cause(at, cause) => records.get(at) is some(record) and record.cause == cause
    :part(at, cause) => records.get(at) is some(record) and record.division.has_cause(cause)
  }
}

// The cost is the one that the services call for. It's divided by its own heading or cause, and a
// party with no share of that pays nothing. It looks settled only once each of its services has
// been billed, or costs nothing.
pub spec fn Portion.is_allocated_from(self, plan: Plan, records: [Record]) -> Bool {
  opaque
  match @source {
    :item(item) => plan.items.get(item) is some(planned)
      and @is_for_item(planned)
      and @spares_the_unweighted(planned.weights)
      and @cost.actual.units == covered_under(item, plan, records, records.size)
      and @cost.awaits_bill
        == any at in 0..records.size { is_awaited_under(item, plan, records, at) }
    :cause(at, cause) => records.get(at) is some(record)
      and record.cause == cause
      and @is_for_cause(plan, record, cause)
      and @cost.actual.units == record.rest_cost().units - covered_for(plan, records, at)
    :part(at, cause) => records.get(at) is some(record) and any piece in record.division.pieces {
      piece.cause == cause and @is_for_part(plan, record, piece)
    }
  }
}

pub spec fn is_awaited_under(item: Int, plan: Plan, records: [Record], at: Int) -> Bool {
  record = records.get(at) else return false
  record.item == item and is_unbilled(record) and is_planned(plan, records, at)
}

pub spec fn Portion.is_for_item(self, planned: PlannedItem) -> Bool {
  known_title(planned.item.service, planned.item.occasion) == @cost.title
    and @cost.cause is none
    and @cost.estimated == planned.price
    and @is_divided_by(planned.weights)
}

// The portion is in this cause's name, and is divided by its weights.
pub spec fn Portion.is_for_cause(self, plan: Plan, record: Record, cause: Int) -> Bool {
  @cost.estimated == 0
    and @cost.awaits_bill == is_unbilled(record)
    and plan.causes.get(cause) is some(clause)
    and @cost.cause == clause.name
    and @is_divided_by(clause.weights)
    and @spares_the_unweighted(clause.weights)
}

pub spec fn Portion.is_for_part(self, plan: Plan, record: Record, piece: Piece) -> Bool {
  opaque
  @is_for_cause(plan, record, piece.cause)
    and record.division.gives(piece, record.cost(), @cost.actual)
    and @cost.quantity == piece.quantity
    and @cost.whole_quantity == record.actual.quantity
}

pub spec fn is_unbilled(record: Record) -> Bool { record.billed is none and record.price > 0 }

// The cost names its source's cause, so one source has the same cause on every account.
pub spec fn Portion.names_its_cause(self, plan: Plan) -> Bool {
  opaque
  match @source {
    :item(_) => @cost.cause is none
    :cause(_, cause) | :part(_, cause) => @cost.cause == plan.causes.get(cause)?.name
  }
}

// The estimate and the cost are divided alike, and each share is less than a cent from its exact
// fraction.
pub spec fn Portion.is_divided_by(self, weights: Weights) -> Bool {
  opaque
  @shares.size == weights.size
    and @estimates.size == weights.size
    and every party, weight in weights {
      @estimates[party] == share_of(@cost.estimated, weights, party)
        and @shares[party] == share_of(@cost.actual, weights, party)
        and (@shares[party].units * weights.sum() - @cost.actual.units * weight).abs()
          < weights.sum()
    }
}

// A party with no weight has no share.
spec fn Portion.spares_the_unweighted(self, weights: [Int]) -> Bool {
  @shares.size == weights.size
    and every party, share in @shares { share == 0 or weights[party] > 0 }
}

pub spec fn Portion.falls_as_agreed(self, plan: Plan) -> Bool {
  opaque
  every party, member in plan.members {
    if (@shares.get(party) else 0) > 0 { @cost.may_fall_on(member.name, plan.terms) }
  }
}
