// Lemmas about divisions.

part of division

// While a service with no price of its own costs its tariff, its rest costs just what it would have
// without the parts.
pub proof fn the_rest_costs_its_own_tariff(
  plan: Plan,
  actual: Actual,
  division: Division,
  cost: Amount,
) {
  require division.is_for(plan, actual), actual.price is none
  require gives_price(plan.terms.tariffs, actual.service, actual.quantity, none, cost)
  claim gives_price(
    plan.terms.tariffs,
    actual.service,
    division.rest,
    none,
    division.rest_cost(cost),
  )

  plan.less_costs_no_more(actual.service, division.rest, actual.quantity, cost)
}

// In whatever order its parts are listed, a service is accepted alike and has the same division.
pub proof fn the_order_of_parts_is_ignored(plan: Plan, actual: Actual, parts: List<Part>) {
  require is_permutation(parts, actual.parts)

  spec reordered = Actual { ..actual, parts }
  claim can_divide(plan, reordered) == can_divide(plan, actual)
  claim is_all_in_parts(reordered) == is_all_in_parts(actual)
  claim if Division.new(plan, actual) returns one and Division.new(plan, reordered) returns other {
    one == other
  }

  if Division.new(plan, actual) returns one and Division.new(plan, reordered) returns other {
    same_parts_same_pieces(plan, actual.parts, parts, one.pieces, other.pieces)
    same_parts_same_pieces(plan, parts, actual.parts, other.pieces, one.pieces)
    same_members_sorted(one.pieces, other.pieces, (a, b) => a.cause < b.cause)
    plan.has_one_price(actual.service, one.rest)
    plan.has_one_price(actual.service, actual.quantity)
  }
}

proof fn same_parts_same_pieces(
  plan: Plan,
  parts: [Part],
  reordered: [Part],
  pieces: [Piece],
  others: [Piece],
) {
  require is_permutation(parts, reordered)
  require are_pieces_of(plan, parts, pieces), are_pieces_of(plan, reordered, others)
  claim every piece in pieces { others.has(piece) }

  prove every at, cause in plan.causes {
    every other, each in plan.causes {
      if is_same(cause.name, each.name) { at == other }
    }
  }
}

proof fn Fraction.gives_rest_cents(self, plan: Plan, actual: Actual, rest: Quantity, cost: Amount) {
  require rest <= actual.quantity, @is_for(plan, actual, rest)
  claim cost.units * @numerator / @denominator == rest_cents(plan, actual, rest, cost)

  plan.prices_at_tariff_cents(actual.service, rest)
  plan.prices_at_tariff_cents(actual.service, actual.quantity)
}

pub proof fn Division.gives_rest_cents(self, plan: Plan, actual: Actual, cost: Amount) {
  require @is_for(plan, actual)
  claim @rest_cost(cost).units == rest_cents(plan, actual, @rest, cost)

  @rest_takes.gives_rest_cents(plan, actual, @rest, cost)
}
