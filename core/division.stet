// How one service's cost is divided between its parts, which each have a cause, and the rest.

part division_proofs

import ./costs { Actual }
import ./money { Amount, Money, Weights, divide }
import ./name { Name, is_same, known_key }
import ./plan { Plan, title }
import ./problem { Problem }
import ./tariff { Quantity, Thousandths }
import ./terms { can_price, gives_price }

// So much of a service's quantity is due to this cause.
pub data Part { cause: Name, quantity: PartQuantity }

pub type PartQuantity = Thousandths where it > 0, "has to be more than 0"

// A part, with its cause's position in the plan.
pub data Piece { cause: Size, quantity: PartQuantity }

pub data Fraction { numerator: Int, denominator: Int }
  where 0 <= numerator <= denominator and denominator > 0

pub type Division {
  pub readonly pieces: List<Piece>,   // in the agreement's order of causes
  pub readonly rest: Quantity,        // the quantity that's in no part
  pub readonly rest_takes: Fraction,  // of whatever the service costs
}
  claim are_by_cause(@pieces)
  claim @rest_takes.is_everything() or not @pieces.is_empty()

pub Division is Equal

pub fn Division.new(plan: Plan, actual: Actual) -> Division fails Problem {
  claim if has_price(plan, actual) { succeeds == can_divide(plan, actual) }
  claim if succeeds { result.is_for(plan, actual) }

  pieces = pieces_of(plan, actual.parts)
  rest = rest_of(actual.quantity, actual.parts)
    else fail Problem.parts_too_large(title(actual.service, actual.occasion))
  Division { pieces, rest, rest_takes: fraction_for(plan, actual, rest) }
}

fn fraction_for(plan: Plan, actual: Actual, rest: Quantity) -> Fraction fails Problem {
  require rest <= actual.quantity
  claim if has_price(plan, actual) { succeeds }
  claim if succeeds { result.is_for(plan, actual, rest) }
  claim if succeeds and rest == actual.quantity { result.is_everything() }
  claim if succeeds and rest == 0 and actual.quantity > 0 { result.numerator == 0 }

  if rest == actual.quantity { return Fraction { numerator: 1, denominator: 1 } }
  if actual.price is none {
    price = plan.price(actual.service, actual.quantity)
    proof plan.less_costs_no_more(actual.service, rest, actual.quantity, price)
    if price > 0 {
      return Fraction {
        numerator: plan.price(actual.service, rest).units,
        denominator: price.units,
      }
    }
  }

  Fraction { numerator: rest.units, denominator: actual.quantity.units }
}

fn pieces_of(plan: Plan, parts: [Part]) -> List<Piece> fails Problem {
  claim succeeds == have_their_own_causes(plan, parts)
  claim if succeeds { are_by_cause(result) and are_pieces_of(plan, parts, result) }
  claim if succeeds { result.size == parts.size }

  var pieces = List<Piece>(), causes = Set<Size>()
  for at, part in parts {
    invariant pieces.size == at
    invariant every each in 0..at { pieces[each].is_for(plan, parts[each]) }
    invariant every cause: Size {
      causes.has(cause) == pieces.any(piece => piece.cause == cause)
    }

    invariant pieces.all_distinct(piece => piece.cause)

    cause = plan.find_cause(part.cause)
    if not causes.add(cause) { fail Problem.cause_in_two_parts(plan.causes[cause].name) }
    pieces.push(Piece { cause, quantity: part.quantity })
  }

  pieces.sorted_by(piece => piece.cause)
}

// The parts are taken off one at a time, since their sum might not fit in a Quantity.
fn rest_of(whole: Quantity, parts: [Part]) -> Quantity? {
  claim if result is some(rest) {
    rest.units == whole.units - quantity_in(parts)
  } else {
    whole.units < quantity_in(parts)
  }

  var rest = whole
  for part in parts { rest = try Quantity.of(rest - part.quantity) }
  rest
}

// A service that was called off has no rest either, but there the rest takes any fee.
pub fn Division.is_wholly_in_parts(self) -> Bool { @rest == 0 and @rest_takes.numerator == 0 }

pub fn Division.rest_cost(self, cost: Amount) -> Amount {
  claim result.units == cost.units * @rest_takes.numerator / @rest_takes.denominator
  claim result <= cost and if @rest_takes.is_everything() { result == cost }

  @rest_takes.share_of(cost)
}

// What this much of a recorded service would take of its cost as its rest, if the remainder were a
// part.
pub fn cost_as_rest(plan: Plan, actual: Actual, rest: Quantity, cost: Amount) -> Amount {
  require rest <= actual.quantity
  claim result.units == rest_cents(plan, actual, rest, cost) and result <= cost

  fraction = fraction_for(plan, actual, rest) catch _ { panic("a recorded service has a price") }
  proof fraction.gives_rest_cents(plan, actual, rest, cost)
  fraction.share_of(cost)
}

fn Fraction.share_of(self, cost: Amount) -> Amount {
  cost.mul_div(@numerator, @denominator, :down) else never
}

// What each piece costs. Odd cents go to the largest remainders, and then to the earlier cause.
pub fn Division.piece_costs(self, cost: Amount) -> List<Money> {
  claim result.size == @pieces.size and @rest_cost(cost) + result.sum() == cost
  claim every at, piece in @pieces { @gives(piece, cost, result[at]) }

  weights = Weights.of(@pieces.map(piece => piece.quantity.units)) else return []
  divide(cost - @rest_cost(cost), weights)
}

// What follows says what a division has to be, for the claims above.

// The service has a part for this cause.
pub spec fn Division.has_cause(self, cause: Int) -> Bool {
  @pieces.any(piece => piece.cause == cause)
}

spec fn are_by_cause(pieces: [Piece]) -> Bool {
  every later in 0..pieces.size {
    every at in 0..later { pieces[at].cause < pieces[later].cause }
  }
}

// In thousandths.
pub spec fn quantity_in(parts: [Part]) -> Int {
  claim result >= parts.size

  parts.sum(part => part.quantity.units)
}

pub spec fn has_price(plan: Plan, actual: Actual) -> Bool {
  actual.price is not none or can_price(plan.terms.tariffs, actual.service, actual.quantity)
}

pub spec fn can_divide(plan: Plan, actual: Actual) -> Bool {
  have_their_own_causes(plan, actual.parts) and quantity_in(actual.parts) <= actual.quantity.units
}

pub spec fn is_all_in_parts(actual: Actual) -> Bool {
  not actual.parts.is_empty() and quantity_in(actual.parts) == actual.quantity.units
}

// Each part names an agreed cause, and no two name the same.
spec fn have_their_own_causes(plan: Plan, parts: [Part]) -> Bool {
  opaque
  parts.all(part => plan.causes.any(cause => is_same(cause.name, part.cause)))
    and parts.all_distinct(part => known_key(part.cause))
}

// The division has the service's parts, and its rest is the quantity that's in none of them.
pub spec fn Division.is_for(self, plan: Plan, actual: Actual) -> Bool {
  opaque
  are_pieces_of(plan, actual.parts, @pieces)
    and @rest.units == actual.quantity.units - quantity_in(actual.parts)
    and @rest_takes.is_for(plan, actual, @rest)
    and @is_wholly_in_parts() == is_all_in_parts(actual)
}

// There's a piece for each part, and no other.
spec fn are_pieces_of(plan: Plan, parts: [Part], pieces: [Piece]) -> Bool {
  (every part in parts { pieces.any(piece => piece.is_for(plan, part)) })
    and every piece in pieces { parts.any(part => piece.is_for(plan, part)) }
}

spec fn Piece.is_for(self, plan: Plan, part: Part) -> Bool {
  @cause < plan.causes.size
    and is_same(plan.causes[@cause].name, part.cause)
    and @quantity == part.quantity
}

spec fn Fraction.is_everything(self) -> Bool { @numerator == 1 and @denominator == 1 }

// It's the tariff's price for the rest over its price for the whole. If the service has its own
// price, or the tariff gives 0, it's their quantities.
spec fn Fraction.is_for(self, plan: Plan, actual: Actual, rest: Quantity) -> Bool {
  opaque
  tariffs = plan.terms.tariffs
  if rest == actual.quantity { return @is_everything() }
  if actual.price is not none or gives_price(tariffs, actual.service, actual.quantity, none, 0) {
    return @numerator == rest.units and @denominator == actual.quantity.units
  }

  gives_price(tariffs, actual.service, rest, none, Money.units(@numerator))
    and gives_price(tariffs, actual.service, actual.quantity, none, Money.units(@denominator))
}

// The cents of a cost that a rest of this quantity takes, rounded down.
pub spec fn rest_cents(plan: Plan, actual: Actual, rest: Quantity, cost: Amount) -> Int {
  opaque

  claim result >= 0

  if rest >= actual.quantity { return cost.units }
  whole = plan.tariff_cents(actual.service, actual.quantity)
  if actual.price is not none or whole == 0 {
    return cost.units * rest.units / actual.quantity.units
  }

  cost.units * plan.tariff_cents(actual.service, rest) / whole
}

// The amount is less than a cent from the piece's share, by quantity, of what the rest leaves.
pub spec fn Division.gives(self, piece: Piece, cost: Amount, amount: Money) -> Bool {
  opaque
  total = @pieces.sum(each => each.quantity.units)
  (amount.units * total - (cost - @rest_cost(cost)).units * piece.quantity.units).abs() < total
}
