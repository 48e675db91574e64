// How one service's cost is divided between its parts, which each have a cause, and the rest.

import ./costs { Actual }
import ./money { Amount, Money, Weights, divide }
import ./name { Name }
import ./plan { Plan, title }
import ./problem { Problem }
import ./tariff { Quantity, Thousandths }

// So much of a service's quantity is due to this cause.
pub data Part { cause: Name, quantity: PartQuantity }

pub type PartQuantity = Thousandths where it > 0, "has to be more than 0"

// A part, with its cause's position in the plan. Its quantity is 0 once it has been removed.
pub data Piece { cause: Size, quantity: Quantity }

pub data Fraction { numerator: Int, denominator: Int }
  where 0 <= numerator <= denominator and denominator > 0

pub type Division {
  pub readonly pieces: List<Piece>,   // in the agreement's order of causes
  pub readonly rest: Quantity,        // the quantity that's in no part
  pub readonly rest_takes: Fraction,  // of whatever the service costs
}

pub Division is Equal

pub fn Division.new(plan: Plan, actual: Actual) -> Division fails Problem {
  pieces = pieces_of(plan, actual.parts)
  rest = rest_of(actual.quantity, actual.parts)
    else fail Problem.parts_too_large(title(actual.service, actual.occasion))
  Division { pieces, rest, rest_takes: fraction_for(plan, actual, rest) }
}

fn fraction_for(plan: Plan, actual: Actual, rest: Quantity) -> Fraction fails Problem {
  require rest <= actual.quantity

  if rest == actual.quantity { return Fraction { numerator: 1, denominator: 1 } }
  if actual.price is none {
    price = plan.price(actual.service, actual.quantity)
    if price > 0 {
      return Fraction {
        numerator: plan.price(actual.service, rest).units,
        denominator: price.units,
      }
    }
  }

  Fraction { numerator: rest.units, denominator: actual.quantity.units }
}

fn pieces_of(plan: Plan, parts: [Part]) -> List<Piece> fails Problem {
  var pieces = List<Piece>(), causes = Set<Size>()
  for part in parts {
    cause = plan.find_cause(part.cause)
    if not causes.add(cause) { fail Problem.cause_in_two_parts(plan.causes[cause].name) }
    pieces.push(Piece { cause, quantity: part.quantity })
  }

  pieces.sorted_by(piece => piece.cause)
}

// The parts are taken off one at a time, since their sum might not fit in a Quantity.
fn rest_of(whole: Quantity, parts: [Part]) -> Quantity? {
  var rest = whole
  for part in parts { rest = try Quantity.of(rest - part.quantity) }
  rest
}

// Keeps each earlier part that a correction has left out, at 0, so that an account can credit it.
pub fn Division.after(self, earlier: Division) -> Division {
  causes = Set.of(@pieces.map(piece => piece.cause))
  var pieces = copy @pieces
  for piece in earlier.pieces {
    if not causes.has(piece.cause) { pieces.push(Piece { ..piece, quantity: 0 }) }
  }

  Division { ..self, pieces: pieces.sorted_by(piece => piece.cause) }
}

// A service that was called off has no rest either, but there the rest takes any fee.
pub fn Division.is_wholly_in_parts(self) -> Bool { @rest == 0 and @rest_takes.numerator == 0 }

pub fn Division.rest_cost(self, cost: Amount) -> Amount {
  cost.mul_div(@rest_takes.numerator, @rest_takes.denominator, :down) else never
}

// What each piece costs. Odd cents go to the largest remainders, and then to the earlier cause.
pub fn Division.piece_costs(self, cost: Amount) -> List<Money> {
  weights = Weights.of(@pieces.map(piece => piece.quantity.units))
    else return List.filled(@pieces.size, Money(0))
  divide(cost - @rest_cost(cost), weights)
}

// The service has a part for this cause, or once had.
pub spec fn Division.has_cause(self, cause: Int) -> Bool {
  @pieces.any(piece => piece.cause == cause)
}
