// What's agreed before the ship arrives, as the agent enters it.

import ./money { Amount, Money }
import ./name { Name, is_same }
import ./tariff { Quantity, Tariff }

pub data Terms {
  tariffs: Map<Name, Tariff> = Map(),  // by service
  estimate: List<Item>,
  agreement: Agreement,
}

// One line of the estimate.
pub data Item {
  service: Name,
  occasion: Name? = none,  // tells two items of one service apart, such as arrival and departure
  quantity: PlannedQuantity = 1,
  price: Amount? = none,  // for the whole quantity, in place of the tariff
  heading: Name? = none,  // the agreement's heading for it, if that isn't the service's name
}

pub type PlannedQuantity = Quantity where it > 0, "has to be more than 0"

pub data Agreement {
  owner: Party,
  hirers: List<Party> = [],
  headings: Map<Name, Shares>,        // who bears each kind of estimated item
  causes: Map<Name, Shares> = Map(),  // who bears the extra cost that each cause brings
}

// Weights by party, such as 1 and 1 for halves, or 30 and 70.
pub type Shares = Map<Name, Weight>
pub type Weight = Int where it >= 0

pub data Party {
  name: Name,
  tolerance: Tolerance,
  commission: CommissionPercent = 0,  // what it pays the agent, on its share of all costs
}

// How far a party's cost may exceed its estimate without its consent. The greater of the two
// counts.
pub data Tolerance { percent: Percent = 0, at_least: Amount = 0 }

pub type Percent = Hundredths where it >= 0
pub type CommissionPercent = Hundredths where 0 <= it <= 100
pub type Hundredths = Decimal(2)

// The rest is what the terms mean, for claims about the code that applies them.

pub spec fn Agreement.party(self, at: Int) -> Party { @hirers.get(at - 1) else @owner }

pub spec fn Agreement.party_names(self) -> [Name] {
  [@owner.name] + @hirers.map(hirer => hirer.name)
}

// The clause with this name gives each of the parties its weight, or leaves it out if that's 0.
pub spec fn gives_weights(
  clauses: Map<Name, Shares>,
  name: Str,
  parties: [Name],
  weights: [Int],
) -> Bool {
  any clause, shares in clauses {
    is_same(clause, name) and are_weights_of(shares, parties, weights)
  }
}

pub spec fn are_weights_of(shares: Shares, parties: [Name], weights: [Int]) -> Bool {
  opaque
  weights.size == parties.size and every at, party in parties {
    (every name, weight in shares {
      if is_same(name, party) { weights[at] == weight }
    }) and (weights[at] == 0 or any name, _ in shares { is_same(name, party) })
  }
}

// The clause with this name gives the party a weight above 0.
pub spec fn has_weight(party: Name, clause: Name, clauses: Map<Name, Shares>) -> Bool {
  opaque
  any name, shares in clauses {
    is_same(name, clause) and any named, weight in shares { is_same(named, party) and weight > 0 }
  }
}

pub proof fn weight_is_agreed(
  clauses: Map<Name, Shares>,
  clause: Name,
  parties: [Name],
  weights: [Int],
  party: Int,
) {
  require gives_weights(clauses, clause, parties, weights), 0 <= party < weights.size
  claim party < parties.size
    and if weights[party] > 0 { has_weight(parties[party], clause, clauses) }
}

// The price is the quoted one, or if there's none, what the service's tariff asks. A service that
// was called off needs no tariff.
pub spec fn gives_price(
  tariffs: Map<Name, Tariff>,
  service: Str,
  quantity: Quantity,
  quoted: Amount?,
  price: Money,
) -> Bool {
  opaque
  if quoted is some(amount) { return price == amount }
  if quantity == 0 { return price == 0 }
  any name, tariff in tariffs {
    is_same(name, service) and price.units == tariff.cents_for(quantity)
  }
}

// A service needs no quoted price if it was called off, or if its tariff asks an amount that fits.
pub spec fn can_price(tariffs: Map<Name, Tariff>, service: Str, quantity: Quantity) -> Bool {
  opaque
  quantity == 0 or any name, tariff in tariffs {
    is_same(name, service) and tariff.cents_for(quantity) <= Int.max_value()
  }
}

// A percent has two places, so the whole estimate is 10,000 of its units.
pub spec fn Tolerance.cents_for(self, estimated: Money) -> Int {
  max(estimated.units * @percent.units / 10_000, @at_least.units)
}
