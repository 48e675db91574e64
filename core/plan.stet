// The terms after they've been checked, with the estimate priced and divided among the parties.

import ./money { Amount, Money, Weights, divide }
import ./name { Key, Name, key }
import ./problem { Problem, Subject }
import ./tariff { Quantity, Tariff }
import ./terms { Item, Party, Shares, Terms, Tolerance }

pub type Plan {
  pub readonly members: List<Member>,  // the owner, and then the hirers
  pub readonly items: List<PlannedItem>,
  pub readonly causes: List<Clause>,
  tariffs: Map<Key, Tariff>,
  member_at: Map<Key, Size>,
  item_at: Map<(Key, Key), Size>,
  cause_at: Map<Key, Size>,
}
  claim every item in @items { item.weights.size == @members.size }
  claim every cause in @causes { cause.weights.size == @members.size }

pub type Role = owner | hirer

// A party, with its share of the whole estimate and the overrun that it has accepted in advance.
pub data Member { name: Name, role: Role, estimated: Amount, tolerance: Amount }

pub data PlannedItem { item: Item, price: Amount, weights: Weights }

// A heading or a cause in the agreement, and who bears it.
pub data Clause { name: Name, weights: Weights }

pub fn Plan.new(terms: Terms) -> Plan fails Problem {
  agreement = terms.agreement
  parties = [agreement.owner] + agreement.hirers
  member_at = positions(parties.map(party => party.name), :party)
  headings = clauses(agreement.headings, :heading, member_at, parties.size)
  causes = clauses(agreement.causes, :cause, member_at, parties.size)

  _ = positions(terms.tariffs.keys(), :tariff)
  tariffs = Map.of_pairs(terms.tariffs.map((service, tariff) => (key(service), tariff)))
  items = priced(terms.estimate, tariffs, headings)

  Plan {
    members: members_of(parties, items),
    items,
    causes,
    tariffs,
    member_at,
    item_at: item_positions(terms.estimate),
    cause_at: positions(agreement.causes.keys(), :cause),
  }
}

fn clauses(
  agreed: Map<Name, Shares>,
  subject: Subject,
  member_at: Map<Key, Size>,
  party_count: Size,
) -> List<Clause> fails Problem {
  claim if succeeds {
    every clause in result { clause.weights.size == party_count }
  }

  var found = List<Clause>()
  for name, shares in agreed {
    weights =
      weights_of(shares, member_at, party_count) else fail Problem.nobody_bears(subject, name)
    found.push(Clause { name, weights })
  }

  found
}

fn priced(estimate: [Item], tariffs: Map<Key, Tariff>, headings: [Clause]) -> List<PlannedItem>
    fails Problem {
  claim if succeeds {
    every item in result {
      any heading in headings { item.weights == heading.weights }
    }
  }

  heading_at = positions(headings.map(heading => heading.name), :heading)
  var items = List<PlannedItem>(), total: Amount = 0
  for item in estimate {
    heading = item.heading else item.service
    at = heading_at.get(key(heading)) else fail Problem.unknown(:heading, heading)
    price = item.price else tariff_price(tariffs, item.service, item.quantity)
    total = total.checked_add(price) else fail Problem.too_large
    items.push(PlannedItem { item, price, weights: headings[at].weights })
  }

  items
}

fn item_positions(estimate: [Item]) -> Map<(Key, Key), Size> fails Problem {
  var found = Map<(Key, Key), Size>()
  for at, item in estimate {
    pair = pairing_key(item.service, item.occasion)
    if found.has(pair) {
      fail Problem.repeated(:item, title(item.service, item.occasion))
    }

    found[pair] = at
  }

  found
}

fn members_of(parties: [Party], items: [PlannedItem]) -> List<Member> fails Problem {
  claim if succeeds { result.size == parties.size }

  estimates = items.map(item => divide(item.price, item.weights))
  var members = List<Member>()
  for at, party in parties {
    estimated = estimates.sum(shares => shares[at])
    tolerance = tolerated(party.tolerance, estimated) else fail Problem.too_large
    role: Role = if at == 0 { :owner } else { :hirer }
    members.push(Member { name: party.name, role, estimated, tolerance })
  }

  members
}

// The percentage is rounded down, so that no party is taken to have accepted more than it did.
fn tolerated(tolerance: Tolerance, estimated: Amount) -> Amount? {
  max(try estimated.mul_div(tolerance.percent.units, 10_000, :down), tolerance.at_least)
}

fn positions(names: [Name], subject: Subject) -> Map<Key, Size> fails Problem {
  var found = Map<Key, Size>()
  for at, name in names {
    if found.has(key(name)) { fail Problem.repeated(subject, name) }
    found[key(name)] = at
  }

  found
}

// Returns none if no party has a share.
fn weights_of(shares: Shares, member_at: Map<Key, Size>, party_count: Size) -> Weights?
    fails Problem {
  claim if succeeds and result is some(weights) { weights.size == party_count }

  _ = positions(shares.keys(), :party)
  var weights = List.filled(party_count, 0)
  for name, weight in shares {
    weights[member_at.get(key(name)) else fail Problem.unknown(:party, name)] = weight
  }

  Weights.of(weights)
}

fn tariff_price(tariffs: Map<Key, Tariff>, service: Str, quantity: Quantity) -> Amount
    fails Problem {
  tariff = tariffs.get(key(service)) else fail Problem.no_price(service)
  tariff.price(quantity) else fail Problem.too_large
}

fn pairing_key(service: Str, occasion: Name?) -> (Key, Key) {
  (key(service), key(occasion else ""))
}

// How an account or a message names an item, as in "towage (arrival)".
pub fn title(service: Str, occasion: Name?) -> Text {
  if occasion is some(name) { "{service} ({name})" } else { service }
}

pub spec fn Plan.is_called(self, party: Int, name: Str) -> Bool {
  @member_at.get(key(name)) is some(at) and at == party
}

pub fn Plan.find_party(self, name: Str) -> Size fails Problem {
  @member_at.get(key(name)) else fail Problem.unknown(:party, name)
}

pub fn Plan.find_cause(self, name: Str) -> Size fails Problem {
  @cause_at.get(key(name)) else fail Problem.unknown(:cause, name)
}

// The estimated item that an actual service is paired with, if there is one.
pub fn Plan.find_item(self, service: Str, occasion: Name?) -> Size? {
  @item_at.get(pairing_key(service, occasion))
}

pub fn Plan.price(self, service: Str, quantity: Quantity) -> Amount fails Problem {
  tariff_price(@tariffs, service, quantity)
}
