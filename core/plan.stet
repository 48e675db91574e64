// The terms after they've been checked, with the estimate priced and divided among the parties.

import ./money { Amount, Money, Weights, divide, share_of }
import ./name { Key, Name, is_index, is_same, key, known_key }
import ./problem { Problem, Subject }
import ./tariff { Quantity, Tariff }
import ./terms {
  CommissionPercent, Item, Party, Shares, Terms, Tolerance, are_weights_of, can_price, gives_price,
  gives_weights,
}

pub type Plan {
  pub readonly members: List<Member>,  // the owner, and then the hirers
  pub readonly items: List<PlannedItem>,
  pub readonly causes: List<Clause>,
  tariffs: Map<Key, Tariff>,
  member_at: Map<Key, Size>,
  item_at: Map<(Key, Key), Size>,
  cause_at: Map<Key, Size>,
  pub readonly terms: ProofOnly<Terms>,  // as the agent entered them
}
  claim every item in @items { item.weights.size == @members.size }
  claim every cause in @causes { cause.weights.size == @members.size }
  claim is_index(@member_at, @members.map(member => member.name))
  claim is_index(@cause_at, @causes.map(cause => cause.name))
  claim is_item_index(@item_at, @items.map(planned => planned.item))
  claim are_items_of(@terms, @items)
  claim are_causes_of(@terms, @causes)
  claim are_members_of(@terms, @items, @members)
  claim are_tariffs_of(@terms.tariffs, @tariffs)
  claim has_every_tariff(@terms.tariffs, @tariffs)

pub type Role = owner | hirer

// A party, with its share of the whole estimate and the overrun that it has accepted in advance.
pub data Member {
  name: Name,
  role: Role,
  estimated: Amount,
  tolerance: Amount,
  commission_percent: CommissionPercent,
}

pub data PlannedItem { item: Item, price: Amount, weights: Weights }

pub spec fn PlannedItem.is_for(self, service: Str, occasion: Name?) -> Bool {
  opaque
  is_same(@item.service, service) and is_same(@item.occasion else "", occasion else "")
}

// A heading or a cause in the agreement, and who bears it.
pub data Clause { name: Name, weights: Weights }

// Each item has its agreed price, and the weights of its own heading if it names one, or else of
// the heading that has its service's name.
pub spec fn are_items_of(terms: Terms, items: [PlannedItem]) -> Bool {
  opaque
  names = terms.agreement.party_names()
  items.map(planned => planned.item) == terms.estimate and every planned in items {
    item = planned.item
    gives_price(terms.tariffs, item.service, item.quantity, item.price, planned.price)
      and gives_weights(
        terms.agreement.headings,
        item.heading else item.service,
        names,
        planned.weights,
      )
  }
}

pub spec fn are_causes_of(terms: Terms, causes: [Clause]) -> Bool {
  opaque
  agreement = terms.agreement
  causes.map(cause => cause.name) == agreement.causes.keys() and every cause in causes {
    gives_weights(agreement.causes, cause.name, agreement.party_names(), cause.weights)
  }
}

pub spec fn are_members_of(terms: Terms, items: [PlannedItem], members: [Member]) -> Bool {
  opaque
  members.size == 1 + terms.agreement.hirers.size
    and every at, member in members { is_member_for(terms.agreement.party(at), at, items, member) }
}

// A party's estimate is its share of each item, its tolerance is the agreed one for that, and its
// commission has the agreed rate.
pub spec fn is_member_for(party: Party, at: Int, items: [PlannedItem], member: Member) -> Bool {
  member.name == party.name
    and (member.role == :owner) == (at == 0)
    and member.estimated == items.sum(item => share_of(item.price, item.weights, at))
    and member.tolerance.units == party.tolerance.cents_for(member.estimated)
    and member.commission_percent == party.commission
}

spec fn are_tariffs_of(agreed: Map<Name, Tariff>, tariffs: Map<Key, Tariff>) -> Bool {
  opaque
  every found, tariff in tariffs {
    any name, each in agreed { known_key(name) == found and each == tariff }
  }
}

spec fn has_every_tariff(agreed: Map<Name, Tariff>, tariffs: Map<Key, Tariff>) -> Bool {
  opaque
  every name, tariff in agreed {
    known_key(name) is some(found) and tariffs.get(found) == tariff
  }
}

pub fn Plan.new(terms: Terms) -> Plan fails Problem {
  claim if succeeds { identical(result.terms, terms) }

  agreement = terms.agreement
  parties = [agreement.owner] + agreement.hirers
  names = parties.map(party => party.name)
  member_at = positions(names, :party)
  headings = clauses(agreement.headings, :heading, names, member_at)
  causes = clauses(agreement.causes, :cause, names, member_at)

  _ = positions(terms.tariffs.keys(), :tariff)
  tariffs = Map.of_pairs(terms.tariffs.map((service, tariff) => (key(service), tariff)))
  items = priced(terms.estimate, tariffs, headings)
  prove names == agreement.party_names()
  prove are_tariffs_of(terms.tariffs, tariffs)
  prove every planned in items {
    item = planned.item
    gives_price(terms.tariffs, item.service, item.quantity, item.price, planned.price)
  } by {
    has_agreed_price(terms.tariffs, tariffs, planned)
  }

  prove every planned in items {
    gives_weights(
      agreement.headings,
      planned.item.heading else planned.item.service,
      names,
      planned.weights,
    )
  }

  prove are_items_of(terms, items)

  Plan {
    members: members_of(parties, items),
    items,
    causes,
    tariffs,
    member_at,
    item_at: item_positions(terms.estimate),
    cause_at: positions(agreement.causes.keys(), :cause),
    terms: proof_only(terms),
  }
}

fn clauses(
  agreed: Map<Name, Shares>,
  subject: Subject,
  parties: [Name],
  member_at: Map<Key, Size>,
) -> List<Clause> fails Problem {
  proved require is_index(member_at, parties)
  claim if succeeds {
    every clause in result {
      clause.weights.size == parties.size
        and agreed.get(clause.name) is some(shares)
        and are_weights_of(shares, parties, clause.weights)
    }
  }

  claim if succeeds { result.map(clause => clause.name) == agreed.keys() }

  var found = List<Clause>()
  for name, shares in agreed {
    weights = weights_of(shares, parties, member_at) else fail Problem.nobody_bears(subject, name)
    found.push(Clause { name, weights })
  }

  found
}

fn priced(estimate: [Item], tariffs: Map<Key, Tariff>, headings: [Clause]) -> List<PlannedItem>
    fails Problem {
  claim if succeeds {
    every planned in result {
      any heading in headings {
        is_same(heading.name, planned.item.heading else planned.item.service)
          and planned.weights == heading.weights
      }
    }
  }

  claim if succeeds { result.map(planned => planned.item) == estimate }
  claim if succeeds {
    every planned in result { planned.is_priced_by(tariffs) }
  }

  heading_at = positions(headings.map(heading => heading.name), :heading)
  var items = List<PlannedItem>(), total: Amount = 0
  for item in estimate {
    heading = item.heading else item.service
    at = heading_at.get(key(heading)) else fail Problem.unknown(:heading, heading)
    price = item.price else tariff_price(tariffs, item.service, item.quantity)
    total = total.checked_add(price) else fail Problem.too_large
    items.push(PlannedItem { item, price, weights: headings[at].weights })
  }

  items
}

fn item_positions(estimate: [Item]) -> Map<(Key, Key), Size> fails Problem {
  claim if succeeds { is_item_index(result, estimate) }

  var found = Map<(Key, Key), Size>()
  for at, item in estimate {
    pair = pairing_key(item.service, item.occasion)
    if found.has(pair) {
      fail Problem.repeated(:item, title(item.service, item.occasion))
    }

    found[pair] = at
  }

  found
}

spec fn is_item_index(found: Map<(Key, Key), Size>, items: [Item]) -> Bool {
  (every at, item in items {
    known_key(item.service) is some(service)
      and known_key(item.occasion else "") is some(occasion)
      and found.get((service, occasion)) == at
  })
    and every pair, at in found {
      at < items.size
        and known_key(items[at].service) == pair.0
        and known_key(items[at].occasion else "") == pair.1
    }
}

fn members_of(parties: [Party], items: [PlannedItem]) -> List<Member> fails Problem {
  claim if succeeds {
    result.size == parties.size
      and every at, member in result { is_member_for(parties[at], at, items, member) }
  }

  estimates = items.map(item => divide(item.price, item.weights))
  var members = List<Member>()
  for at, party in parties {
    estimated = estimates.sum(shares => shares[at])
    tolerance = tolerated(party.tolerance, estimated) else fail Problem.too_large
    role: Role = if at == 0 { :owner } else { :hirer }
    members.push(Member {
      name: party.name,
      role,
      estimated,
      tolerance,
      commission_percent: party.commission,
    })
  }

  members
}

// The percentage is rounded down, so that no party is taken to have accepted more than it did.
fn tolerated(tolerance: Tolerance, estimated: Amount) -> Amount? {
  max(try estimated.mul_div(tolerance.percent.units, 10_000, :down), tolerance.at_least)
}

fn positions(names: [Name], subject: Subject) -> Map<Key, Size> fails Problem {
  claim if succeeds { is_index(result, names) }

  var found = Map<Key, Size>()
  for at, name in names {
    if found.has(key(name)) { fail Problem.repeated(subject, name) }
    found[key(name)] = at
  }

  found
}

// Returns none if no party has a share.
fn weights_of(shares: Shares, parties: [Name], member_at: Map<Key, Size>) -> Weights?
    fails Problem {
  proved require is_index(member_at, parties)
  claim if succeeds and result is some(weights) {
    weights.size == parties.size and are_weights_of(shares, parties, weights)
  }

  _ = positions(shares.keys(), :party)
  var weights = List.filled(parties.size, 0)
  for name, weight in shares {
    invariant every other, agreed in shares {
      if not _rest.has(other) {
        member_at.get(key(other)) is some(at) and weights[at] == agreed
      }
    }

    invariant every at, party in parties {
      weights[at] == 0 or any other, _ in shares { is_same(other, party) }
    }

    weights[member_at.get(key(name)) else fail Problem.unknown(:party, name)] = weight
  }

  Weights.of(weights)
}

fn tariff_price(tariffs: Map<Key, Tariff>, service: Str, quantity: Quantity) -> Amount
    fails Problem {
  claim if succeeds { is_tariff_price(tariffs, service, quantity, result) }

  tariff = tariffs.get(key(service)) else fail Problem.no_price(service)
  tariff.price(quantity) else fail Problem.too_large
}

spec fn is_tariff_price(
  tariffs: Map<Key, Tariff>,
  service: Str,
  quantity: Quantity,
  price: Money,
) -> Bool {
  known_key(service) is some(found)
    and tariffs.get(found) is some(tariff)
    and price.units == tariff.cents_for(quantity)
}

spec fn PlannedItem.is_priced_by(self, tariffs: Map<Key, Tariff>) -> Bool {
  opaque
  if @item.price is some(quoted) { return @price == quoted }
  is_tariff_price(tariffs, @item.service, @item.quantity, @price)
}

proof fn has_agreed_price(
  agreed: Map<Name, Tariff>,
  tariffs: Map<Key, Tariff>,
  planned: PlannedItem,
) {
  require are_tariffs_of(agreed, tariffs), planned.is_priced_by(tariffs)
  claim gives_price(
    agreed, planned.item.service, planned.item.quantity, planned.item.price, planned.price,
  )
}

fn pairing_key(service: Str, occasion: Name?) -> (Key, Key) {
  (key(service), key(occasion else ""))
}

// How an account or a message names an item, as in "towage (arrival)".
pub fn title(service: Str, occasion: Name?) -> Text {
  if occasion is some(name) { "{service} ({name})" } else { service }
}

// This is for claims, as `known_key` is.
pub fn known_title(service: Str, occasion: Name?) -> Text? { title(service, occasion) }

pub spec fn Plan.is_called(self, party: Int, name: Str) -> Bool {
  0 <= party < @members.size and is_same(@members[party].name, name)
}

pub fn Plan.find_party(self, name: Str) -> Size fails Problem {
  claim if succeeds { result < @members.size }
  claim every party in 0..@members.size {
    @is_called(party, name) == (succeeds and result == party)
  }

  @member_at.get(key(name)) else fail Problem.unknown(:party, name)
}

pub fn Plan.find_cause(self, name: Str) -> Size fails Problem {
  claim if succeeds { result < @causes.size }
  claim every at, cause in @causes { is_same(cause.name, name) == (succeeds and result == at) }

  @cause_at.get(key(name)) else fail Problem.unknown(:cause, name)
}

// The estimated item that an actual service is paired with, if there is one.
pub fn Plan.find_item(self, service: Str, occasion: Name?) -> Size? {
  claim if result is some(at) { at < @items.size }
  claim every at, planned in @items { planned.is_for(service, occasion) == (result == at) }

  @item_at.get(pairing_key(service, occasion))
}

pub fn Plan.price(self, service: Str, quantity: Quantity) -> Amount fails Problem {
  claim succeeds == can_price(@terms.tariffs, service, quantity)
  claim if succeeds { gives_price(@terms.tariffs, service, quantity, none, result) }

  if quantity == 0 { return 0 }  // It was called off, so it needs no tariff.
  tariff_price(@tariffs, service, quantity)
}

// What the service's tariff asks for a quantity, or 0 if it has none.
pub spec fn Plan.tariff_cents(self, service: Str, quantity: Quantity) -> Int {
  opaque

  claim result >= 0

  found = known_key(service) else return 0
  tariff = @tariffs.get(found) else return 0
  tariff.cents_for(quantity)
}

pub proof fn Plan.prices_at_tariff_cents(self, service: Str, quantity: Quantity) {
  claim every price: Money {
    if gives_price(@terms.tariffs, service, quantity, none, price) {
      price.units == @tariff_cents(service, quantity)
    }
  }
}

pub proof fn Plan.has_one_price(self, service: Str, quantity: Quantity) {
  claim every one: Money {
    every other: Money {
      if gives_price(@terms.tariffs, service, quantity, none, one)
          and gives_price(@terms.tariffs, service, quantity, none, other) {
        one == other
      }
    }
  }
}

// If a quantity of a service has a price, so has any smaller one, and that's no higher.
pub proof fn Plan.less_costs_no_more(
  self,
  service: Str,
  less: Quantity,
  more: Quantity,
  price: Amount,
) {
  require less <= more, gives_price(@terms.tariffs, service, more, none, price)
  claim can_price(@terms.tariffs, service, less)
  claim if price == 0 { gives_price(@terms.tariffs, service, less, none, 0) }
  claim every lower: Money {
    if gives_price(@terms.tariffs, service, less, none, lower) { 0 <= lower <= price }
  }

  if more > 0 and known_key(service) is some(found) and @tariffs.get(found) is some(tariff) {
    tariff.rises(less, more)
  }
}
