// A port call, from its estimate to its last account.

import ./account { Account, account_of, is_right_for }
import ./allocation { Portion, allocate }
import ./costs { Actual, Bill, Costs }
import ./ledger { Consent, Ledger, Payment }
import ./money { Money }
import ./name { Key, key }
import ./plan { Plan }
import ./problem { Problem }
import ./terms { Terms }

// An entry that's refused changes nothing.
pub type PortCall {
  plan: Plan,
  costs: Costs,
  ledgers: List<Ledger>,                 // in the order of the parties
  payment_references: Set<Key> = Set(),  // of all parties, so that two can't claim one transfer
}
  claim @ledgers.size == @plan.members.size
  claim every pub method {
    if fails { identical(self, old self) }
  }

pub fn PortCall.new(terms: Terms) -> PortCall fails Problem {
  plan = Plan.new(terms)
  PortCall { costs: Costs.new(), ledgers: List.filled(plan.members.size, Ledger.new()), plan }
}

// Records a service that the ship had. It costs its tariff or quoted price until it's billed.
pub fn PortCall.add_actual(edit self, actual: Actual) fails Problem {
  @costs.add_actual(@plan, actual)
}

// Replaces the service that has this id, as when its quantity or its cause was wrong.
pub fn PortCall.correct_actual(edit self, actual: Actual) fails Problem {
  @costs.correct_actual(@plan, actual)
}

pub fn PortCall.add_bill(edit self, bill: Bill) fails Problem { @costs.add_bill(bill) }

// Records money from a party, whether it's an advance or settles an account.
pub fn PortCall.receive(edit self, payment: Payment) fails Problem {
  claim if succeeds { @has_moved(old self, payment.party, payment.amount, 0) }

  party = @plan.find_party(payment.party)
  reference = key(payment.reference)
  if @payment_references.has(reference) { fail Problem.repeated(:payment, payment.reference) }
  @ledgers[party].receive(payment)
  @payment_references.add(reference)
}

pub fn PortCall.add_consent(edit self, consent: Consent) fails Problem {
  claim if succeeds { @has_moved(old self, consent.party, 0, consent.amount) }

  @ledgers[@plan.find_party(consent.party)].add_consent(consent)
}

// The named party has paid and consented to this much more than before. No cost has changed, and
// nor has any other party's ledger.
spec fn PortCall.has_moved(
  self,
  before: PortCall,
  name: Str,
  paid: Money,
  consented: Money,
) -> Bool {
  identical(@plan, before.plan)
    and identical(@costs, before.costs)
    and @ledgers.size == before.ledgers.size
    and every party, ledger in @ledgers {
      if before.plan.is_called(party, name) {
        ledger.paid == before.ledgers[party].paid + paid
          and ledger.consented == before.ledgers[party].consented + consented
      } else {
        identical(ledger, before.ledgers[party])
      }
    }
}

// Each party's account as things stand, with the owner's first.
pub fn PortCall.draft(self) -> List<Account> {
  claim @is_accounted_for_by(result)

  proof @costs.records_add_up()
  @accounts_from(allocate(@plan, @costs.records))
}

// The accounts share out exactly what the vendors charge, and each is right for its own party.
spec fn PortCall.is_accounted_for_by(self, accounts: [Account]) -> Bool {
  accounts.size == @plan.members.size
    and accounts.size == @ledgers.size
    and accounts.sum(account => account.cost) == @costs.total()
    and every party, account in accounts {
      is_right_for(account, @plan.members[party], @ledgers[party])
    }
}

fn PortCall.accounts_from(self, portions: [Portion]) -> List<Account> {
  proved require every portion in portions { portion.shares.size == @ledgers.size }
  proved require portions.sum(portion => portion.cost.actual) == @costs.total()
  claim @is_accounted_for_by(result)

  var accounts = List<Account>()
  for party, ledger in @ledgers {
    invariant accounts.sum(account => account.cost) == shared_among(portions, party)

    accounts.push(account_of(party, @plan.members[party], ledger, portions))
    proof one_more_party(portions, party)
  }

  proof all_parties(portions, @ledgers.size)
  accounts
}

// What the first few parties bear between them.
spec fn shared_among(portions: [Portion], parties: Int) -> Money {
  portions.sum(portion => if 0 <= parties <= portion.shares.size {
    portion.shares[..parties].sum()
  } else {
    0
  })
}

proof fn one_more_party(portions: [Portion], party: Int) {
  require every portion in portions { 0 <= party < portion.shares.size }
  claim shared_among(portions, party + 1)
    == shared_among(portions, party) + portions.sum(portion => portion.shares[party])

  if portions.size > 0 { one_more_party(portions[..portions.size - 1], party) }
}

proof fn all_parties(portions: [Portion], parties: Int) {
  require every portion in portions { portion.shares.size == parties }
  claim shared_among(portions, parties) == portions.sum(portion => portion.cost.actual)

  if portions.size > 0 { all_parties(portions[..portions.size - 1], parties) }
}
