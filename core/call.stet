// A port call, from its estimate to its last account. These are the library's methods.

part call_spec, call_proofs

import ./account {
  Account, Issued, account_of, are_lines_for, borne_by, charge_for, credit_as_charged, is_right_for,
}
import ./allocation { allocate, are_in_order }
import ./commission { cents_with_commission }
import ./costs { Actual, Bill, Costs }
import ./ledger { Consent, Ledger, Payment, Receipt, Reversal, Withdrawal }
import ./money { Amount, Money }
import ./name { Key, Name, is_same, key, known_key }
import ./plan { Plan }
import ./portion { Portion }
import ./problem { Problem }
import ./size_limit { can_owe, check_turnover, limit_for, limit_for_all }
import ./terms { Terms }

// An entry that's refused changes nothing.
pub type PortCall {
  plan: Plan,
  costs: Costs,
  ledgers: List<Ledger>,                 // in the order of the parties
  payment_references: Set<Key> = Set(),  // of all parties, so that two can't claim one transfer
  issued: Issued = Issued {},
}
  claim @ledgers.size == @plan.members.size
  claim @costs.are_paired_in(@plan)
  claim are_in_order(@issued.portions)
  claim every portion in @issued.portions { portion.names_its_cause(@plan) }
  claim are_references_of(@ledgers, @payment_references)

  // Any cost that was issued can be credited.
  claim every portion in @issued.portions {
    portion.shares.size == @plan.members.size
      and if portion.source is :part(service, _) { service < @costs.records.size }
  }

  // A party's account would fit even if it bore every cost.
  claim every party, ledger in @ledgers {
    can_owe(@costs.turnover, @plan.members[party], ledger.paid)
  }

  claim every pub method {
    if fails { identical(self, old self) }
  }
  claim every pub method { identical(@plan, old @plan) }
  claim every pub method except [add_bill] { identical(@costs.bills, old @costs.bills) }

  // No payment, refund or reversal is forgotten, and a consent stands until it's withdrawn.
  claim every pub method {
    every party, ledger in old @ledgers { ledger.receipts.is_prefix_of(@ledgers[party].receipts) }
  }
  claim every pub method except [add_consent, withdraw] {
    every party, ledger in old @ledgers { identical(@ledgers[party].consents, ledger.consents) }
  }

  claim every pub method except [receive, refund, reverse, add_consent, withdraw, issue] {
    identical(@ledgers, old @ledgers) and identical(@issued, old @issued)
  }

pub fn PortCall.new(terms: Terms) -> PortCall fails Problem {
  claim if succeeds { identical(result.plan.terms, terms) }

  // Nothing has been spent, paid, consented to or charged.
  claim if succeeds {
    result.costs.records.is_empty()
      and result.costs.bills.is_empty()
      and result.issued.portions.is_empty()
      and every ledger in result.ledgers {
        ledger.paid == 0 and ledger.consented == 0 and ledger.charged == 0
      }
  }

  plan = Plan.new(terms)
  PortCall { costs: Costs.new(), ledgers: List.filled(plan.members.size, Ledger.new()), plan }
}

// Records a service that the ship had. It costs its tariff or quoted price until it's billed.
pub fn PortCall.add_actual(edit self, actual: Actual) fails Problem {
  claim succeeds
    == (not (old @costs).has_service(actual.id)
      and (old @costs).can_record(@plan, actual, (old self).turnover_limit()))
  claim if succeeds { @costs.has_added(old @costs, actual) }

  @costs.add_actual(@plan, actual, @turnover_limit())
}

// Replaces the service that has this id, as when its quantity or its cause was wrong.
pub fn PortCall.correct_actual(edit self, actual: Actual) fails Problem {
  claim succeeds
    == ((old @costs).has_service(actual.id)
      and (old @costs).can_record(@plan, actual, (old self).turnover_limit()))
  claim if succeeds { @costs.has_corrected(old @costs, actual) }

  @costs.correct_actual(@plan, actual, @turnover_limit())
}

// Records a vendor's bill or adjustment, whether it comes before the final accounts or after them.
pub fn PortCall.add_bill(edit self, bill: Bill) fails Problem {
  claim if succeeds {
    @costs.bills.values() == (old @costs.bills).values() + [bill]
  }

  claim succeeds == (old @costs).can_take(bill, (old self).turnover_limit())
  claim @costs.records.size == (old @costs.records).size
  claim if succeeds {
    every at, record in old @costs.records { @costs.records[at].has_taken(record, bill) }
  }

  @costs.add_bill(bill, @turnover_limit())
}

// Records money from a party, whether it's an advance or settles an account.
pub fn PortCall.receive(edit self, payment: Payment) fails Problem {
  spec receipt = Receipt { reference: payment.reference, amount: payment.amount }
  claim if succeeds { @has_added_receipt(old self, payment.party, receipt) }
  claim succeeds
    == (not (old self).has_transfer(payment.reference) and any party, ledger in old @ledgers {
      @plan.is_called(party, payment.party) and fits(ledger.paid, payment.amount)
    })

  claim if succeeds { @has_transfer(payment.reference) }

  party = @plan.find_party(payment.party)
  reference = @unused_reference(payment)
  @ledgers[party].receive(payment)
  @payment_references.add(reference)
  proof references_follow(old self, @ledgers, @payment_references, party, reference)
}

// Records money that is to be returned to a party. Send it only once this has accepted it.
pub fn PortCall.refund(edit self, payment: Payment) fails Problem {
  spec receipt = Receipt { reference: payment.reference, amount: -payment.amount }
  claim if succeeds { @has_added_receipt(old self, payment.party, receipt) }
  claim succeeds
    == (not (old self).has_transfer(payment.reference) and any party, ledger in old @ledgers {
      @plan.is_called(party, payment.party)
        and payment.amount <= ledger.paid - max(ledger.charged, (old self).draft_charge(party))
    })

  claim if succeeds { @has_transfer(payment.reference) }

  // What's left of the party's own money still covers its last account.
  claim if succeeds {
    every party, ledger in @ledgers {
      if @plan.is_called(party, payment.party) { ledger.paid >= ledger.charged }
    }
  }

  party = @plan.find_party(payment.party)
  reference = @unused_reference(payment)
  @ledgers[party].refund(payment, @draft_charge(party))
  @payment_references.add(reference)
  proof references_follow(old self, @ledgers, @payment_references, party, reference)
}

// Takes back a payment or a refund, even if an account or a refund has used the money. Its
// reference can then be entered again, for any party.
pub fn PortCall.reverse(edit self, reversal: Reversal) fails Problem {
  claim succeeds == any party, ledger in old @ledgers {
    @plan.is_called(party, reversal.party)
      and ledger.transfer(reversal.reference) is some(original)
      and fits(ledger.paid, -original.amount)
      and can_owe((old @costs).turnover, @plan.members[party], ledger.paid - original.amount)
  }

  claim if succeeds {
    every party, ledger in old @ledgers {
      if @plan.is_called(party, reversal.party) {
        ledger.transfer(reversal.reference) is some(original)
          and @has_added_receipt(old self, reversal.party, Receipt {
            reference: original.reference,
            amount: -original.amount,
            is_reversal: true,
          })
      }
    }
  }

  claim if succeeds { not @has_transfer(reversal.reference) }

  party = @plan.find_party(reversal.party)
  paid = @ledgers[party].paid_after(reversal)
  check_turnover(@costs.turnover, limit_for(@plan.members[party], paid))
  reference = key(reversal.reference)
  @ledgers[party].reverse(reference)
  @payment_references.swap_remove(reference)
  proof references_follow(old self, @ledgers, @payment_references, party, reference)
}

// Records that a party accepts this much overrun beyond its tolerance.
pub fn PortCall.add_consent(edit self, consent: Consent) fails Problem {
  claim if succeeds {
    @has_changed_consented(old self, consent.party, consent.amount)
  }

  claim succeeds == any party, ledger in old @ledgers {
    @plan.is_called(party, consent.party)
      and ledger.consent(consent.reference) is none
      and fits(ledger.consented, consent.amount)
  }

  claim if succeeds {
    every party, ledger in @ledgers {
      if @plan.is_called(party, consent.party) {
        ledger.consents.values() == (old @ledgers)[party].consents.values() + [consent]
          and ledger.consent(consent.reference) == consent
      }
    }
  }

  @ledgers[@plan.find_party(consent.party)].add_consent(consent)
}

// Takes back a consent, even if an account has used it. Later accounts hold whatever is then past
// the party's limit, and the reference is free for a new consent.
pub fn PortCall.withdraw(edit self, withdrawal: Withdrawal) fails Problem {
  claim succeeds == any party, ledger in old @ledgers {
    @plan.is_called(party, withdrawal.party) and ledger.consent(withdrawal.reference) is not none
  }

  claim if succeeds {
    every party, ledger in old @ledgers {
      if @plan.is_called(party, withdrawal.party) {
        ledger.consent(withdrawal.reference) is some(original)
          and @has_changed_consented(old self, withdrawal.party, -original.amount)
          and @ledgers[party].receipts == ledger.receipts
          and @ledgers[party].consent(withdrawal.reference) is none
          and every other: Name {
            is_same(other, withdrawal.reference)
              or @ledgers[party].consent(other) == ledger.consent(other)
          }
      }
    }
  }

  @ledgers[@plan.find_party(withdrawal.party)].withdraw(withdrawal)
}

// Returns each party's account, with the owner's first. They're the final accounts the first time,
// and supplementary ones after that.
pub fn PortCall.issue(edit self) -> List<Account> {
  claim (old self).is_accounted_for_by(result, allocate(@plan, @costs.records))
  claim identical(@costs, old @costs)

  // The next account starts from this one.
  claim @issued.portions == allocate(@plan, @costs.records)
  claim every party, account in result {
    @ledgers[party].charged == account.charged
      and borne_by(party, @issued.portions) == account.cost
      and @ledgers[party].paid == (old @ledgers)[party].paid
      and @ledgers[party].consented == (old @ledgers)[party].consented
  }

  portions = allocate(@plan, @costs.records)
  accounts = @accounts_from(portions)
  for party, account in accounts { @ledgers[party].set_charged(account.charged) }
  @issued = Issued { count: @issued.count + 1, portions }
  accounts
}

// The accounts that `issue` would return now.
pub fn PortCall.draft(self) -> List<Account> {
  claim @is_accounted_for_by(result, allocate(@plan, @costs.records))

  @accounts_from(allocate(@plan, @costs.records))
}

fn PortCall.accounts_from(self, portions: [Portion]) -> List<Account> {
  proved require every portion in portions { portion.shares.size == @ledgers.size }
  proved require are_in_order(portions)
  proved require every portion in portions { portion.names_its_cause(@plan) }
  proved require portions.sum(portion => portion.cost.actual) == @costs.total()
  claim @is_accounted_for_by(result, portions)

  var accounts = List<Account>()
  for party, ledger in @ledgers {
    invariant accounts.sum(account => account.cost) == shared_among(portions, party)

    accounts.push(
      account_of(party, @plan.members[party], ledger, portions, @issued, @costs.records)
    )
  }

  proof all_parties(portions, @ledgers.size)
  accounts
}

// What a draft would charge the party, without the work of drawing up every account.
fn PortCall.draft_charge(self, party: Size) -> Amount {
  require party < @ledgers.size
  spec member = @plan.members[party]
  claim result.units == min(
    cents_with_commission(
      borne_by(party, allocate(@plan, @costs.records)),
      member.commission_percent,
    ),
    (member.estimated + member.tolerance + @ledgers[party].consented).units,
  )

  cost = allocate(@plan, @costs.records).sum(portion => portion.shares[party])
  charge_for(cost, @plan.members[party], @ledgers[party])
}

fn PortCall.unused_reference(self, payment: Payment) -> Key fails Problem {
  claim fails == @has_transfer(payment.reference)
  claim if succeeds {
    known_key(payment.reference) == result and not @payment_references.has(result)
  }

  reference = key(payment.reference)
  if @payment_references.has(reference) { fail Problem.repeated(:payment, payment.reference) }
  reference
}

fn PortCall.turnover_limit(self) -> Money { limit_for_all(@plan.members, @ledgers) }
