// Harms that must never happen, stated about the accounts that callers get.

import ./core/ledger { counted_under }
import ./core/name { Key, is_same, known_key }
import ./portcall { Bill, Consent, Payment, PortCall, Reversal, Withdrawal }

// A payment changes what no party is charged, and only one party's balance.
pub fn an_advance_covers_only_its_payer(take call: PortCall, payment: Payment) -> ProofOnly<Bool> {
  claim result

  before = call.draft()
  call.receive(payment) catch _ { return proof_only(true) }
  after = call.draft()
  proof_only(
    after.size == before.size and every party,
    account in after {
      account.charged == before[party].charged
        and account.balance
          == before[party].balance
            - if call.is_party(party, payment.party) { payment.amount } else { 0 }
    },
  )
}

// After a refund, my own money covers what I've been charged, and what I would be charged now.
pub fn a_refund_leaves_no_debt(take call: PortCall, payment: Payment) -> ProofOnly<Bool> {
  claim result

  call.refund(payment) catch _ { return proof_only(true) }
  after = call.draft()
  proof_only(
    every party,
    account in after {
      if call.is_party(party, payment.party) {
        account.paid >= account.charged - account.newly_charged and account.balance <= 0
      }
    },
  )
}

// A consent moves no cost between parties, and changes no other party's charge.
pub fn a_consent_binds_only_its_giver(take call: PortCall, consent: Consent) -> ProofOnly<Bool> {
  claim result

  before = call.draft()
  call.add_consent(consent) catch _ { return proof_only(true) }
  after = call.draft()
  proof_only(
    after.size == before.size and every party,
    account in after {
      account.cost == before[party].cost
        and account.charged
          == before[party].charged
            + if call.is_party(party, consent.party) {
              min(consent.amount, before[party].unapproved)
            } else {
              0
            }
    },
  )
}

// A consent can be withdrawn even after an account has used it. Every party is then charged as if
// it had never been given, and is credited the difference.
pub fn a_withdrawn_consent_counts_for_nothing(
  take call: PortCall,
  consent: Consent,
) -> ProofOnly<Bool> {
  claim result

  before = call.draft()
  call.add_consent(consent) catch _ { return proof_only(true) }
  used = call.issue()
  withdrawal = Withdrawal { party: consent.party, reference: consent.reference }
  call.withdraw(withdrawal) catch _ { return proof_only(false) }
  after = call.draft()
  prove after.size == before.size and used.size == before.size
  prove every party, account in after { account.cost == before[party].cost }
  prove every party, account in after {
    account.consented
      == used[party].consented
        - if call.is_party(party, consent.party) { consent.amount } else { 0 }
  }

  prove every party, account in after { account.consented == before[party].consented }
  prove every party, account in after { account.paid == before[party].paid }
  prove every party, account in after { account.charged == before[party].charged }
  proof_only(
    after.size == before.size and every party,
    account in after {
      account.consented == before[party].consented
        and account.charged == before[party].charged
        and account.unapproved == before[party].unapproved
        and account.balance == before[party].balance
        and account.newly_charged == account.charged - used[party].charged
    },
  )
}

// What one account has charged, the next doesn't charge again.
pub fn nothing_is_charged_twice(take call: PortCall) -> ProofOnly<Bool> {
  claim result

  _ = call.issue()
  again = call.issue()
  proof_only(every account in again { account.newly_charged == 0 })
}

// A bill or a note that's sent again is refused, however it's typed and whatever it now charges.
pub fn a_bill_counts_once(take call: PortCall, bill: Bill, again: Bill) -> ProofOnly<Bool> {
  claim result

  call.add_bill(bill) catch _ { return proof_only(true) }
  _ = call.issue()
  call.add_bill(again) catch _ { return proof_only(true) }
  proof_only(not (is_same(bill.vendor, again.vendor) and is_same(bill.number, again.number)))
}

// A consent that's sent again while it stands is refused, however it's typed.
pub fn a_consent_counts_once(
  take call: PortCall,
  consent: Consent,
  again: Consent,
) -> ProofOnly<Bool> {
  claim result

  call.add_consent(consent) catch _ { return proof_only(true) }
  _ = call.issue()
  call.add_consent(again) catch _ { return proof_only(true) }
  proof_only(
    not (is_same(consent.party, again.party) and is_same(consent.reference, again.reference))
  )
}

// However often a reference is reversed and entered again, it counts for one party at most, and for
// the amount of one of its payments or refunds.
pub proof fn a_transfer_counts_once(call: PortCall, reference: Key) {
  spec accounts = call.draft()
  claim every party, account in accounts {
    counted = counted_under(reference, account.receipts)
    if counted != 0 {
      (any receipt in account.receipts {
        known_key(receipt.reference) == reference
          and receipt.amount == counted
          and not receipt.is_reversal
      })
        and every other, each in accounts {
          other == party or counted_under(reference, each.receipts) == 0
        }
    }
  }
}

// A reversal changes no cost and no charge, and only one party's balance.
pub fn a_reversal_moves_only_its_own_money(
  take call: PortCall,
  reversal: Reversal,
) -> ProofOnly<Bool> {
  claim result

  before = call.draft()
  call.reverse(reversal) catch _ { return proof_only(true) }
  after = call.draft()
  proof_only(
    after.size == before.size and every party,
    account in after {
      account.cost == before[party].cost
        and account.charged == before[party].charged
        and account.newly_charged == before[party].newly_charged
        and (call.is_party(party, reversal.party) or account.balance == before[party].balance)
    },
  )
}

// Beyond my estimate and my consents, I'm charged no more than the tolerance in the agreement.
pub proof fn the_agreed_tolerance_limits_a_charge(call: PortCall) {
  claim every at, account in call.draft() {
    party = call.terms().agreement.party(at)
    overrun = (account.charged - account.estimated - account.consented).units
    account.party == party.name
      and (overrun <= party.tolerance.at_least.units
        or overrun * 10_000 <= account.estimated.units * party.tolerance.percent.units)
  }
}

// I have a share of a cost only if the agreement names me, with a weight, in that cost's clause.
pub proof fn only_agreed_costs_are_shared(call: PortCall) {
  claim every account in call.draft() {
    every line in account.lines {
      if line.share > 0 { line.cost.may_fall_on(account.party, call.terms()) }
    }
  }
}

// My commission is within half a cent of the agreed percentage of my costs, so rounding never
// builds up.
pub proof fn a_commission_is_the_agreed_one(call: PortCall) {
  claim every at, account in call.draft() {
    exact = account.cost.units * call.terms().agreement.party(at).commission.units
    -5000 < (account.commission else 0).units * 10_000 - exact <= 5000
  }
}

// On the same terms for me, the same costs give me the same commission, and with the same estimate
// and consents, the same charge. The two calls may differ in all else, such as their bills, their
// earlier accounts and the other parties' commissions.
pub proof fn the_same_costs_give_the_same_commission(one: PortCall, other: PortCall, at: Size) {
  require one.terms().agreement.party(at) == other.terms().agreement.party(at)
  claim if one.draft().get(at) is some(a)
      and other.draft().get(at) is some(b)
      and a.cost == b.cost {
    a.commission == b.commission
      and if a.estimated == b.estimated and a.consented == b.consented {
        a.charged == b.charged and a.unapproved == b.unapproved
      }
  }
}
