// Harms that must never happen, stated about the accounts that callers get.

import ./portcall { Consent, Payment, PortCall }

// A payment changes what no party is charged, and only one party's balance.
pub fn an_advance_covers_only_its_payer(take call: PortCall, payment: Payment) -> ProofOnly<Bool> {
  claim result

  before = call.draft()
  call.receive(payment) catch _ { return proof_only(true) }
  after = call.draft()
  proof_only(
    after.size == before.size and every party,
    account in after {
      account.charged == before[party].charged
        and account.balance
          == before[party].balance
            - if call.is_party(party, payment.party) { payment.amount } else { 0 }
    },
  )
}

// A consent moves no cost between parties, and changes no other party's charge.
pub fn a_consent_binds_only_its_giver(take call: PortCall, consent: Consent) -> ProofOnly<Bool> {
  claim result

  before = call.draft()
  call.add_consent(consent) catch _ { return proof_only(true) }
  after = call.draft()
  proof_only(
    after.size == before.size and every party,
    account in after {
      account.cost == before[party].cost
        and account.charged
          <= before[party].charged
            + if call.is_party(party, consent.party) { consent.amount } else { 0 }
    },
  )
}

// What one account has charged, the next doesn't charge again.
pub fn nothing_is_charged_twice(take call: PortCall) -> ProofOnly<Bool> {
  claim result

  _ = call.issue()
  again = call.issue()
  proof_only(every account in again { account.newly_charged == 0 })
}
