// What one party has paid and consented to. Each party has a ledger of its own, and nothing moves
// between them.

import ./money { Amount, Money }
import ./name { Key, Name, key }
import ./problem { Problem }

pub type Positive = Amount where it > 0, "has to be more than 0"

pub data Payment { party: Name, reference: Name, amount: Positive }

// A party's acceptance of this much more overrun, beyond its tolerance and its earlier consents.
pub data Consent { party: Name, reference: Name, amount: Positive }

// A payment as an account lists it.
pub data Receipt { reference: Name, amount: Money }

pub type Ledger {
  pub readonly receipts: List<Receipt> = [],
  pub readonly paid: Amount = 0,
  pub readonly consented: Amount = 0,
  consent_references: Set<Key> = Set(),
}
  claim @paid == @receipts.sum(receipt => receipt.amount)

pub fn Ledger.new() -> Ledger { Ledger {} }

pub fn Ledger.receive(edit self, payment: Payment) fails Problem {
  @paid = @paid.checked_add(payment.amount) else fail Problem.too_large
  @receipts.push(Receipt { reference: payment.reference, amount: payment.amount })
}

pub fn Ledger.add_consent(edit self, consent: Consent) fails Problem {
  reference = key(consent.reference)
  if @consent_references.has(reference) { fail Problem.repeated(:consent, consent.reference) }
  @consented = @consented.checked_add(consent.amount) else fail Problem.too_large
  @consent_references.add(reference)
}
