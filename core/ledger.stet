// What one party has paid, consented to and been charged. Each party has a ledger of its own, and
// nothing moves between them.

import ./money { Amount, Money, excess }
import ./name { Key, Name, is_same, key, known_key }
import ./problem { Problem }

pub type Positive = Amount where it > 0, "has to be more than 0"

pub data Payment { party: Name, reference: Name, amount: Positive }

// A party's acceptance of this much more overrun, beyond its tolerance and its earlier consents.
pub data Consent { party: Name, reference: Name, amount: Positive }

// A payment as an account lists it. A refund is negative.
pub data Receipt { reference: Name, amount: Money }

pub type Ledger {
  pub readonly receipts: List<Receipt> = [],
  pub readonly paid: Amount = 0,
  pub readonly consented: Amount = 0,
  pub readonly charged: Amount = 0,                  // on its last account
  pub readonly consents: Map<Key, Consent> = Map(),  // by reference
}
  claim @paid == @receipts.sum(receipt => receipt.amount)

  // Each consent counts once, since it's kept under its own reference.
  claim @consented == @consents.values().sum(consent => consent.amount)
  claim every reference, consent in @consents { known_key(consent.reference) == reference }

pub spec fn Ledger.has_consent(self, reference: Name) -> Bool {
  any _, consent in @consents { is_same(consent.reference, reference) }
}

pub spec fn Ledger.has_receipt(self, reference: Name) -> Bool {
  any receipt in @receipts { is_same(receipt.reference, reference) }
}

pub fn Ledger.new() -> Ledger { Ledger {} }

pub fn Ledger.receive(edit self, payment: Payment) fails Problem {
  @paid = @paid.checked_add(payment.amount) else fail Problem.too_large
  @receipts.push(Receipt { reference: payment.reference, amount: payment.amount })
}

// Keeps back the greater of the last account's charge and what a draft would charge now. Paying out
// more would leave the party's vendors to be paid with the other parties' money.
pub fn Ledger.refund(edit self, payment: Payment, draft_charge: Amount) fails Problem {
  credit = excess(@paid, max(@charged, draft_charge))
  if payment.amount > credit { fail Problem.refund_too_large(payment.party, credit) }
  @paid -= payment.amount
  @receipts.push(Receipt { reference: payment.reference, amount: -payment.amount })
}

pub fn Ledger.set_charged(edit self, charged: Amount) { @charged = charged }

pub fn Ledger.add_consent(edit self, consent: Consent) fails Problem {
  reference = key(consent.reference)
  if @consents.has(reference) { fail Problem.repeated(:consent, consent.reference) }
  @consented = @consented.checked_add(consent.amount) else fail Problem.too_large
  @consents[reference] = consent
}
