// What one party has paid, consented to and been charged. Each party has a ledger of its own, and
// nothing moves between them.

import json { Json }
import ./money { Amount, Money }
import ./name { Key, Name, key, known_key }
import ./problem { Problem }

pub type Positive = Amount where it > 0, "has to be more than 0"

pub data Payment { party: Name, reference: Name, amount: Positive }

// A party's acceptance of this much more overrun, beyond its tolerance and its earlier consents.
pub data Consent { party: Name, reference: Name, amount: Positive }

// Takes back the whole of this party's payment or refund that has this reference.
pub data Reversal { party: Name, reference: Name }

// Takes back the whole of this party's consent that has this reference.
pub data Withdrawal { party: Name, reference: Name }

// A payment as an account lists it. A refund is negative, and a reversal has the opposite amount to
// what it takes back.
pub data Receipt { reference: Name, amount: Money, is_reversal: Bool = false }

// Only a reversal is marked, so accounts that have none are written just as they were sent.
Receipt is Json { omits_defaults = true }

pub type Ledger {
  pub readonly receipts: List<Receipt> = [],
  pub readonly standing: Map<Key, Receipt> = Map(),  // the payments and refunds not yet reversed
  pub readonly paid: Money = 0,                      // can be below 0 after a reversal
  pub readonly consented: Amount = 0,
  pub readonly charged: Amount = 0,                  // on its last account
  pub readonly consents: Map<Key, Consent> = Map(),  // those not withdrawn, by reference
}
  claim @paid == @receipts.sum(receipt => receipt.amount)

  // Each transfer counts once, since it's kept under its own reference.
  claim @paid == @standing.values().sum(receipt => receipt.amount)
  claim every reference, receipt in @standing { known_key(receipt.reference) == reference }
  claim are_standing_in(@receipts, @standing)

  // Each consent counts once, since it's kept under its own reference.
  claim @consented == @consents.values().sum(consent => consent.amount)
  claim every reference, consent in @consents { known_key(consent.reference) == reference }

// The receipts under a reference come to the amount of the transfer that stands, or else to 0.
spec fn are_standing_in(receipts: [Receipt], standing: Map<Key, Receipt>) -> Bool {
  opaque
  (every reference: Key {
    counted_under(reference, receipts) == (standing.get(reference)?.amount else 0)
  })
    and every _, receipt in standing {
      receipt.amount != 0 and not receipt.is_reversal and receipts.has(receipt)
    }
}

pub spec fn counted_under(reference: Key, receipts: [Receipt]) -> Money {
  receipts.sum(receipt => if known_key(receipt.reference) == reference {
    receipt.amount
  } else {
    0
  })
}

// The consent with this reference, unless it has been withdrawn.
pub spec fn Ledger.consent(self, reference: Name) -> Consent? {
  @consents.get(try known_key(reference))
}

// The payment or refund with this reference, unless it has been reversed.
pub spec fn Ledger.transfer(self, reference: Name) -> Receipt? {
  @standing.get(try known_key(reference))
}

pub spec fn Ledger.differs_only_in(self, before: Ledger, reference: Key) -> Bool {
  every other: Key {
    other == reference or @standing.has(other) == before.standing.has(other)
  }
}

pub fn Ledger.new() -> Ledger { Ledger {} }

pub fn Ledger.receive(edit self, payment: Payment) fails Problem {
  proved require @transfer(payment.reference) is none

  @add_transfer(Receipt { reference: payment.reference, amount: payment.amount })
}

// Keeps back the greater of the last account's charge and what a draft would charge now. Paying out
// more would leave the party's vendors to be paid with the other parties' money.
pub fn Ledger.refund(edit self, payment: Payment, draft_charge: Amount) fails Problem {
  proved require @transfer(payment.reference) is none

  kept = max(@charged, draft_charge)
  credit: Amount = if @paid > kept { @paid - kept } else { 0 }
  if payment.amount > credit { fail Problem.refund_too_large(payment.party, credit) }
  @add_transfer(Receipt { reference: payment.reference, amount: -payment.amount })
}

fn Ledger.add_transfer(edit self, receipt: Receipt) fails Problem {
  proved require @transfer(receipt.reference) is none
  proved require receipt.amount != 0 and not receipt.is_reversal

  @paid = @paid.checked_add(receipt.amount) else fail Problem.too_large
  @standing[key(receipt.reference)] = receipt
  @receipts.push(receipt)
}

// What the party would have paid if this reversal were made.
pub fn Ledger.paid_after(self, reversal: Reversal) -> Money fails Problem {
  original = @standing.get(key(reversal.reference))
    else fail Problem.nothing_to_reverse(reversal.party, reversal.reference)
  @paid.checked_sub(original.amount) else fail Problem.too_large
}

// Takes back a transfer, once `paid_after` has accepted its reversal.
pub fn Ledger.reverse(edit self, reference: Key) {
  proved require @standing.has(reference)
  claim not @standing.has(reference) and @differs_only_in(old self, reference)

  original = @standing.swap_remove(reference) else panic("the transfer stands")
  @paid -= original.amount
  @receipts.push(Receipt { ..original, amount: -original.amount, is_reversal: true })
}

pub fn Ledger.set_charged(edit self, charged: Amount) { @charged = charged }

pub fn Ledger.add_consent(edit self, consent: Consent) fails Problem {
  reference = key(consent.reference)
  if @consents.has(reference) { fail Problem.repeated(:consent, consent.reference) }
  @consented = @consented.checked_add(consent.amount) else fail Problem.too_large
  @consents[reference] = consent
}

pub fn Ledger.withdraw(edit self, withdrawal: Withdrawal) fails Problem {
  consent = @consents.swap_remove(key(withdrawal.reference))
    else fail Problem.nothing_to_withdraw(withdrawal.party, withdrawal.reference)
  @consented -= consent.amount
}
