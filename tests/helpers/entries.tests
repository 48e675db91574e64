// Short ways to write the entries of a call.

import portcall { Bill, Charge, Money, Name, Payment, Positive, Reversal }

// Each charge is a service's id and an amount.
pub fn bill(number: Name, charges: [(Str, Money)], vendor: Name = "Harbour Tugs") -> Bill {
  Bill { vendor, number, charges: charges.map(((id, amount)) => Charge { id, amount }) }
}

// A credit or debit note.
pub fn note(number: Name, charges: [(Str, Money)], vendor: Name = "Harbour Tugs") -> Bill {
  Bill { ..bill(number, charges, vendor), is_adjustment: true }
}

// This serves for a refund too.
pub fn payment(party: Name, reference: Name, amount: Positive) -> Payment {
  Payment { party, reference, amount }
}

pub fn reversal(party: Name, reference: Name) -> Reversal { Reversal { party, reference } }
