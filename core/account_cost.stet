// A cost as the lines of an account show it.

import ./costs { Voucher }
import ./money { Amount }
import ./name { Name }
import ./plan { known_title }
import ./tariff { Quantity }
import ./terms { Terms, has_weight }

// A cost that one clause of the agreement divides. The amounts are for all parties together.
pub data Cost {
  title: Text,
  departure: Departure,
  cause: Name?,
  quantity: Quantity? = none,        // only for a part, and 0 if it has been removed
  whole_quantity: Quantity? = none,  // of that part's service
  estimated: Amount,
  actual: Amount,
  vouchers: List<Voucher>,  // the bills for the services that it comes from
  awaits_bill: Bool,        // whether one of those services is still at its tariff or quoted price
}

// How a cost departs from the plan. The first four are for an estimated item.
pub table Departure | words: Str {
  as_estimated      | "as estimated"
  dearer            | "over estimate"
  cheaper           | "under estimate"
  not_used          | "not used"
  extra             | "extra"  // what a paired service's cause bears
  added             | "added"  // a service that wasn't in the estimate
  part              | "part"   // a quantity of a service that has a cause of its own
}

// The agreement gives the party a weight in the cost's cause, or else in the heading of the
// estimated item that the cost is named for.
pub spec fn Cost.may_fall_on(self, party: Name, terms: Terms) -> Bool {
  opaque
  if @cause is some(cause) { return has_weight(party, cause, terms.agreement.causes) }
  any item in terms.estimate {
    known_title(item.service, item.occasion) == @title
      and has_weight(party, item.heading else item.service, terms.agreement.headings)
  }
}
