// One party's account: its shares of the costs, set against its own payments.

import ./allocation { Cost, Portion }
import ./ledger { Ledger, Receipt }
import ./money { Amount, Money, excess }
import ./name { Name }
import ./plan { Member, Role }

pub data Account {
  party: Name,
  role: Role,
  lines: List<Line>,
  estimated: Amount,
  cost: Amount,  // all that's allocated to the party, which is `charged` plus `unapproved`
  tolerance: Amount,
  consented: Amount,
  unapproved: Amount,  // held apart until the party consents
  charged: Amount,
  receipts: List<Receipt>,
  paid: Amount,
  balance: Money,  // due from the party, or due to it if it's negative
}

// The party's part in one cost.
pub data Line { cost: Cost, estimated: Amount, share: Amount }

// Draws up the account of the party at this position. It's given no other party's ledger.
pub fn account_of(party: Size, member: Member, ledger: Ledger, portions: [Portion]) -> Account {
  claim result.cost == portions.sum(portion => portion.shares[party])
  claim result.lines.sum(line => line.share) == result.cost
  claim is_right_for(result, member, ledger)

  var lines = List<Line>(), cost: Amount = 0
  for portion in portions {
    share = portion.shares[party]
    estimated = portion.estimates[party]
    cost += share
    if share > 0 or estimated > 0 { lines.push(Line { cost: portion.cost, estimated, share }) }
  }

  // The limits are taken off one at a time, since their sum might not fit in Money.
  unapproved = excess(excess(excess(cost, member.estimated), member.tolerance), ledger.consented)
  charged = cost - unapproved
  Account {
    party: member.name,
    role: member.role,
    lines,
    estimated: member.estimated,
    cost,
    tolerance: member.tolerance,
    consented: ledger.consented,
    unapproved,
    charged,
    receipts: ledger.receipts,
    paid: ledger.paid,
    balance: charged - ledger.paid,
  }
}

// The party is charged its cost up to what it has accepted, the rest is held, and only its own
// payments count toward the balance.
pub spec fn is_right_for(account: Account, member: Member, ledger: Ledger) -> Bool {
  account.party == member.name
    and account.charged == min(account.cost, member.estimated + member.tolerance + ledger.consented)
    and account.charged + account.unapproved == account.cost
    and account.balance == account.charged - ledger.receipts.sum(receipt => receipt.amount)
}
