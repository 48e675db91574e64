// One party's account: its shares of the costs and its commission, set against its own payments.

import ./account_cost { Cost }
import ./allocation { are_in_order, has_source }
import ./commission { commission_cents, commission_on, with_commission }
import ./costs { Record }
import ./ledger { Ledger, Receipt }
import ./money { Amount, Money, excess }
import ./name { Name }
import ./plan { Member, Role }
import ./portion { Portion }
import ./terms { CommissionPercent }

pub data Account {
  party: Name,
  role: Role,
  supplement: Size,   // 0 for the final account, and then 1, 2 and so on
  lines: List<Line>,  // in a supplementary account, only those that have changed
  estimated: Amount,
  cost: Amount,  // the party's share of all costs
  commission: Amount?,  // on all of `cost`, or none if the party pays no commission
  commission_percent: CommissionPercent?,  // none if `commission` is
  tolerance: Amount,
  consented: Amount,
  unapproved: Amount,    // what's held of the cost and the commission, until the party consents
  charged: Amount,       // the rest of them, for the whole call so far
  newly_charged: Money,  // since the last account
  receipts: List<Receipt>,
  paid: Money,     // can be below 0 after a reversal
  balance: Money,  // due from the party, or due to it if it's negative
}

// The party's part in one cost, and what that was on its last account.
pub data Line { cost: Cost, estimated: Amount, share: Amount, share_before: Amount }

// How many times accounts have been issued, and the allocation that the last ones showed.
pub data Issued { count: Size = 0, portions: List<Portion> = [] }

// Draws up the account of the party at this position. It's given no other party's ledger.
pub fn account_of(
  party: Size,
  member: Member,
  ledger: Ledger,
  portions: [Portion],
  issued: Issued,
  records: [Record],
) -> Account {
  proved require are_in_order(issued.portions) and are_in_order(portions)
  claim result.cost == borne_by(party, portions)
  claim result.lines.sum(line => line.share - line.share_before)
    == result.cost - borne_by(party, issued.portions)
  claim is_right_for(result, member, ledger)
  claim are_lines_for(party, portions, issued.portions, records, result.lines)

  cost: Amount = portions.sum(portion => portion.shares[party])
  commission = commission_on(cost, member.commission_percent)
  has_commission = member.commission_percent > 0
  charged = charge_for(cost, member, ledger)
  Account {
    party: member.name,
    role: member.role,
    supplement: issued.count,
    lines: lines_for(party, portions, issued.portions, records),
    estimated: member.estimated,
    cost,
    commission: if has_commission { commission } else { none },
    commission_percent: if has_commission { member.commission_percent } else { none },
    tolerance: member.tolerance,
    consented: ledger.consented,
    unapproved: cost + commission - charged,
    charged,
    newly_charged: charged - ledger.charged,
    receipts: ledger.receipts,
    paid: ledger.paid,
    balance: charged - ledger.paid,
  }
}

// Sets the party's shares against those that were last issued.
fn lines_for(
  party: Size,
  portions: [Portion],
  earlier: [Portion],
  records: [Record],
) -> List<Line> {
  proved require are_in_order(earlier) and are_in_order(portions)
  claim result.sum(line => line.share - line.share_before)
    == borne_by(party, portions) - borne_by(party, earlier)
  claim are_lines_for(party, portions, earlier, records, result)

  // Both lists are in the same order, so whichever of their next costs comes first isn't in the
  // other list.
  var lines = List<Line>(), at = 0, passed = 0
  while at < portions.size or passed < earlier.size {
    invariant all_come_before(earlier[..passed], portions[at..])
    invariant all_come_before(portions[..at], earlier[passed..])
    invariant lines.sum(line => line.share - line.share_before)
      == borne_by(party, portions[..at]) - borne_by(party, earlier[..passed])
    invariant are_called_for(party, portions, earlier, records, lines)
    invariant list_each(party, portions[..at], earlier, lines)
    invariant credit_each(party, earlier[..passed], portions, records, lines)

    next: read Portion? = earlier.get(passed)
    if next is some(shown)
        and (at == portions.size or shown.source.is_before(portions[at].source)) {
      if shown.shares[party] > 0 { lines.push(credit_for(party, shown, records)) }
      passed += 1
      continue
    }

    portion = portions[at]
    at += 1
    before: read Portion? = if next?.source == portion.source { next } else { none }
    prove before == as_before(portion, earlier)
    if before is not none { passed += 1 }
    if before == portion { continue }

    estimated = portion.estimates[party]
    share = portion.shares[party]
    share_before = if before is some(shown) { shown.shares[party] } else { 0 }
    if estimated > 0 or share > 0 or share_before > 0 {
      lines.push(Line { cost: portion.cost, estimated, share, share_before })
    }
  }

  lines
}

// Takes back the party's share of a cause or a part that its service no longer has. The service may
// now be another party's business, so the line keeps the names that were issued, and has no bills.
fn credit_for(party: Size, shown: Portion, records: [Record]) -> Line {
  claim result.credits(party, shown, records)

  var cost = Cost { ..shown.cost, actual: 0, vouchers: [], awaits_bill: false }
  if shown.source is :part(service, _) {
    cost.quantity = 0
    cost.whole_quantity = records[service].actual.quantity
  }

  Line { cost, estimated: 0, share: 0, share_before: shown.shares[party] }
}

// How much of its cost and its commission a party is charged. The rest is held until it consents.
pub fn charge_for(cost: Amount, member: Member, ledger: Ledger) -> Amount {
  total = with_commission(cost, member.commission_percent)

  // The limits are taken off one at a time, since their sum might not fit in Money.
  total - excess(excess(excess(total, member.estimated), member.tolerance), ledger.consented)
}

pub spec fn borne_by(party: Int, portions: [Portion]) -> Money {
  portions.sum(portion => portion.shares.get(party) else 0)
}

spec fn all_come_before(first: [Portion], second: [Portion]) -> Bool {
  every one in first {
    every other in second { one.source.is_before(other.source) }
  }
}

spec fn as_before(portion: Portion, earlier: [Portion]) -> Portion? {
  earlier.get(try earlier.find_where(shown => shown.source == portion.source))
}

// There's a line for each cost that has to be listed or credited, and for no other.
pub spec fn are_lines_for(
  party: Int,
  portions: [Portion],
  earlier: [Portion],
  records: [Record],
  lines: [Line],
) -> Bool {
  opaque
  are_called_for(party, portions, earlier, records, lines)
    and list_each(party, portions, earlier, lines)
    and credit_each(party, earlier, portions, records, lines)
}

spec fn are_called_for(
  party: Int,
  portions: [Portion],
  earlier: [Portion],
  records: [Record],
  lines: [Line],
) -> Bool {
  every line in lines {
    (any portion in portions { line.shows(party, portion, as_before(portion, earlier)) })
      or any shown in earlier {
        is_credited(party, shown, portions) and line.credits(party, shown, records)
      }
  }
}

spec fn list_each(party: Int, portions: [Portion], earlier: [Portion], lines: [Line]) -> Bool {
  every portion in portions {
    if is_listed(party, portion, as_before(portion, earlier)) {
      any line in lines { line.shows(party, portion, as_before(portion, earlier)) }
    }
  }
}

spec fn credit_each(
  party: Int,
  earlier: [Portion],
  portions: [Portion],
  records: [Record],
  lines: [Line],
) -> Bool {
  every shown in earlier {
    if is_credited(party, shown, portions) {
      any line in lines { line.credits(party, shown, records) }
    }
  }
}

// The party had a share of the cost, and it's gone.
spec fn is_credited(party: Int, shown: Portion, portions: [Portion]) -> Bool {
  (shown.shares.get(party) else 0) > 0 and not has_source(portions, shown.source)
}

// The line takes back the party's whole share, under the names that the cost had then. A part is
// 0 of the service's quantity now.
spec fn Line.credits(self, party: Int, shown: Portion, records: [Record]) -> Bool {
  opaque
  @cost.title == shown.cost.title
    and @cost.departure == shown.cost.departure
    and @cost.cause == shown.cost.cause
    and (if shown.source is :part(service, _) {
      @cost.quantity == 0 and @cost.whole_quantity == records.get(service)?.actual.quantity
    })
    and @cost.actual == 0
    and @cost.vouchers.is_empty()
    and not @cost.awaits_bill
    and @estimated == 0
    and @share == 0
    and shown.shares.get(party) == @share_before
}

// The cost is new or has changed, and the party shares it or used to.
spec fn is_listed(party: Int, portion: Portion, before: Portion?) -> Bool {
  before != portion
    and ((portion.estimates.get(party) else 0) > 0
      or (portion.shares.get(party) else 0) > 0
      or (before?.shares.get(party) else 0) > 0)
}

spec fn Line.shows(self, party: Int, portion: Portion, before: Portion?) -> Bool {
  is_listed(party, portion, before)
    and @cost == portion.cost
    and portion.estimates.get(party) == @estimated
    and portion.shares.get(party) == @share
    and (before?.shares.get(party) else 0) == @share_before
}

// What a line takes back was charged under that line's own cause.
pub spec fn credit_as_charged(party: Int, earlier: [Portion], lines: [Line]) -> Bool {
  opaque
  every line in lines {
    line.share_before == 0 or any shown in earlier {
      shown.cost.cause == line.cost.cause and shown.shares.get(party) == line.share_before
    }
  }
}

// The party is charged its cost and its commission up to what it has accepted, the rest is held,
// and only its own payments count toward the balance.
pub spec fn is_right_for(account: Account, member: Member, ledger: Ledger) -> Bool {
  total = account.cost + (account.commission else 0)
  account.party == member.name
    and account.role == member.role
    and account.estimated == member.estimated
    and account.tolerance == member.tolerance
    and account.has_commission_at(member.commission_percent)
    and account.consented == ledger.consented
    and account.paid == ledger.paid
    and account.receipts == ledger.receipts
    and account.charged == min(total, member.estimated + member.tolerance + ledger.consented)
    and account.charged + account.unapproved == total
    and account.newly_charged == account.charged - ledger.charged
    and account.balance == account.charged - ledger.receipts.sum(receipt => receipt.amount)
}

spec fn Account.has_commission_at(self, percent: CommissionPercent) -> Bool {
  if percent == 0 { return @commission is none and @commission_percent is none }
  @commission_percent == percent
    and @commission is some(amount)
    and amount.units == commission_cents(@cost, percent)
}
