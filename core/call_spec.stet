// The words that the claims in call.stet and proved.stet use.

part of call

// The terms that the call was made with.
pub spec fn PortCall.terms(self) -> Terms { @plan.terms }

pub spec fn PortCall.is_party(self, position: Int, name: Str) -> Bool {
  @plan.is_called(position, name)
}

// The accounts share out exactly what the vendors charge. Each is right for its own party, and
// shows its shares of these portions. A party is credited under the cause that it was charged
// under.
spec fn PortCall.is_accounted_for_by(self, accounts: [Account], portions: [Portion]) -> Bool {
  accounts.size == @plan.members.size
    and accounts.size == @ledgers.size
    and accounts.sum(account => account.cost) == @costs.total()
    and every party, account in accounts {
      is_right_for(account, @plan.members[party], @ledgers[party])
        and account.cost == borne_by(party, portions)
        and are_lines_for(party, portions, @issued.portions, @costs.records, account.lines)
        and credit_as_charged(party, @issued.portions, account.lines)
        and account.lines.sum(line => line.share - line.share_before)
          == account.cost - borne_by(party, @issued.portions)
    }
}

// These are the references of the payments and refunds that stand, and each is one party's.
spec fn are_references_of(ledgers: [Ledger], references: Set<Key>) -> Bool {
  opaque
  (every party, ledger in ledgers {
    every found, _ in ledger.standing {
      references.has(found)
        and every other, each in ledgers { other == party or not each.standing.has(found) }
    }
  })
    and every found in references {
      any ledger in ledgers { ledger.standing.has(found) }
    }
}

spec fn PortCall.has_transfer(self, reference: Name) -> Bool {
  any ledger in @ledgers { ledger.transfer(reference) is not none }
}

// The named party has one more receipt, which is this one, and has paid that much more.
spec fn PortCall.has_added_receipt(self, before: PortCall, name: Str, receipt: Receipt) -> Bool {
  @differs_only_for(before, name) and every party, ledger in @ledgers {
    earlier = before.ledgers[party]
    if before.plan.is_called(party, name) {
      ledger.receipts.size == earlier.receipts.size + 1
        and ledger.receipts.last() == receipt
        and ledger.paid == earlier.paid + receipt.amount
        and ledger.consented == earlier.consented
    }
  }
}

// What the named party has consented to has changed by this much, and what it has paid hasn't.
spec fn PortCall.has_changed_consented(self, before: PortCall, name: Str, change: Money) -> Bool {
  @differs_only_for(before, name) and every party, ledger in @ledgers {
    earlier = before.ledgers[party]
    if before.plan.is_called(party, name) {
      ledger.consented == earlier.consented + change and ledger.paid == earlier.paid
    }
  }
}

// No cost and nothing that was issued has changed, and nor has any other party's ledger.
spec fn PortCall.differs_only_for(self, before: PortCall, name: Str) -> Bool {
  identical(@costs, before.costs)
    and identical(@issued, before.issued)
    and @ledgers.size == before.ledgers.size
    and every party, ledger in @ledgers {
      if before.plan.is_called(party, name) {
        ledger.charged == before.ledgers[party].charged
      } else {
        identical(ledger, before.ledgers[party])
      }
    }
}

spec fn fits(total: Money, more: Money) -> Bool { total.units + more.units <= Int.max_value() }
