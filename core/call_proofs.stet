// Lemmas about calls.

part of call

// The references are still right if one party's transfer and its reference come or go together.
proof fn references_follow(
  before: PortCall,
  ledgers: [Ledger],
  references: Set<Key>,
  party: Int,
  changed: Key,
) {
  require ledgers.size == before.ledgers.size, 0 <= party < ledgers.size
  require every other, ledger in ledgers {
    other == party or identical(ledger, before.ledgers[other])
  }

  require ledgers[party].differs_only_in(before.ledgers[party], changed)
  require every found: Key {
    found == changed or references.has(found) == before.payment_references.has(found)
  }

  require references.has(changed) == ledgers[party].standing.has(changed)
  require before.payment_references.has(changed) == before.ledgers[party].standing.has(changed)
  claim are_references_of(ledgers, references)
}

// What the first few parties bear between them.
spec fn shared_among(portions: [Portion], parties: Int) -> Money {
  portions.sum(portion => if 0 <= parties <= portion.shares.size {
    portion.shares[..parties].sum()
  } else {
    0
  })
}

proof fn all_parties(portions: [Portion], parties: Int) {
  require every portion in portions { portion.shares.size == parties }
  claim shared_among(portions, parties) == portions.sum(portion => portion.cost.actual)

  if portions.size > 0 { all_parties(portions[..portions.size - 1], parties) }
}
