// What an allocation has to be, for the claims in allocation.stet.

part of allocation

// They're in the order of an account's lines, so no source is there twice.
pub spec fn are_in_order(portions: [Portion]) -> Bool {
  opaque
  every later in 0..portions.size {
    every at in 0..later { portions[at].source.is_before(portions[later].source) }
  }
}

pub spec fn has_source(portions: [Portion], source: Source) -> Bool {
  portions.any(portion => portion.source == source)
}

// There's one portion for each item, each service's cause and each part, and no other.
pub spec fn lists_sources(plan: Plan, records: [Record], portions: [Portion]) -> Bool {
  opaque
  are_in_order(portions)
    and (every portion in portions { portion.source.is_in(plan, records) })
    and every source: Source {
      if source.is_in(plan, records) { has_source(portions, source) }
    }
}
