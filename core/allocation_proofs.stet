// Lemmas about allocations.

part of allocation

// A cause bears at least what it would if the quantity beyond the plan were its part.
pub proof fn a_cause_bears_at_least_its_part(
  plan: Plan,
  records: [Record],
  at: Size,
  portion: Portion,
  beyond: Part,
  as_part: Division,
) {
  require at < records.size, records[at].is_paired_in(plan)
  require portion.source is :cause(service, _) and service == at
  require portion.is_allocated_from(plan, records)
  require beyond.quantity.units == records[at].actual.quantity.units - left_for(plan, records, at)
  require as_part.is_for(plan, Actual { ..records[at].actual, cause: none, parts: [beyond] })
  claim portion.cost.actual >= records[at].cost() - as_part.rest_cost(records[at].cost())

  record = records[at]
  prove record.rest_cost() == record.cost()
  as_part.gives_rest_cents(
    plan,
    Actual { ..record.actual, cause: none, parts: [beyond] },
    record.cost(),
  )
  prove covered_for(plan, records, at)
    <= rest_cents(plan, record.actual, as_part.rest, record.cost())
}

proof fn items_come_first(plan: Plan, records: [Record], portions: [Portion]) {
  require records.is_empty(), portions.size == plan.items.size
  require every at, portion in portions { portion.source is :item(item) and item == at }
  claim lists_sources(plan, records, portions)

  prove every item: Size {
    if item < portions.size {
      portions[item].source == :item(item) and has_source(portions, :item(item))
    }
  }
}

proof fn service_comes_next(
  plan: Plan,
  records: [Record],
  at: Size,
  earlier: [Portion],
  caused: [Portion],
  parts: [Portion],
) {
  require at < records.size, lists_sources(plan, records[..at], earlier)
  require if records[at].cause is some(cause) {
    caused.last() is some(last) and last.source == :cause(at, cause) and caused == earlier + [last]
  } else {
    caused == earlier
  }

  require parts.size == records[at].division.pieces.size
  require every index, piece in records[at].division.pieces {
    parts[index].source == :part(at, piece.cause)
  }

  claim lists_sources(plan, records[..at + 1], caused + parts)
}
