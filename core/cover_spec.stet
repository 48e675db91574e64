// What the plan has to cover, for the claims in cover.stet.

part of cover

// The cents that fall on an item's heading, from the first `count` services.
pub spec fn covered_under(item: Int, plan: Plan, records: [Record], count: Int) -> Int {
  range_list(0, count).sum(at => if records.get(at) is some(record) and record.item == item {
    covered_for(plan, records, at)
  } else {
    0
  })
}

// The cents of one service that fall on its item's heading. With a cause, that's the lesser of the
// estimate for the planned quantity that it used, and what that quantity would take as its rest.
pub spec fn covered_for(plan: Plan, records: [Record], at: Int) -> Int {
  opaque
  record = records.get(at) else return 0
  item = record.item else return 0
  if record.cause is none { return record.rest_cost().units }
  planned = plan.items.get(item) else return 0
  left = left_for(plan, records, at)
  used = min(left, record.division.rest.units)
  min(
    estimate_cents(planned, left) - estimate_cents(planned, left - used),
    rest_cents(plan, record.actual, Thousandths.units(used), record.rest_cost()),
  )
}

// The service is one of its item's: it has a rest with no cause, or some planned quantity was left
// for it.
pub spec fn is_planned(plan: Plan, records: [Record], at: Int) -> Bool {
  opaque
  record = records.get(at) else return false
  if record.item is none { return false }
  if record.cause is none { return not record.division.is_wholly_in_parts() }
  record.division.rest > 0 and left_for(plan, records, at) > 0
}

// The thousandths of its item's planned quantity that are left for a service with a cause.
pub spec fn left_for(plan: Plan, records: [Record], at: Int) -> Int {
  record = records.get(at) else return 0
  item = record.item else return 0
  planned = plan.items.get(item) else return 0
  left_after(planned, used_ahead(item, records, records[..at]))
}

// The thousandths of an item that are used before a service with a cause has its turn. Every
// service without a cause goes ahead of it, and so do the earlier ones with a cause.
spec fn used_ahead(item: Int, records: [Record], earlier: [Record]) -> Int {
  used_without_cause(item, records) + used_with_cause(item, earlier)
}

spec fn used_without_cause(item: Int, records: [Record]) -> Int {
  claim result >= 0

  records.sum(record => if record.cause is none { used_by(record, item) } else { 0 })
}

spec fn used_with_cause(item: Int, records: [Record]) -> Int {
  claim result >= 0

  records.sum(record => if record.cause is not none { used_by(record, item) } else { 0 })
}

// Only a service's rest uses up the plan.
spec fn used_by(record: Record, item: Int) -> Int {
  if record.item == item { record.division.rest.units } else { 0 }
}

spec fn left_after(planned: PlannedItem, used: Int) -> Int {
  max(planned.item.quantity.units - used, 0)
}

// The estimate for this many thousandths of an item, rounded down.
spec fn estimate_cents(planned: PlannedItem, quantity: Int) -> Int {
  planned.price.units * quantity / planned.item.quantity.units
}
