// What the plan has to cover, for the claims in cover.stet.

part of cover

// The cents that fall on an item's heading, from the first `count` services.
pub spec fn covered_under(item: Int, plan: Plan, records: [Record], count: Int) -> Int {
  range_list(0, count).sum(at => if records.get(at) is some(record) and record.item == item {
    covered_for(plan, records, at)
  } else {
    0
  })
}

// The cents of one service that fall on its item's heading. With a cause, that's the lesser of the
// estimate for the planned quantity that it used, and what that quantity would take as its rest.
pub spec fn covered_for(plan: Plan, records: [Record], at: Int) -> Int {
  opaque
  record = records.get(at) else return 0
  item = record.item else return 0
  if record.cause is none { return record.rest_cost().units }
  planned = plan.items.get(item) else return 0
  ahead = used_of(item, records, false) + used_of(item, records[..at], true)
  used = min(left_for(plan, records, at), record.division.rest.units)
  min(
    estimate_beyond(planned, ahead) - estimate_beyond(planned, ahead + record.division.rest.units),
    rest_cents(plan, record.actual, Thousandths.units(used), record.rest_cost()),
  )
}

// The service is one of its item's: it has a rest with no cause, or some planned quantity was left
// for it.
pub spec fn is_planned(plan: Plan, records: [Record], at: Int) -> Bool {
  opaque
  record = records.get(at) else return false
  item = record.item else return false
  if record.cause is none { return not record.division.is_wholly_in_parts() }
  planned = plan.items.get(item) else return false
  ahead = used_of(item, records, false) + used_of(item, records[..at], true)
  record.division.rest > 0 and ahead < planned.item.quantity.units
}

// The thousandths of its item's planned quantity that are left for a service with a cause.
pub spec fn left_for(plan: Plan, records: [Record], at: Int) -> Int {
  record = records.get(at) else return 0
  item = record.item else return 0
  planned = plan.items.get(item) else return 0
  ahead = used_of(item, records, false) + used_of(item, records[..at], true)
  max(planned.item.quantity.units - ahead, 0)
}

// The thousandths of an item that are used by the services with a cause, or by those without one.
spec fn used_of(item: Int, records: [Record], has_cause: Bool) -> Int {
  claim result >= 0

  records.sum(record => if record.item == item and (record.cause is not none) == has_cause {
    record.division.rest.units
  } else {
    0
  })
}

// The cents of an item's estimate that are left once this much of its quantity has been used.
spec fn estimate_beyond(planned: PlannedItem, used: Int) -> Int {
  whole = planned.item.quantity.units
  planned.price.units * max(whole - used, 0) / whole
}
