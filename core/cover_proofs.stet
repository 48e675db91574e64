// Lemmas about what the plan covers.

part of cover

// However many services have a cause, and whatever they cost, they put no more on a heading than
// the estimate for what the other services left unused.
pub proof fn causes_stay_within_the_estimate(plan: Plan, records: [Record], item: Int) {
  require 0 <= item < plan.items.size

  spec planned = plan.items[item]
  claim covered_under(item, plan, records, records.size)
    <= uncaused_cost(item, records)
      + estimate_cents(planned, left_after(planned, used_without_cause(item, records)))

  covered_so_far(plan, records, item, records.size)
}

spec fn uncaused_cost(item: Int, records: [Record]) -> Int {
  records.sum(record => if record.item == item and record.cause is none {
    record.rest_cost().units
  } else {
    0
  })
}

proof fn covered_so_far(plan: Plan, records: [Record], item: Int, count: Int) {
  require 0 <= item < plan.items.size, 0 <= count <= records.size

  spec planned = plan.items[item]
  claim covered_under(item, plan, records, count)
    <= uncaused_cost(item, records[..count])
      + estimate_cents(planned, left_after(planned, used_without_cause(item, records)))
      - estimate_cents(planned, left_after(planned, used_ahead(item, records, records[..count])))

  if count > 0 { covered_so_far(plan, records, item, count - 1) }
}
