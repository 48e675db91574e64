// Sets the actual services against the estimate, and divides every cost among the parties.
//
// Follow a berth of 58 hours at 6,300.00, where 48 were planned and 10 were due to late cargo:
// - The agent enters an `Actual` with one `Part`, which names late cargo and its 10 hours.
// - `Costs` is the call's store of services and bills. It keeps the berth as a `Record`.
// - The record's `Division` has a `Piece` for each part. That's the part once it has been checked,
//   with its cause's position in the plan in place of a name. The other 48 hours are the "rest".
// - The record's `Cover` is the 4,800.00 that falls on the estimated item.
// - `allocate` makes two `Portion`s: 4,800.00 for the item, and 1,500.00 for the piece. Each holds
//   a `Cost`, which has the whole amount and its bills, and every party's share of that.
// - A `Line` of an account is a portion's `Cost`, with just one party's share.
//
// So `Costs` isn't a list of `Cost`. It's what was entered, and each `Cost` is worked out from it.

part allocation_spec, allocation_proofs

import ./costs { Actual, Record }
import ./cover { covered_by_plan, covered_for, covered_under, left_for }
import ./division { Division, Part, rest_cents }
import ./money { Amount }
import ./plan { Plan }
import ./portion {
  Portion, Source, cause_portion, is_awaited_under, is_unbilled, item_portion, part_portions,
}

// Returns a portion for each estimated item, and then for each record, one for its cause if it
// has one, or one for each of its parts.
pub fn allocate(plan: Plan, records: [Record]) -> List<Portion> {
  claim lists_sources(plan, records, result)
  claim every portion in result { portion.shares.size == plan.members.size }
  claim result.sum(portion => portion.cost.actual) == records.sum(record => record.cost())

  // Each cost has the amount and the shares that the terms and the services give it.
  claim every portion in result { portion.is_allocated_from(plan, records) }
  claim every portion in result { portion.falls_as_agreed(plan) }
  claim every portion in result { portion.names_its_cause(plan) }

  covered = covered_by_plan(plan, records)
  var totals = List<Amount>.filled(plan.items.size, 0)
  var paired = List.filled(plan.items.size, List<Record>())
  for at, record in records {
    invariant totals.sum() == covered[..at].sum(cover => cover.amount)
    invariant every each, total in totals { total.units == covered_under(each, plan, records, at) }

    invariant every each, services in paired {
      services.any(service => is_unbilled(service))
        == any done in 0..at { is_awaited_under(each, plan, records, done) }
    }

    item = record.item else continue
    totals[item] += covered[at].amount
    if covered[at].is_planned { paired[item].push(record) }
  }

  var portions = List<Portion>()
  portions.reserve(plan.items.size + records.size)
  for at in 0..plan.items.size {
    invariant portions.sum(portion => portion.cost.actual) == totals[..at].sum()
    invariant portions.size == at
    invariant every each, portion in portions { portion.source == :item(each) }
    invariant every portion in portions { portion.is_allocated_from(plan, records) }

    portions.push(item_portion(plan, at, totals[at], paired[at]))
  }

  proof items_come_first(plan, records[..0], portions)

  for at, record in records {
    invariant portions.sum(portion => portion.cost.actual)
        + covered[..at].sum(cover => cover.amount)
      == covered.sum(cover => cover.amount) + records[..at].sum(each => each.cost())
    invariant lists_sources(plan, records[..at], portions)
    invariant every portion in portions { portion.is_allocated_from(plan, records) }

    spec earlier = portions
    if record.cause is some(cause) {
      portions.push(cause_portion(plan, at, record, cause, record.rest_cost() - covered[at].amount))
    }

    parts = part_portions(plan, at, record)
    prove every portion in portions { portion.is_allocated_from(plan, records) }
    prove every portion in parts { portion.is_allocated_from(plan, records) }
    proof service_comes_next(plan, records, at, earlier, portions, parts)
    portions.append(parts)
  }

  portions
}
