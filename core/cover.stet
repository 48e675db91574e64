// Works out how much of each service the plan covers. That much falls on the heading of its
// estimated item, and its cause or its parts bear the remainder.

part cover_spec, cover_proofs

import ./costs { Record }
import ./division { cost_as_rest, rest_cents }
import ./money { Amount }
import ./plan { Plan, PlannedItem }
import ./tariff { Quantity, Thousandths }

// What a service puts on its estimated item. A planned one has a rest with no cause, or uses some
// of the planned quantity. It's shown on the item's line even if its amount is 0, as when its bill
// was canceled.
pub data Cover { is_planned: Bool, amount: Amount }

// How much of each record's cost falls on those who bear its estimated item. That's all but its
// parts if it has no cause. If it has one, it's for just the planned quantity that it used.
pub fn covered_by_plan(plan: Plan, records: [Record]) -> List<Cover> {
  claim result.size == records.size
  claim every at, record in records {
    result[at].amount <= record.rest_cost()
      and (record.cause is not none or result[at].amount == record.rest_cost())
      and (record.item is not none or result[at].amount == 0)
  }

  claim every at, cover in result { cover.amount.units == covered_for(plan, records, at) }
  claim every at, cover in result { cover.is_planned == is_planned(plan, records, at) }

  // Services with no cause use the plan up first, or an emergency tug that was entered early would
  // pass for a planned one.
  var left = plan.items.map(planned => Quantity(planned.item.quantity))
  for at, record in records {
    invariant every item, planned in plan.items {
      left[item].units == left_after(planned, used_without_cause(item, records[..at]))
    }

    if record.cause is none and record.item is some(item) {
      left[item] -= min(left[item], record.division.rest)
    }
  }

  var covered = List<Cover>()
  for at, record in records {
    invariant every item, planned in plan.items {
      left[item].units == left_after(planned, used_ahead(item, records, records[..at]))
    }

    covered.push(match (record.item, record.cause) {
      (none, _) => Cover { is_planned: false, amount: 0 }
      (some(_), none) => Cover {
        is_planned: not record.division.is_wholly_in_parts(),
        amount: record.rest_cost(),
      }
      (some(item), some(_)) => use_up(plan, plan.items[item], edit left[item], record)
    })
  }

  covered
}

// Takes a service's quantity from what's left of an item. That's covered as the rest of a service
// with parts would be, so that a discount is shared, but only up to what the estimate allowed.
fn use_up(plan: Plan, planned: PlannedItem, edit left: Quantity, record: Record) -> Cover {
  used = min(left, record.division.rest)
  if used == 0 { return Cover { is_planned: false, amount: 0 } }
  before = estimate_for(planned, left)
  left -= used
  as_rest = cost_as_rest(plan, record.actual, used, record.rest_cost())
  Cover { is_planned: true, amount: min(as_rest, before - estimate_for(planned, left)) }
}

fn estimate_for(planned: PlannedItem, quantity: Quantity) -> Amount {
  claim result.units == estimate_cents(planned, quantity.units)

  planned.price.mul_div(quantity.units, planned.item.quantity.units, :down)
    else panic("no more is left than was planned")
}
