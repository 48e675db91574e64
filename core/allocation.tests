import ./costs { Actual, Costs }
import ./name { Name }
import ./samples { sample_limit, sample_terms }
import ./tariff { Quantity }
import /tests/helpers/entries { bill }

// The owner's and the hirer's shares of each cost that isn't zero.
fn allocated(actuals: [Actual]) -> List<Text> {
  plan = Plan.new(sample_terms())
  var costs = Costs.new()
  for actual in actuals { costs.add_actual(plan, actual, sample_limit) }
  allocate(plan, costs.records).filter(portion => portion.cost.actual > 0).map(portion => {
    "{portion.cost.title}, {portion.cost.departure.words}: {portion.shares}"
  })
}

fn tugs(id: Name, quantity: Quantity, cause: Name? = none, price: Amount? = none) -> Actual {
  Actual { id, service: "towage", occasion: "arrival", quantity, cause, price }
}

test "with no cause, a departure falls on those who bear the item" {
  expect allocated([tugs("1", 2)]) == ["towage (arrival), as estimated: [600.00, 600.00]"]
  expect allocated([tugs("1", 3)]) == ["towage (arrival), over estimate: [900.00, 900.00]"]
  expect allocated([tugs("1", 1)]) == ["towage (arrival), under estimate: [300.00, 300.00]"]
}

test "an added service falls wholly on its cause" {
  expect allocated([Actual { ..tugs("1", 1, "engine"), occasion: "shifting" }])
    == ["towage (shifting), added: [600.00, 0.00]"]
}

test "a cause bears the hours beyond the estimate, at their higher rate" {
  expect allocated([Actual { id: "1", service: "berth", quantity: 60, cause: "engine" }])
    == ["berth, as estimated: [0.00, 4800.00]", "berth, extra: [1800.00, 0.00]"]
}

test "a fraction of the planned hours is covered by its part of the estimate" {
  stay = Actual { id: "1", service: "berth", quantity: 47.5 }
  delay = Actual { id: "2", service: "berth", quantity: 2, cause: "engine" }
  expect allocated([stay, delay])
    == ["berth, as estimated: [0.00, 4800.00]", "berth, extra: [150.00, 0.00]"]
  expect allocated([Actual { ..stay, cause: "engine", price: 5000 }])
    == ["berth, under estimate: [0.00, 4750.00]", "berth, extra: [250.00, 0.00]"]
}

test "within the plan, a cause bears a higher price, and gets nothing from a lower one" {
  expect allocated([tugs("1", 1, "cargo", 900)]) == [
    "towage (arrival), under estimate: [300.00, 300.00]",
    "towage (arrival), extra: [0.00, 300.00]",
  ]
  expect allocated([tugs("1", 2, "cargo", 1000)])
    == ["towage (arrival), under estimate: [500.00, 500.00]"]
}

test "an emergency tug doesn't pass for a planned one by being entered first" {
  expected: List<Text> = [
    "towage (arrival), under estimate: [500.00, 500.00]",
    "towage (arrival), extra: [600.00, 0.00]",
  ]
  expect allocated([tugs("1", 1, "engine"), tugs("2", 2, price: 1000)]) == expected
  expect allocated([tugs("2", 2, price: 1000), tugs("1", 1, "engine")]) == expected
}

test "two causes can't both use the same planned tug" {
  expect allocated([tugs("1", 1), tugs("2", 1, "engine"), tugs("3", 1, "cargo")]) == [
    "towage (arrival), as estimated: [600.00, 600.00]",
    "towage (arrival), extra: [0.00, 600.00]",
  ]
}

test "odd cents don't push a party over an estimate that was met" {
  expect allocated([tugs("1", 1, price: 600.01), tugs("2", 1, price: 599.99)])
    == ["towage (arrival), as estimated: [600.00, 600.00]"]
}

test "an item with no service is not used" {
  expect allocate(Plan.new(sample_terms()), []).all(portion => portion.cost.departure == :not_used)
}

test "an item doesn't await the bill for a service that its cause bears in full" {
  plan = Plan.new(sample_terms())
  var costs = Costs.new()
  costs.add_actual(plan, tugs("1", 2), sample_limit)
  costs.add_actual(plan, tugs("2", 1, "engine"), sample_limit)
  costs.add_bill(bill("A", [("1", 1200)]), sample_limit)
  portions = allocate(plan, costs.records)
  expect not portions[0].cost.awaits_bill and portions[4].cost.awaits_bill
}

test "an item awaits a bill until the last of its services is billed" {
  plan = Plan.new(sample_terms())
  var costs = Costs.new()
  costs.add_actual(plan, tugs("1", 1), sample_limit)
  costs.add_actual(plan, tugs("2", 1), sample_limit)
  (first, last) = each(("1", "2"), ("2", "1"))
  costs.add_bill(bill("A", [(first, 600)]), sample_limit)
  expect allocate(plan, costs.records)[0].cost.awaits_bill
  costs.add_bill(bill("B", [(last, 600)]), sample_limit)
  expect not allocate(plan, costs.records)[0].cost.awaits_bill
}
