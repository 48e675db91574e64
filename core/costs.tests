import ./samples { sample_limit, sample_terms }
import /tests/helpers/entries { bill, note }

fn sample_plan() -> Plan { Plan.new(sample_terms()) }

// Two tugs at 1,200.00, and 50 hours at the berth at 5,100.00.
fn sample_costs() -> Costs {
  var costs = Costs.new()
  costs.add_actual(
    sample_plan(),
    Actual { id: "T1", service: "towage", occasion: "arrival", quantity: 2 },
    sample_limit,
  )

  costs.add_actual(sample_plan(), Actual { id: "B1", service: "berth", quantity: 50 }, sample_limit)
  costs
}

fn Costs.each_cost(self) -> List<Amount> { @records.map(record => record.cost()) }

test "a bill replaces the tariff's price, and an adjustment adds to the bill" {
  var costs = sample_costs()
  expect costs.each_cost() == [1200, 5100]
  costs.add_bill(bill("1", [("T1", 1000), ("t1", 250)]), sample_limit)
  expect costs.each_cost() == [1250, 5100]
  costs.add_bill(note("2", [("T1", -50)]), sample_limit)
  expect costs.each_cost() == [1200, 5100]
  expect costs.records[0].vouchers.map(voucher => voucher.amount) == [1250, -50]
}

test "a bill that comes again is refused, under its own number or a new one" {
  var costs = sample_costs()
  costs.add_bill(bill("A1", [("T1", 1200)]), sample_limit)
  expect costs.add_bill(bill(" a1", [("B1", 5)]), sample_limit) fails :repeated(:bill, _)
  expect costs.add_bill(bill("A2", [("B1", 5), ("T1", 1200)]), sample_limit) fails :already_billed(
    "T1"
  )
  expect costs.each_cost() == [1200, 5100]
}

test "a debit note that comes again is refused, however its vendor and number are typed" {
  var costs = sample_costs()
  costs.add_bill(bill("1", [("T1", 1200)], vendor: "Harbour Tugs"), sample_limit)
  debit = note("D1", [("T1", 50)], vendor: "Harbour Tugs")
  costs.add_bill(debit, sample_limit)
  again = Bill {
    ..debit,
    vendor: each("Harbour Tugs", "HARBOUR TUGS", " harbour tugs "),
    number: each("D1", "d1 "),
  }

  expect costs.add_bill(again, sample_limit) fails :repeated(:bill, _)
  expect costs.each_cost() == [1250, 5100]
}

test "a vendor's name matches in capitals or with pasted spaces beyond ASCII too" {
  var costs = sample_costs()
  costs.add_bill(bill("1", [("T1", 1200)], vendor: "Société"), sample_limit)
  again = Bill { ..bill("1", [("B1", 5)]), vendor: each("SOCIÉTÉ", "Société\u{a0}") }
  expect costs.add_bill(again, sample_limit) fails :repeated(:bill, _)
}

test "a debit note that comes again is refused, whatever was pasted along with its vendor" {
  var costs = sample_costs()
  costs.add_bill(bill("1", [("T1", 1200)], vendor: "Harbour Tugs"), sample_limit)
  debit = note("D1", [("T1", 50)], vendor: "Harbour Tugs")
  costs.add_bill(debit, sample_limit)
  vendor =
    each("Harbour\u{a0}Tugs", "Harbour  Tugs", "Harbour Tugs\u{200b}", "\u{200e}Harbour Tugs")
  expect costs.add_bill(Bill { ..debit, vendor }, sample_limit) fails :repeated(:bill, _)
  expect costs.each_cost() == [1250, 5100]
}

test "two vendors may use one number" {
  var costs = sample_costs()
  costs.add_bill(bill("1", [("T1", 1)]), sample_limit)
  costs.add_bill(bill("1", [("B1", 2)], vendor: "Port"), sample_limit)
  expect costs.each_cost() == [1, 2]
}

test "a credit can't come before its bill, or be more than it" {
  var costs = sample_costs()
  credit = note("C1", [("T1", -100.01)])
  expect costs.add_bill(credit, sample_limit) fails :not_billed("T1")
  expect costs.add_bill(bill("1", [("T1", -1)]), sample_limit) fails :credit_too_large("T1")
  costs.add_bill(bill("1", [("T1", 100)]), sample_limit)
  expect costs.add_bill(credit, sample_limit) fails :credit_too_large("T1")
}

test "a bill has to be for a known service, and has to fit" {
  var costs = sample_costs()
  extreme = Money.units(each(Int.min_value(), Int.max_value()))
  expect costs.add_bill(bill("1", [("T9", 1)]), sample_limit) fails :unknown(:service, "T9")
  expect costs.add_bill(bill("1", [("T1", extreme)]), sample_limit) fails :too_large
}

test "costs that fit one by one are refused once their total wouldn't" {
  var costs = sample_costs()
  plan = sample_plan()
  half: Amount = Money.units(Int.max_value() / 2 + 1)
  berth = Actual { id: "B2", service: "berth", price: half }
  match each("service", "correction", "bill") {
    "service" => costs.add_actual(plan, berth, sample_limit)
    "correction" => costs.correct_actual(plan, Actual { ..berth, id: "B1" }, sample_limit)
    else => costs.add_bill(bill("1", [("B1", half)]), sample_limit)
  }

  expect costs.add_bill(bill("2", [("T1", half)]), sample_limit) fails :too_large
}

test "a bill has to charge for something" { expect Charges.of([]) is none }

test "a service needs an id of its own, and an added one needs an agreed cause" {
  var costs = sample_costs()
  plan = sample_plan()
  shift = Actual { id: "T2", service: "towage", occasion: "shifting" }
  expect costs.add_actual(plan, Actual { ..shift, id: "t1" }, sample_limit) fails :repeated(
    :service,
    "t1",
  )
  expect costs.add_actual(plan, shift, sample_limit) fails :no_cause("towage (shifting)")
  expect costs.add_actual(plan, Actual { ..shift, cause: "fog" }, sample_limit) fails :unknown(
    :cause,
    "fog",
  )
  expect costs.add_actual(plan, Actual { ..shift, cause: "Engine" }, sample_limit) succeeds
}

test "an added service is asked for a cause before a price, and its parts' sum is tested last" {
  plan = sample_plan()
  launch = Actual { id: "L1", service: "launch", quantity: 2 }
  short = Actual { ..launch, parts: [Part { cause: "engine", quantity: 1 }] }
  unagreed = Actual { ..launch, price: 10, parts: [Part { cause: "fog", quantity: 1 }] }
  expect record_of(plan, launch) fails :no_cause("launch")
  expect record_of(plan, short) fails :no_price("launch")
  expect record_of(plan, unagreed) fails :unknown(:cause, "fog")
  expect record_of(plan, Actual { ..short, price: 10 }) fails :parts_too_small("launch")
}

test "a correction prices a service again, and keeps its bills" {
  var costs = sample_costs()
  plan = sample_plan()
  costs.add_bill(bill("1", [("T1", 1250)]), sample_limit)
  costs.correct_actual(plan, Actual { id: "T1", service: "towage", cause: "engine" }, sample_limit)
  costs.correct_actual(plan, Actual { id: "B1", service: "berth", quantity: 0 }, sample_limit)
  expect costs.each_cost() == [1250, 0]
  expect costs.records[0].item is none and costs.records[0].vouchers.size == 1
  expect costs.correct_actual(
    plan,
    Actual { id: "B2", service: "berth" },
    sample_limit,
  ) fails :unknown(:service, "B2")
}

test "a service with no tariff is called off by a quantity of 0, and a fee for that stands" {
  var costs = Costs.new()
  plan = sample_plan()
  costs.add_actual(plan, Actual { id: "P1", service: "provisions", price: 800 }, sample_limit)
  called_off = Actual { id: "P1", service: "provisions", quantity: 0 }
  costs.correct_actual(plan, called_off, sample_limit)
  expect costs.each_cost() == [0] and not costs.records[0].awaits_bill()
  costs.correct_actual(plan, Actual { ..called_off, price: 50 }, sample_limit)
  expect costs.each_cost() == [50]
  expect costs.correct_actual(
    plan,
    Actual { ..called_off, quantity: 0.001 },
    sample_limit,
  ) fails :no_price(_)
}
