// Worked cases of services with a cause, on the terms of demo/colombo.json. Two tugs at 600 are
// planned for the departure. The berth is 100 an hour, and 150 after the 48 that are planned.

import portcall { Actual, Bill, Charge, Money, Name, PortCall, Quantity }
import ./colombo { call_with, costs }

fn tugs() -> Actual {
  Actual { id: "1", service: "towage", occasion: "departure", quantity: 3, cause: "engine trouble" }
}

fn berth(quantity: Quantity, cause: Name?) -> Actual {
  Actual { id: "1", service: "berth", quantity, cause }
}

fn bill(amount: Money) -> Bill {
  Bill { vendor: "Port", number: "19", charges: [Charge { id: "1", amount }] }
}

fn billed_call(actual: Actual, amount: Money) -> PortCall {
  var call = call_with([actual])
  call.add_bill(bill(amount))
  call
}

test "a hirer doesn't pay for the owner's tug when the tugs are cheaper than planned" {
  expect costs(billed_call(tugs(), 1200).draft()) == [400, 800, 0]
  expect costs(billed_call(tugs(), 1000).draft()) == [333.34, 666.66, 0]
}

test "a heading and a cause share a credit note" {
  var call = billed_call(tugs(), 1800)
  expect costs(call.issue()) == [600, 1200, 0]
  call.add_bill(Bill { ..bill(-600), number: "C-1", is_adjustment: true })
  expect call.issue().map(account => account.newly_charged) == [-200, -400, 0]
}

test "a discount is shared by the tariff's prices, or by quantity if the service has its own" {
  stay = berth(58, "engine trouble")
  expect costs(billed_call(stay, 4725).draft()) == [1125, 900, 2700]
  expect costs(call_with([Actual { ..stay, price: 5000 }]).draft()) == [862.07, 1034.48, 3103.45]
}

test "a cause bears all of a higher price, and nothing of a cheap service within the plan" {
  expect costs(billed_call(tugs(), 1900).draft()) == [700, 1200, 0]
  expect costs(billed_call(berth(40, "engine trouble"), 3000).draft()) == [0, 750, 2250]
}
