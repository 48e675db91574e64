// Worked cases of services with parts, on the terms of demo/colombo.json. The berth is 100 an hour,
// and 150 after the 48 that are planned.

import portcall {
  Account, Actual, Consent, Money, Name, Part, PartQuantity, Payment, PortCall, Quantity,
}
import ./helpers/colombo { baltic, call_with, costs, kandy, serendib }
import ./helpers/entries { bill, note }

fn engine(quantity: PartQuantity) -> Part { Part { cause: "engine trouble", quantity } }
fn cargo(quantity: PartQuantity) -> Part { Part { cause: "late cargo", quantity } }
fn weather(quantity: PartQuantity) -> Part { Part { cause: "weather", quantity } }

fn service(name: Name, quantity: Quantity, parts: [Part]) -> Actual {
  Actual { id: name, service: name, quantity, parts }
}

fn stay() -> Actual { service("berth", 58, [cargo(6), weather(4)]) }

// The outcome and the whole cost of each line with this title.
fn shown(account: Account, title: Str = "berth") -> List<Text> {
  account.lines.map(line => line.cost).filter(cost => cost.title == title).map(cost => {
    outcome: Text = if cost.quantity is some(quantity) and cost.whole_quantity is some(whole) {
      "{quantity.text().without_trailing_zeros()}/{whole.text().without_trailing_zeros()}"
    } else {
      cost.departure.words
    }

    "{outcome}{cost.cause.map(cause => " {cause}") else ""} {cost.actual}"
  })
}

test "each part of a stay has its own line, for the parties that share it" {
  var call = call_with([stay()])
  is_billed = each(false, true)
  if is_billed { call.add_bill(bill("1", [("berth", 6300)])) }
  accounts = call.draft()
  expect shown(accounts[serendib]) == ["4/58 weather 600.00"]
  expect shown(accounts[baltic]) == ["as estimated 4800.00", "4/58 weather 600.00"]
  expect shown(accounts[kandy])
    == ["as estimated 4800.00", "6/58 late cargo 900.00", "4/58 weather 600.00"]
  expect costs(accounts) == [200, 1400, 4700] and accounts[kandy].unapproved == 740
  for line in accounts[kandy].lines {
    expect line.cost.awaits_bill != is_billed
    expect line.cost.vouchers.any(voucher => voucher.number == "1") == is_billed
  }
}

test "a bill and a note are divided as the price was" {
  var call = call_with([stay()])
  _ = call.issue()
  call.add_bill(bill("1", [("berth", 6930)]))
  accounts = call.issue()
  expect shown(accounts[kandy])
    == ["over estimate 5280.00", "6/58 late cargo 990.00", "4/58 weather 660.00"]
  expect accounts.map(account => account.newly_charged) == [20, 140, 0]
  expect accounts[kandy].unapproved == 1210
  call.add_bill(note("C1", [("berth", -0.01)]))
  expect shown(call.draft()[kandy])
    == ["over estimate 5279.99", "6/58 late cargo 990.00", "4/58 weather 660.00"]
}

test "a consent releases what's held for a part" {
  var call = call_with([stay()])
  call.add_consent(Consent { party: "Kandy Tea", reference: "e-mail", amount: 700 })
  expect call.draft()[kandy].unapproved == 40
}

test "a cause bears its part of a stay within the plan, and a refund leaves enough for it" {
  var call = call_with([service("berth", 40, [cargo(10)])])
  call.receive(Payment { party: "Kandy Tea", reference: "TT-1", amount: 3600 })
  expect shown(call.draft()[kandy]) == ["under estimate 3000.00", "10/40 late cargo 1000.00"]
  expect costs(call.draft()) == [0, 750, 3250]
  refund = Payment { party: "Kandy Tea", reference: "R-1", amount: 350 }
  expect call.refund(Payment { ..refund, amount: 350.01 }) fails :refund_too_large(_, 350)
  expect call.refund(refund) succeeds
}

test "the rest costs its own tariff, on either side of a step" {
  expect shown(call_with([service("berth", 58, [cargo(20)])]).draft()[kandy])
    == ["under estimate 3800.00", "20/58 late cargo 2500.00"]
  expect shown(call_with([service("berth", 58, [weather(4)])]).draft()[kandy])
    == ["over estimate 5700.00", "4/58 weather 600.00"]
}

// What the three parties are shown between them.
fn all_shown(actual: Actual) -> List<Text> {
  call_with([actual]).draft().flat_map(account => shown(account, actual.service))
}

test "the rest bears a tariff's minimum, unless the service has its own price" {
  pilot = service("pilotage", 3, [engine(2)])
  expect all_shown(pilot) == ["2/3 engine trouble 310.00", "under estimate 620.00"]
  expect all_shown(Actual { ..pilot, price: 1000 })
    == ["2/3 engine trouble 666.67", "under estimate 333.33"]
  expect all_shown(service("pilotage", 2, [engine(1)])) == ["under estimate 620.00"]
}

test "a service that's wholly in parts isn't one of its item's services" {
  pilot = service("pilotage", 3, [engine(3)])
  expect all_shown(pilot) == ["3/3 engine trouble 930.00", "not used 0.00"]
  var call = call_with([pilot])
  expect call.issue()[baltic].lines.all(line => not line.cost.awaits_bill)
  call.add_bill(bill("1", [("pilotage", 1000)]))
  expect call.draft()[baltic].lines.is_empty()
}

test "a service outside the estimate can be wholly in parts, but can't have a rest" {
  launch = Actual { ..service("launch", 2, [weather(1), engine(1)]), price: 100.01 }
  accounts = call_with([launch]).draft()
  expect shown(accounts[serendib], "launch") == ["1/2 engine trouble 50.01", "1/2 weather 50.00"]
  expect costs(accounts) == [66.68, 16.67, 16.66]
  expect call_with([Actual { ..launch, quantity: 3 }]) fails :parts_too_small("launch")
  expect call_with([Actual { ..launch, quantity: 0, parts: [] }]) fails :no_cause("launch")
}

test "a part leaves its planned tug for a service with a cause" {
  first = Actual { ..service("towage", 2, [weather(1)]), occasion: "arrival" }
  second = Actual { ..first, id: "second", cause: "engine trouble", parts: [] }
  accounts = call_with([first, second]).draft()
  expect shown(accounts[baltic], "towage (arrival)")
    == ["as estimated 1200.00", "1/2 weather 600.00"]
  expect shown(accounts[serendib], "towage (arrival)")
    == ["1/2 weather 600.00", "extra engine trouble 600.00"]
  expect costs(accounts) == [800, 1400, 200]
}

test "a supplement lists only the parts that have changed, and credits a removed one once" {
  var call = call_with([stay()])
  _ = call.issue()
  call.correct_actual(service("berth", 58, [weather(4), cargo(6)]))
  expect call.issue().all(account => account.lines.is_empty())

  call.correct_actual(service("berth", 58, [engine(6), weather(4)]))
  accounts = call.issue()
  expect accounts.map(account => shown(account).join(", "))
    == ["6/58 engine trouble 900.00", "", "0/58 late cargo 0.00"]
  expect accounts.flat_map(account => account.lines.map(line => (line.share_before, line.share)))
    == [(0, 900), (900, 0)]
  expect accounts.map(account => account.newly_charged) == [900, 0, -160]
  expect accounts[kandy].unapproved == 0

  call.add_bill(bill("1", [("berth", 6300)]))
  for account in call.issue() {
    expect account.newly_charged == 0 and account.lines.all(line => line.cost.cause != "late cargo")
  }
}

test "a billed service can go from a cause to parts and back, and later lines aren't listed again" {
  caused = Actual { ..service("berth", 58, []), cause: "late cargo" }
  var call = call_with([caused, Actual { id: "tug", service: "towage", cause: "late cargo" }])
  call.add_bill(bill("1", [("berth", 6300)]))
  _ = call.issue()
  call.correct_actual(stay())
  divided = call.issue()[kandy]
  expect divided.lines.size == 3
  expect shown(divided)
    == ["extra late cargo 0.00", "6/58 late cargo 900.00", "4/58 weather 600.00"]
  call.correct_actual(Actual { ..caused, quantity: 60 })
  joined = call.issue()[kandy]
  expect joined.lines.size == 4
  expect shown(joined) == [
    "under estimate 4581.81",
    "extra late cargo 1718.19",
    "0/60 late cargo 0.00",
    "0/60 weather 0.00",
  ]
}

test "a part that comes and goes between two accounts is never listed" {
  var call = call_with([stay()])
  _ = call.issue()
  call.correct_actual(service("berth", 58, [engine(10)]))
  call.correct_actual(stay())
  expect call.issue().all(account => account.lines.is_empty())
}

test "faulty parts are refused in a service or a correction, and change nothing" {
  is_correction = each(false, true)
  var call = call_with([])
  if is_correction { call.add_actual(stay()) }
  before = call.draft()
  (actual, message) = each(
    (
      service("berth", 58, [cargo(54.001), weather(4)]),
      "the parts of 'berth' come to more than its quantity",
    ),
    (
      service("berth", 58, [weather(1), Part { cause: " WEATHER", quantity: 2 }]),
      "the cause 'weather' is in more than one part",
    ),
    (
      service("berth", 58, [Part { cause: "strike", quantity: 1 }]),
      "there's no cause called 'strike'",
    ),
    (
      Actual { ..service("berth", 58, [weather(4)]), cause: "late cargo" },
      "'berth' can have a cause or parts, but not both",
    ),
  )
  expect enter(edit call, actual, is_correction) fails problem and "{problem}" == message
  expect call.draft() == before
}

fn enter(edit call: PortCall, actual: Actual, is_correction: Bool) {
  if is_correction { call.correct_actual(actual) } else { call.add_actual(actual) }
}

test "a part's quantity has to be above 0" { expect PartQuantity.of(each(0, -1)) is none }

test "an empty list of parts is the same as none" {
  caused = Actual { ..service("berth", 58, []), cause: "late cargo" }
  expect costs(call_with([caused]).draft()) == [0, 1200, 5100]
}

test "a part that was credited is charged again when it's put back" {
  late = service("berth", 58, [cargo(10)])
  var call = call_with([late])
  _ = call.issue()
  call.correct_actual(service("berth", 48, []))
  credited = call.issue()[kandy]
  expect shown(credited) == ["0/48 late cargo 0.00"] and credited.newly_charged == -360
  expect credited.lines.map(line => (line.share_before, line.share)) == [(1500, 0)]
  call.correct_actual(late)
  charged = call.issue()[kandy]
  expect shown(charged) == ["10/58 late cargo 1500.00"] and charged.newly_charged == 360
  expect charged.lines.map(line => (line.share_before, line.share)) == [(0, 1500)]
  expect charged.lines[0].cost.awaits_bill
}
