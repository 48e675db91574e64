// Services with parts. The worked cases are on the terms of demo/colombo.json. The berth is 100 an
// hour, and 150 after the 48 that are planned.

import portcall { Actual, Consent, Money, Name, Part, PartQuantity, Payment, PortCall, Quantity }
import random
import ./drawn/driver { actual_of, bills_reaching, call_with_jobs, terms_of }
import ./drawn/inputs { Delays, Id, Job, Total, Work, World }
import ./helpers/accounts { costs, costs_by_cause, line_text, lines_titled }
import ./helpers/colombo { baltic, call_with, kandy, serendib }
import ./helpers/entries { bill, note }

fn engine(quantity: PartQuantity) -> Part { Part { cause: "engine trouble", quantity } }
fn cargo(quantity: PartQuantity) -> Part { Part { cause: "late cargo", quantity } }
fn weather(quantity: PartQuantity) -> Part { Part { cause: "weather", quantity } }

fn service(name: Name, quantity: Quantity, parts: [Part]) -> Actual {
  Actual { id: name, service: name, quantity, parts }
}

fn stay() -> Actual { service("berth", 58, [cargo(6), weather(4)]) }

test "each part of a stay has its own line, for the parties that share it" {
  var call = call_with([stay()])
  is_billed = each(false, true)
  if is_billed { call.add_bill(bill("1", [("berth", 6300)])) }
  bills = if is_billed { "1" } else { "awaiting bill" }
  accounts = call.draft()
  expect lines_titled(accounts[serendib], "berth")
    == ["berth, 4 of 58: weather, 600.00, 0.00 to 200.00, {bills}"]
  expect lines_titled(accounts[baltic], "berth") == [
    "berth, as estimated, 4800.00, 0.00 to 1200.00, {bills}",
    "berth, 4 of 58: weather, 600.00, 0.00 to 200.00, {bills}",
  ]
  expect lines_titled(accounts[kandy], "berth") == [
    "berth, as estimated, 4800.00, 0.00 to 3600.00, {bills}",
    "berth, 6 of 58: late cargo, 900.00, 0.00 to 900.00, {bills}",
    "berth, 4 of 58: weather, 600.00, 0.00 to 200.00, {bills}",
  ]
  expect costs(accounts) == [200, 1400, 4700] and accounts[kandy].unapproved == 740
  for line in accounts[kandy].lines {
    expect line.cost.awaits_bill != is_billed
    expect line.cost.vouchers.any(voucher => voucher.number == "1") == is_billed
  }
}

test "a bill and a note are divided as the price was" {
  var call = call_with([stay()])
  _ = call.issue()
  call.add_bill(bill("1", [("berth", 6930)]))
  accounts = call.issue()
  expect lines_titled(accounts[kandy], "berth") == [
    "berth, over estimate, 5280.00, 3600.00 to 3960.00, 1",
    "berth, 6 of 58: late cargo, 990.00, 900.00 to 990.00, 1",
    "berth, 4 of 58: weather, 660.00, 200.00 to 220.00, 1",
  ]
  expect accounts.map(account => account.newly_charged) == [20, 140, 0]
  expect accounts[kandy].unapproved == 1210
  call.add_bill(note("C1", [("berth", -0.01)]))
  expect lines_titled(call.draft()[kandy], "berth") == [
    "berth, over estimate, 5279.99, 3960.00 to 3959.99, 1, C1",
    "berth, 6 of 58: late cargo, 990.00, 990.00 to 990.00, 1, C1",
    "berth, 4 of 58: weather, 660.00, 220.00 to 220.00, 1, C1",
  ]
}

test "a consent releases what's held for a part" {
  var call = call_with([stay()])
  call.add_consent(Consent { party: "Kandy Tea", reference: "e-mail", amount: 700 })
  expect call.draft()[kandy].unapproved == 40
}

test "a cause bears its part of a stay within the plan, and a refund leaves enough for it" {
  var call = call_with([service("berth", 40, [cargo(10)])])
  call.receive(Payment { party: "Kandy Tea", reference: "TT-1", amount: 3600 })
  expect lines_titled(call.draft()[kandy], "berth") == [
    "berth, under estimate, 3000.00, 0.00 to 2250.00, awaiting bill",
    "berth, 10 of 40: late cargo, 1000.00, 0.00 to 1000.00, awaiting bill",
  ]
  expect costs(call.draft()) == [0, 750, 3250]
  refund = Payment { party: "Kandy Tea", reference: "R-1", amount: 350 }
  expect call.refund(Payment { ..refund, amount: 350.01 }) fails :refund_too_large(_, 350)
  expect call.refund(refund) succeeds
}

test "the rest costs its own tariff, on either side of a step" {
  expect lines_titled(call_with([service("berth", 58, [cargo(20)])]).draft()[kandy], "berth") == [
    "berth, under estimate, 3800.00, 0.00 to 2850.00, awaiting bill",
    "berth, 20 of 58: late cargo, 2500.00, 0.00 to 2500.00, awaiting bill",
  ]
  expect lines_titled(call_with([service("berth", 58, [weather(4)])]).draft()[kandy], "berth") == [
    "berth, over estimate, 5700.00, 0.00 to 4275.00, awaiting bill",
    "berth, 4 of 58: weather, 600.00, 0.00 to 200.00, awaiting bill",
  ]
}

// What the three parties are shown between them.
fn all_shown(actual: Actual) -> List<Text> {
  call_with([actual]).draft().flat_map(account => lines_titled(account, actual.service))
}

test "the rest bears a tariff's minimum, unless the service has its own price" {
  pilot = service("pilotage", 3, [engine(2)])
  expect all_shown(pilot) == [
    "pilotage, 2 of 3: engine trouble, 310.00, 0.00 to 310.00, awaiting bill",
    "pilotage, under estimate, 620.00, 0.00 to 620.00, awaiting bill",
  ]
  expect all_shown(Actual { ..pilot, price: 1000 }) == [
    "pilotage, 2 of 3: engine trouble, 666.67, 0.00 to 666.67, awaiting bill",
    "pilotage, under estimate, 333.33, 0.00 to 333.33, awaiting bill",
  ]
  expect all_shown(service("pilotage", 2, [engine(1)]))
    == ["pilotage, under estimate, 620.00, 0.00 to 620.00, awaiting bill"]
}

test "a service that's wholly in parts isn't one of its item's services" {
  pilot = service("pilotage", 3, [engine(3)])
  expect all_shown(pilot) == [
    "pilotage, 3 of 3: engine trouble, 930.00, 0.00 to 930.00, awaiting bill",
    "pilotage, not used, 0.00, 0.00 to 0.00",
  ]
  var call = call_with([pilot])
  expect call.issue()[baltic].lines.all(line => not line.cost.awaits_bill)
  call.add_bill(bill("1", [("pilotage", 1000)]))
  expect call.draft()[baltic].lines.is_empty()
}

test "a service outside the estimate can be wholly in parts, but can't have a rest" {
  launch = Actual { ..service("launch", 2, [weather(1), engine(1)]), price: 100.01 }
  accounts = call_with([launch]).draft()
  expect lines_titled(accounts[serendib], "launch") == [
    "launch, 1 of 2: engine trouble, 50.01, 0.00 to 50.01, awaiting bill",
    "launch, 1 of 2: weather, 50.00, 0.00 to 16.67, awaiting bill",
  ]
  expect costs(accounts) == [66.68, 16.67, 16.66]
  expect call_with([Actual { ..launch, quantity: 3 }]) fails :parts_too_small("launch")
  expect call_with([Actual { ..launch, quantity: 0, parts: [] }]) fails :no_cause("launch")
}

test "a part leaves its planned tug for a service with a cause" {
  first = Actual { ..service("towage", 2, [weather(1)]), occasion: "arrival" }
  second = Actual { ..first, id: "second", cause: "engine trouble", parts: [] }
  accounts = call_with([first, second]).draft()
  expect lines_titled(accounts[baltic], "towage (arrival)") == [
    "towage (arrival), as estimated, 1200.00, 0.00 to 1200.00, awaiting bill",
    "towage (arrival), 1 of 2: weather, 600.00, 0.00 to 200.00, awaiting bill",
  ]
  expect lines_titled(accounts[serendib], "towage (arrival)") == [
    "towage (arrival), 1 of 2: weather, 600.00, 0.00 to 200.00, awaiting bill",
    "towage (arrival), extra: engine trouble, 600.00, 0.00 to 600.00, awaiting bill",
  ]
  expect costs(accounts) == [800, 1400, 200]
}

test "a supplement lists only the parts that have changed, and credits a removed one once" {
  var call = call_with([stay()])
  _ = call.issue()
  call.correct_actual(service("berth", 58, [weather(4), cargo(6)]))
  expect call.issue().all(account => account.lines.is_empty())

  call.correct_actual(service("berth", 58, [engine(6), weather(4)]))
  accounts = call.issue()
  expect accounts.map(account => lines_titled(account, "berth").join(", ")) == [
    "berth, 6 of 58: engine trouble, 900.00, 0.00 to 900.00, awaiting bill",
    "",
    "berth, 0 of 58: late cargo, 0.00, 900.00 to 0.00",
  ]
  expect accounts.flat_map(account => account.lines.map(line => (line.share_before, line.share)))
    == [(0, 900), (900, 0)]
  expect accounts.map(account => account.newly_charged) == [900, 0, -160]
  expect accounts[kandy].unapproved == 0

  call.add_bill(bill("1", [("berth", 6300)]))
  for account in call.issue() {
    expect account.newly_charged == 0 and account.lines.all(line => line.cost.cause != "late cargo")
  }
}

test "a billed service can go from a cause to parts and back, and later lines aren't listed again" {
  caused = Actual { ..service("berth", 58, []), cause: "late cargo" }
  var call = call_with([caused, Actual { id: "tug", service: "towage", cause: "late cargo" }])
  call.add_bill(bill("1", [("berth", 6300)]))
  _ = call.issue()
  call.correct_actual(stay())
  divided = call.issue()[kandy]
  expect divided.lines.size == 3
  expect lines_titled(divided, "berth") == [
    "berth, extra: late cargo, 0.00, 1500.00 to 0.00",
    "berth, 6 of 58: late cargo, 900.00, 0.00 to 900.00, 1",
    "berth, 4 of 58: weather, 600.00, 0.00 to 200.00, 1",
  ]
  call.correct_actual(Actual { ..caused, quantity: 60 })
  joined = call.issue()[kandy]
  expect joined.lines.size == 4
  expect lines_titled(joined, "berth") == [
    "berth, under estimate, 4581.81, 3600.00 to 3436.36, 1",
    "berth, extra: late cargo, 1718.19, 0.00 to 1718.19, 1",
    "berth, 0 of 60: late cargo, 0.00, 900.00 to 0.00",
    "berth, 0 of 60: weather, 0.00, 200.00 to 0.00",
  ]
}

test "a part that comes and goes between two accounts is never listed" {
  var call = call_with([stay()])
  _ = call.issue()
  call.correct_actual(service("berth", 58, [engine(10)]))
  call.correct_actual(stay())
  expect call.issue().all(account => account.lines.is_empty())
}

test "faulty parts are refused in a service or a correction, and change nothing" {
  is_correction = each(false, true)
  var call = call_with([])
  if is_correction { call.add_actual(stay()) }
  before = call.draft()
  (actual, message) = each(
    (
      service("berth", 58, [cargo(54.001), weather(4)]),
      "the parts of 'berth' come to more than its quantity",
    ),
    (
      service("berth", 58, [weather(1), Part { cause: " WEATHER", quantity: 2 }]),
      "the cause 'weather' is in more than one part",
    ),
    (
      service("berth", 58, [Part { cause: "strike", quantity: 1 }]),
      "there's no cause called 'strike'",
    ),
    (
      Actual { ..service("berth", 58, [weather(4)]), cause: "late cargo" },
      "'berth' can have a cause or parts, but not both",
    ),
  )
  expect enter(edit call, actual, is_correction) fails problem and "{problem}" == message
  expect call.draft() == before
}

fn enter(edit call: PortCall, actual: Actual, is_correction: Bool) {
  if is_correction { call.correct_actual(actual) } else { call.add_actual(actual) }
}

test "a part's quantity has to be above 0" { expect PartQuantity.of(each(0, -1)) is none }

test "an empty list of parts is the same as none" {
  caused = Actual { ..service("berth", 58, []), cause: "late cargo" }
  expect costs(call_with([caused]).draft()) == [0, 1200, 5100]
}

test "a part that was credited is charged again when it's put back" {
  late = service("berth", 58, [cargo(10)])
  var call = call_with([late])
  _ = call.issue()
  call.correct_actual(service("berth", 48, []))
  credited = call.issue()[kandy]
  expect credited.lines.map(line_text) == ["berth, 0 of 48: late cargo, 0.00, 1500.00 to 0.00"]
  expect credited.newly_charged == -360
  call.correct_actual(late)
  charged = call.issue()[kandy]
  expect charged.lines.map(line_text)
    == ["berth, 10 of 58: late cargo, 1500.00, 0.00 to 1500.00, awaiting bill"]
  expect charged.newly_charged == 360
}

test "a service's rest and parts add up to its bills and notes, however it's corrected" (
  world: World,
  jobs: [Job; 4],
  totals: [Total; 3],
) {
  versions = jobs.map(job => actual_of(Job { ..job.made_valid(), id: :a }))
  var call = PortCall.new(terms_of(world)), billed: Money = 0
  call.add_actual(versions[0])
  var listed = call.issue().sum(account => account.cost)
  for at, bill in bills_reaching(:a, totals) {
    call.add_bill(bill)
    call.correct_actual(versions[at + 1])
    billed += bill.charges[0].amount
    accounts = call.issue()
    listed += accounts.sum(account => account.lines.sum(line => line.share - line.share_before))
    expect costs_by_cause(accounts).values().sum() == billed and listed == billed
  }
}

test "at its tariff, the rest costs me just what it would have without the parts" (
  world: World,
  job: Job,
  delays: Delays,
) {
  alone = Job {
    ..job,
    work: each(Work.tugs_in, :berth),
    price: none,
    why: none,
    parting: :undivided,
  }

  borne = [alone, Job { ..alone, parting: :beyond(delays) }].map(version => {
    var call = PortCall.new(terms_of(world))
    call.add_actual(actual_of(version))
    call.draft()
      .map(account => account.lines.filter(line => line.cost.cause is none).sum(line => line.share))
  })

  expect borne[0] == borne[1]
}

test "the order in which I list the parts changes nothing" (
  world: World,
  jobs: [Job; 4],
  seed: u64,
) {
  var call = PortCall.new(terms_of(world)), rng = random.new(seed)
  for at, job in jobs {
    var actual = actual_of(Job { ..job.made_valid(), id: Id.all[at] })
    rng.shuffle(edit actual.parts)
    call.add_actual(actual)
  }

  expect call.draft() == call_with_jobs(world, jobs).draft()
}
