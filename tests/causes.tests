// Services with a cause. The worked cases are on the terms of demo/colombo.json. Two tugs at 600
// are planned for the departure. The berth is 100 an hour, and 150 after the 48 that are planned.

import portcall {
  Account, Actual, Money, Name, Part, PartQuantity, PortCall, Quantity, Thousandths,
}
import ./drawn/driver { actual_of, bills_reaching, call_with_jobs, terms_of }
import ./drawn/inputs { Cents, Job, Measure, Who, Why, Work, World }
import ./helpers/accounts { caused_lines, costs, costs_by_cause }
import ./helpers/colombo { call_with, kandy, serendib }
import ./helpers/entries { bill, note }

fn tugs() -> Actual {
  Actual { id: "1", service: "towage", occasion: "departure", quantity: 3, cause: "engine trouble" }
}

fn berth(quantity: Quantity, cause: Name?) -> Actual {
  Actual { id: "1", service: "berth", quantity, cause }
}

fn billed_call(actual: Actual, amount: Money) -> PortCall {
  var call = call_with([actual])
  call.add_bill(bill("19", [("1", amount)]))
  call
}

test "a hirer doesn't pay for the owner's tug when the tugs are cheaper than planned" {
  expect costs(billed_call(tugs(), 1200).draft()) == [400, 800, 0]
  expect costs(billed_call(tugs(), 1000).draft()) == [333.34, 666.66, 0]
}

test "a heading and a cause share a credit note" {
  var call = billed_call(tugs(), 1800)
  expect costs(call.issue()) == [600, 1200, 0]
  call.add_bill(note("C-1", [("1", -600)]))
  expect call.issue().map(account => account.newly_charged) == [-200, -400, 0]
}

test "a discount is shared by the tariff's prices, or by quantity if the service has its own" {
  stay = berth(58, "engine trouble")
  expect costs(billed_call(stay, 4725).draft()) == [1125, 900, 2700]
  expect costs(call_with([Actual { ..stay, price: 5000 }]).draft()) == [862.07, 1034.48, 3103.45]
}

test "a cause bears all of a higher price, and nothing of a cheap service within the plan" {
  expect costs(billed_call(tugs(), 1900).draft()) == [700, 1200, 0]
  expect costs(billed_call(berth(40, "engine trouble"), 3000).draft()) == [0, 750, 2250]
}

// The accounts after one service has been issued, and then corrected and billed.
fn corrected(edit call: PortCall, actual: Actual, amount: Money) -> List<Account> {
  _ = call.issue()
  call.correct_actual(actual)
  call.add_bill(bill("19", [("1", amount)]))
  call.issue()
}

test "a cause that's corrected or dropped is credited under its own name, with no bills" {
  var call = call_with([berth(58, "late cargo")])
  cause: Name? = each("engine trouble", none)
  accounts = corrected(edit call, berth(58, cause), 7000)
  expect caused_lines(accounts[kandy]) == ["berth, extra: late cargo, 0.00, 1500.00 to 0.00"]
  if cause is not none {
    expect caused_lines(accounts[serendib])
      == ["berth, extra: engine trouble, 2200.00, 0.00 to 2200.00, 19"]
  }
}

test "a party that shares both causes sees both, in the agreement's order" {
  var call = call_with([berth(58, "weather")])
  _ = call.issue()
  call.correct_actual(berth(58, "late cargo"))
  expect caused_lines(call.issue()[kandy]) == [
    "berth, extra: late cargo, 1500.00, 0.00 to 1500.00, awaiting bill",
    "berth, extra: weather, 0.00, 500.00 to 0.00",
  ]
  call.correct_actual(berth(58, "weather"))
  expect caused_lines(call.issue()[kandy]) == [
    "berth, extra: late cargo, 0.00, 1500.00 to 0.00",
    "berth, extra: weather, 1500.00, 0.00 to 500.00, awaiting bill",
  ]
}

fn water(quantity: Quantity, cause: Name?) -> Actual {
  Actual { id: "1", service: "fresh water", quantity, cause }
}

test "a credit comes once, and shows nothing of the service that took its place" {
  var call =
    call_with([Actual { ..tugs(), occasion: "shifting", quantity: 1, cause: "late cargo" }])
  account = corrected(edit call, water(100, "engine trouble"), 950)[kandy]
  expect account.lines.size == 1
  expect caused_lines(account) == ["towage (shifting), added: late cargo, 0.00, 600.00 to 0.00"]
  expect call.issue()[kandy].lines.is_empty()
}

test "a removed part is credited under its old service, as 0 of the quantity now" {
  parts = [Part { cause: "late cargo", quantity: 10 }]
  var call = call_with([Actual { ..berth(58, none), parts }])
  account = corrected(edit call, water(50, none), 400)[kandy]
  expect caused_lines(account) == ["berth, 0 of 50: late cargo, 0.00, 1500.00 to 0.00"]
  expect account.lines.last() is some(line)
    and line.cost.departure == :part
    and line.cost.quantity == 0
    and line.cost.whole_quantity == 50
}

test "a cause that goes and comes back between two accounts is never listed" {
  var call = call_with([berth(58, "late cargo")])
  _ = call.issue()
  call.correct_actual(water(100, "weather"))
  call.correct_actual(berth(58, "late cargo"))
  expect call.issue().all(account => account.lines.is_empty())
}

test "the cause that's entered first gets the last of the plan" {
  var call = call_with([
    Actual { ..berth(40, none), id: "stay" },
    Actual { ..berth(6, "late cargo"), id: "wait" },
    berth(6, "weather"),
  ])
  call.add_bill(bill("19", [("1", 450)]))
  accounts = call.draft()
  item = accounts[kandy].lines[0].cost
  expect item.departure == :cheaper and item.actual == 4750 and item.awaits_bill
  expect item.vouchers.map(voucher => voucher.amount) == [450]
  for account in accounts {
    expect caused_lines(account) == ["berth, extra: weather, 300.00, 0.00 to 100.00, 19"]
  }

  expect costs(accounts) == [100, 1287.50, 3662.50]
}

test "a corrected occasion renames its cause's line, and charges nothing" {
  shift = Actual { id: "1", service: "towage", occasion: "shifting", cause: "late cargo" }
  var call = call_with([shift])
  _ = call.issue()
  call.correct_actual(Actual { ..shift, occasion: "turning" })
  accounts = call.issue()
  expect caused_lines(accounts[kandy])
    == ["towage (turning), added: late cargo, 600.00, 600.00 to 600.00, awaiting bill"]
  expect accounts.map(account => account.lines.size) == [0, 0, 1]
  expect accounts.all(account => account.newly_charged == 0)
}

test "a cause bears at least what it would if the quantity beyond the plan were its part" (
  world: World,
  job: Job,
  why: Why,
  billed: Cents?,
  other_quantity: Measure,
) {
  work = each(Work.tugs_in, :berth)
  caused = actual_of(Job { ..job, id: :a, work, why, parting: :undivided })
  other = Actual {
    ..caused,
    id: "b",
    quantity: Thousandths.units(other_quantity.thousandths()),
    cause: none,
  }

  planned = Thousandths.units(world.estimate[Int(work)].quantity.thousandths())
  beyond =
    PartQuantity.of(min(caused.quantity, caused.quantity + other.quantity - planned)) else return
  as_part = Actual { ..caused, cause: none, parts: [Part { cause: why.name, quantity: beyond }] }

  borne = [caused, as_part].map(version => {
    var call = PortCall.new(terms_of(world))
    call.add_actual(version)
    call.add_actual(other)
    if billed is some(cents) { call.add_bill(bills_reaching(:a, [:of(cents)])[0]) }
    costs_by_cause(call.draft()).get(why.name) else 0
  })

  expect borne[0] >= borne[1]
}

// What these accounts have charged a party under each cause, less what they have credited.
fn charged_by_cause(accounts: [Account], who: Who) -> Map<Text?, Money> {
  var totals = Map<Text?, Money>()
  for line in accounts.filter(each => each.party == who.name).flat_map(each => each.lines) {
    totals.get_or_insert(line.cost.cause, 0) += line.share - line.share_before
  }

  totals.retain((_, total) => total != 0)
  totals
}

test "I'm credited under the cause that I was charged under" (
  world: World,
  jobs: [Job; 4],
  corrections: List<(Job, Bool)>,
) {
  var call = call_with_jobs(world, jobs), latest = jobs
  var issued = call.issue()
  for (job, is_issued) in corrections {
    call.correct_actual(actual_of(job.made_valid()))
    latest[Int(job.id)] = job
    if is_issued { issued.append(call.issue()) }
  }

  issued.append(call.issue())
  uncorrected = call_with_jobs(world, latest).draft()
  for who in Who.all {
    expect charged_by_cause(issued, who) == charged_by_cause(uncorrected, who)
  }
}
