// What a final account lists and charges, and what a supplementary one does.

import portcall { Actual, PortCall }
import ./drawn/driver { bills_reaching, call_with_jobs }
import ./drawn/inputs { Id, Job, Total, World }
import ./helpers/accounts { figures, line_text }
import ./helpers/entries { bill, note }
import ./helpers/sample_call { planned_call, repair }
import /core/samples { sample_terms }

test "a call that goes as planned leaves nothing due" {
  expect figures(planned_call().draft()) == [(2000, 0, 0), (6000, 0, 0)]
}

test "a party sees only the costs that it shares" {
  expect planned_call().draft().map(each => each.lines.map(line => line.cost.title).join(", ")) == [
    "towage (arrival), towage (departure), provisions",
    "towage (arrival), towage (departure), berth",
  ]
}

test "a late bill is charged only for how it differs from the tariff" {
  var call = planned_call()
  expect call.issue().map(each => (each.supplement, each.newly_charged)) == [(0, 2000), (0, 6000)]
  call.add_bill(bill("1", [("B1", 5000)]))
  accounts = call.issue()
  expect accounts.map(each => (each.supplement, each.newly_charged)) == [(1, 0), (1, 200)]
  expect accounts[0].lines.is_empty()
  expect accounts[1].lines.map(line_text)
    == ["berth, over estimate, 5000.00, 4800.00 to 5000.00, 1"]
  expect call.issue().all(each => each.newly_charged == 0 and each.lines.is_empty())
}

test "a late bill at the tariff's price is shown, and charges nothing" {
  var call = planned_call()
  _ = call.issue()
  call.add_bill(bill("1", [("P1", 800)]))
  owner = call.draft()[0]
  expect owner.lines.map(line_text) == ["provisions, as estimated, 800.00, 800.00 to 800.00, 1"]
}

test "a corrected cause credits one party and charges the other" {
  var call = planned_call()
  call.add_actual(repair(100))
  _ = call.issue()
  call.correct_actual(Actual { ..repair(100), cause: "cargo" })
  expect call.issue().map(each => each.lines.map(line_text).join("; ")) == [
    "repair, added: engine, 0.00, 100.00 to 0.00",
    "repair, added: cargo, 100.00, 0.00 to 100.00, awaiting bill",
  ]
}

test "a credit note that cancels a bill is shown to each party that it credits" {
  var call = PortCall.new(sample_terms())
  call.add_actual(Actual { id: "B1", service: "berth", quantity: 60, cause: "engine" })
  call.add_bill(bill("1", [("B1", 6600)]))
  _ = call.issue()
  call.add_bill(note("C1", [("B1", -6600)]))
  hirer = call.issue()[1]
  expect hirer.lines.map(line_text) == ["berth, under estimate, 0.00, 4800.00 to 0.00, 1, C1"]
  expect hirer.lines[0].cost.vouchers.map(voucher => voucher.amount) == [6600, -6600]
  expect hirer.lines[0].cost.departure == :cheaper
}

test "a bill that changes my share is named on the line that it changes" (
  world: World,
  jobs: [Job; 4],
  id: Id,
  totals: [Total; 3],
) {
  var call = call_with_jobs(world, jobs)
  _ = call.issue()
  for bill in bills_reaching(id, totals) {
    call.add_bill(bill)
    for line in call.issue().flat_map(account => account.lines) {
      if line.share != line.share_before {
        expect line.cost.vouchers.any(voucher => voucher.number == bill.number)
      }
    }
  }
}

test "I'm never told that an item which the ship had was not used, unless it was all in parts" (
  world: World,
  jobs: [Job; 4],
  id: Id,
  total: Total,
) {
  var call = call_with_jobs(world, jobs)
  for bill in bills_reaching(id, [total]) { call.add_bill(bill) }
  had = jobs
    .filter(job => job.made_valid().rest() > 0)
    .map(job => job.work.title(world.spellings[0]))
  for line in call.draft().flat_map(account => account.lines) {
    if had.has(line.cost.title) { expect line.cost.departure != :not_used }
  }
}
