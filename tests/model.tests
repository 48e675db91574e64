// Runs generated calls through the library and through a plain model, which counts in cents and
// shares no code with it.

import portcall { Account, Actual, Bill, Money, Part, PartQuantity, Payment, PortCall, Thousandths }
import random
import ./drawn/driver {
  actual_of, bills_reaching, call_after, call_with_jobs, payment_of, perform, terms_of,
}
import ./drawn/inputs {
  Cents, Delays, Id, Job, Measure, Slip, Total, Who, Why, Work, World, untyped,
}
import ./drawn/model { Model }
import ./drawn/moves { Moves, sent_for }

test "every account agrees with the model after every action" (
  world: World,
  first: [Job; 3],
  later: Moves,
) {
  var call = PortCall.new(terms_of(world)), model = Model { world }
  for (sent, spelling) in sent_for(world, first, later) {
    var is_accepted = true
    perform(edit call, sent, spelling) catch _ { is_accepted = false }
    expect is_accepted == model.apply(sent)

    accounts = call.draft()
    expect accounts.size == 3
    for party, account in accounts { model.check(party, account) }
  }
}

// The remaining tests say what a party must be able to trust, and don't ask the model.

test "a bill that changes my share is named on the line that it changes" (
  world: World,
  jobs: [Job; 4],
  id: Id,
  totals: [Total; 3],
) {
  var call = call_with_jobs(world, jobs)
  _ = call.issue()
  for bill in bills_reaching(id, totals) {
    call.add_bill(bill)
    for line in call.issue().flat_map(account => account.lines) {
      if line.share != line.share_before {
        expect line.cost.vouchers.any(voucher => voucher.number == bill.number)
      }
    }
  }
}

test "I'm never told that an item which the ship had was not used, unless it was all in parts" (
  world: World,
  jobs: [Job; 4],
  id: Id,
  total: Total,
) {
  var call = call_with_jobs(world, jobs)
  for bill in bills_reaching(id, [total]) { call.add_bill(bill) }
  had = jobs
    .filter(job => job.made_valid().rest() > 0)
    .map(job => job.work.title(world.spellings[0]))
  for line in call.draft().flat_map(account => account.lines) {
    if had.has(line.cost.title) { expect line.cost.departure != :not_used }
  }
}

test "I can be refunded all of my spare money, and not a cent more" (
  world: World,
  jobs: [Job; 4],
  moves: Moves,
  advance: Slip,
) {
  var call = call_after(world, jobs, moves)
  call.receive(payment_of(advance, "advance", :plain))
  account = call.draft()[Int(advance.who)]
  spare = max(min(-account.balance, -account.balance + account.newly_charged), 0)
  too_much = Payment { party: account.party, reference: "refund", amount: spare + 0.01 }
  expect call.refund(too_much) fails :refund_too_large(_, most) and most == spare
  if spare > 0 {
    expect call.refund(Payment { ..too_much, amount: spare }) succeeds
  }
}

test "the accounts count a reference for one party at most, and for one transfer's amount" (
  world: World,
  jobs: [Job; 4],
  moves: Moves,
) {
  var counted = Set<Text>()
  for account in call_after(world, jobs, moves).draft() {
    for reference, receipts in account.receipts.group_by(receipt => untyped(receipt.reference)) {
      total = receipts.sum(receipt => receipt.amount)
      if total == 0 { continue }
      expect counted.add(reference)
      expect receipts.last() is some(last) and last.amount == total and not last.is_reversal
    }
  }
}

// What each cost on these accounts comes to. With one service, its cause tells a part from the
// rest.
fn costs_by_cause(accounts: [Account]) -> Map<Text?, Money> {
  lines = accounts.flat_map(account => account.lines).filter(line => line.cost.actual > 0)
  Map.of(lines, line => (line.cost.cause.map(untyped), Money(line.cost.actual)))
}

test "a service's rest and parts add up to its bills and notes, however it's corrected" (
  world: World,
  jobs: [Job; 4],
  totals: [Total; 3],
) {
  versions = jobs.map(job => actual_of(Job { ..job.made_valid(), id: :a }))
  var call = PortCall.new(terms_of(world)), billed: Money = 0
  call.add_actual(versions[0])
  var listed = call.issue().sum(account => account.cost)
  for at, bill in bills_reaching(:a, totals) {
    call.add_bill(bill)
    call.correct_actual(versions[at + 1])
    billed += bill.charges[0].amount
    accounts = call.issue()
    listed += accounts.sum(account => account.lines.sum(line => line.share - line.share_before))
    expect costs_by_cause(accounts).values().sum() == billed and listed == billed
  }
}

// What these accounts have charged a party under each cause, less what they have credited.
fn charged_by_cause(accounts: [Account], who: Who) -> Map<Text?, Money> {
  var totals = Map<Text?, Money>()
  for line in accounts.filter(each => each.party == who.name).flat_map(each => each.lines) {
    totals.get_or_insert(line.cost.cause, 0) += line.share - line.share_before
  }

  totals.retain((_, total) => total != 0)
  totals
}

test "I'm credited under the cause that I was charged under" (
  world: World,
  jobs: [Job; 4],
  corrections: List<(Job, Bool)>,
) {
  var call = call_with_jobs(world, jobs), latest = jobs
  var issued = call.issue()
  for (job, is_issued) in corrections {
    call.correct_actual(actual_of(job.made_valid()))
    latest[Int(job.id)] = job
    if is_issued { issued.append(call.issue()) }
  }

  issued.append(call.issue())
  uncorrected = call_with_jobs(world, latest).draft()
  for who in Who.all {
    expect charged_by_cause(issued, who) == charged_by_cause(uncorrected, who)
  }
}

test "at its tariff, the rest costs me just what it would have without the parts" (
  world: World,
  job: Job,
  delays: Delays,
) {
  alone = Job {
    ..job,
    work: each(Work.tugs_in, :berth),
    price: none,
    why: none,
    parting: :undivided,
  }

  borne = [alone, Job { ..alone, parting: :beyond(delays) }].map(version => {
    var call = PortCall.new(terms_of(world))
    call.add_actual(actual_of(version))
    call.draft()
      .map(account => account.lines.filter(line => line.cost.cause is none).sum(line => line.share))
  })

  expect borne[0] == borne[1]
}

test "a cause bears at least what it would if the quantity beyond the plan were its part" (
  world: World,
  job: Job,
  why: Why,
  billed: Cents?,
  other_quantity: Measure,
) {
  work = each(Work.tugs_in, :berth)
  caused = actual_of(Job { ..job, id: :a, work, why, parting: :undivided })
  other = Actual {
    ..caused,
    id: "b",
    quantity: Thousandths.units(other_quantity.thousandths()),
    cause: none,
  }

  planned = Thousandths.units(world.estimate[Int(work)].quantity.thousandths())
  beyond =
    PartQuantity.of(min(caused.quantity, caused.quantity + other.quantity - planned)) else return
  as_part = Actual { ..caused, cause: none, parts: [Part { cause: why.name, quantity: beyond }] }

  borne = [caused, as_part].map(version => {
    var call = PortCall.new(terms_of(world))
    call.add_actual(version)
    call.add_actual(other)
    if billed is some(cents) { call.add_bill(bills_reaching(:a, [:of(cents)])[0]) }
    costs_by_cause(call.draft()).get(why.name) else 0
  })

  expect borne[0] >= borne[1]
}

test "the order in which I list the parts changes nothing" (
  world: World,
  jobs: [Job; 4],
  seed: u64,
) {
  var call = PortCall.new(terms_of(world)), rng = random.new(seed)
  for at, job in jobs {
    var actual = actual_of(Job { ..job.made_valid(), id: Id.all[at] })
    rng.shuffle(edit actual.parts)
    call.add_actual(actual)
  }

  expect call.draft() == call_with_jobs(world, jobs).draft()
}

test "the same costs give me the same commission, however many bills and accounts it took" (
  world: World,
  jobs: [Job; 4],
  totals: [[Total; 3]; 4],
) {
  var gradual = call_with_jobs(world, jobs), direct = call_with_jobs(world, jobs)
  var issued = gradual.issue()
  for at, id in Id.all {
    for bill in bills_reaching(id, totals[at]) {
      gradual.add_bill(Bill { ..bill, vendor: id.name })
      issued.append(gradual.issue())
    }

    direct.add_bill(Bill { ..bills_reaching(id, totals[at].last_items(1))[0], vendor: id.name })
  }

  for account in direct.issue() {
    mine = issued.filter(each => each.party == account.party)
    expect mine.last() is some(last) and last.commission == account.commission
    expect mine.sum(each => each.newly_charged) == account.charged
  }
}

test "another party's commission changes nothing on my account" (
  world: World,
  jobs: [Job; 4],
  moves: Moves,
  other: Who,
) {
  var without = world
  without.commissions[Int(other)] = none
  var call = PortCall.new(terms_of(world)), twin = PortCall.new(terms_of(without))
  for (sent, spelling) in sent_for(world, jobs, moves) {
    // Both calls get the same entries, so neither has a refund that the commission rules out.
    perform(edit call, sent, spelling) catch _ { continue }
    perform(edit twin, sent, spelling)
    expect call.draft().filter(account => account.party != other.name)
      == twin.draft().filter(account => account.party != other.name)
  }
}
