// Runs generated calls through the library and through a plain model, which counts in cents and
// shares no code with it.

import portcall {
  Account, Actual, Agreement, Bill, Charge, Consent, Hundredths, Item, Millionths, Money, Part,
  PartQuantity, Party, Payment, PortCall, Reversal, Shares, Step, Tariff, Terms, Thousandths,
  Tolerance, Withdrawal,
}
import random
import ./drawn/inputs {
  Cents, Delays, Heading, Id, Invoice, Job, Measure, Planned, Scale, Sent, Service, Slip, Spelling,
  Split, Total, Who, Why, Work, World, planned_work, step_length, untyped,
}
import ./drawn/model { Model }
import ./drawn/moves { Moves, sent_for }

// A party with no share is named with a weight of 0 if it's the owner, and is otherwise left out.
// The hirers come first, since the order here mustn't matter.
fn World.shares(self, split: Split) -> Shares {
  named = Who.all.reversed().filter(who => who == :owner or split[Int(who)] > 0)
  Map.of(named, who => (@spellings[2].typed(who.name), split[Int(who)]))
}

fn World.party(self, who: Who) -> Party {
  leeway = @leeways[Int(who)]
  percent = Hundredths.units(leeway.hundredths_of_a_percent)
  Party {
    name: who.name,
    tolerance: Tolerance { percent, at_least: Money.units(leeway.floor) },
    commission: Hundredths.units(@rate(Int(who))),
  }
}

fn Scale.tariff(self) -> Tariff {
  Tariff {
    rate: Millionths.units(@rates[0]),
    minimum: Money.units(@minimum),
    steps: List.filled_by(@steps, at => Step {
      after: Thousandths.units((at + 1) * step_length),
      rate: Millionths.units(@rates[at + 1]),
    }),
  }
}

fn Planned.item(self, work: Work, spelling: Spelling) -> Item {
  Item {
    service: spelling.typed(work.service.name),
    occasion: work.occasion.map(occasion => spelling.typed(occasion)),
    quantity: Thousandths.units(@quantity.thousandths()),
    price: @price.map(cents => Money.units(cents)),
    heading: @heading.map(heading => spelling.typed(heading.name)),
  }
}

fn World.terms(self) -> Terms {
  spelling = @spellings[1]
  Terms {
    tariffs: Map.of(Service.all, each => (spelling.typed(each.name), @scales[Int(each)].tariff())),
    estimate: planned_work.map(work => @estimate[Int(work)].item(work, @spellings[0])),
    agreement: Agreement {
      owner: @party(:owner),
      hirers: [@party(:time_hirer), @party(:voyage_hirer)],
      headings: Map.of(
        Heading.all,
        each => (spelling.typed(each.name), @shares(@headings[Int(each)])),
      ),
      causes: Map.of(Why.all, why => (spelling.typed(why.name), @shares(@causes[Int(why)]))),
    },
  }
}

fn Job.actual(self, spelling: Spelling) -> Actual {
  Actual {
    id: spelling.typed(@id.name),
    service: @spelling.typed(@work.service.name),
    occasion: @work.occasion.map(occasion => @spelling.typed(occasion)),
    quantity: Thousandths.units(@whole()),
    price: @price.map(cents => Money.units(cents)),
    cause: @why.map(why => spelling.typed(why.name)),
    parts: @delays().map(delay => Part {
      cause: spelling.typed(delay.why.name),
      quantity: Thousandths.units(delay.quantity.thousandths()),
    }),
  }
}

fn Invoice.bill(self, number: Str, spelling: Spelling) -> Bill {
  Bill {
    vendor: spelling.typed(@vendor.name),
    number,
    charges: @entries.map(entry => Charge {
      id: spelling.typed(entry.id.name),
      amount: Money.units(entry.amount()),
    }),
    is_adjustment: @is_note,
  }
}

fn Slip.payment(self, reference: Str, spelling: Spelling) -> Payment {
  Payment { party: spelling.typed(@who.name), reference, amount: Money.units(@amount()) }
}

fn Spelling.reference(self, number: Int) -> Text { @typed("no. t-{number}") }

fn perform(edit call: PortCall, sent: Sent, spelling: Spelling) {
  match sent {
    :enter(job) => call.add_actual(job.actual(spelling))
    :correct(job) => call.correct_actual(job.actual(spelling))
    :bill(invoice, number) => call.add_bill(invoice.bill(spelling.reference(number), spelling))
    :pay(slip, number) => call.receive(slip.payment(spelling.reference(number), spelling))
    :refund(slip, number) => call.refund(slip.payment(spelling.reference(number), spelling))
    :reverse(who, number) => call.reverse(Reversal {
      party: spelling.typed(who.name),
      reference: spelling.reference(number),
    })
    :consent(slip, number) => {
      Payment { party, reference, amount } = slip.payment(spelling.reference(number), spelling)
      call.add_consent(Consent { party, reference, amount })
    }
    :withdraw(who, number) => call.withdraw(Withdrawal {
      party: spelling.typed(who.name),
      reference: spelling.reference(number),
    })
    :issue => expect call.draft() == call.issue()
  }
}

test "every account agrees with the model after every action" (
  world: World,
  first: [Job; 3],
  later: Moves,
) {
  var call = PortCall.new(world.terms()), model = Model { world }
  for (sent, spelling) in sent_for(world, first, later) {
    var is_accepted = true
    perform(edit call, sent, spelling) catch _ { is_accepted = false }
    expect is_accepted == model.apply(sent)

    accounts = call.draft()
    expect accounts.size == 3
    for party, account in accounts { model.check(party, account) }
  }
}

// The remaining tests say what a party must be able to trust, and don't ask the model.

// A call with a service for each id.
fn call_with(world: World, jobs: [Job; 4]) -> PortCall {
  var call = PortCall.new(world.terms())
  for at, job in jobs {
    call.add_actual(Job { ..job.made_valid(), id: Id.all[at] }.actual(:plain))
  }

  call
}

fn bills_reaching(id: Id, totals: [Total]) -> List<Bill> {
  var bills = List<Bill>(), billed = 0
  for at, total in totals {
    cents = if total is :of(cents) { cents } else { 0 }
    charge = Charge { id: id.name, amount: Money.units(cents - billed) }
    bills.push(Bill { vendor: "port", number: "{at}", charges: [charge], is_adjustment: at > 0 })
    billed = cents
  }

  bills
}

test "a bill that changes my share is named on the line that it changes" (
  world: World,
  jobs: [Job; 4],
  id: Id,
  totals: [Total; 3],
) {
  var call = call_with(world, jobs)
  _ = call.issue()
  for bill in bills_reaching(id, totals) {
    call.add_bill(bill)
    for line in call.issue().flat_map(account => account.lines) {
      if line.share != line.share_before {
        expect line.cost.vouchers.any(voucher => voucher.number == bill.number)
      }
    }
  }
}

test "I'm never told that an item which the ship had was not used, unless it was all in parts" (
  world: World,
  jobs: [Job; 4],
  id: Id,
  total: Total,
) {
  var call = call_with(world, jobs)
  for bill in bills_reaching(id, [total]) { call.add_bill(bill) }
  had = jobs
    .filter(job => job.made_valid().rest() > 0)
    .map(job => job.work.title(world.spellings[0]))
  for line in call.draft().flat_map(account => account.lines) {
    if had.has(line.cost.title) { expect line.cost.departure != :not_used }
  }
}

fn call_after(world: World, jobs: [Job; 4], moves: Moves) -> PortCall {
  var call = PortCall.new(world.terms())
  for (sent, spelling) in sent_for(world, jobs, moves) {
    perform(edit call, sent, spelling) catch _ {}
  }

  call
}

test "I can be refunded all of my spare money, and not a cent more" (
  world: World,
  jobs: [Job; 4],
  moves: Moves,
  advance: Slip,
) {
  var call = call_after(world, jobs, moves)
  call.receive(advance.payment("advance", :plain))
  account = call.draft()[Int(advance.who)]
  spare = max(min(-account.balance, -account.balance + account.newly_charged), 0)
  too_much = Payment { party: account.party, reference: "refund", amount: spare + 0.01 }
  expect call.refund(too_much) fails :refund_too_large(_, most) and most == spare
  if spare > 0 {
    expect call.refund(Payment { ..too_much, amount: spare }) succeeds
  }
}

test "the accounts count a reference for one party at most, and for one transfer's amount" (
  world: World,
  jobs: [Job; 4],
  moves: Moves,
) {
  var counted = Set<Text>()
  for account in call_after(world, jobs, moves).draft() {
    for reference, receipts in account.receipts.group_by(receipt => untyped(receipt.reference)) {
      total = receipts.sum(receipt => receipt.amount)
      if total == 0 { continue }
      expect counted.add(reference)
      expect receipts.last() is some(last) and last.amount == total and not last.is_reversal
    }
  }
}

// What each cost on these accounts comes to. With one service, its cause tells a part from the
// rest.
fn costs_by_cause(accounts: [Account]) -> Map<Text?, Money> {
  lines = accounts.flat_map(account => account.lines).filter(line => line.cost.actual > 0)
  Map.of(lines, line => (line.cost.cause.map(untyped), Money(line.cost.actual)))
}

test "a service's rest and parts add up to its bills and notes, however it's corrected" (
  world: World,
  jobs: [Job; 4],
  totals: [Total; 3],
) {
  versions = jobs.map(job => Job { ..job.made_valid(), id: :a }.actual(:plain))
  var call = PortCall.new(world.terms()), billed: Money = 0
  call.add_actual(versions[0])
  var listed = call.issue().sum(account => account.cost)
  for at, bill in bills_reaching(:a, totals) {
    call.add_bill(bill)
    call.correct_actual(versions[at + 1])
    billed += bill.charges[0].amount
    accounts = call.issue()
    listed += accounts.sum(account => account.lines.sum(line => line.share - line.share_before))
    expect costs_by_cause(accounts).values().sum() == billed and listed == billed
  }
}

// What these accounts have charged a party under each cause, less what they have credited.
fn charged_by_cause(accounts: [Account], who: Who) -> Map<Text?, Money> {
  var totals = Map<Text?, Money>()
  for line in accounts.filter(each => each.party == who.name).flat_map(each => each.lines) {
    totals.get_or_insert(line.cost.cause, 0) += line.share - line.share_before
  }

  totals.retain((_, total) => total != 0)
  totals
}

test "I'm credited under the cause that I was charged under" (
  world: World,
  jobs: [Job; 4],
  corrections: List<(Job, Bool)>,
) {
  var call = call_with(world, jobs), latest = jobs
  var issued = call.issue()
  for (job, is_issued) in corrections {
    call.correct_actual(job.made_valid().actual(:plain))
    latest[Int(job.id)] = job
    if is_issued { issued.append(call.issue()) }
  }

  issued.append(call.issue())
  uncorrected = call_with(world, latest).draft()
  for who in Who.all {
    expect charged_by_cause(issued, who) == charged_by_cause(uncorrected, who)
  }
}

test "at its tariff, the rest costs me just what it would have without the parts" (
  world: World,
  job: Job,
  delays: Delays,
) {
  alone = Job {
    ..job,
    work: each(Work.tugs_in, :berth),
    price: none,
    why: none,
    parting: :undivided,
  }

  borne = [alone, Job { ..alone, parting: :beyond(delays) }].map(version => {
    var call = PortCall.new(world.terms())
    call.add_actual(version.actual(:plain))
    call.draft()
      .map(account => account.lines.filter(line => line.cost.cause is none).sum(line => line.share))
  })

  expect borne[0] == borne[1]
}

test "a cause bears at least what it would if the quantity beyond the plan were its part" (
  world: World,
  job: Job,
  why: Why,
  billed: Cents?,
  other_quantity: Measure,
) {
  work = each(Work.tugs_in, :berth)
  caused = Job { ..job, id: :a, work, why, parting: :undivided }.actual(:plain)
  other = Actual {
    ..caused,
    id: "b",
    quantity: Thousandths.units(other_quantity.thousandths()),
    cause: none,
  }

  planned = Thousandths.units(world.estimate[Int(work)].quantity.thousandths())
  beyond =
    PartQuantity.of(min(caused.quantity, caused.quantity + other.quantity - planned)) else return
  as_part = Actual { ..caused, cause: none, parts: [Part { cause: why.name, quantity: beyond }] }

  borne = [caused, as_part].map(version => {
    var call = PortCall.new(world.terms())
    call.add_actual(version)
    call.add_actual(other)
    if billed is some(cents) { call.add_bill(bills_reaching(:a, [:of(cents)])[0]) }
    costs_by_cause(call.draft()).get(why.name) else 0
  })

  expect borne[0] >= borne[1]
}

test "the order in which I list the parts changes nothing" (
  world: World,
  jobs: [Job; 4],
  seed: u64,
) {
  var call = PortCall.new(world.terms()), rng = random.new(seed)
  for at, job in jobs {
    var actual = Job { ..job.made_valid(), id: Id.all[at] }.actual(:plain)
    rng.shuffle(edit actual.parts)
    call.add_actual(actual)
  }

  expect call.draft() == call_with(world, jobs).draft()
}

test "the same costs give me the same commission, however many bills and accounts it took" (
  world: World,
  jobs: [Job; 4],
  totals: [[Total; 3]; 4],
) {
  var gradual = call_with(world, jobs), direct = call_with(world, jobs)
  var issued = gradual.issue()
  for at, id in Id.all {
    for bill in bills_reaching(id, totals[at]) {
      gradual.add_bill(Bill { ..bill, vendor: id.name })
      issued.append(gradual.issue())
    }

    direct.add_bill(Bill { ..bills_reaching(id, totals[at].last_items(1))[0], vendor: id.name })
  }

  for account in direct.issue() {
    mine = issued.filter(each => each.party == account.party)
    expect mine.last() is some(last) and last.commission == account.commission
    expect mine.sum(each => each.newly_charged) == account.charged
  }
}

test "another party's commission changes nothing on my account" (
  world: World,
  jobs: [Job; 4],
  moves: Moves,
  other: Who,
) {
  var without = world
  without.commissions[Int(other)] = none
  var call = PortCall.new(world.terms()), twin = PortCall.new(without.terms())
  for (sent, spelling) in sent_for(world, jobs, moves) {
    // Both calls get the same entries, so neither has a refund that the commission rules out.
    perform(edit call, sent, spelling) catch _ { continue }
    perform(edit twin, sent, spelling)
    expect call.draft().filter(account => account.party != other.name)
      == twin.draft().filter(account => account.party != other.name)
  }
}
