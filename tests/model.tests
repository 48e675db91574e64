// Runs generated calls through the library and through a plain model, which counts in cents and
// shares no code with it.

import portcall {
  Account, Actual, Agreement, Bill, Charge, Consent, Departure, Hundredths, Item, Line, Millionths,
  Money, Part, PartQuantity, Party, Payment, PortCall, Reversal, Shares, Step, Tariff, Terms,
  Thousandths, Tolerance, Withdrawal,
}
import random
import ./drawn/inputs {
  Action, Cents, Delays, Entries, Entry, Few, Heading, Id, Invoice, Job, Measure, Planned, Scale,
  Sent, Service, Slip, Spelling, Split, Total, Vendor, Who, Why, Work, World, Commission,
  planned_work, step_length,
}

// Besides any action, a step can bill every service that may have a bill, adjust one that has had
// one, credit it in full, reverse an earlier transfer, enter its reference for some party,
// withdraw an earlier consent, or send an earlier action again. Few generated actions would do
// those by chance.
type Move =
  | act(Action)
  | bill_the_rest(Vendor, Cents)
  | adjust(Vendor, Cents, is_credit: Bool)
  | cancel
  | reverse_earlier(back: Few)
  | reassign(back: Few, Who)
  | withdraw_earlier(back: Few)
  | again(back: Few)

type Moves = List<(Move, Spelling)> where it.size <= 40

type Model {
  world: World,
  jobs: List<Job> = [],
  invoices: List<(Invoice, Int)> = [],
  transfers: List<Transfer> = [],
  consents: List<Given> = [],
  last_charged: [Int; 3] = [0; 3],
  last_rows: List<Row> = [],
  issues: Int = 0,
}

data Transfer { who: Who, reference: Int, cents: Int, is_reversal: Bool = false }

data Given { who: Who, reference: Int, cents: Int }

// A cost as the accounts should show it, with each party's part. It's absent if it's for a cause or
// a part that its job doesn't have.
data Row { whole: WholeCost, estimates: List<Int>, shares: List<Int>, is_absent: Bool }

data WholeCost {
  title: Text,
  departure: Departure,
  cause: Text?,
  quantity: Int? = none,
  whole_quantity: Int? = none,
  estimated: Int,
  actual: Int,
  bills: List<Text>,
  awaits_bill: Bool,
}

data ShownLine { whole: WholeCost, estimated: Int, share: Int, share_before: Int }

// Rounds each share down, and hands out the odd cents one at a time.
fn shares_of(cents: Int, split: [Int]) -> List<Int> {
  whole = split.sum()
  var shares = split.map(weight => cents * weight / whole)
  var remainders = split.map(weight => cents * weight % whole)
  while shares.sum() < cents {
    var best = 0
    for at in 1..split.size {
      if remainders[at] > remainders[best] { best = at }
    }

    shares[best] += 1
    remainders[best] = -1
  }

  shares
}

fn Model.billed(self, id: Id) -> Int? {
  totals = @invoices.filter_map(((invoice, _)) => invoice.total_for(id))
  if totals.is_empty() { none } else { totals.sum() }
}

fn Model.vendor_of(self, id: Id) -> Vendor? {
  (latest, _) =
    try @invoices.last_where(((each, _)) => not each.is_note and each.total_for(id) is not none)
  latest.vendor
}

// Prices the thousandths that fall in each band, and rounds the total half up.
fn World.tariff_price(self, work: Work, thousandths: Int) -> Int {
  scale = @scales[Int(work.service)]
  var exact = 0, left = thousandths
  if left == 0 { return 0 }
  for band in 0..=scale.steps {
    used = if band == scale.steps { left } else { min(left, step_length) }
    exact += used * scale.rates[band]
    left -= used
  }

  max(exact / 10_000_000 + if exact % 10_000_000 >= 5_000_000 { 1 } else { 0 }, scale.minimum)
}

fn World.estimate_of(self, work: Work) -> Int {
  planned = @estimate[Int(work)]
  planned.price else @tariff_price(work, planned.quantity.thousandths())
}

fn World.split_of(self, work: Work) -> Split {
  heading: Heading = @estimate[Int(work)].heading else if work == :berth { :berth } else { :tugs }
  @headings[Int(heading)]
}

fn Model.cost_of(self, job: Job) -> Int {
  @billed(job.id) else job.price else @world.tariff_price(job.work, job.whole())
}

fn Model.rest_cost(self, job: Job) -> Int { @cost_as_rest(job, job.rest()) }

// What this many thousandths of a job would take, if the others were in parts.
fn Model.cost_as_rest(self, job: Job, rest: Int) -> Int {
  if rest == job.whole() { return @cost_of(job) }
  tariff = @world.tariff_price(job.work, job.whole())
  if job.price is not none or tariff == 0 { return @cost_of(job) * rest / job.whole() }
  @cost_of(job) * @world.tariff_price(job.work, rest) / tariff
}

// The thousandths of its item's planned quantity that the jobs ahead of this one have left.
fn Model.left_for(self, job: Job) -> Int {
  alike = @jobs.filter(each => each.work == job.work)
  queue = alike.filter(each => each.why is none) + alike.filter(each => each.why is not none)
  ahead = queue[..queue.find(job) else never].sum(each => each.rest())
  max(@world.estimate[Int(job.work)].quantity.thousandths() - ahead, 0)
}

// What neither a job's cause nor its parts bear.
fn Model.covered(self, job: Job) -> Int {
  if job.why is none { return @rest_cost(job) }
  if not planned_work.has(job.work) { return 0 }

  planned = @world.estimate[Int(job.work)].quantity.thousandths()
  before = @left_for(job)
  after = max(before - job.quantity.thousandths(), 0)
  estimate = @world.estimate_of(job.work)
  min(@cost_as_rest(job, before - after), estimate * before / planned - estimate * after / planned)
}

fn Model.bills_for(self, job: Job) -> List<Text> {
  @invoices.filter_map(((invoice, number)) => {
    "{invoice.vendor.name}, no. t-{number}, {try invoice.total_for(job.id)}"
  })
}

fn Model.awaits_bill(self, job: Job) -> Bool { @bills_for(job).is_empty() and @cost_of(job) > 0 }

fn Work.title(self, spelling: Spelling) -> Text {
  service = spelling.typed(@service.name)
  if @occasion is some(name) { "{service} ({spelling.typed(name)})" } else { service }
}

fn WholeCost.row(self, split: Split, is_absent: Bool = false) -> Row {
  estimates = shares_of(@estimated, split)
  Row { whole: self, estimates, shares: shares_of(@actual, split), is_absent }
}

fn Model.planned_row(self, work: Work) -> Row {
  jobs = @jobs.filter(
    job => job.work == work
      and not job.is_wholly_in_parts()
      and (job.why is none or min(@left_for(job), job.quantity.thousandths()) > 0)
  )
  estimated = @world.estimate_of(work)
  actual = jobs.sum(job => @covered(job))
  is_used = actual > 0 or jobs.any(job => job.quantity.thousandths() > 0)
  WholeCost {
    title: work.title(@world.spellings[0]),
    departure: if is_used { outcome(actual - estimated) } else { :not_used },
    cause: none,
    estimated,
    actual,
    bills: jobs.flat_map(job => @bills_for(job)),
    awaits_bill: jobs.any(job => @awaits_bill(job)),
  }.row(@world.split_of(work))
}

table outcome(overrun: Int) -> Departure {
  0    => :as_estimated
  1..  => :dearer
  else => :cheaper
}

// A row for every cause. One that isn't the job's costs nothing.
fn Model.caused_rows(self, job: Job) -> List<Row> {
  Why.all.map(
    why => WholeCost {
      title: job.work.title(job.spelling),
      departure: if planned_work.has(job.work) { :extra } else { :added },
      cause: @world.spellings[1].typed(why.name),
      estimated: 0,
      actual: if job.why == why { @rest_cost(job) - @covered(job) } else { 0 },
      bills: @bills_for(job),
      awaits_bill: @awaits_bill(job),
    }.row(@world.causes[Int(why)], is_absent: job.why != why)
  )
}

// A row for every cause. One that the job has no part for costs nothing.
fn Model.part_rows(self, job: Job) -> List<Row> {
  quantities = Why.all.map(
    why => job.delays().filter(delay => delay.why == why).sum(delay => delay.quantity.thousandths())
  )
  left = @cost_of(job) - @rest_cost(job)
  Why.all.map(
    why => WholeCost {
      title: job.work.title(job.spelling),
      departure: :part,
      cause: @world.spellings[1].typed(why.name),
      quantity: quantities[Int(why)],
      whole_quantity: job.whole(),
      estimated: 0,
      actual: if left == 0 { 0 } else { shares_of(left, quantities)[Int(why)] },
      bills: @bills_for(job),
      awaits_bill: @awaits_bill(job),
    }.row(@world.causes[Int(why)], is_absent: quantities[Int(why)] == 0)
  )
}

fn Model.rows(self) -> List<Row> {
  planned_work.map(work => @planned_row(work))
    + @jobs.flat_map(job => @caused_rows(job) + @part_rows(job))
}

fn Model.cost(self, party: Int) -> Int { @rows().sum(row => row.shares[party]) }

fn Row.as_credit(self, last: Row) -> WholeCost {
  WholeCost {
    ..@whole,
    title: last.whole.title,
    departure: last.whole.departure,
    bills: [],
    awaits_bill: false,
  }
}

fn Model.lines(self, party: Int) -> List<ShownLine> {
  var lines = List<ShownLine>()
  for at, row in @rows() {
    last = @last_rows.get(at)
    line = ShownLine {
      whole: if row.is_absent and last is some(earlier) {
        row.as_credit(earlier)
      } else {
        row.whole
      },
      estimated: row.estimates[party],
      share: row.shares[party],
      share_before: last.map(earlier => earlier.shares[party]) else 0,
    }

    if last != row and line.estimated + line.share + line.share_before > 0 { lines.push(line) }
  }

  lines
}

fn World.estimated(self, party: Int) -> Int {
  planned_work.sum(work => shares_of(@estimate_of(work), @split_of(work))[party])
}

fn World.tolerance(self, party: Int) -> Int {
  leeway = @leeways[party]
  max(@estimated(party) * leeway.hundredths_of_a_percent / 10_000, leeway.floor)
}

fn World.rate(self, party: Int) -> Commission { @commissions[party] else 0 }

fn Model.commission(self, party: Int) -> Int {
  exact = @cost(party) * @world.rate(party)
  exact / 10_000 + if exact % 10_000 >= 5000 { 1 } else { 0 }
}

fn Model.consented(self, party: Int) -> Int {
  @consents.filter(given => Int(given.who) == party).sum(given => given.cents)
}

fn Model.find_consent(self, who: Who, reference: Int) -> Size? {
  @consents.find_where(given => given.who == who and given.reference == reference)
}

fn Model.charged(self, party: Int) -> Int {
  accepted = @world.estimated(party) + @world.tolerance(party) + @consented(party)
  min(@cost(party) + @commission(party), accepted)
}

fn Model.transfers_of(self, party: Int) -> List<Transfer> {
  @transfers.filter(transfer => Int(transfer.who) == party)
}

fn Model.paid(self, party: Int) -> Int { @transfers_of(party).sum(transfer => transfer.cents) }

// The last entry under a reference stands, unless it's a reversal.
fn Model.standing(self, reference: Int) -> Transfer? {
  last = try @transfers.last_where(transfer => transfer.reference == reference)
  if last.is_reversal { none } else { last }
}

// Returns whether the action is accepted.
fn Model.apply(edit self, sent: Sent) -> Bool {
  match sent {
    :enter(job) | :correct(job) => {
      at = @jobs.find_where(each => each.id == job.id)
      if not job.is_valid() { return false }
      if (at is none) != (sent is :enter(_)) { return false }
      if at is some(found) { @jobs[found] = job } else { @jobs.push(job) }
    }
    :bill(invoice, number) => {
      if @invoices.any(((other, used)) => other.vendor == invoice.vendor and used == number) {
        return false
      }

      for id in Id.all {
        total = invoice.total_for(id) else continue
        if not @jobs.any(job => job.id == id) { return false }
        if not invoice.is_note and (@billed(id) else 0) != 0 { return false }
        if invoice.is_note and @vendor_of(id) != invoice.vendor { return false }
        if (@billed(id) else 0) + total < 0 { return false }
      }

      @invoices.push((invoice, number))
    }
    :pay(slip, reference) | :refund(slip, reference) => {
      cents = if sent is :pay(_, _) { slip.amount() } else { -slip.amount() }
      if @standing(reference) is not none { return false }
      party = Int(slip.who)
      if cents < 0 and @paid(party) + cents < max(@last_charged[party], @charged(party)) {
        return false
      }

      @transfers.push(Transfer { who: slip.who, reference, cents })
    }
    :reverse(who, reference) => {
      original = @standing(reference) else return false
      if original.who != who { return false }
      @transfers.push(Transfer { ..original, cents: -original.cents, is_reversal: true })
    }
    :consent(slip, reference) => {
      if @find_consent(slip.who, reference) is not none { return false }
      @consents.push(Given { who: slip.who, reference, cents: slip.amount() })
    }
    :withdraw(who, reference) => {
      at = @find_consent(who, reference) else return false
      @consents.remove(at)
    }
    :issue => {
      for party in 0..3 { @last_charged[party] = @charged(party) }
      @last_rows = @rows()
      @issues += 1
    }
  }

  true
}

// A party with no share is named with a weight of 0 if it's the owner, and is otherwise left out.
// The hirers come first, since the order here mustn't matter.
fn World.shares(self, split: Split) -> Shares {
  named = Who.all.reversed().filter(who => who == :owner or split[Int(who)] > 0)
  Map.of(named, who => (@spellings[2].typed(who.name), split[Int(who)]))
}

fn World.party(self, who: Who) -> Party {
  leeway = @leeways[Int(who)]
  percent = Hundredths.units(leeway.hundredths_of_a_percent)
  Party {
    name: who.name,
    tolerance: Tolerance { percent, at_least: Money.units(leeway.floor) },
    commission: Hundredths.units(@rate(Int(who))),
  }
}

fn Scale.tariff(self) -> Tariff {
  Tariff {
    rate: Millionths.units(@rates[0]),
    minimum: Money.units(@minimum),
    steps: List.filled_by(@steps, at => Step {
      after: Thousandths.units((at + 1) * step_length),
      rate: Millionths.units(@rates[at + 1]),
    }),
  }
}

fn Planned.item(self, work: Work, spelling: Spelling) -> Item {
  Item {
    service: spelling.typed(work.service.name),
    occasion: work.occasion.map(occasion => spelling.typed(occasion)),
    quantity: Thousandths.units(@quantity.thousandths()),
    price: @price.map(cents => Money.units(cents)),
    heading: @heading.map(heading => spelling.typed(heading.name)),
  }
}

fn World.terms(self) -> Terms {
  spelling = @spellings[1]
  Terms {
    tariffs: Map.of(Service.all, each => (spelling.typed(each.name), @scales[Int(each)].tariff())),
    estimate: planned_work.map(work => @estimate[Int(work)].item(work, @spellings[0])),
    agreement: Agreement {
      owner: @party(:owner),
      hirers: [@party(:time_hirer), @party(:voyage_hirer)],
      headings: Map.of(
        Heading.all,
        each => (spelling.typed(each.name), @shares(@headings[Int(each)])),
      ),
      causes: Map.of(Why.all, why => (spelling.typed(why.name), @shares(@causes[Int(why)]))),
    },
  }
}

fn Job.actual(self, spelling: Spelling) -> Actual {
  Actual {
    id: spelling.typed(@id.name),
    service: @spelling.typed(@work.service.name),
    occasion: @work.occasion.map(occasion => @spelling.typed(occasion)),
    quantity: Thousandths.units(@whole()),
    price: @price.map(cents => Money.units(cents)),
    cause: @why.map(why => spelling.typed(why.name)),
    parts: @delays().map(delay => Part {
      cause: spelling.typed(delay.why.name),
      quantity: Thousandths.units(delay.quantity.thousandths()),
    }),
  }
}

fn Invoice.bill(self, number: Str, spelling: Spelling) -> Bill {
  Bill {
    vendor: spelling.typed(@vendor.name),
    number,
    charges: @entries.map(entry => Charge {
      id: spelling.typed(entry.id.name),
      amount: Money.units(entry.amount()),
    }),
    is_adjustment: @is_note,
  }
}

fn Slip.payment(self, reference: Str, spelling: Spelling) -> Payment {
  Payment { party: spelling.typed(@who.name), reference, amount: Money.units(@amount()) }
}

fn Spelling.reference(self, number: Int) -> Text { @typed("no. t-{number}") }

fn perform(edit call: PortCall, sent: Sent, spelling: Spelling) {
  match sent {
    :enter(job) => call.add_actual(job.actual(spelling))
    :correct(job) => call.correct_actual(job.actual(spelling))
    :bill(invoice, number) => call.add_bill(invoice.bill(spelling.reference(number), spelling))
    :pay(slip, number) => call.receive(slip.payment(spelling.reference(number), spelling))
    :refund(slip, number) => call.refund(slip.payment(spelling.reference(number), spelling))
    :reverse(who, number) => call.reverse(Reversal {
      party: spelling.typed(who.name),
      reference: spelling.reference(number),
    })
    :consent(slip, number) => {
      Payment { party, reference, amount } = slip.payment(spelling.reference(number), spelling)
      call.add_consent(Consent { party, reference, amount })
    }
    :withdraw(who, number) => call.withdraw(Withdrawal {
      party: spelling.typed(who.name),
      reference: spelling.reference(number),
    })
    :issue => expect call.draft() == call.issue()
  }
}

// The transfer that's this far from the last, or else the first.
fn Model.recent_transfer(self, back: Few) -> Transfer? { @transfers.last_items(back + 1).first() }

// What a move sends, or none if there's nothing for it to do.
fn Model.next(self, move: Move, history: [Sent]) -> Sent? {
  unused = 100 + history.size
  match move {
    :act(action) => action.sent(unused)
    :again(back) => try history.get(history.size - 1 - back)
    :reverse_earlier(back) => {
      earlier = try @recent_transfer(back)
      :reverse(earlier.who, earlier.reference)
    }
    :reassign(back, who) => {
      earlier = try @recent_transfer(back)
      :pay(Slip { who, cents: try Cents.of(earlier.cents.abs() - 1) }, earlier.reference)
    }
    :withdraw_earlier(back) => {
      earlier = try @consents.last_items(back + 1).first()
      :withdraw(earlier.who, earlier.reference)
    }
    :bill_the_rest(vendor, cents) => {
      unbilled = @jobs.filter(job => (@billed(job.id) else 0) == 0).first_items(3)
      entries = try Entries.of(unbilled.map(job => Entry { id: job.id, cents, is_credit: false }))
      :bill(Invoice { vendor, entries, is_note: false }, unused)
    }
    :adjust(vendor, cents, is_credit) => {
      job = try @jobs.last_where(job => @billed(job.id) is not none)
      entries: Entries = [Entry { id: job.id, cents, is_credit }]
      :bill(Invoice { vendor, entries, is_note: true }, unused)
    }
    :cancel => {
      job = try @jobs.last_where(job => @billed(job.id) is not none)
      cents = try Cents.of(try @billed(job.id))
      entries: Entries = [Entry { id: job.id, cents, is_credit: true }]
      :bill(Invoice { vendor: try @vendor_of(job.id), entries, is_note: true }, unused)
    }
  }
}

fn untyped(name: Str) -> Text {
  name.trim_prefix("\u{200e}").replace("\u{a0}", " ").replace("\u{2013}", "-").trim().lower_ascii()
}

fn shown(line: Line) -> ShownLine {
  cost = line.cost
  ShownLine {
    whole: WholeCost {
      title: cost.title,
      departure: cost.departure,
      cause: cost.cause,
      quantity: cost.quantity.map(quantity => Int(quantity.units)),
      whole_quantity: cost.whole_quantity.map(quantity => Int(quantity.units)),
      estimated: cost.estimated.units,
      actual: cost.actual.units,
      bills: cost.vouchers.map(
        each => "{untyped(each.vendor)}, {untyped(each.number)}, {each.amount.units}"
      ),
      awaits_bill: cost.awaits_bill,
    },
    estimated: line.estimated.units,
    share: line.share.units,
    share_before: line.share_before.units,
  }
}

fn Model.check(self, party: Int, account: Account) {
  cost = @cost(party)
  commission = @commission(party)
  charged = @charged(party)
  expect account.party == Who.all[party].name and (account.role == :owner) == (party == 0)
  expect account.supplement == @issues
  expect account.lines.map(shown) == @lines(party)
  expect account.estimated.units == @world.estimated(party)
  expect account.tolerance.units == @world.tolerance(party)
  expect account.consented.units == @consented(party)
  expect account.cost.units == cost
  if @world.rate(party) == 0 {
    expect account.commission is none and account.commission_percent is none
  } else {
    expect account.commission?.units == commission
    expect account.commission_percent?.units == @world.rate(party)
  }

  expect account.charged.units == charged
  expect account.unapproved.units == cost + commission - charged
  expect account.newly_charged.units == charged - @last_charged[party]
  expect account.receipts.map(
    each => (untyped(each.reference), each.amount.units, each.is_reversal)
  ) == @transfers_of(party).map(each => ("no. t-{each.reference}", each.cents, each.is_reversal))
  expect account.paid.units == @paid(party)
  expect account.balance.units == charged - @paid(party)
  expect account.lines.sum(line => line.share - line.share_before).units
    == cost - @last_rows.sum(row => row.shares[party])
}

test "every account agrees with the model after every action" (
  world: World,
  first: [Job; 3],
  later: Moves,
) {
  var call = PortCall.new(world.terms()), model = Model { world }
  for (sent, spelling) in sent_for(world, first, later) {
    var is_accepted = true
    perform(edit call, sent, spelling) catch _ { is_accepted = false }
    expect is_accepted == model.apply(sent)

    accounts = call.draft()
    expect accounts.size == 3
    for party, account in accounts { model.check(party, account) }
  }
}

// The remaining tests say what a party must be able to trust, and don't ask the model.

// A call with a service for each id.
fn call_with(world: World, jobs: [Job; 4]) -> PortCall {
  var call = PortCall.new(world.terms())
  for at, job in jobs {
    call.add_actual(Job { ..job.made_valid(), id: Id.all[at] }.actual(:plain))
  }

  call
}

fn bills_reaching(id: Id, totals: [Total]) -> List<Bill> {
  var bills = List<Bill>(), billed = 0
  for at, total in totals {
    cents = if total is :of(cents) { cents } else { 0 }
    charge = Charge { id: id.name, amount: Money.units(cents - billed) }
    bills.push(Bill { vendor: "port", number: "{at}", charges: [charge], is_adjustment: at > 0 })
    billed = cents
  }

  bills
}

test "a bill that changes my share is named on the line that it changes" (
  world: World,
  jobs: [Job; 4],
  id: Id,
  totals: [Total; 3],
) {
  var call = call_with(world, jobs)
  _ = call.issue()
  for bill in bills_reaching(id, totals) {
    call.add_bill(bill)
    for line in call.issue().flat_map(account => account.lines) {
      if line.share != line.share_before {
        expect line.cost.vouchers.any(voucher => voucher.number == bill.number)
      }
    }
  }
}

test "I'm never told that an item which the ship had was not used, unless it was all in parts" (
  world: World,
  jobs: [Job; 4],
  id: Id,
  total: Total,
) {
  var call = call_with(world, jobs)
  for bill in bills_reaching(id, [total]) { call.add_bill(bill) }
  had = jobs
    .filter(job => job.made_valid().rest() > 0)
    .map(job => job.work.title(world.spellings[0]))
  for line in call.draft().flat_map(account => account.lines) {
    if had.has(line.cost.title) { expect line.cost.departure != :not_used }
  }
}

// What's sent for these jobs and moves, and how it's spelled. The model only chooses it.
fn sent_for(world: World, jobs: [Job], moves: Moves) -> List<(Sent, Spelling)> {
  var model = Model { world }, history = List<Sent>(), spelled = List<(Sent, Spelling)>()
  for (move, spelling) in jobs.map(job => (Move.act(:enter(job)), Spelling.plain)) + moves {
    sent = model.next(move, history) else continue
    history.push(sent)
    _ = model.apply(sent)
    spelled.push((sent, spelling))
  }

  spelled
}

fn call_after(world: World, jobs: [Job; 4], moves: Moves) -> PortCall {
  var call = PortCall.new(world.terms())
  for (sent, spelling) in sent_for(world, jobs, moves) {
    perform(edit call, sent, spelling) catch _ {}
  }

  call
}

test "I can be refunded all of my spare money, and not a cent more" (
  world: World,
  jobs: [Job; 4],
  moves: Moves,
  advance: Slip,
) {
  var call = call_after(world, jobs, moves)
  call.receive(advance.payment("advance", :plain))
  account = call.draft()[Int(advance.who)]
  spare = max(min(-account.balance, -account.balance + account.newly_charged), 0)
  too_much = Payment { party: account.party, reference: "refund", amount: spare + 0.01 }
  expect call.refund(too_much) fails :refund_too_large(_, most) and most == spare
  if spare > 0 {
    expect call.refund(Payment { ..too_much, amount: spare }) succeeds
  }
}

test "the accounts count a reference for one party at most, and for one transfer's amount" (
  world: World,
  jobs: [Job; 4],
  moves: Moves,
) {
  var counted = Set<Text>()
  for account in call_after(world, jobs, moves).draft() {
    for reference, receipts in account.receipts.group_by(receipt => untyped(receipt.reference)) {
      total = receipts.sum(receipt => receipt.amount)
      if total == 0 { continue }
      expect counted.add(reference)
      expect receipts.last() is some(last) and last.amount == total and not last.is_reversal
    }
  }
}

// What each cost on these accounts comes to. With one service, its cause tells a part from the
// rest.
fn costs_by_cause(accounts: [Account]) -> Map<Text?, Money> {
  lines = accounts.flat_map(account => account.lines).filter(line => line.cost.actual > 0)
  Map.of(lines, line => (line.cost.cause.map(untyped), Money(line.cost.actual)))
}

test "a service's rest and parts add up to its bills and notes, however it's corrected" (
  world: World,
  jobs: [Job; 4],
  totals: [Total; 3],
) {
  versions = jobs.map(job => Job { ..job.made_valid(), id: :a }.actual(:plain))
  var call = PortCall.new(world.terms()), billed: Money = 0
  call.add_actual(versions[0])
  var listed = call.issue().sum(account => account.cost)
  for at, bill in bills_reaching(:a, totals) {
    call.add_bill(bill)
    call.correct_actual(versions[at + 1])
    billed += bill.charges[0].amount
    accounts = call.issue()
    listed += accounts.sum(account => account.lines.sum(line => line.share - line.share_before))
    expect costs_by_cause(accounts).values().sum() == billed and listed == billed
  }
}

// What these accounts have charged a party under each cause, less what they have credited.
fn charged_by_cause(accounts: [Account], who: Who) -> Map<Text?, Money> {
  var totals = Map<Text?, Money>()
  for line in accounts.filter(each => each.party == who.name).flat_map(each => each.lines) {
    totals.get_or_insert(line.cost.cause, 0) += line.share - line.share_before
  }

  totals.retain((_, total) => total != 0)
  totals
}

test "I'm credited under the cause that I was charged under" (
  world: World,
  jobs: [Job; 4],
  corrections: List<(Job, Bool)>,
) {
  var call = call_with(world, jobs), latest = jobs
  var issued = call.issue()
  for (job, is_issued) in corrections {
    call.correct_actual(job.made_valid().actual(:plain))
    latest[Int(job.id)] = job
    if is_issued { issued.append(call.issue()) }
  }

  issued.append(call.issue())
  uncorrected = call_with(world, latest).draft()
  for who in Who.all {
    expect charged_by_cause(issued, who) == charged_by_cause(uncorrected, who)
  }
}

test "at its tariff, the rest costs me just what it would have without the parts" (
  world: World,
  job: Job,
  delays: Delays,
) {
  alone = Job {
    ..job,
    work: each(Work.tugs_in, :berth),
    price: none,
    why: none,
    parting: :undivided,
  }

  borne = [alone, Job { ..alone, parting: :beyond(delays) }].map(version => {
    var call = PortCall.new(world.terms())
    call.add_actual(version.actual(:plain))
    call.draft()
      .map(account => account.lines.filter(line => line.cost.cause is none).sum(line => line.share))
  })

  expect borne[0] == borne[1]
}

test "a cause bears at least what it would if the quantity beyond the plan were its part" (
  world: World,
  job: Job,
  why: Why,
  billed: Cents?,
  other_quantity: Measure,
) {
  work = each(Work.tugs_in, :berth)
  caused = Job { ..job, id: :a, work, why, parting: :undivided }.actual(:plain)
  other = Actual {
    ..caused,
    id: "b",
    quantity: Thousandths.units(other_quantity.thousandths()),
    cause: none,
  }

  planned = Thousandths.units(world.estimate[Int(work)].quantity.thousandths())
  beyond =
    PartQuantity.of(min(caused.quantity, caused.quantity + other.quantity - planned)) else return
  as_part = Actual { ..caused, cause: none, parts: [Part { cause: why.name, quantity: beyond }] }

  borne = [caused, as_part].map(version => {
    var call = PortCall.new(world.terms())
    call.add_actual(version)
    call.add_actual(other)
    if billed is some(cents) { call.add_bill(bills_reaching(:a, [:of(cents)])[0]) }
    costs_by_cause(call.draft()).get(why.name) else 0
  })

  expect borne[0] >= borne[1]
}

test "the order in which I list the parts changes nothing" (
  world: World,
  jobs: [Job; 4],
  seed: u64,
) {
  var call = PortCall.new(world.terms()), rng = random.new(seed)
  for at, job in jobs {
    var actual = Job { ..job.made_valid(), id: Id.all[at] }.actual(:plain)
    rng.shuffle(edit actual.parts)
    call.add_actual(actual)
  }

  expect call.draft() == call_with(world, jobs).draft()
}

test "the same costs give me the same commission, however many bills and accounts it took" (
  world: World,
  jobs: [Job; 4],
  totals: [[Total; 3]; 4],
) {
  var gradual = call_with(world, jobs), direct = call_with(world, jobs)
  var issued = gradual.issue()
  for at, id in Id.all {
    for bill in bills_reaching(id, totals[at]) {
      gradual.add_bill(Bill { ..bill, vendor: id.name })
      issued.append(gradual.issue())
    }

    direct.add_bill(Bill { ..bills_reaching(id, totals[at].last_items(1))[0], vendor: id.name })
  }

  for account in direct.issue() {
    mine = issued.filter(each => each.party == account.party)
    expect mine.last() is some(last) and last.commission == account.commission
    expect mine.sum(each => each.newly_charged) == account.charged
  }
}

test "another party's commission changes nothing on my account" (
  world: World,
  jobs: [Job; 4],
  moves: Moves,
  other: Who,
) {
  var without = world
  without.commissions[Int(other)] = none
  var call = PortCall.new(world.terms()), twin = PortCall.new(without.terms())
  for (sent, spelling) in sent_for(world, jobs, moves) {
    // Both calls get the same entries, so neither has a refund that the commission rules out.
    perform(edit call, sent, spelling) catch _ { continue }
    perform(edit twin, sent, spelling)
    expect call.draft().filter(account => account.party != other.name)
      == twin.draft().filter(account => account.party != other.name)
  }
}
