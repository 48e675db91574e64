// A plain model of a call, which counts in cents and shares no code with the library.

import portcall { Account, Departure, Line }
import ./inputs {
  Heading, Id, Invoice, Job, Sent, Split, Vendor, Who, Why, Work, World, planned_work, step_length,
  untyped,
}

pub data Model {
  world: World,
  jobs: List<Job> = [],
  invoices: List<(Invoice, Int)> = [],
  transfers: List<Transfer> = [],
  consents: List<Given> = [],
  last_charged: [Int; 3] = [0; 3],
  last_rows: List<Row> = [],
  issues: Int = 0,
}

pub data Transfer { who: Who, reference: Int, cents: Int, is_reversal: Bool = false }

pub data Given { who: Who, reference: Int, cents: Int }

// A cost as the accounts should show it, with each party's part. It's absent if it's for a cause or
// a part that its job doesn't have.
pub data Row { whole: WholeCost, estimates: List<Int>, shares: List<Int>, is_absent: Bool }

pub data WholeCost {
  title: Text,
  departure: Departure,
  cause: Text?,
  quantity: Int? = none,
  whole_quantity: Int? = none,
  estimated: Int,
  actual: Int,
  bills: List<Text>,
  awaits_bill: Bool,
}

data ShownLine { whole: WholeCost, estimated: Int, share: Int, share_before: Int }

// Rounds each share down, and hands out the odd cents one at a time.
fn shares_of(cents: Int, split: [Int]) -> List<Int> {
  whole = split.sum()
  var shares = split.map(weight => cents * weight / whole)
  var remainders = split.map(weight => cents * weight % whole)
  while shares.sum() < cents {
    var best = 0
    for at in 1..split.size {
      if remainders[at] > remainders[best] { best = at }
    }

    shares[best] += 1
    remainders[best] = -1
  }

  shares
}

pub fn Model.billed(self, id: Id) -> Int? {
  totals = @invoices.filter_map(((invoice, _)) => invoice.total_for(id))
  if totals.is_empty() { none } else { totals.sum() }
}

pub fn Model.vendor_of(self, id: Id) -> Vendor? {
  (latest, _) =
    try @invoices.last_where(((each, _)) => not each.is_note and each.total_for(id) is not none)
  latest.vendor
}

// Prices the thousandths that fall in each band, and rounds the total half up.
fn World.tariff_price(self, work: Work, thousandths: Int) -> Int {
  scale = @scales[Int(work.service)]
  var exact = 0, left = thousandths
  if left == 0 { return 0 }
  for band in 0..=scale.steps {
    used = if band == scale.steps { left } else { min(left, step_length) }
    exact += used * scale.rates[band]
    left -= used
  }

  max(exact / 10_000_000 + if exact % 10_000_000 >= 5_000_000 { 1 } else { 0 }, scale.minimum)
}

fn World.estimate_of(self, work: Work) -> Int {
  planned = @estimate[Int(work)]
  planned.price else @tariff_price(work, planned.quantity.thousandths())
}

fn World.split_of(self, work: Work) -> Split {
  heading: Heading = @estimate[Int(work)].heading else if work == :berth { :berth } else { :tugs }
  @headings[Int(heading)]
}

fn Model.cost_of(self, job: Job) -> Int {
  @billed(job.id) else job.price else @world.tariff_price(job.work, job.whole())
}

fn Model.rest_cost(self, job: Job) -> Int { @cost_as_rest(job, job.rest()) }

// What this many thousandths of a job would take, if the others were in parts.
fn Model.cost_as_rest(self, job: Job, rest: Int) -> Int {
  if rest == job.whole() { return @cost_of(job) }
  tariff = @world.tariff_price(job.work, job.whole())
  if job.price is not none or tariff == 0 { return @cost_of(job) * rest / job.whole() }
  @cost_of(job) * @world.tariff_price(job.work, rest) / tariff
}

// The thousandths of its item's planned quantity that the jobs ahead of this one have left.
fn Model.left_for(self, job: Job) -> Int {
  alike = @jobs.filter(each => each.work == job.work)
  queue = alike.filter(each => each.why is none) + alike.filter(each => each.why is not none)
  ahead = queue[..queue.find(job) else never].sum(each => each.rest())
  max(@world.estimate[Int(job.work)].quantity.thousandths() - ahead, 0)
}

// What neither a job's cause nor its parts bear.
fn Model.covered(self, job: Job) -> Int {
  if job.why is none { return @rest_cost(job) }
  if not planned_work.has(job.work) { return 0 }

  planned = @world.estimate[Int(job.work)].quantity.thousandths()
  before = @left_for(job)
  after = max(before - job.quantity.thousandths(), 0)
  estimate = @world.estimate_of(job.work)
  min(@cost_as_rest(job, before - after), estimate * before / planned - estimate * after / planned)
}

fn Model.bills_for(self, job: Job) -> List<Text> {
  @invoices.filter_map(((invoice, number)) => {
    "{invoice.vendor.name}, no. t-{number}, {try invoice.total_for(job.id)}"
  })
}

fn Model.awaits_bill(self, job: Job) -> Bool { @bills_for(job).is_empty() and @cost_of(job) > 0 }

fn WholeCost.row(self, split: Split, is_absent: Bool = false) -> Row {
  estimates = shares_of(@estimated, split)
  Row { whole: self, estimates, shares: shares_of(@actual, split), is_absent }
}

fn Model.planned_row(self, work: Work) -> Row {
  jobs = @jobs.filter(
    job => job.work == work
      and not job.is_wholly_in_parts()
      and (job.why is none or min(@left_for(job), job.quantity.thousandths()) > 0)
  )
  estimated = @world.estimate_of(work)
  actual = jobs.sum(job => @covered(job))
  is_used = actual > 0 or jobs.any(job => job.quantity.thousandths() > 0)
  WholeCost {
    title: work.title(@world.spellings[0]),
    departure: if is_used { outcome(actual - estimated) } else { :not_used },
    cause: none,
    estimated,
    actual,
    bills: jobs.flat_map(job => @bills_for(job)),
    awaits_bill: jobs.any(job => @awaits_bill(job)),
  }.row(@world.split_of(work))
}

table outcome(overrun: Int) -> Departure {
  0    => :as_estimated
  1..  => :dearer
  else => :cheaper
}

// A row for every cause. One that isn't the job's costs nothing.
fn Model.caused_rows(self, job: Job) -> List<Row> {
  Why.all.map(
    why => WholeCost {
      title: job.work.title(job.spelling),
      departure: if planned_work.has(job.work) { :extra } else { :added },
      cause: @world.spellings[1].typed(why.name),
      estimated: 0,
      actual: if job.why == why { @rest_cost(job) - @covered(job) } else { 0 },
      bills: @bills_for(job),
      awaits_bill: @awaits_bill(job),
    }.row(@world.causes[Int(why)], is_absent: job.why != why)
  )
}

// A row for every cause. One that the job has no part for costs nothing.
fn Model.part_rows(self, job: Job) -> List<Row> {
  quantities = Why.all.map(
    why => job.delays().filter(delay => delay.why == why).sum(delay => delay.quantity.thousandths())
  )
  left = @cost_of(job) - @rest_cost(job)
  Why.all.map(
    why => WholeCost {
      title: job.work.title(job.spelling),
      departure: :part,
      cause: @world.spellings[1].typed(why.name),
      quantity: quantities[Int(why)],
      whole_quantity: job.whole(),
      estimated: 0,
      actual: if left == 0 { 0 } else { shares_of(left, quantities)[Int(why)] },
      bills: @bills_for(job),
      awaits_bill: @awaits_bill(job),
    }.row(@world.causes[Int(why)], is_absent: quantities[Int(why)] == 0)
  )
}

fn Model.rows(self) -> List<Row> {
  planned_work.map(work => @planned_row(work))
    + @jobs.flat_map(job => @caused_rows(job) + @part_rows(job))
}

fn Model.cost(self, party: Int) -> Int { @rows().sum(row => row.shares[party]) }

fn Row.as_credit(self, last: Row) -> WholeCost {
  WholeCost {
    ..@whole,
    title: last.whole.title,
    departure: last.whole.departure,
    bills: [],
    awaits_bill: false,
  }
}

fn Model.lines(self, party: Int) -> List<ShownLine> {
  var lines = List<ShownLine>()
  for at, row in @rows() {
    last = @last_rows.get(at)
    line = ShownLine {
      whole: if row.is_absent and last is some(earlier) {
        row.as_credit(earlier)
      } else {
        row.whole
      },
      estimated: row.estimates[party],
      share: row.shares[party],
      share_before: last.map(earlier => earlier.shares[party]) else 0,
    }

    if last != row and line.estimated + line.share + line.share_before > 0 { lines.push(line) }
  }

  lines
}

fn World.estimated(self, party: Int) -> Int {
  planned_work.sum(work => shares_of(@estimate_of(work), @split_of(work))[party])
}

fn World.tolerance(self, party: Int) -> Int {
  leeway = @leeways[party]
  max(@estimated(party) * leeway.hundredths_of_a_percent / 10_000, leeway.floor)
}

fn Model.commission(self, party: Int) -> Int {
  exact = @cost(party) * @world.rate(party)
  exact / 10_000 + if exact % 10_000 >= 5000 { 1 } else { 0 }
}

fn Model.consented(self, party: Int) -> Int {
  @consents.filter(given => Int(given.who) == party).sum(given => given.cents)
}

fn Model.find_consent(self, who: Who, reference: Int) -> Size? {
  @consents.find_where(given => given.who == who and given.reference == reference)
}

fn Model.charged(self, party: Int) -> Int {
  accepted = @world.estimated(party) + @world.tolerance(party) + @consented(party)
  min(@cost(party) + @commission(party), accepted)
}

fn Model.transfers_of(self, party: Int) -> List<Transfer> {
  @transfers.filter(transfer => Int(transfer.who) == party)
}

fn Model.paid(self, party: Int) -> Int { @transfers_of(party).sum(transfer => transfer.cents) }

// The last entry under a reference stands, unless it's a reversal.
fn Model.standing(self, reference: Int) -> Transfer? {
  last = try @transfers.last_where(transfer => transfer.reference == reference)
  if last.is_reversal { none } else { last }
}

// Returns whether the action is accepted.
pub fn Model.apply(edit self, sent: Sent) -> Bool {
  match sent {
    :enter(job) | :correct(job) => {
      at = @jobs.find_where(each => each.id == job.id)
      if not job.is_valid() { return false }
      if (at is none) != (sent is :enter(_)) { return false }
      if at is some(found) { @jobs[found] = job } else { @jobs.push(job) }
    }
    :bill(invoice, number) => {
      if @invoices.any(((other, used)) => other.vendor == invoice.vendor and used == number) {
        return false
      }

      for id in Id.all {
        total = invoice.total_for(id) else continue
        if not @jobs.any(job => job.id == id) { return false }
        if not invoice.is_note and (@billed(id) else 0) != 0 { return false }
        if invoice.is_note and @vendor_of(id) != invoice.vendor { return false }
        if (@billed(id) else 0) + total < 0 { return false }
      }

      @invoices.push((invoice, number))
    }
    :pay(slip, reference) | :refund(slip, reference) => {
      cents = if sent is :pay(_, _) { slip.amount() } else { -slip.amount() }
      if @standing(reference) is not none { return false }
      party = Int(slip.who)
      if cents < 0 and @paid(party) + cents < max(@last_charged[party], @charged(party)) {
        return false
      }

      @transfers.push(Transfer { who: slip.who, reference, cents })
    }
    :reverse(who, reference) => {
      original = @standing(reference) else return false
      if original.who != who { return false }
      @transfers.push(Transfer { ..original, cents: -original.cents, is_reversal: true })
    }
    :consent(slip, reference) => {
      if @find_consent(slip.who, reference) is not none { return false }
      @consents.push(Given { who: slip.who, reference, cents: slip.amount() })
    }
    :withdraw(who, reference) => {
      at = @find_consent(who, reference) else return false
      @consents.remove(at)
    }
    :issue => {
      for party in 0..3 { @last_charged[party] = @charged(party) }
      @last_rows = @rows()
      @issues += 1
    }
  }

  true
}

fn shown(line: Line) -> ShownLine {
  cost = line.cost
  ShownLine {
    whole: WholeCost {
      title: cost.title,
      departure: cost.departure,
      cause: cost.cause,
      quantity: cost.quantity.map(quantity => Int(quantity.units)),
      whole_quantity: cost.whole_quantity.map(quantity => Int(quantity.units)),
      estimated: cost.estimated.units,
      actual: cost.actual.units,
      bills: cost.vouchers.map(
        each => "{untyped(each.vendor)}, {untyped(each.number)}, {each.amount.units}"
      ),
      awaits_bill: cost.awaits_bill,
    },
    estimated: line.estimated.units,
    share: line.share.units,
    share_before: line.share_before.units,
  }
}

// Expects every field of the party's account to be what the model says.
pub fn Model.check(self, party: Int, account: Account) {
  cost = @cost(party)
  commission = @commission(party)
  charged = @charged(party)
  expect account.party == Who.all[party].name and (account.role == :owner) == (party == 0)
  expect account.supplement == @issues
  expect account.lines.map(shown) == @lines(party)
  expect account.estimated.units == @world.estimated(party)
  expect account.tolerance.units == @world.tolerance(party)
  expect account.consented.units == @consented(party)
  expect account.cost.units == cost
  if @world.rate(party) == 0 {
    expect account.commission is none and account.commission_percent is none
  } else {
    expect account.commission?.units == commission
    expect account.commission_percent?.units == @world.rate(party)
  }

  expect account.charged.units == charged
  expect account.unapproved.units == cost + commission - charged
  expect account.newly_charged.units == charged - @last_charged[party]
  expect account.receipts.map(
    each => (untyped(each.reference), each.amount.units, each.is_reversal)
  ) == @transfers_of(party).map(each => ("no. t-{each.reference}", each.cents, each.is_reversal))
  expect account.paid.units == @paid(party)
  expect account.balance.units == charged - @paid(party)
  expect account.lines.sum(line => line.share - line.share_before).units
    == cost - @last_rows.sum(row => row.shares[party])
}
