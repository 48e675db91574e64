// Runs generated calls through the library and through a plain model, which counts in cents and
// shares no code with it.

import portcall {
  Actual, Agreement, Bill, Charge, Consent, Item, Money, Party, Payment, PortCall, Shares, Tariff,
  Terms, Thousandths, Tolerance,
}

type Who = owner | time_hirer | voyage_hirer
type Why = engine | weather
type Work = tugs | berth | repair  // The estimate has the first two.
type Id = a | b | c | d
type Vendor = port | chandler

// The model never sees how a name was typed, so that can't change its answers.
type Spelling = plain | capitals | padded

fn Spelling.typed(self, name: Str) -> Text {
  match self {
    :plain => name
    :capitals => name.upper_ascii()
    :padded => " {name}  "
  }
}

type Cents = Int where 0 <= it <= 5000
type Few = Int where 0 <= it <= 4
type Split = [Few; 3] where it.any(weight => weight > 0)

// `splits` says who bears tugs, berth, engine and weather.
data World { splits: [Split; 4], estimates: [Cents; 2], percents: [Few; 3], floor: Cents }
data Job { id: Id, work: Work, quantity: Few, price: Cents?, why: Why? }

// A bill, or a credit or debit note. It may charge for one service more than once. Its number is
// new, unless it's given one of a few that others may have too.
data Invoice { vendor: Vendor, number: Few?, entries: Entries, is_note: Bool }
data Entry { id: Id, cents: Cents, is_credit: Bool }
type Entries = List<Entry> where 1 <= it.size <= 3

// Money or a consent. Its reference is chosen as an invoice's number is.
data Slip { who: Who, cents: Cents, reference: Few? }

type Action =
  | enter(Job)
  | correct(Job)
  | bill(Invoice)
  | pay(Slip)
  | refund(Slip)
  | consent(Slip)
  | issue

// Besides any action, a step can bill every service that has no bill, adjust one that has, or send
// an earlier action again. Few generated actions would do those by chance.
type Move =
  | act(Action)
  | bill_the_rest(Vendor, Cents)
  | adjust(Vendor, Cents, is_credit: Bool)
  | again(back: Few)

type Moves = List<(Move, Spelling)> where it.size <= 40

// An action, with the number or reference that it was first sent under.
data Sent { action: Action, reference: Int }

const planned_quantity = 3
const cents_each = 333  // Every tariff has this rate.

type Model {
  world: World,
  jobs: List<Job> = [],
  invoices: List<(Invoice, Int)> = [],
  transfers: List<Int> = [],
  consents: List<(Who, Int)> = [],
  paid: [Int; 3] = [0; 3],
  consented: [Int; 3] = [0; 3],
  last_charged: [Int; 3] = [0; 3],
  last_cost: [Int; 3] = [0; 3],
}

// Rounds each share down, and hands out the odd cents one at a time.
fn share_of(cents: Int, split: Split, party: Int) -> Int {
  whole = split.sum()
  var shares = split.map(weight => cents * weight / whole)
  var remainders = split.map(weight => cents * weight % whole)
  while shares.sum() < cents {
    var best = 0
    for at in 1..3 {
      if remainders[at] > remainders[best] { best = at }
    }

    shares[best] += 1
    remainders[best] = -1
  }

  shares[party]
}

// This is a cent more than the slip says, so that none is for nothing.
fn Slip.amount(self) -> Int { @cents + 1 }

fn Entry.amount(self) -> Int {
  if @is_credit { -@cents } else { @cents }
}

fn Invoice.total_for(self, id: Id) -> Int? {
  entries = @entries.filter(entry => entry.id == id)
  if entries.is_empty() { none } else { entries.sum(entry => entry.amount()) }
}

fn Model.billed(self, id: Id) -> Int? {
  totals = @invoices.filter_map(((invoice, _)) => invoice.total_for(id))
  if totals.is_empty() { none } else { totals.sum() }
}

fn Model.cost_of(self, job: Job) -> Int {
  @billed(job.id) else job.price else job.quantity * cents_each
}

fn Model.cost(self, party: Int) -> Int {
  var total = 0
  for work in Work.all {
    jobs = @jobs.filter(job => job.work == work)
    estimate = if work == :repair { 0 } else { @world.estimates[Int(work)] }
    var planned = 0, left = planned_quantity
    for job in jobs.filter(job => job.why is none) + jobs.filter(job => job.why is not none) {
      var allowed = 0
      for _ in 0..min(job.quantity, left) {
        allowed += estimate * left / planned_quantity - estimate * (left - 1) / planned_quantity
        left -= 1
      }

      extra = if job.why is none { 0 } else { max(@cost_of(job) - allowed, 0) }
      planned += @cost_of(job) - extra
      if job.why is some(why) { total += share_of(extra, @world.splits[2 + Int(why)], party) }
    }

    if work != :repair { total += share_of(planned, @world.splits[Int(work)], party) }
  }

  total
}

fn Model.estimated(self, party: Int) -> Int {
  share_of(@world.estimates[0], @world.splits[0], party)
    + share_of(@world.estimates[1], @world.splits[1], party)
}

fn Model.charged(self, party: Int) -> Int {
  tolerance = max(@estimated(party) * @world.percents[party] / 100, @world.floor)
  min(@cost(party), @estimated(party) + tolerance + @consented[party])
}

// Returns whether the action is accepted.
fn Model.apply(edit self, sent: Sent) -> Bool {
  match sent.action {
    :enter(job) | :correct(job) => {
      at = @jobs.find_where(each => each.id == job.id)
      if job.work == :repair and job.why is none { return false }
      if (at is none) != (sent.action is :enter(_)) { return false }
      if at is some(found) { @jobs[found] = job } else { @jobs.push(job) }
    }
    :bill(invoice) => {
      if @invoices.any(
        ((other, number)) => other.vendor == invoice.vendor and number == sent.reference
      ) {
        return false
      }

      for id in Id.all {
        total = invoice.total_for(id) else continue
        if not @jobs.any(job => job.id == id) { return false }
        if invoice.is_note == (@billed(id) is none) { return false }
        if (@billed(id) else 0) + total < 0 { return false }
      }

      @invoices.push((invoice, sent.reference))
    }
    :pay(slip) | :refund(slip) => {
      paid = @paid[Int(slip.who)]
        + if sent.action is :pay(_) { slip.amount() } else { -slip.amount() }
      if @transfers.has(sent.reference) { return false }
      if sent.action is :refund(_) and paid < @last_charged[Int(slip.who)] { return false }
      @transfers.push(sent.reference)
      @paid[Int(slip.who)] = paid
    }
    :consent(slip) => {
      if @consents.has((slip.who, sent.reference)) { return false }
      @consents.push((slip.who, sent.reference))
      @consented[Int(slip.who)] += slip.amount()
    }
    :issue => for party in 0..3 {
      @last_charged[party] = @charged(party)
      @last_cost[party] = @cost(party)
    }
  }

  true
}

fn World.shares(self, at: Int) -> Shares {
  Map.of(Who.all, who => (Text(who.name), @splits[at][Int(who)]))
}

fn World.party(self, who: Who) -> Party {
  percent = portcall.Hundredths(@percents[Int(who)])
  Party { name: who.name, tolerance: Tolerance { percent, at_least: Money.units(@floor) } }
}

fn World.terms(self) -> Terms {
  Terms {
    tariffs: Map.of(Work.all, work => (Text(work.name), Tariff { rate: 3.33 })),
    estimate: [Work.tugs, :berth].map(work => Item {
      service: work.name,
      quantity: 3,
      price: Money.units(@estimates[Int(work)]),
    }),
    agreement: Agreement {
      owner: @party(:owner),
      hirers: [@party(:time_hirer), @party(:voyage_hirer)],
      headings: Map.of_pairs([("tugs", @shares(0)), ("berth", @shares(1))]),
      causes: Map.of_pairs([("engine", @shares(2)), ("weather", @shares(3))]),
    },
  }
}

fn Job.actual(self, spelling: Spelling) -> Actual {
  Actual {
    id: spelling.typed(@id.name),
    service: spelling.typed(@work.name),
    quantity: Thousandths(@quantity),
    price: @price.map(cents => Money.units(cents)),
    cause: @why.map(why => spelling.typed(why.name)),
  }
}

fn Invoice.bill(self, number: Str, spelling: Spelling) -> Bill {
  Bill {
    vendor: spelling.typed(@vendor.name),
    number,
    charges: @entries.map(entry => Charge {
      id: spelling.typed(entry.id.name),
      amount: Money.units(entry.amount()),
    }),
    is_adjustment: @is_note,
  }
}

fn Slip.payment(self, reference: Str, spelling: Spelling) -> Payment {
  Payment { party: spelling.typed(@who.name), reference, amount: Money.units(@amount()) }
}

fn perform(edit call: PortCall, sent: Sent, spelling: Spelling) {
  reference = spelling.typed("no. {sent.reference}")
  match sent.action {
    :enter(job) => call.add_actual(job.actual(spelling))
    :correct(job) => call.correct_actual(job.actual(spelling))
    :bill(invoice) => call.add_bill(invoice.bill(reference, spelling))
    :pay(slip) => call.receive(slip.payment(reference, spelling))
    :refund(slip) => call.refund(slip.payment(reference, spelling))
    :consent(slip) => {
      Payment { party, amount, .. } = slip.payment(reference, spelling)
      call.add_consent(Consent { party, reference, amount })
    }
    :issue => expect call.draft() == call.issue()
  }
}

// What a move sends, or none if there's nothing for it to do.
fn Model.next(self, move: Move, history: [Sent]) -> Sent? {
  action: Action = match move {
    :act(action) => action
    :again(back) => return try history.get(history.size - 1 - back)
    :bill_the_rest(vendor, cents) => {
      unbilled = @jobs.filter(job => @billed(job.id) is none).first_items(3)
      entries = try Entries.of(unbilled.map(job => Entry { id: job.id, cents, is_credit: false }))
      :bill(Invoice { vendor, number: none, entries, is_note: false })
    }
    :adjust(vendor, cents, is_credit) => {
      job = try @jobs.last_where(job => @billed(job.id) is not none)
      entries: Entries = [Entry { id: job.id, cents, is_credit }]
      :bill(Invoice { vendor, number: none, entries, is_note: true })
    }
  }

  chosen: Few? = match action {
    :bill(invoice) => invoice.number
    :pay(slip) | :refund(slip) | :consent(slip) => slip.reference
    :enter(_) | :correct(_) | :issue => none
  }

  Sent { action, reference: if chosen is some(few) { few } else { 100 + history.size } }
}

test "every account agrees with the model after every action" (
  world: World,
  first: [Job; 3],
  later: Moves,
) {
  var call = PortCall.new(world.terms()), model = Model { world }, history = List<Sent>()
  for (move, spelling) in first.map(job => (Move.act(:enter(job)), Spelling.plain)) + later {
    sent = model.next(move, history) else continue
    history.push(sent)
    var is_accepted = true
    perform(edit call, sent, spelling) catch _ { is_accepted = false }
    expect is_accepted == model.apply(sent)

    for party, account in call.draft() {
      expect account.estimated.units == model.estimated(party)
      expect account.charged.units == model.charged(party)
      expect account.unapproved.units == model.cost(party) - model.charged(party)
      expect account.newly_charged.units == model.charged(party) - model.last_charged[party]
      expect account.balance.units == model.charged(party) - model.paid[party]
      expect account.lines.sum(line => line.share - line.share_before).units
        == model.cost(party) - model.last_cost[party]
    }
  }
}
