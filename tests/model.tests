// Runs generated calls through the library and through a plain model, which counts in cents and
// shares no code with it.

import portcall {
  Actual, Agreement, Bill, Charge, Consent, Item, Money, Party, Payment, PortCall, Shares, Tariff,
  Terms, Thousandths, Tolerance,
}

type Who = owner | time_hirer | voyage_hirer
type Why = engine | weather
type Work = tugs | berth | repair  // The estimate has the first two.
type Id = a | b | c | d

type Cents = Int where 0 <= it <= 5000
type Few = Int where 0 <= it <= 4
type Split = [Few; 3] where it.any(weight => weight > 0)

// `splits` says who bears tugs, berth, engine and weather.
data World { splits: [Split; 4], estimates: [Cents; 2], percents: [Few; 3], floor: Cents }
data Job { id: Id, work: Work, quantity: Few, price: Cents?, why: Why? }

type Action =
  | enter(Job)
  | correct(Job)
  | bill(number: Few, Id, Cents)
  | credit(number: Few, Id, Cents)
  | pay(Who, Cents)
  | refund(Who, Cents)
  | consent(Who, Cents)
  | issue

type Actions = List<Action> where it.size <= 40

const planned_quantity = 3
const cents_each = 333  // Every tariff has this rate.

type Model {
  world: World,
  jobs: List<Job> = [],
  billed: Map<Id, Int> = Map(),
  numbers: List<Int> = [],
  paid: [Int; 3] = [0; 3],
  consented: [Int; 3] = [0; 3],
  last_charged: [Int; 3] = [0; 3],
  last_cost: [Int; 3] = [0; 3],
}

// Rounds each share down, and hands out the odd cents one at a time.
fn share_of(cents: Int, split: Split, party: Int) -> Int {
  whole = split.sum()
  var shares = split.map(weight => cents * weight / whole)
  var remainders = split.map(weight => cents * weight % whole)
  while shares.sum() < cents {
    var best = 0
    for at in 1..3 {
      if remainders[at] > remainders[best] { best = at }
    }

    shares[best] += 1
    remainders[best] = -1
  }

  shares[party]
}

fn Model.cost_of(self, job: Job) -> Int {
  @billed.get(job.id) else job.price else job.quantity * cents_each
}

fn Model.cost(self, party: Int) -> Int {
  var total = 0
  for work in Work.all {
    jobs = @jobs.filter(job => job.work == work)
    estimate = if work == :repair { 0 } else { @world.estimates[Int(work)] }
    var planned = 0, left = planned_quantity
    for job in jobs.filter(job => job.why is none) + jobs.filter(job => job.why is not none) {
      var allowed = 0
      for _ in 0..min(job.quantity, left) {
        allowed += estimate * left / planned_quantity - estimate * (left - 1) / planned_quantity
        left -= 1
      }

      extra = if job.why is none { 0 } else { max(@cost_of(job) - allowed, 0) }
      planned += @cost_of(job) - extra
      if job.why is some(why) { total += share_of(extra, @world.splits[2 + Int(why)], party) }
    }

    if work != :repair { total += share_of(planned, @world.splits[Int(work)], party) }
  }

  total
}

fn Model.estimated(self, party: Int) -> Int {
  share_of(@world.estimates[0], @world.splits[0], party)
    + share_of(@world.estimates[1], @world.splits[1], party)
}

fn Model.charged(self, party: Int) -> Int {
  tolerance = max(@estimated(party) * @world.percents[party] / 100, @world.floor)
  min(@cost(party), @estimated(party) + tolerance + @consented[party])
}

// Returns whether the action is accepted.
fn Model.apply(edit self, action: Action) -> Bool {
  match action {
    :enter(job) | :correct(job) => {
      at = @jobs.find_where(each => each.id == job.id)
      if job.work == :repair and job.why is none { return false }
      if (at is none) != (action is :enter(_)) { return false }
      if at is some(found) { @jobs[found] = job } else { @jobs.push(job) }
    }
    :bill(number, id, cents) => {
      if @numbers.has(number) or @billed.has(id) or not @jobs.any(job => job.id == id) {
        return false
      }

      @numbers.push(number)
      @billed[id] = cents
    }
    :credit(number, id, cents) => {
      billed = @billed.get(id) else return false
      if @numbers.has(number) or cents > billed { return false }
      @numbers.push(number)
      @billed[id] = billed - cents
    }
    :pay(who, cents) => @paid[Int(who)] += cents + 1
    :refund(who, cents) => {
      if @paid[Int(who)] - (cents + 1) < @last_charged[Int(who)] { return false }
      @paid[Int(who)] -= cents + 1
    }
    :consent(who, cents) => @consented[Int(who)] += cents + 1
    :issue => for party in 0..3 {
      @last_charged[party] = @charged(party)
      @last_cost[party] = @cost(party)
    }
  }

  true
}

fn World.shares(self, at: Int) -> Shares {
  Map.of(Who.all, who => (Text(who.name), @splits[at][Int(who)]))
}

fn World.party(self, who: Who) -> Party {
  percent = portcall.Hundredths(@percents[Int(who)])
  Party { name: who.name, tolerance: Tolerance { percent, at_least: Money.units(@floor) } }
}

fn World.terms(self) -> Terms {
  Terms {
    tariffs: Map.of(Work.all, work => (Text(work.name), Tariff { rate: 3.33 })),
    estimate: [Work.tugs, :berth].map(work => Item {
      service: work.name,
      quantity: 3,
      price: Money.units(@estimates[Int(work)]),
    }),
    agreement: Agreement {
      owner: @party(:owner),
      hirers: [@party(:time_hirer), @party(:voyage_hirer)],
      headings: Map.of_pairs([("tugs", @shares(0)), ("berth", @shares(1))]),
      causes: Map.of_pairs([("engine", @shares(2)), ("weather", @shares(3))]),
    },
  }
}

fn Job.actual(self) -> Actual {
  Actual {
    id: @id.name,
    service: @work.name,
    quantity: Thousandths(@quantity),
    price: @price.map(cents => Money.units(cents)),
    cause: @why.map(why => Text(why.name)),
  }
}

fn bill_of(number: Int, id: Id, cents: Int, is_adjustment: Bool) -> Bill {
  charge = Charge { id: id.name, amount: Money.units(cents) }
  Bill { vendor: "Port", number: "{number}", charges: [charge], is_adjustment }
}

// Payments and consents are for a cent more than the action says, so that none is for nothing.
fn perform(edit call: PortCall, action: Action, reference: Str) {
  match action {
    :enter(job) => call.add_actual(job.actual())
    :correct(job) => call.correct_actual(job.actual())
    :bill(number, id, cents) => call.add_bill(bill_of(number, id, cents, false))
    :credit(number, id, cents) => call.add_bill(bill_of(number, id, -cents, true))
    :pay(who, cents) =>
      call.receive(Payment { party: who.name, reference, amount: Money.units(cents + 1) })
    :refund(who, cents) =>
      call.refund(Payment { party: who.name, reference, amount: Money.units(cents + 1) })
    :consent(who, cents) =>
      call.add_consent(Consent { party: who.name, reference, amount: Money.units(cents + 1) })
    :issue => expect call.draft() == call.issue()
  }
}

test "every account agrees with the model after every action" (
  world: World,
  first: [Job; 3],
  later: Actions,
) {
  var call = PortCall.new(world.terms()), model = Model { world }
  for at, action in first.map(job => Action.enter(job)) + later {
    var is_accepted = true
    perform(edit call, action, "{at}") catch _ { is_accepted = false }
    expect is_accepted == model.apply(action)

    for party, account in call.draft() {
      expect account.estimated.units == model.estimated(party)
      expect account.charged.units == model.charged(party)
      expect account.unapproved.units == model.cost(party) - model.charged(party)
      expect account.newly_charged.units == model.charged(party) - model.last_charged[party]
      expect account.balance.units == model.charged(party) - model.paid[party]
      expect account.lines.sum(line => line.share - line.share_before).units
        == model.cost(party) - model.last_cost[party]
    }
  }
}
