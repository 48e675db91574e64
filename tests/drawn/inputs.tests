// The terms and entries that tests draw at random, as plain numbers and cases.

pub type Who = owner | time_hirer | voyage_hirer
pub type Why = engine | weather | cargo
pub type Service = tugs | berth | repair
pub type Heading = tugs | berth | port
pub type Id = a | b | c | d
pub type Vendor = port | chandler

// The estimate has the first three.
pub table Work | service: Service | occasion: Str? {
  tugs_in      | :tugs            | "arrival"
  tugs_out     | :tugs            | "departure"
  berth        | :berth           | none
  shifting     | :tugs            | "shifting"
  repair       | :repair          | none
}

pub const planned_work = [Work.tugs_in, :tugs_out, :berth]

// The model only uses a spelling to write a title, so none can change its figures.
pub type Spelling = plain | capitals | padded | pasted

pub fn Spelling.typed(self, name: Str) -> Text {
  match self {
    :plain => name
    :capitals => name.upper_ascii()
    :padded => " {name}  "
    :pasted => "\u{200e}{name.replace(" ", "\u{a0}").replace("-", "\u{2013}")}"
  }
}

pub fn untyped(name: Str) -> Text {
  name.trim_prefix("\u{200e}").replace("\u{a0}", " ").replace("\u{2013}", "-").trim().lower_ascii()
}

pub fn Work.title(self, spelling: Spelling) -> Text {
  service = spelling.typed(@service.name)
  if @occasion is some(name) { "{service} ({spelling.typed(name)})" } else { service }
}

pub type Cents = Int where 0 <= it <= 5000
pub type Few = Int where 0 <= it <= 4
pub type Split = [Few; 3] where it.any(weight => weight > 0)

// A quantity, which is often whole so that it can meet the estimate or a tariff's step exactly.
pub data Measure { whole: Few, fraction: Fraction }

pub table Fraction | thousandths: Int {
  nothing          | 0
  least            | 1
  third            | 333
  half             | 500
}

pub fn Measure.thousandths(self) -> Int { @whole * 1000 + @fraction.thousandths }

// A tariff. Each of its rates is in millionths, and the later ones start after 1.5 and 3 units.
pub data Scale { rates: [Micros; 3], steps: StepCount, minimum: Cents }
pub type Micros = Int where 0 <= it <= 20_000_000
pub type StepCount = Int where 0 <= it <= 2
pub const step_length = 1500

pub data Planned { quantity: SomeMeasure, price: Cents?, heading: Heading? }
pub type SomeMeasure = Measure where it.thousandths() > 0

pub data Leeway { hundredths_of_a_percent: Cents, floor: Cents }

// In hundredths of a percent.
pub type Commission = Int where 0 <= it <= 10_000

pub data World {
  headings: [Split; 3],
  causes: [Split; 3],
  scales: [Scale; 3],
  estimate: [Planned; 3],
  leeways: [Leeway; 3],
  commissions: [Commission?; 3],
  spellings: [Spelling; 3],  // of the names in the estimate, of clauses and tariffs, and in shares
}

pub fn World.rate(self, party: Int) -> Commission { @commissions[party] else 0 }

pub data Job {
  id: Id,
  work: Work,
  quantity: Measure,
  price: Cents?,
  why: Why?,
  parting: Parting,
  spelling: Spelling,
}

// Parts that are `within` a job's quantity are entered as they were drawn, and most are refused.
// The others are made valid, and are either `beyond` its quantity or take its place.
pub type Parting = undivided | within(Delays) | beyond(Delays) | wholly(Delays)
pub type Delays = List<Delay> where it.size <= 4
pub data Delay { why: Why, quantity: SomeMeasure }

pub fn Job.delays(self) -> List<Delay> {
  match @parting {
    :within(delays) => delays
    :beyond(delays) | :wholly(delays) if @why is none =>
      Map.of(delays, delay => (delay.why, delay)).values()
    else => []
  }
}

// These three are in thousandths.
pub fn Job.delayed(self) -> Int { @delays().sum(delay => delay.quantity.thousandths()) }

pub fn Job.whole(self) -> Int {
  if @parting is :within(_) or @delays().is_empty() { return @quantity.thousandths() }
  @delayed() + if @parting is :beyond(_) { @quantity.thousandths() } else { 0 }
}

pub fn Job.rest(self) -> Int { @whole() - @delayed() }

pub fn Job.is_wholly_in_parts(self) -> Bool { not @delays().is_empty() and @rest() == 0 }

pub fn Job.is_valid(self) -> Bool {
  @rest() >= 0
    and Why.all.all(why => @delays().count(delay => delay.why == why) <= 1)
    and (@why is none or @delays().is_empty())
    and (planned_work.has(@work) or @why is not none or @is_wholly_in_parts())
}

// The job without any faulty parts. If it's outside the estimate and needs a cause, it's given one.
pub fn Job.made_valid(self) -> Job {
  if @is_valid() { return self }
  why: Why? = if planned_work.has(@work) { @why } else { @why else :engine }
  Job { ..self, why, parting: :undivided }
}

// A bill, or a credit or debit note. It may charge for one service more than once.
pub data Invoice { vendor: Vendor, entries: Entries, is_note: Bool }
pub data Entry { id: Id, cents: Cents, is_credit: Bool }
pub type Entries = List<Entry> where 1 <= it.size <= 3

pub fn Entry.amount(self) -> Int {
  if @is_credit { -@cents } else { @cents }
}

pub fn Invoice.total_for(self, id: Id) -> Int? {
  entries = @entries.filter(entry => entry.id == id)
  if entries.is_empty() { none } else { entries.sum(entry => entry.amount()) }
}

// What a service has been billed in all, after its bill and then after each note. A vendor may
// waive all of it.
pub type Total = waived | of(Cents)

// Money or a consent.
pub data Slip { who: Who, cents: Cents }

// This is a cent more than the slip says, so that none is for nothing.
pub fn Slip.amount(self) -> Int { @cents + 1 }

// A number or a reference is new, unless it's given one of a few that others may have too.
pub type Action =
  | enter(Job)
  | correct(Job)
  | bill(Invoice, number: Few?)
  | pay(Slip, reference: Few?)
  | refund(Slip, reference: Few?)
  | reverse(Who, reference: Few)
  | consent(Slip, reference: Few?)
  | withdraw(Who, reference: Few)
  | issue

// An action as the library and the model get it, once its number or reference is settled.
pub type Sent =
  | enter(Job)
  | correct(Job)
  | bill(Invoice, number: Int)
  | pay(Slip, reference: Int)
  | refund(Slip, reference: Int)
  | reverse(Who, reference: Int)
  | consent(Slip, reference: Int)
  | withdraw(Who, reference: Int)
  | issue

pub fn Action.sent(self, unused: Int) -> Sent {
  match self {
    :enter(job) => :enter(job)
    :correct(job) => :correct(job)
    :bill(invoice, number) => :bill(invoice, number else unused)
    :pay(slip, reference) => :pay(slip, reference else unused)
    :refund(slip, reference) => :refund(slip, reference else unused)
    :reverse(who, reference) => :reverse(who, reference)
    :consent(slip, reference) => :consent(slip, reference else unused)
    :withdraw(who, reference) => :withdraw(who, reference)
    :issue => :issue
  }
}
