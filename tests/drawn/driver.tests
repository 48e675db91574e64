// Turns drawn inputs into the library's terms and entries, and gives them to a call.

import portcall {
  Actual, Agreement, Bill, Charge, Consent, Hundredths, Item, Millionths, Money, Part, Party,
  Payment, PortCall, Reversal, Shares, Step, Tariff, Terms, Thousandths, Tolerance, Withdrawal,
}
import ./inputs {
  Heading, Id, Invoice, Job, Planned, Scale, Sent, Service, Slip, Spelling, Split, Total, Who, Why,
  Work, World, planned_work, step_length,
}
import ./moves { Moves, sent_for }

// A party with no share is named with a weight of 0 if it's the owner, and is otherwise left out.
// The hirers come first, since the order here mustn't matter.
fn World.shares(self, split: Split) -> Shares {
  named = Who.all.reversed().filter(who => who == :owner or split[Int(who)] > 0)
  Map.of(named, who => (@spellings[2].typed(who.name), split[Int(who)]))
}

fn World.party(self, who: Who) -> Party {
  leeway = @leeways[Int(who)]
  percent = Hundredths.units(leeway.hundredths_of_a_percent)
  Party {
    name: who.name,
    tolerance: Tolerance { percent, at_least: Money.units(leeway.floor) },
    commission: Hundredths.units(@rate(Int(who))),
  }
}

fn Scale.tariff(self) -> Tariff {
  Tariff {
    rate: Millionths.units(@rates[0]),
    minimum: Money.units(@minimum),
    steps: List.filled_by(@steps, at => Step {
      after: Thousandths.units((at + 1) * step_length),
      rate: Millionths.units(@rates[at + 1]),
    }),
  }
}

fn Planned.item(self, work: Work, spelling: Spelling) -> Item {
  Item {
    service: spelling.typed(work.service.name),
    occasion: work.occasion.map(occasion => spelling.typed(occasion)),
    quantity: Thousandths.units(@quantity.thousandths()),
    price: @price.map(cents => Money.units(cents)),
    heading: @heading.map(heading => spelling.typed(heading.name)),
  }
}

pub fn terms_of(world: World) -> Terms {
  spelling = world.spellings[1]
  Terms {
    tariffs: Map.of(
      Service.all,
      each => (spelling.typed(each.name), world.scales[Int(each)].tariff()),
    ),
    estimate: planned_work.map(work => world.estimate[Int(work)].item(work, world.spellings[0])),
    agreement: Agreement {
      owner: world.party(:owner),
      hirers: [world.party(:time_hirer), world.party(:voyage_hirer)],
      headings: Map.of(
        Heading.all,
        each => (spelling.typed(each.name), world.shares(world.headings[Int(each)])),
      ),
      causes: Map.of(
        Why.all,
        why => (spelling.typed(why.name), world.shares(world.causes[Int(why)])),
      ),
    },
  }
}

pub fn actual_of(job: Job, spelling: Spelling = :plain) -> Actual {
  Actual {
    id: spelling.typed(job.id.name),
    service: job.spelling.typed(job.work.service.name),
    occasion: job.work.occasion.map(occasion => job.spelling.typed(occasion)),
    quantity: Thousandths.units(job.whole()),
    price: job.price.map(cents => Money.units(cents)),
    cause: job.why.map(why => spelling.typed(why.name)),
    parts: job.delays().map(delay => Part {
      cause: spelling.typed(delay.why.name),
      quantity: Thousandths.units(delay.quantity.thousandths()),
    }),
  }
}

fn Invoice.bill(self, number: Str, spelling: Spelling) -> Bill {
  Bill {
    vendor: spelling.typed(@vendor.name),
    number,
    charges: @entries.map(entry => Charge {
      id: spelling.typed(entry.id.name),
      amount: Money.units(entry.amount()),
    }),
    is_adjustment: @is_note,
  }
}

pub fn payment_of(slip: Slip, reference: Str, spelling: Spelling) -> Payment {
  Payment { party: spelling.typed(slip.who.name), reference, amount: Money.units(slip.amount()) }
}

fn Spelling.reference(self, number: Int) -> Text { @typed("no. t-{number}") }

pub fn perform(edit call: PortCall, sent: Sent, spelling: Spelling) {
  match sent {
    :enter(job) => call.add_actual(actual_of(job, spelling))
    :correct(job) => call.correct_actual(actual_of(job, spelling))
    :bill(invoice, number) => call.add_bill(invoice.bill(spelling.reference(number), spelling))
    :pay(slip, number) => call.receive(payment_of(slip, spelling.reference(number), spelling))
    :refund(slip, number) => call.refund(payment_of(slip, spelling.reference(number), spelling))
    :reverse(who, number) => call.reverse(Reversal {
      party: spelling.typed(who.name),
      reference: spelling.reference(number),
    })
    :consent(slip, number) => {
      Payment { party, reference, amount } = payment_of(slip, spelling.reference(number), spelling)
      call.add_consent(Consent { party, reference, amount })
    }
    :withdraw(who, number) => call.withdraw(Withdrawal {
      party: spelling.typed(who.name),
      reference: spelling.reference(number),
    })
    :issue => expect call.draft() == call.issue()
  }
}

// A call with a service for each id.
pub fn call_with_jobs(world: World, jobs: [Job; 4]) -> PortCall {
  var call = PortCall.new(terms_of(world))
  for at, job in jobs {
    call.add_actual(actual_of(Job { ..job.made_valid(), id: Id.all[at] }))
  }

  call
}

pub fn call_after(world: World, jobs: [Job; 4], moves: Moves) -> PortCall {
  var call = PortCall.new(terms_of(world))
  for (sent, spelling) in sent_for(world, jobs, moves) {
    perform(edit call, sent, spelling) catch _ {}
  }

  call
}

pub fn bills_reaching(id: Id, totals: [Total]) -> List<Bill> {
  var bills = List<Bill>(), billed = 0
  for at, total in totals {
    cents = if total is :of(cents) { cents } else { 0 }
    charge = Charge { id: id.name, amount: Money.units(cents - billed) }
    bills.push(Bill { vendor: "port", number: "{at}", charges: [charge], is_adjustment: at > 0 })
    billed = cents
  }

  bills
}
