// Commission. The worked cases are on the terms of demo/colombo.json. Baltic Charter pays 2.5%,
// Kandy Tea pays 2%, and Serendib Shipping pays none.

import portcall {
  Account, Actual, Amount, Bill, CommissionPercent, Consent, Money, Name, Part, Payment, PortCall,
  Terms, Withdrawal,
}
import ./drawn/driver { bills_reaching, call_with_jobs, perform, terms_of }
import ./drawn/inputs { Id, Job, Total, Who, World }
import ./drawn/moves { Moves, sent_for }
import ./helpers/colombo { baltic, demo_terms, kandy, serendib }
import ./helpers/entries { bill, note, payment }

fn terms(baltic_percent: CommissionPercent = 2.5) -> Terms {
  var agreed = demo_terms()
  agreed.agreement.hirers[0].commission = baltic_percent
  agreed.agreement.hirers[1].commission = 2
  agreed
}

fn pilot(price: Amount) -> Actual { Actual { id: "pilot", service: "pilotage", price } }

fn tugs(occasion: Name) -> Actual {
  Actual { id: occasion, service: "towage", occasion, quantity: 2 }
}

// The hirers have paid their advances, and have had just what was estimated for them.
fn planned_call(agreed: Terms) -> PortCall {
  var call = PortCall.new(agreed)
  call.receive(Payment { party: "Baltic Charter", reference: "TT-1", amount: 7000 })
  call.receive(Payment { party: "Kandy Tea", reference: "TT-2", amount: 3600 })
  call.add_actual(Actual { id: "dues", service: "port dues", quantity: 32_110 })
  call.add_actual(Actual { id: "pilot", service: "pilotage", quantity: 4 })
  call.add_actual(tugs("arrival"))
  call.add_actual(tugs("departure"))
  call.add_actual(Actual { id: "berth", service: "berth", quantity: 48 })
  call
}

test "a commission counts toward the charge and the balance, and changes nothing else" {
  var call = planned_call(terms())
  accounts = call.issue()
  without = planned_call(demo_terms()).draft()
  expect accounts[serendib] == without[serendib]
  expect accounts[baltic] == Account {
    ..without[baltic],
    estimated: 6301.01,
    tolerance: 630.10,
    cost: 6301.01,
    commission: 157.53,
    commission_percent: 2.5,
    charged: 6458.54,
    newly_charged: 6458.54,
    balance: -541.46,
  }

  expect accounts[kandy].commission == 72 and accounts[kandy].balance == 72
}

// Each party's commission, and what it's newly charged.
fn commissions(accounts: [Account]) -> List<(Amount?, Money)> {
  accounts.map(account => (account.commission, account.newly_charged))
}

test "a commission rises with a late bill and falls with a credit note" {
  var call = planned_call(terms())
  _ = call.issue()
  call.add_bill(bill("1", [("arrival", 1300)]))
  expect commissions(call.issue()) == [(none, 0), (160.03, 102.50), (72, 0)]
  call.add_bill(note("C-1", [("arrival", -300)]))
  expect commissions(call.issue()) == [(none, 0), (152.53, -307.50), (72, 0)]
}

test "a commission is rounded once, on the party's whole cost" {
  var call = PortCall.new(terms())
  call.add_actual(pilot(100.20))
  expect call.issue()[baltic].commission == 2.51
  call.add_actual(Actual { ..tugs("arrival"), price: 100.20 })
  expect commissions(call.issue())[baltic] == (5.01, 102.70)
}

test "less than half a cent of commission is dropped" {
  var call = PortCall.new(terms())
  call.add_actual(pilot(100.19))
  expect call.issue()[baltic].commission == 2.50
}

fn stay(cause: Name) -> Actual {
  Actual { id: "berth", service: "berth", quantity: 40, parts: [Part { cause, quantity: 10 }] }
}

test "a cost that's corrected to another party is credited with its commission" {
  var call = PortCall.new(terms())
  call.add_actual(stay("late cargo"))
  expect commissions(call.issue()) == [(none, 0), (18.75, 768.75), (65, 3315)]
  call.correct_actual(stay("engine trouble"))
  expect commissions(call.issue()) == [(none, 1000), (18.75, 0), (45, -1020)]
}

test "an account has a commission before any cost, unless its rate is 0" {
  account = PortCall.new(terms()).draft()[baltic]
  expect account.commission == 0 and account.commission_percent == 2.5
  at_zero = PortCall.new(terms(0)).draft()[baltic]
  expect at_zero.commission is none and at_zero.commission_percent is none
}

test "a commission of 100% doubles the charge" {
  var call = PortCall.new(terms(100))
  call.add_actual(Actual { id: "pilot", service: "pilotage", quantity: 2 })
  account = call.draft()[baltic]
  expect account.commission == 620 and account.charged == 1240
}

test "the owner can have a commission too" {
  var agreed = terms()
  agreed.agreement.owner.commission = 1.25
  var call = PortCall.new(agreed)
  call.add_actual(Actual { id: "stores", service: "provisions", price: 1800 })
  expect commissions(call.issue()) == [(22.50, 1822.50), (0, 0), (0, 0)]
}

// Kandy Tea's commission, its charge and what's held from it.
fn kandy_totals(call: PortCall) -> (Amount?, Money, Money) {
  account = call.draft()[kandy]
  (account.commission, account.charged, account.unapproved)
}

// Kandy Tea's estimate and tolerance come to 3,960, and it bears three quarters of the berth.
test "a commission beyond the tolerance is held until the party consents" {
  var call = planned_call(terms())
  call.add_bill(bill("1", [("berth", 5200)]))
  expect kandy_totals(call) == (78, 3960, 18)
  call.add_bill(note("D-1", [("berth", 800)]))
  expect kandy_totals(call) == (90, 3960, 630)
  call.add_consent(Consent { party: "Kandy Tea", reference: "e-mail", amount: 630 })
  expect kandy_totals(call) == (90, 4590, 0)
}

test "a refund leaves enough for the commission, whether or not an account has charged it" {
  var call = planned_call(terms())
  if each(true, false) { _ = call.issue() }
  expect call.refund(payment("Baltic Charter", "R-1", 541.47)) fails :refund_too_large(
    "Baltic Charter",
    541.46,
  )
  call.refund(payment("Baltic Charter", "R-1", 541.46))
  expect call.draft()[baltic].balance == 0
}

test "a withdrawal leaves the party's other consent and its commission" {
  var call = PortCall.new(terms())
  call.add_actual(Actual { id: "berth", service: "berth", quantity: 58, cause: "late cargo" })
  call.add_consent(Consent { party: "Kandy Tea", reference: "M-1", amount: 1000 })
  call.add_consent(Consent { party: "Kandy Tea", reference: "M-2", amount: 242 })
  before = call.issue()[kandy]
  expect before.charged == 5202 and before.unapproved == 0
  call.withdraw(Withdrawal { party: "Kandy Tea", reference: "M-1" })
  after = call.issue()[kandy]
  expect after.consented == 242 and after.commission == 102
  expect after.unapproved == 1000 and after.newly_charged == -1000
}

test "the same costs give me the same commission, however many bills and accounts it took" (
  world: World,
  jobs: [Job; 4],
  totals: [[Total; 3]; 4],
) {
  var gradual = call_with_jobs(world, jobs), direct = call_with_jobs(world, jobs)
  var issued = gradual.issue()
  for at, id in Id.all {
    for bill in bills_reaching(id, totals[at]) {
      gradual.add_bill(Bill { ..bill, vendor: id.name })
      issued.append(gradual.issue())
    }

    direct.add_bill(Bill { ..bills_reaching(id, totals[at].last_items(1))[0], vendor: id.name })
  }

  for account in direct.issue() {
    mine = issued.filter(each => each.party == account.party)
    expect mine.last() is some(last) and last.commission == account.commission
    expect mine.sum(each => each.newly_charged) == account.charged
  }
}

test "another party's commission changes nothing on my account" (
  world: World,
  jobs: [Job; 4],
  moves: Moves,
  other: Who,
) {
  var without = world
  without.commissions[Int(other)] = none
  var call = PortCall.new(terms_of(world)), twin = PortCall.new(terms_of(without))
  for (sent, spelling) in sent_for(world, jobs, moves) {
    // Both calls get the same entries, so neither has a refund that the commission rules out.
    perform(edit call, sent, spelling) catch _ { continue }
    perform(edit twin, sent, spelling)
    expect call.draft().filter(account => account.party != other.name)
      == twin.draft().filter(account => account.party != other.name)
  }
}
