// Worked cases on the terms of demo/main.stet. Towage is 600, and two tugs are estimated, borne by
// Hirer, whose tolerance is 10%.

import portcall {
  Actual, Agreement, CommissionPercent, Consent, Item, Money, Party, PortCall, Positive, Receipt,
  Tariff, Terms, Tolerance,
}
import ./helpers/entries { bill, note, payment, reversal }

fn new_call(commission: CommissionPercent = 0) -> PortCall {
  PortCall.new(Terms {
    tariffs: Map.of_pairs([("towage", Tariff { rate: 600 })]),
    estimate: [Item { service: "towage", quantity: 2 }],
    agreement: Agreement {
      owner: Party { name: "Owner", tolerance: Tolerance { at_least: 250 } },
      hirers: [Party { name: "Hirer", tolerance: Tolerance { percent: 10 }, commission }],
      headings: Map.of_pairs([("towage", Map.of_pairs([("Hirer", 1)]))]),
      causes: Map.of_pairs([("engine trouble", Map.of_pairs([("Owner", 1)]))]),
    },
  })
}

// The positions of the accounts.
const owner = 0
const hirer = 1

fn tugs() -> Actual { Actual { id: "tugs", service: "towage", quantity: 2 } }

// The hirer has paid this advance as TT-1, and has had its tugs.
fn call_with_advance(amount: Positive) -> PortCall {
  var call = new_call()
  call.receive(payment("Hirer", "TT-1", amount))
  call.add_actual(tugs())
  call
}

test "a refund leaves enough for tugs that no account has charged, billed or not" {
  var call = call_with_advance(1500)
  if each(true, false) { call.add_bill(bill("19", [("tugs", 1200)])) }
  expect call.refund(payment("Hirer", "R-1", each(1500, 300.01))) fails :refund_too_large(
    "Hirer",
    300,
  )
  call.refund(payment("Hirer", "R-1", 300))
  expect call.draft()[hirer].balance == 0
}

test "a whole advance can be refunded before the ship has had anything" {
  var call = new_call()
  call.receive(payment("Hirer", "TT-1", 1500))
  expect call.refund(payment("Hirer", "R-1", 1500)) succeeds
}

test "a refund leaves enough for an overrun only once it has consent" {
  var call = call_with_advance(2000)
  call.add_bill(bill("19", [("tugs", 1500)]))
  account = call.issue()[hirer]
  expect account.charged == 1320 and account.unapproved == 180
  if each(true, false) {
    call.add_consent(Consent { party: "Hirer", reference: "e-mail", amount: 180 })
    expect call.refund(payment("Hirer", "R-1", 680)) fails :refund_too_large("Hirer", 500)
    expect call.refund(payment("Hirer", "R-1", 500)) succeeds
  } else {
    expect call.refund(payment("Hirer", "R-1", 680)) succeeds
  }
}

test "a credit note can be refunded only once an account has shown it" {
  var call = call_with_advance(1500)
  call.add_bill(bill("19", [("tugs", 1200)]))
  _ = call.issue()
  call.add_bill(note("C-1", [("tugs", -200)]))
  expect call.refund(payment("Hirer", "R-1", 500)) fails :refund_too_large("Hirer", 300)
  _ = call.issue()
  expect call.refund(payment("Hirer", "R-1", 500)) succeeds
}

// The tugs have been billed at 1,200 by Harbour Tugs, on bill 19.
fn billed_call() -> PortCall {
  var call = new_call()
  call.add_actual(tugs())
  call.add_bill(bill("19", [("tugs", 1200)]))
  call
}

fn cost_of_tugs(call: PortCall) -> Money { call.draft()[hirer].cost }

test "a note is accepted only from the vendor that billed, in capitals or not" {
  var call = billed_call()
  call.add_bill(note("D-1", [("tugs", 100)]))
  stray = each(
    note("D-1", [("tugs", 100)], vendor: "Harbour Tugs Ltd"),
    note("C-9", [("tugs", -500)], vendor: "Lanka Chandlers"),
  )
  expect call.add_bill(stray) fails :wrong_vendor("tugs", "Harbour Tugs")
  expect cost_of_tugs(call) == 1300
  call.add_bill(note("D-2", [("tugs", 10)], vendor: "HARBOUR TUGS"))
  expect cost_of_tugs(call) == 1310

  // The vendor is named as on its bill, and a correction keeps it.
  call.correct_actual(tugs())
  expect call.add_bill(stray) fails :wrong_vendor("tugs", "Harbour Tugs")
}

test "a second vendor's charge is a service of its own, and neither can adjust both" {
  var call = billed_call()
  call.add_actual(Actual { id: "tug-lines", service: "towage", quantity: 0, price: 80 })
  expect cost_of_tugs(call) == 1280
  call.add_bill(bill("5", [("tug-lines", 90)], vendor: "Lanka Mooring"))
  both = note("D-1", [("tugs", 10), ("tug-lines", 90)])
  expect call.add_bill(both) fails :wrong_vendor("tug-lines", "Lanka Mooring")
  expect cost_of_tugs(call) == 1290
  expect call.add_bill(note("D-1", [("tugs", 10)])) succeeds
}

test "a service that was credited in full can be billed again, and then has the new vendor" {
  var call = billed_call()
  call.add_bill(note("C-1", [("tugs", -1200)]))
  expect cost_of_tugs(call) == 0 and not call.draft()[hirer].lines[0].cost.awaits_bill
  expect call.add_bill(bill("19", [("tugs", 1200)])) fails :repeated(:bill, _)
  expect call.add_bill(note("8", [("tugs", 50)], vendor: "Lanka Towage")) fails :wrong_vendor(
    "tugs",
    "Harbour Tugs",
  )

  call.add_bill(bill("7", [("tugs", 1100)], vendor: "Lanka Towage"))
  expect cost_of_tugs(call) == 1100
  vouchers = call.draft()[hirer].lines[0].cost.vouchers
  expect vouchers.map(voucher => voucher.number).join(", ") == "19, C-1, 7"
  expect call.add_bill(note("D-2", [("tugs", 50)])) fails :wrong_vendor("tugs", "Lanka Towage")
  call.add_bill(note("8", [("tugs", 50)], vendor: "Lanka Towage"))
  expect cost_of_tugs(call) == 1150
}

test "a service can't be billed again while a cent of its bill stands" {
  var call = billed_call()
  call.add_bill(note("C-1", [("tugs", -1200)]))
  call.add_bill(note("D-1", [("tugs", 0.01)]))
  again = bill("7", [("tugs", 1100)], vendor: each("Harbour Tugs", "Lanka Towage"))
  expect call.add_bill(again) fails :already_billed("tugs")
}

test "a vendor that bills a service again can't repeat its earlier note" {
  var call = billed_call()
  call.add_bill(note("C-1", [("tugs", -1200)]))
  call.add_bill(bill("20", [("tugs", 1200)]))
  expect call.add_bill(note("C-1", [("tugs", -1200)])) fails :repeated(:bill, _)
  expect cost_of_tugs(call) == 1200
}

test "a payment that was entered for the wrong party is put right on the next accounts" {
  var call = new_call()
  call.receive(payment("Owner", "TT-1", 1200))
  call.add_actual(tugs())
  expect call.issue().map(account => account.balance) == [-1200, 1200]

  expect call.reverse(reversal("Hirer", "TT-1")) fails :nothing_to_reverse("Hirer", "TT-1")
  expect call.reverse(reversal("Port", "TT-1")) fails :unknown(:party, "Port")
  call.reverse(reversal("Owner", "tt-1"))
  call.receive(payment("Hirer", "TT-1", 1200))
  expect call.reverse(reversal("Owner", "TT-1")) fails :nothing_to_reverse("Owner", "TT-1")

  accounts = call.issue()
  expect accounts.map(account => (account.balance, account.newly_charged)) == [(0, 0), (0, 0)]
  expect accounts[owner].receipts == [
    Receipt { reference: "TT-1", amount: 1200 },
    Receipt { reference: "TT-1", amount: -1200, is_reversal: true },
  ]
}

test "a party owes a refund whose payment was reversed, until that's reversed too" {
  var call = call_with_advance(1500)
  _ = call.issue()
  call.refund(payment("Hirer", "R-1", 300))
  call.reverse(reversal("Hirer", "TT-1"))
  expect call.draft()[hirer].paid == -300 and call.draft()[hirer].balance == 1500
  expect call.refund(payment("Hirer", "R-2", 0.01)) fails :refund_too_large("Hirer", 0)
  call.reverse(reversal("Hirer", "R-1"))
  expect call.draft()[hirer].paid == 0 and call.draft()[hirer].balance == 1200
}

test "a reference that's entered again is reversed for its latest amount" {
  var call = call_with_advance(1500)
  call.reverse(reversal("Hirer", "TT-1"))
  call.receive(payment("Hirer", "TT-1", 150))
  expect call.receive(payment(each("Owner", "Hirer"), "TT-1", 150)) fails :repeated(:payment, _)
  call.reverse(reversal("Hirer", "TT-1"))
  expect call.draft()[hirer].receipts.map(receipt => receipt.amount) == [1500, -1500, 150, -150]
}

const most: Positive = Money.units(Int.max_value())

// The hirer has paid the largest amount as TT-1, and has had it back as R-1.
fn call_with_largest_refund(commission: CommissionPercent = 0) -> PortCall {
  var call = new_call(commission)
  call.receive(payment("Hirer", "TT-1", most))
  call.refund(payment("Hirer", "R-1", most))
  call
}

test "a reversal is refused if what the party has paid or owes wouldn't fit" {
  var call = call_with_largest_refund()
  call.receive(payment("Hirer", "TT-2", 1199.99))
  expect call.reverse(reversal("Hirer", "R-1")) fails :too_large
  call.add_actual(tugs())
  expect call.reverse(reversal("Hirer", "TT-1")) fails :too_large
  call.receive(payment("Hirer", "TT-3", 0.01))
  call.reverse(reversal("Hirer", "TT-1"))
  expect call.draft()[hirer].balance == most
}

test "after a reversal, a cost is refused if a balance wouldn't fit" {
  var call = call_with_largest_refund()
  call.add_actual(Actual { ..tugs(), quantity: 0 })
  call.reverse(reversal("Hirer", "TT-1"))
  expect call.add_actual(Actual { ..tugs(), id: "more" }) fails :too_large
  expect call.correct_actual(tugs()) fails :too_large
  expect call.add_bill(bill("19", [("tugs", 0.01)])) fails :too_large
  expect call.issue()[hirer].balance == most

  call.reverse(reversal("Hirer", "R-1"))
  call.add_bill(bill("19", [("tugs", 1200)]))
  expect call.draft()[hirer].balance == 1200
}

test "a cost is refused if it wouldn't fit with its commission" {
  var call = new_call(commission: 100)
  half: Positive = Money.units(Int.max_value() / 2)
  expect call.add_actual(Actual { ..tugs(), price: half + 0.01 }) fails :too_large
  call.add_actual(Actual { ..tugs(), price: half })
  expect call.add_bill(bill("19", [("tugs", 0.01)])) fails :too_large
  account = call.issue()[hirer]
  expect account.commission == half and account.charged + account.unapproved == most - 0.01
}

test "a reversal leaves room for the commission, and so does a cost after it" {
  var call = call_with_largest_refund(commission: 2.5)
  call.receive(payment("Hirer", "TT-2", 1229.99))
  call.add_actual(tugs())
  expect call.reverse(reversal("Hirer", "TT-1")) fails :too_large
  call.receive(payment("Hirer", "TT-3", 0.21))
  call.reverse(reversal("Hirer", "TT-1"))
  expect call.add_actual(Actual { ..tugs(), id: "more", price: 0.20 }) fails :too_large
  call.add_actual(Actual { ..tugs(), id: "more", price: 0.19 })
  expect call.draft()[hirer].balance == most - 0.01
}

table Sum | cents: Int {
  cent    | 1
  half    | 1 << 62
  whole   | Int.max_value()
}

type Entry =
  | pay_and_refund(Sum)
  | pay(Sum)
  | reverse(Earlier, is_refund: Bool)
  | serve(Sum)
  | bill(Earlier, Sum)
  | issue

type Earlier = Int where 0 <= it <= 3

fn Sum.amount(self) -> Positive { Money.units(@cents) }

test "whatever is accepted of the largest amounts, the accounts can be drawn up" (
  entries: List<Entry>,
) {
  var call = new_call(commission: each(0, 0.01, 100))
  call.add_consent(Consent { party: "Hirer", reference: "e-mail", amount: most })
  for at, entry in entries {
    match entry {
      :pay_and_refund(sum) => {
        call.receive(payment("Hirer", "TT-{at}", sum.amount()))
        call.refund(payment("Hirer", "R-{at}", sum.amount()))
      }
      :pay(sum) => call.receive(payment("Hirer", "TT-{at}", sum.amount()))
      :reverse(earlier, is_refund) =>
        call.reverse(reversal("Hirer", "{if is_refund { "R" } else { "TT" }}-{earlier}"))
      :serve(sum) => call.add_actual(Actual { ..tugs(), id: "{at}", price: sum.amount() })
      :bill(earlier, sum) => call.add_bill(bill("{at}", [("{earlier}", sum.amount())]))
      :issue => _ = call.issue()
    } catch _ {}

    account = call.draft()[hirer]
    expect account.balance + account.paid == account.cost + (account.commission else 0)
  }
}
