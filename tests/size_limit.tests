// The 64-bit limit: an entry is refused if a total or a balance might not fit.

import portcall { Actual, CommissionPercent, Consent, Money, PortCall, Positive }
import ./helpers/accounts { figures }
import ./helpers/entries { bill, payment, reversal }
import ./helpers/sample_call { planned_call, repair }
import ./helpers/two_tugs { hirer, new_call, tugs }

const most: Positive = Money.units(Int.max_value())

test "the largest amounts are refused or counted exactly" {
  var call = planned_call()
  expect call.receive(payment("Owner", "TT3", most)) fails :too_large
  call.add_consent(Consent { party: "Owner", reference: "1", amount: most })
  expect call.add_consent(Consent { party: "Owner", reference: "2", amount: 1 }) fails :too_large

  call.add_actual(repair(most - 8000))
  expect figures(call.draft())[0] == (most - 6000, 0, most - 8000)
}

// The hirer has paid the largest amount as TT-1, and has had it back as R-1.
fn call_with_largest_refund(commission: CommissionPercent = 0) -> PortCall {
  var call = new_call(commission)
  call.receive(payment("Hirer", "TT-1", most))
  call.refund(payment("Hirer", "R-1", most))
  call
}

test "a reversal is refused if what the party has paid or owes wouldn't fit" {
  var call = call_with_largest_refund()
  call.receive(payment("Hirer", "TT-2", 1199.99))
  expect call.reverse(reversal("Hirer", "R-1")) fails :too_large
  call.add_actual(tugs())
  expect call.reverse(reversal("Hirer", "TT-1")) fails :too_large
  call.receive(payment("Hirer", "TT-3", 0.01))
  call.reverse(reversal("Hirer", "TT-1"))
  expect call.draft()[hirer].balance == most
}

test "a reversal is refused if what's been paid would fit, but not the balance, even with no costs" {
  var call = call_with_largest_refund(commission: each(0, 2.5))
  call.receive(payment("Hirer", "TT-2", 0.01))
  call.refund(payment("Hirer", "R-2", 0.01))
  call.reverse(reversal("Hirer", "TT-1"))
  expect call.reverse(reversal("Hirer", "TT-2")) fails :too_large
  expect call.draft()[hirer].balance == most
}

test "after a reversal, a cost is refused if a balance wouldn't fit" {
  var call = call_with_largest_refund()
  call.add_actual(Actual { ..tugs(), quantity: 0 })
  call.reverse(reversal("Hirer", "TT-1"))
  expect call.add_actual(Actual { ..tugs(), id: "more" }) fails :too_large
  expect call.correct_actual(tugs()) fails :too_large
  expect call.add_bill(bill("19", [("tugs", 0.01)])) fails :too_large
  expect call.issue()[hirer].balance == most

  call.reverse(reversal("Hirer", "R-1"))
  call.add_bill(bill("19", [("tugs", 1200)]))
  expect call.draft()[hirer].balance == 1200
}

test "a cost is refused if it wouldn't fit with its commission" {
  var call = new_call(commission: 100)
  half: Positive = Money.units(Int.max_value() / 2)
  expect call.add_actual(Actual { ..tugs(), price: half + 0.01 }) fails :too_large
  call.add_actual(Actual { ..tugs(), price: half })
  expect call.add_bill(bill("19", [("tugs", 0.01)])) fails :too_large
  account = call.issue()[hirer]
  expect account.commission == half and account.charged + account.unapproved == most - 0.01
}

test "a reversal leaves room for the commission, and so does a cost after it" {
  var call = call_with_largest_refund(commission: 2.5)
  call.receive(payment("Hirer", "TT-2", 1229.99))
  call.add_actual(tugs())
  expect call.reverse(reversal("Hirer", "TT-1")) fails :too_large
  call.receive(payment("Hirer", "TT-3", 0.21))
  call.reverse(reversal("Hirer", "TT-1"))
  expect call.add_actual(Actual { ..tugs(), id: "more", price: 0.20 }) fails :too_large
  call.add_actual(Actual { ..tugs(), id: "more", price: 0.19 })
  expect call.draft()[hirer].balance == most - 0.01
}

table Sum | cents: Int {
  cent    | 1
  half    | 1 << 62
  whole   | Int.max_value()
}

type Entry =
  | pay_and_refund(Sum)
  | pay(Sum)
  | reverse(Earlier, is_refund: Bool)
  | serve(Sum)
  | bill(Earlier, Sum)
  | issue

type Earlier = Int where 0 <= it <= 3

fn Sum.amount(self) -> Positive { Money.units(@cents) }

test "whatever is accepted of the largest amounts, the accounts can be drawn up" (
  entries: List<Entry>,
) {
  var call = new_call(commission: each(0, 0.01, 100))
  call.add_consent(Consent { party: "Hirer", reference: "e-mail", amount: most })
  for at, entry in entries {
    match entry {
      :pay_and_refund(sum) => {
        call.receive(payment("Hirer", "TT-{at}", sum.amount()))
        call.refund(payment("Hirer", "R-{at}", sum.amount()))
      }
      :pay(sum) => call.receive(payment("Hirer", "TT-{at}", sum.amount()))
      :reverse(earlier, is_refund) =>
        call.reverse(reversal("Hirer", "{if is_refund { "R" } else { "TT" }}-{earlier}"))
      :serve(sum) => call.add_actual(Actual { ..tugs(), id: "{at}", price: sum.amount() })
      :bill(earlier, sum) => call.add_bill(bill("{at}", [("{earlier}", sum.amount())]))
      :issue => _ = call.issue()
    } catch _ {}

    account = call.draft()[hirer]
    expect account.balance + account.paid == account.cost + (account.commission else 0)
  }
}
