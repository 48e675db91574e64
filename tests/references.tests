// Worked cases of when a number or a reference names an earlier entry, on the terms of
// demo/colombo.json.

import portcall { Actual, Consent, Money, Name, Payment, Receipt, Reversal, Withdrawal }
import ./helpers/colombo { baltic, call_with, kandy }
import ./helpers/entries { bill, note }

test "a note counts once, whatever its hyphen, but a number with no hyphen is another" {
  var call = call_with([Actual { id: "tugs", service: "towage", occasion: "arrival", quantity: 2 }])
  call.add_bill(bill("T-19", [("tugs", 1200)]))
  call.add_bill(note("DN-1", [("tugs", 100)]))
  expect call.add_bill(note("DN\u{2011}1", [("tugs", 100)])) fails :repeated(:bill, _)
  expect call.draft()[baltic].cost == 1300
  call.add_bill(note("DN1", [("tugs", 100)]))
  expect call.draft()[baltic].cost == 1400
}

test "a payment counts once, whatever its hyphen, and is listed as it was entered" {
  var call = call_with([])
  reference: Name = each("TT-103", "TT\u{2011}103")
  payment = Payment { party: "Kandy Tea", reference, amount: 3600 }
  call.receive(payment)
  again = Payment { ..payment, reference: "TT\u{2013}103" }
  expect call.receive(again) fails :repeated(:payment, _)
  call.reverse(Reversal { party: "Kandy Tea", reference: "TT\u{2212}103" })
  expect call.draft()[kandy].receipts == [
    Receipt { reference, amount: 3600 },
    Receipt { reference, amount: -3600, is_reversal: true },
  ]
}

test "a withdrawal takes back a party's own consent once, and not a payment with its reference" {
  var call = call_with([Actual { id: "1", service: "berth", quantity: 58, cause: "late cargo" }])
  call.receive(Payment { party: "Kandy Tea", reference: "M-1", amount: 5100 })
  call.add_consent(Consent { party: "Kandy Tea", reference: "M-1", amount: 1140 })
  expect call.issue()[kandy].charged == 5100

  mine = Withdrawal { party: "Kandy Tea", reference: "M-1" }
  expect call.withdraw(Withdrawal { ..mine, party: "Baltic Charter" }) fails problem
    and "{problem}" == "'Baltic Charter' has no consent 'M-1' to withdraw"
  expect call.withdraw(Withdrawal { ..mine, party: "Port" }) fails :unknown(:party, "Port")
  call.withdraw(Withdrawal { ..mine, reference: each("M-1", "m\u{2011}1") })
  expect call.withdraw(mine) fails :nothing_to_withdraw("Kandy Tea", "M-1")
  expect call.draft()[kandy].paid == 5100

  // What it frees can be refunded only once an account has credited it.
  refund = Payment { party: "Kandy Tea", reference: "R-1", amount: 1140 }
  expect call.refund(refund) fails :refund_too_large("Kandy Tea", 0)
  _ = call.issue()
  expect call.refund(refund) succeeds
}
