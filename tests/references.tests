// Worked cases of numbers and references that are typed in more than one way, on the terms of
// demo/colombo.json.

import portcall { Actual, Bill, Charge, Money, Name, Payment, Receipt, Reversal }
import ./colombo { baltic, call_with, kandy }

fn bill(number: Name, amount: Money, is_adjustment: Bool = false) -> Bill {
  Bill { vendor: "Harbour Tugs", number, charges: [Charge { id: "tugs", amount }], is_adjustment }
}

test "a note counts once, whatever its hyphen, but a number with no hyphen is another" {
  var call = call_with([Actual { id: "tugs", service: "towage", occasion: "arrival", quantity: 2 }])
  call.add_bill(bill("T-19", 1200))
  call.add_bill(bill("DN-1", 100, is_adjustment: true))
  expect call.add_bill(bill("DN\u{2011}1", 100, is_adjustment: true)) fails :repeated(:bill, _)
  expect call.draft()[baltic].cost == 1300
  call.add_bill(bill("DN1", 100, is_adjustment: true))
  expect call.draft()[baltic].cost == 1400
}

test "a payment counts once, whatever its hyphen, and is listed as it was entered" {
  var call = call_with([])
  reference: Name = each("TT-103", "TT\u{2011}103")
  payment = Payment { party: "Kandy Tea", reference, amount: 3600 }
  call.receive(payment)
  again = Payment { ..payment, reference: "TT\u{2013}103" }
  expect call.receive(again) fails :repeated(:payment, _)
  call.reverse(Reversal { party: "Kandy Tea", reference: "TT\u{2212}103" })
  expect call.draft()[kandy].receipts == [
    Receipt { reference, amount: 3600 },
    Receipt { reference, amount: -3600, is_reversal: true },
  ]
}
