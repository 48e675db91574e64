// Which bills and notes are accepted, and from which vendor.

import portcall { Actual, Money, PortCall }
import ./helpers/colombo { baltic, call_with }
import ./helpers/entries { bill, note }
import ./helpers/two_tugs { hirer, new_call, tugs }

// The tugs have been billed at 1,200 by Harbour Tugs, on bill 19.
fn billed_call() -> PortCall {
  var call = new_call()
  call.add_actual(tugs())
  call.add_bill(bill("19", [("tugs", 1200)]))
  call
}

fn cost_of_tugs(call: PortCall) -> Money { call.draft()[hirer].cost }

test "a note is accepted only from the vendor that billed, in capitals or not" {
  var call = billed_call()
  call.add_bill(note("D-1", [("tugs", 100)]))
  stray = each(
    note("D-1", [("tugs", 100)], vendor: "Harbour Tugs Ltd"),
    note("C-9", [("tugs", -500)], vendor: "Lanka Chandlers"),
  )
  expect call.add_bill(stray) fails :wrong_vendor("tugs", "Harbour Tugs")
  expect cost_of_tugs(call) == 1300
  call.add_bill(note("D-2", [("tugs", 10)], vendor: "HARBOUR TUGS"))
  expect cost_of_tugs(call) == 1310

  // The vendor is named as on its bill, and a correction keeps it.
  call.correct_actual(tugs())
  expect call.add_bill(stray) fails :wrong_vendor("tugs", "Harbour Tugs")
}

test "a second vendor's charge is a service of its own, and neither can adjust both" {
  var call = billed_call()
  call.add_actual(Actual { id: "tug-lines", service: "towage", quantity: 0, price: 80 })
  expect cost_of_tugs(call) == 1280
  call.add_bill(bill("5", [("tug-lines", 90)], vendor: "Lanka Mooring"))
  both = note("D-1", [("tugs", 10), ("tug-lines", 90)])
  expect call.add_bill(both) fails :wrong_vendor("tug-lines", "Lanka Mooring")
  expect cost_of_tugs(call) == 1290
  expect call.add_bill(note("D-1", [("tugs", 10)])) succeeds
}

test "a service that was credited in full can be billed again, and then has the new vendor" {
  var call = billed_call()
  call.add_bill(note("C-1", [("tugs", -1200)]))
  expect cost_of_tugs(call) == 0 and not call.draft()[hirer].lines[0].cost.awaits_bill
  expect call.add_bill(bill("19", [("tugs", 1200)])) fails :repeated(:bill, _)
  expect call.add_bill(note("8", [("tugs", 50)], vendor: "Lanka Towage")) fails :wrong_vendor(
    "tugs",
    "Harbour Tugs",
  )

  call.add_bill(bill("7", [("tugs", 1100)], vendor: "Lanka Towage"))
  expect cost_of_tugs(call) == 1100
  vouchers = call.draft()[hirer].lines[0].cost.vouchers
  expect vouchers.map(voucher => voucher.number).join(", ") == "19, C-1, 7"
  expect call.add_bill(note("D-2", [("tugs", 50)])) fails :wrong_vendor("tugs", "Lanka Towage")
  call.add_bill(note("8", [("tugs", 50)], vendor: "Lanka Towage"))
  expect cost_of_tugs(call) == 1150
}

test "a service can't be billed again while a cent of its bill stands" {
  var call = billed_call()
  call.add_bill(note("C-1", [("tugs", -1200)]))
  call.add_bill(note("D-1", [("tugs", 0.01)]))
  again = bill("7", [("tugs", 1100)], vendor: each("Harbour Tugs", "Lanka Towage"))
  expect call.add_bill(again) fails :already_billed("tugs")
}

test "a vendor that bills a service again can't repeat its earlier note" {
  var call = billed_call()
  call.add_bill(note("C-1", [("tugs", -1200)]))
  call.add_bill(bill("20", [("tugs", 1200)]))
  expect call.add_bill(note("C-1", [("tugs", -1200)])) fails :repeated(:bill, _)
  expect cost_of_tugs(call) == 1200
}

test "a note counts once, whatever its hyphen, but a number with no hyphen is another" {
  var call = call_with([Actual { id: "tugs", service: "towage", occasion: "arrival", quantity: 2 }])
  call.add_bill(bill("T-19", [("tugs", 1200)]))
  call.add_bill(note("DN-1", [("tugs", 100)]))
  expect call.add_bill(note("DN\u{2011}1", [("tugs", 100)])) fails :repeated(:bill, _)
  expect call.draft()[baltic].cost == 1300
  call.add_bill(note("DN1", [("tugs", 100)]))
  expect call.draft()[baltic].cost == 1400
}
