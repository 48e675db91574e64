// What's held beyond a party's tolerance, and how consents and their withdrawals change that.

import portcall { Actual, Amount, Consent, Payment, Withdrawal }
import ./helpers/accounts { figures }
import ./helpers/colombo { call_with, kandy, serendib }
import ./helpers/entries { bill, payment }
import ./helpers/sample_call { planned_call, repair }

test "the first cent beyond the tolerance is held, even if the advance would cover it" {
  var call = planned_call()
  call.receive(payment("Owner", "TT3", 1000))
  call.add_actual(repair(150))
  expect figures(call.draft())[0] == (2150, 0, -850)
  call.correct_actual(repair(150.01))
  expect figures(call.draft())[0] == (2150, 0.01, -850)
}

test "a party's saving offsets its own overrun, to the cent" {
  excess: Amount = each(0, 0.01)
  account = call_with([
    Actual { id: "water", service: "fresh water", quantity: 50 },
    Actual { id: "stores", service: "provisions", price: 850 + excess },
    Actual {
      id: "tugs",
      service: "towage",
      occasion: "shifting",
      quantity: 2,
      cause: "engine trouble",
    },
  ]).draft()[serendib]
  expect account.charged == 2450 and account.unapproved == excess
}

test "only a party's own consent releases its overrun, and only by the amount given" {
  var call = planned_call()
  call.add_actual(repair(1000))
  call.add_consent(Consent { party: "Hirer", reference: "mail 1", amount: 850 })
  expect figures(call.draft()) == [(2150, 850, 150), (6000, 0, 0)]
  call.add_consent(Consent { party: "Owner", reference: "mail 1", amount: 800 })
  expect figures(call.draft()) == [(2950, 50, 950), (6000, 0, 0)]
  call.add_consent(Consent { party: "Owner", reference: "mail 2", amount: 800 })
  expect figures(call.draft()) == [(3000, 0, 1000), (6000, 0, 0)]
}

test "a late bill gets no second tolerance, and a late consent releases it" {
  var call = planned_call()
  call.add_actual(repair(100))
  _ = call.issue()
  call.add_bill(bill("1", [("R1", 200)]))
  expect figures(call.issue())[0] == (2150, 50, 150)
  call.add_consent(Consent { party: "Owner", reference: "mail", amount: 50 })
  owner = call.issue()[0]
  expect owner.newly_charged == 50 and owner.unapproved == 0 and owner.lines.is_empty()
}

test "a consent that comes again releases nothing more, however it's typed" {
  var call = planned_call()
  call.add_actual(repair(1000))
  call.add_consent(Consent { party: "Owner", reference: "e-mail", amount: 400 })
  again = Consent {
    party: each("Owner", "OWNER"),
    reference: each("E-MAIL", " e-mail "),
    amount: 400,
  }

  expect call.add_consent(again) fails :repeated(:consent, _)
  expect figures(call.draft())[0] == (2550, 450, 550)
}

test "a withdrawal takes back a party's own consent once, and not a payment with its reference" {
  var call = call_with([Actual { id: "1", service: "berth", quantity: 58, cause: "late cargo" }])
  call.receive(Payment { party: "Kandy Tea", reference: "M-1", amount: 5100 })
  call.add_consent(Consent { party: "Kandy Tea", reference: "M-1", amount: 1140 })
  expect call.issue()[kandy].charged == 5100

  mine = Withdrawal { party: "Kandy Tea", reference: "M-1" }
  expect call.withdraw(Withdrawal { ..mine, party: "Baltic Charter" }) fails problem
    and "{problem}" == "'Baltic Charter' has no consent 'M-1' to withdraw"
  expect call.withdraw(Withdrawal { ..mine, party: "Port" }) fails :unknown(:party, "Port")
  call.withdraw(Withdrawal { ..mine, reference: each("M-1", "m\u{2011}1") })
  expect call.withdraw(mine) fails :nothing_to_withdraw("Kandy Tea", "M-1")
  expect call.draft()[kandy].paid == 5100

  // What it frees can be refunded only once an account has credited it.
  refund = Payment { party: "Kandy Tea", reference: "R-1", amount: 1140 }
  expect call.refund(refund) fails :refund_too_large("Kandy Tea", 0)
  _ = call.issue()
  expect call.refund(refund) succeeds
}
