// How much of its own money a party can have back.

import portcall { Consent, Payment }
import ./drawn/driver { call_after, payment_of }
import ./drawn/inputs { Job, Slip, World }
import ./drawn/moves { Moves }
import ./helpers/accounts { figures }
import ./helpers/entries { bill, note, payment }
import ./helpers/sample_call { planned_call }
import ./helpers/two_tugs { call_with_advance, hirer, new_call }

test "a refund leaves enough for tugs that no account has charged, billed or not" {
  var call = call_with_advance(1500)
  if each(true, false) { call.add_bill(bill("19", [("tugs", 1200)])) }
  expect call.refund(payment("Hirer", "R-1", each(1500, 300.01))) fails :refund_too_large(
    "Hirer",
    300,
  )
  call.refund(payment("Hirer", "R-1", 300))
  expect call.draft()[hirer].balance == 0
}

test "a whole advance can be refunded before the ship has had anything" {
  var call = new_call()
  call.receive(payment("Hirer", "TT-1", 1500))
  expect call.refund(payment("Hirer", "R-1", 1500)) succeeds
}

test "a refund leaves enough for an overrun only once it has consent" {
  var call = call_with_advance(2000)
  call.add_bill(bill("19", [("tugs", 1500)]))
  account = call.issue()[hirer]
  expect account.charged == 1320 and account.unapproved == 180
  if each(true, false) {
    call.add_consent(Consent { party: "Hirer", reference: "e-mail", amount: 180 })
    expect call.refund(payment("Hirer", "R-1", 680)) fails :refund_too_large("Hirer", 500)
    expect call.refund(payment("Hirer", "R-1", 500)) succeeds
  } else {
    expect call.refund(payment("Hirer", "R-1", 680)) succeeds
  }
}

test "a credit note can be refunded only once an account has shown it" {
  var call = call_with_advance(1500)
  call.add_bill(bill("19", [("tugs", 1200)]))
  _ = call.issue()
  call.add_bill(note("C-1", [("tugs", -200)]))
  expect call.refund(payment("Hirer", "R-1", 500)) fails :refund_too_large("Hirer", 300)
  _ = call.issue()
  expect call.refund(payment("Hirer", "R-1", 500)) succeeds
}

test "a refund comes only from the party's own credit, on its last account and on a draft" {
  var call = planned_call()
  call.add_bill(bill("1", [("B1", 4000)]))
  _ = call.issue()
  expect call.refund(payment("Owner", "R1", 0.01)) fails :refund_too_large("Owner", 0)
  expect call.refund(payment("Hirer", "R1", 800.01)) fails :refund_too_large("Hirer", 800)

  call.add_bill(bill("2", [("T1", 1300)]))
  call.refund(payment("Hirer", "R1", 400))
  expect call.refund(payment("Hirer", "R1", 400)) fails :repeated(:payment, "R1")
  expect call.refund(payment("Hirer", "R2", 400)) fails :refund_too_large("Hirer", 350)
  call.refund(payment("Hirer", "R2", 350))
  expect figures(call.issue()) == [(2050, 0, 50), (5250, 0, 0)]
}

test "I can be refunded all of my spare money, and not a cent more" (
  world: World,
  jobs: [Job; 4],
  moves: Moves,
  advance: Slip,
) {
  var call = call_after(world, jobs, moves)
  call.receive(payment_of(advance, "advance", :plain))
  account = call.draft()[Int(advance.who)]
  spare = max(min(-account.balance, -account.balance + account.newly_charged), 0)
  too_much = Payment { party: account.party, reference: "refund", amount: spare + 0.01 }
  expect call.refund(too_much) fails :refund_too_large(_, most) and most == spare
  if spare > 0 {
    expect call.refund(Payment { ..too_much, amount: spare }) succeeds
  }
}
