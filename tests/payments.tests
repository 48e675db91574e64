// Payments, their references, and the reversal of a payment or a refund.

import portcall { Consent, Name, Receipt }
import ./drawn/driver { call_after }
import ./drawn/inputs { Job, World, untyped }
import ./drawn/moves { Moves }
import ./helpers/accounts { figures }
import ./helpers/colombo { call_with, kandy }
import ./helpers/entries { bill, payment, reversal }
import ./helpers/sample_call { planned_call, repair }
import ./helpers/two_tugs { call_with_advance, hirer, new_call, owner, tugs }

test "the hirer's spare advance doesn't cover the owner's debt" {
  var call = planned_call()
  call.add_actual(repair(100))
  call.add_bill(bill("1", [("B1", 4000)]))
  expect figures(call.draft()) == [(2100, 0, 100), (5200, 0, -800)]
}

test "a payment or a consent counts once, and needs a known party" {
  var call = planned_call()
  consent = Consent { party: "Owner", reference: "mail", amount: 1 }
  call.add_consent(consent)
  expect call.add_consent(consent) fails :repeated(:consent, "mail")
  expect call.receive(payment(each("Owner", "Hirer"), "tt1", 1)) fails :repeated(:payment, "tt1")
  expect call.receive(payment("Port", "TT3", 1)) fails :unknown(:party, "Port")
}

test "a payment counts once, whatever its hyphen, and is listed as it was entered" {
  var call = call_with([])
  reference: Name = each("TT-103", "TT\u{2011}103")
  call.receive(payment("Kandy Tea", reference, 3600))
  expect call.receive(payment("Kandy Tea", "TT\u{2013}103", 3600)) fails :repeated(:payment, _)
  call.reverse(reversal("Kandy Tea", "TT\u{2212}103"))
  expect call.draft()[kandy].receipts == [
    Receipt { reference, amount: 3600 },
    Receipt { reference, amount: -3600, is_reversal: true },
  ]
}

test "a payment that was entered for the wrong party is put right on the next accounts" {
  var call = new_call()
  call.receive(payment("Owner", "TT-1", 1200))
  call.add_actual(tugs())
  expect call.issue().map(account => account.balance) == [-1200, 1200]

  expect call.reverse(reversal("Hirer", "TT-1")) fails :nothing_to_reverse("Hirer", "TT-1")
  expect call.reverse(reversal("Port", "TT-1")) fails :unknown(:party, "Port")
  call.reverse(reversal("Owner", "tt-1"))
  call.receive(payment("Hirer", "TT-1", 1200))
  expect call.reverse(reversal("Owner", "TT-1")) fails :nothing_to_reverse("Owner", "TT-1")

  accounts = call.issue()
  expect accounts.map(account => (account.balance, account.newly_charged)) == [(0, 0), (0, 0)]
  expect accounts[owner].receipts == [
    Receipt { reference: "TT-1", amount: 1200 },
    Receipt { reference: "TT-1", amount: -1200, is_reversal: true },
  ]
}

test "a party owes a refund whose payment was reversed, until that's reversed too" {
  var call = call_with_advance(1500)
  _ = call.issue()
  call.refund(payment("Hirer", "R-1", 300))
  call.reverse(reversal("Hirer", "TT-1"))
  expect call.draft()[hirer].paid == -300 and call.draft()[hirer].balance == 1500
  expect call.refund(payment("Hirer", "R-2", 0.01)) fails :refund_too_large("Hirer", 0)
  call.reverse(reversal("Hirer", "R-1"))
  expect call.draft()[hirer].paid == 0 and call.draft()[hirer].balance == 1200
}

test "a reference that's entered again is reversed for its latest amount" {
  var call = call_with_advance(1500)
  call.reverse(reversal("Hirer", "TT-1"))
  call.receive(payment("Hirer", "TT-1", 150))
  expect call.receive(payment(each("Owner", "Hirer"), "TT-1", 150)) fails :repeated(:payment, _)
  call.reverse(reversal("Hirer", "TT-1"))
  expect call.draft()[hirer].receipts.map(receipt => receipt.amount) == [1500, -1500, 150, -150]
}

test "the accounts count a reference for one party at most, and for one transfer's amount" (
  world: World,
  jobs: [Job; 4],
  moves: Moves,
) {
  var counted = Set<Text>()
  for account in call_after(world, jobs, moves).draft() {
    for reference, receipts in account.receipts.group_by(receipt => untyped(receipt.reference)) {
      total = receipts.sum(receipt => receipt.amount)
      if total == 0 { continue }
      expect counted.add(reference)
      expect receipts.last() is some(last) and last.amount == total and not last.is_reversal
    }
  }
}
