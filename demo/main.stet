// A short call: an extra tug after engine trouble, and a bill that comes after the final accounts.

import portcall {
  Account, Actual, Agreement, Bill, Charge, Consent, Item, Party, Payment, PortCall, Tariff, Terms,
  Tolerance,
}

fn terms() -> Terms {
  Terms {
    tariffs: Map.of_pairs([("towage", Tariff { rate: 600 })]),
    estimate: [Item { service: "towage", quantity: 2 }],
    agreement: Agreement {
      owner: Party { name: "Owner", tolerance: Tolerance { at_least: 250 } },
      hirers: [Party { name: "Hirer", tolerance: Tolerance { percent: 10 } }],
      headings: Map.of_pairs([("towage", Map.of_pairs([("Hirer", 1)]))]),
      causes: Map.of_pairs([("engine trouble", Map.of_pairs([("Owner", 1)]))]),
    },
  }
}

fn show(accounts: [Account]) {
  for account in accounts {
    Console.print("{account.party}: {account.balance} due, {account.unapproved} unapproved")
  }
}

fn main() {
  var call = PortCall.new(terms())
  call.receive(Payment { party: "Hirer", reference: "TT-1", amount: 1200 })
  call.add_actual(Actual { id: "tugs", service: "towage", quantity: 3, cause: "engine trouble" })
  show(call.issue())  // The owner owes 250.00 for the third tug, and 350.00 is held.

  call.add_consent(Consent { party: "Owner", reference: "e-mail", amount: 350 })
  call.add_bill(Bill {
    vendor: "Harbour Tugs",
    number: "19",
    charges: [Charge { id: "tugs", amount: 1850 }],
  })

  show(call.issue())  // Now it owes 600.00, and the bill's extra 50.00 is held.
}
