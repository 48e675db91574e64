// What's held beyond a party's tolerance, and how consents and their withdrawals change that.

import portcall { Actual, Amount }
import ./helpers/colombo { call_with, serendib }

test "a party's saving offsets its own overrun, to the cent" {
  excess: Amount = each(0, 0.01)
  account = call_with([
    Actual { id: "water", service: "fresh water", quantity: 50 },
    Actual { id: "stores", service: "provisions", price: 850 + excess },
    Actual {
      id: "tugs",
      service: "towage",
      occasion: "shifting",
      quantity: 2,
      cause: "engine trouble",
    },
  ]).draft()[serendib]
  expect account.charged == 2450 and account.unapproved == excess
}
