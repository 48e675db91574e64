// Calls on the terms of demo/main.stet. Towage is 600, and two tugs are estimated, borne by Hirer,
// whose tolerance is 10%.

import portcall {
  Actual, Agreement, CommissionPercent, Item, Party, PortCall, Positive, Tariff, Terms, Tolerance,
}
import ./entries { payment }

pub fn new_call(commission: CommissionPercent = 0) -> PortCall {
  PortCall.new(Terms {
    tariffs: Map.of_pairs([("towage", Tariff { rate: 600 })]),
    estimate: [Item { service: "towage", quantity: 2 }],
    agreement: Agreement {
      owner: Party { name: "Owner", tolerance: Tolerance { at_least: 250 } },
      hirers: [Party { name: "Hirer", tolerance: Tolerance { percent: 10 }, commission }],
      headings: Map.of_pairs([("towage", Map.of_pairs([("Hirer", 1)]))]),
      causes: Map.of_pairs([("engine trouble", Map.of_pairs([("Owner", 1)]))]),
    },
  })
}

// The positions of the accounts.
pub const owner = 0
pub const hirer = 1

pub fn tugs() -> Actual { Actual { id: "tugs", service: "towage", quantity: 2 } }

// The hirer has paid this advance as TT-1, and has had its tugs.
pub fn call_with_advance(amount: Positive) -> PortCall {
  var call = new_call()
  call.receive(payment("Hirer", "TT-1", amount))
  call.add_actual(tugs())
  call
}
