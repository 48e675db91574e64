// A call on the terms of core/samples.tests.

import portcall { Actual, Amount, PortCall }
import ./entries { payment }
import /core/samples { sample_terms }

// Both parties have paid their estimates, and the call has gone as planned.
pub fn planned_call() -> PortCall {
  var call = PortCall.new(sample_terms())
  call.receive(payment("Owner", "TT1", 2000))
  call.receive(payment("Hirer", "TT2", 6000))
  call.add_actual(Actual { id: "T1", service: "towage", occasion: "arrival", quantity: 2 })
  call.add_actual(Actual { id: "T2", service: "towage", occasion: "departure", quantity: 2 })
  call.add_actual(Actual { id: "B1", service: "berth", quantity: 48 })
  call.add_actual(Actual { id: "P1", service: "provisions", price: 800 })
  call
}

pub fn repair(price: Amount) -> Actual {
  Actual { id: "R1", service: "repair", price, cause: "engine" }
}
