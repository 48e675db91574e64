// What the worked cases on the terms of demo/colombo.json have in common.

import json { Json }
import portcall { Actual, PortCall, Terms }

const demo_bytes: [u8] = embed "../../demo/colombo.json"

data Demo is Json { terms: Terms }

pub fn demo_terms() -> Terms { json.decode<Demo>(demo_bytes).terms }

pub fn call_with(actuals: [Actual]) -> PortCall {
  var call = PortCall.new(demo_terms())
  for actual in actuals { call.add_actual(actual) }
  call
}

// The positions of the accounts.
pub const serendib = 0
pub const baltic = 1
pub const kandy = 2
