import ./samples { sample_terms }
import ./tariff { Tariff }
import ./terms { Terms }

// The berth is 100 an hour, and 150 after 48. The agreement lists engine, cargo and then weather.
fn berth(
  quantity: Quantity,
  parts: [(Str, PartQuantity)],
  price: Amount? = none,
  terms: Terms = sample_terms(),
) -> Division {
  listed = parts.map(part => Part { cause: part.0, quantity: part.1 })
  Division.new(Plan.new(terms), Actual {
    id: "1",
    service: "berth",
    quantity,
    price,
    parts: listed,
  })
}

fn Division.costs(self, cost: Amount) -> Text { "{@rest_cost(cost)} {@piece_costs(cost)}" }

test "the rest takes the cost in the ratio of the tariff's prices, rounded down" {
  stay = berth(58, [("cargo", 6), ("weather", 4)])
  expect stay.rest == 48
  expect stay.costs(6300) == "4800.00 [900.00, 600.00]"
  expect stay.costs(6929.99) == "5279.99 [990.00, 660.00]"
  expect stay.costs(0.01) == "0.00 [0.01, 0.00]"
  expect stay.costs(0) == "0.00 [0.00, 0.00]"
}

test "the quantities count if the service has its own price, or its tariff gives 0" {
  expect berth(58, [("cargo", 10)], price: 1).costs(5800) == "4800.00 [1000.00]"
  var free = sample_terms()
  free.tariffs["berth"] = Tariff { rate: 0 }
  expect berth(58, [("cargo", 10)], terms: free).costs(5800) == "4800.00 [1000.00]"
}

test "with no parts the rest takes everything, even a fee for calling the service off" {
  expect berth(each(0, 58), [], price: 1).costs(50) == "50.00 []"
}

test "a tie for an odd cent goes to the cause that the agreement lists first" {
  expect berth(2, [("weather", 1), ("engine", 1)], price: 1).costs(100.01) == "0.00 [50.01, 50.00]"
  expect berth(2, [("weather", 1), ("engine", 1)], price: 1)
    == berth(2, [("engine", 1), ("weather", 1)], price: 1)
}

test "each part needs an agreed cause of its own, and they have to fit in the service" {
  expect berth(58, [("strike", 1)]) fails :unknown(:cause, "strike")
  expect berth(58, [("weather", 1), ("cargo", 1), (" WEATHER", 2)]) fails :cause_in_two_parts(
    "weather"
  )
  expect berth(58, [("cargo", 54.001), ("weather", 4)]) fails :parts_too_large("berth")
  expect berth(58, [("cargo", 54), ("weather", 4)]).rest == 0
}

test "the largest quantities and costs are refused or divided exactly" {
  most = Thousandths.units(Int.max_value())
  expect berth(most, [("cargo", most), ("weather", most)], price: 1) fails :parts_too_large(_)
  expect berth(most, [("cargo", most - 0.003), ("weather", 0.002)], price: 1)
      .costs(Money.units(Int.max_value()))
    == "0.01 [92233720368547758.04, 0.02]"
}
