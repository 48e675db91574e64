// What the port and its vendors charge for a quantity of a service.

import ./money { Amount, Money }

// A count of a tariff's units, such as hours, tugs or tonnes.
pub type Quantity = Thousandths where it >= 0
pub type Thousandths = Decimal(3)

// The price of one unit. Dues per gross ton are quoted in fractions of a cent.
pub type Rate = Millionths where it >= 0
pub type Millionths = Decimal(6)

// The units beyond the first `after` cost `rate` each.
pub data Step { after: Quantity, rate: Rate }

pub data Tariff { rate: Rate, minimum: Amount = 0, steps: List<Step> = [] }
  where every i in 1..steps.size { steps[i - 1].after < steps[i].after },
    "each step has to come after the one before"

// A rate times a quantity has nine places, and a cent has two.
const units_per_cent = 10_000_000

// Rounds once, to the nearest cent. Returns none if the price is too large to be Money.
pub fn Tariff.price(self, quantity: Quantity) -> Amount? {
  if quantity == 0 { return 0 }  // The minimum is only for a service that was used.

  var exact: i128 = 0, priced: Quantity = 0, rate = @rate
  for step in @steps {
    if step.after >= quantity { break }
    exact += i128(rate.units) * (step.after - priced).units
    priced = step.after
    rate = step.rate
  }

  exact += i128(rate.units) * (quantity - priced).units
  cents = try Int.of((exact + units_per_cent / 2) / units_per_cent)
  max(Money.units(cents), @minimum)
}
