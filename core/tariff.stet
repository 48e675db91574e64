// What the port and its vendors charge for a quantity of a service.

import ./money { Amount, Money }

// A count of a tariff's units, such as hours, tugs or tonnes.
pub type Quantity = Thousandths where it >= 0
pub type Thousandths = Decimal(3)

// The price of one unit. Dues per gross ton are quoted in fractions of a cent.
pub type Rate = Millionths where it >= 0
pub type Millionths = Decimal(6)

// The units beyond the first `after` cost `rate` each.
pub data Step { after: Quantity, rate: Rate }

pub data Tariff { rate: Rate, minimum: Amount = 0, steps: List<Step> = [] }
  where every i in 1..steps.size { steps[i - 1].after < steps[i].after },
    "each step has to come after the one before"

// A rate times a quantity has nine places, and a cent has two.
const units_per_cent = 10_000_000

// In billionths. The last step prices what's beyond it, and those before it price the rest.
spec fn exact_price(rate: Int, steps: [Step], quantity: Int) -> Int {
  last = steps.last() else return rate * quantity
  exact_price(rate, steps[..steps.size - 1], min(quantity, last.after.units))
    + last.rate.units * max(quantity - last.after.units, 0)
}

// What the tariff asks for a quantity, in cents.
pub spec fn Tariff.cents_for(self, quantity: Quantity) -> Int {
  opaque
  if quantity == 0 { return 0 }
  max((exact_price(@rate.units, @steps, quantity.units) + 5_000_000) / 10_000_000, @minimum.units)
}

// Steps that a quantity doesn't reach add nothing to its price.
proof fn unreached(rate: Int, steps: [Step], reached: Int, quantity: Int) {
  require 0 <= reached <= steps.size
  require every at in reached..steps.size { quantity <= steps[at].after.units }
  claim exact_price(rate, steps, quantity) == exact_price(rate, steps[..reached], quantity)

  if reached < steps.size { unreached(rate, steps[..steps.size - 1], reached, quantity) }
}

// A smaller quantity never costs more.
pub proof fn Tariff.rises(self, less: Quantity, more: Quantity) {
  require less <= more
  claim 0 <= @cents_for(less) <= @cents_for(more)

  exact_price_rises(@rate.units, @steps, less.units, more.units)
}

proof fn exact_price_rises(rate: Int, steps: [Step], less: Int, more: Int) {
  require rate >= 0, less <= more
  claim exact_price(rate, steps, less) <= exact_price(rate, steps, more)

  if steps.last() is some(last) {
    exact_price_rises(
      rate,
      steps[..steps.size - 1],
      min(less, last.after.units),
      min(more, last.after.units),
    )
  }
}

// Rounds once, to the nearest cent. Returns none if the price is too large to be Money.
pub fn Tariff.price(self, quantity: Quantity) -> Amount? {
  claim if result is some(price) {
    price.units == @cents_for(quantity)
  } else {
    @cents_for(quantity) > Int.max_value()
  }

  if quantity == 0 { return 0 }  // The minimum is only for a service that was used.

  var exact: i128 = 0, priced: Quantity = 0, rate = @rate
  for at, step in @steps {
    invariant priced < quantity and exact >= 0
    invariant if at == 0 {
      priced == 0 and exact == 0 and rate == @rate
    } else {
      priced == @steps[at - 1].after
        and rate == @steps[at - 1].rate
        and exact == exact_price(@rate.units, @steps[..at - 1], priced.units)
    }

    if step.after >= quantity {
      proof unreached(@rate.units, @steps, at, quantity.units)
      break
    }

    exact += i128(rate.units) * (step.after - priced).units
    priced = step.after
    rate = step.rate
  }

  exact += i128(rate.units) * (quantity - priced).units
  prove exact == exact_price(@rate.units, @steps, quantity.units)
  cents = try Int.of((exact + units_per_cent / 2) / units_per_cent)
  max(Money.units(cents), @minimum)
}
