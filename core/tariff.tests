fn berth() -> Tariff {
  Tariff {
    rate: 100,
    minimum: 600,
    steps: [Step { after: 48, rate: 150 }, Step { after: 72, rate: 200 }],
  }
}

test "each step prices only the units beyond it" {
  expect berth().price(48) == 4800
  expect berth().price(48.5) == 4875
  expect berth().price(80) == 10_000
}

test "the minimum applies unless none was used" {
  expect berth().price(0.001) == 600
  expect berth().price(0) == 0
}

test "a price is rounded once, and half a cent goes up" {
  expect Tariff { rate: 0.0455 }.price(32_110) == 1461.01
  expect Tariff { rate: 0.004, steps: [Step { after: 1, rate: 0.004 }] }.price(2) == 0.01
}

test "a price that's too large is none" {
  expect Tariff { rate: 9_000_000_000_000 }.price(9_000_000_000_000_000) is none
}

test "more never costs less" (tariff: Tariff, a: Quantity, b: Quantity) {
  if tariff.price(max(a, b)) is some(more) {
    expect tariff.price(min(a, b)) is some(less) and less <= more
  }
}
