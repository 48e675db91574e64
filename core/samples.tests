// The terms that most tests start from. The owner's estimate is 2,000.00, and the hirer's is
// 6,000.00.

import ./money { largest_amount }
import ./tariff { Step, Tariff }
import ./terms { Agreement, Item, Party, Shares, Terms, Tolerance }

pub fn shares(owner: Size, hirer: Size) -> Shares {
  Map.of_pairs([("Owner", owner), ("Hirer", hirer)])
}

pub fn sample_terms() -> Terms {
  Terms {
    tariffs: Map.of_pairs([
      ("towage", Tariff { rate: 600 }),
      ("berth", Tariff { rate: 100, steps: [Step { after: 48, rate: 150 }] }),
    ]),
    estimate: [
      Item { service: "towage", occasion: "arrival", quantity: 2 },
      Item { service: "towage", occasion: "departure", quantity: 2 },
      Item { service: "berth", quantity: 48 },
      Item { service: "provisions", price: 800, heading: "crew" },
    ],
    agreement: Agreement {
      owner: Party { name: "Owner", tolerance: Tolerance { percent: 5, at_least: 150 } },
      hirers: [Party { name: "Hirer", tolerance: Tolerance { percent: 10 } }],
      headings: Map.of_pairs([
        ("towage", shares(1, 1)),
        ("berth", shares(0, 1)),
        ("crew", shares(1, 0)),
      ]),
      causes: Map.of_pairs([
        ("engine", shares(1, 0)),
        ("cargo", shares(0, 1)),
        ("weather", shares(1, 1)),
      ]),
    },
  }
}

// The limit on the turnover, where no party pays a commission or has paid less than 0.
pub const sample_limit = largest_amount
