import ./samples { sample_terms, shares }

test "the estimate is priced and divided, and the greater tolerance counts" {
  plan = Plan.new(sample_terms())
  expect plan.items.map(item => item.price) == [1200, 1200, 4800, 800]
  expect plan.members == [
    Member { name: "Owner", role: :owner, estimated: 2000, tolerance: 150, commission_percent: 0 },
    Member { name: "Hirer", role: :hirer, estimated: 6000, tolerance: 600, commission_percent: 0 },
  ]
}

test "a tolerance is rounded down" { expect tolerated(Tolerance { percent: 10 }, 0.99) == 0.09 }

test "a service is paired by its name and occasion, whatever their case" {
  plan = Plan.new(sample_terms())
  expect plan.find_item(" Towage", "DEPARTURE") == 1
  expect plan.find_item("berth", none) == 2
  expect plan.find_item("towage", none) is none
  expect plan.find_item("berth", "arrival") is none
}

fn with_item(item: Item) -> Terms {
  var changed = sample_terms()
  changed.estimate.push(item)
  changed
}

test "an item needs a name of its own, a heading and a price" {
  expect Plan.new(with_item(Item { service: "Towage", occasion: "Arrival" })) fails :repeated(
    :item,
    "Towage (Arrival)",
  )
  expect Plan.new(with_item(Item { service: "water", price: 1 })) fails :unknown(:heading, "water")
  expect Plan.new(with_item(Item { service: "water", heading: "crew" })) fails :no_price("water")
}

test "an item's own heading counts, even if another has its service's name" {
  plan = Plan.new(with_item(Item { service: "berth", occasion: "repairs", heading: "crew" }))
  expect plan.items[4].weights == [1, 0]
  expect plan.members.map(member => member.estimated) == [2100, 6000]
}

test "an estimate that's too large to add up is refused" {
  huge = Item { service: "berth", occasion: "again", price: Money.units(Int.max_value()) }
  expect Plan.new(with_item(huge)) fails :too_large
}

fn with_cause(name: Name, borne_by: Shares) -> Terms {
  var changed = sample_terms()
  changed.agreement.causes[name] = borne_by
  changed
}

test "the agreement has to say clearly who bears each cost" {
  expect Plan.new(with_cause("strike", shares(0, 0))) fails :nobody_bears(:cause, "strike")
  expect Plan.new(with_cause("Engine", shares(0, 1))) fails :repeated(:cause, "Engine")
  expect Plan.new(with_cause("strike", Map.of_pairs([("Port", 1)]))) fails :unknown(:party, "Port")
  expect Plan.new(with_cause("strike", Map.of_pairs([("Owner", 1), ("owner", 2)]))) fails :repeated(
    :party,
    "owner",
  )
}

test "a service can't have two tariffs" {
  var changed = sample_terms()
  changed.tariffs["Towage"] = Tariff { rate: 1 }
  expect Plan.new(changed) fails :repeated(:tariff, "Towage")
}

test "two parties can't have one name" {
  var changed = sample_terms()
  changed.agreement.hirers.push(Party { name: "OWNER", tolerance: Tolerance {} })
  expect Plan.new(changed) fails :repeated(:party, "OWNER")
}
