import ./core/samples { sample_terms }
import ./tests/helpers/accounts { line_text }
import ./tests/helpers/entries { bill, note, payment }

// Both parties have paid their estimates, and the call has gone as planned.
fn planned_call() -> PortCall {
  var port_call = PortCall.new(sample_terms())
  port_call.receive(payment("Owner", "TT1", 2000))
  port_call.receive(payment("Hirer", "TT2", 6000))
  port_call.add_actual(Actual { id: "T1", service: "towage", occasion: "arrival", quantity: 2 })
  port_call.add_actual(Actual { id: "T2", service: "towage", occasion: "departure", quantity: 2 })
  port_call.add_actual(Actual { id: "B1", service: "berth", quantity: 48 })
  port_call.add_actual(Actual { id: "P1", service: "provisions", price: 800 })
  port_call
}

fn repair(price: Amount) -> Actual {
  Actual { id: "R1", service: "repair", price, cause: "engine" }
}

// Each party's charge, what's held from it, and its balance.
fn figures(accounts: [Account]) -> List<(Money, Money, Money)> {
  accounts.map(each => (each.charged, each.unapproved, each.balance))
}

test "a call that goes as planned leaves nothing due" {
  expect figures(planned_call().draft()) == [(2000, 0, 0), (6000, 0, 0)]
}

test "a party sees only the costs that it shares" {
  expect planned_call().draft().map(each => each.lines.map(line => line.cost.title).join(", ")) == [
    "towage (arrival), towage (departure), provisions",
    "towage (arrival), towage (departure), berth",
  ]
}

test "the hirer's spare advance doesn't cover the owner's debt" {
  var port_call = planned_call()
  port_call.add_actual(repair(100))
  port_call.add_bill(bill("1", [("B1", 4000)]))
  expect figures(port_call.draft()) == [(2100, 0, 100), (5200, 0, -800)]
}

test "the first cent beyond the tolerance is held, even if the advance would cover it" {
  var port_call = planned_call()
  port_call.receive(payment("Owner", "TT3", 1000))
  port_call.add_actual(repair(150))
  expect figures(port_call.draft())[0] == (2150, 0, -850)
  port_call.correct_actual(repair(150.01))
  expect figures(port_call.draft())[0] == (2150, 0.01, -850)
}

test "only a party's own consent releases its overrun, and only by the amount given" {
  var port_call = planned_call()
  port_call.add_actual(repair(1000))
  port_call.add_consent(Consent { party: "Hirer", reference: "mail 1", amount: 850 })
  expect figures(port_call.draft()) == [(2150, 850, 150), (6000, 0, 0)]
  port_call.add_consent(Consent { party: "Owner", reference: "mail 1", amount: 800 })
  expect figures(port_call.draft()) == [(2950, 50, 950), (6000, 0, 0)]
  port_call.add_consent(Consent { party: "Owner", reference: "mail 2", amount: 800 })
  expect figures(port_call.draft()) == [(3000, 0, 1000), (6000, 0, 0)]
}

test "a payment or a consent counts once, and needs a known party" {
  var port_call = planned_call()
  consent = Consent { party: "Owner", reference: "mail", amount: 1 }
  port_call.add_consent(consent)
  expect port_call.add_consent(consent) fails :repeated(:consent, "mail")
  expect port_call.receive(payment(each("Owner", "Hirer"), "tt1", 1)) fails :repeated(
    :payment,
    "tt1",
  )
  expect port_call.receive(payment("Port", "TT3", 1)) fails :unknown(:party, "Port")
}

test "a consent that comes again releases nothing more, however it's typed" {
  var port_call = planned_call()
  port_call.add_actual(repair(1000))
  port_call.add_consent(Consent { party: "Owner", reference: "e-mail", amount: 400 })
  again = Consent {
    party: each("Owner", "OWNER"),
    reference: each("E-MAIL", " e-mail "),
    amount: 400,
  }

  expect port_call.add_consent(again) fails :repeated(:consent, _)
  expect figures(port_call.draft())[0] == (2550, 450, 550)
}

test "the largest amounts are refused or counted exactly" {
  most = Money.units(Int.max_value())
  var port_call = planned_call()
  expect port_call.receive(payment("Owner", "TT3", most)) fails :too_large
  port_call.add_consent(Consent { party: "Owner", reference: "1", amount: most })
  expect port_call.add_consent(Consent {
    party: "Owner",
    reference: "2",
    amount: 1,
  }) fails :too_large

  port_call.add_actual(repair(most - 8000))
  expect figures(port_call.draft())[0] == (most - 6000, 0, most - 8000)
}

test "a late bill is charged only for how it differs from the tariff" {
  var port_call = planned_call()
  expect port_call.issue().map(each => (each.supplement, each.newly_charged))
    == [(0, 2000), (0, 6000)]
  port_call.add_bill(bill("1", [("B1", 5000)]))
  accounts = port_call.issue()
  expect accounts.map(each => (each.supplement, each.newly_charged)) == [(1, 0), (1, 200)]
  expect accounts[0].lines.is_empty()
  expect accounts[1].lines.map(line_text)
    == ["berth, over estimate, 5000.00, 4800.00 to 5000.00, 1"]
  expect port_call.issue().all(each => each.newly_charged == 0 and each.lines.is_empty())
}

test "a late bill at the tariff's price is shown, and charges nothing" {
  var port_call = planned_call()
  _ = port_call.issue()
  port_call.add_bill(bill("1", [("P1", 800)]))
  owner = port_call.draft()[0]
  expect owner.lines.map(line_text) == ["provisions, as estimated, 800.00, 800.00 to 800.00, 1"]
}

test "a late bill gets no second tolerance, and a late consent releases it" {
  var port_call = planned_call()
  port_call.add_actual(repair(100))
  _ = port_call.issue()
  port_call.add_bill(bill("1", [("R1", 200)]))
  expect figures(port_call.issue())[0] == (2150, 50, 150)
  port_call.add_consent(Consent { party: "Owner", reference: "mail", amount: 50 })
  owner = port_call.issue()[0]
  expect owner.newly_charged == 50 and owner.unapproved == 0 and owner.lines.is_empty()
}

test "a corrected cause credits one party and charges the other" {
  var port_call = planned_call()
  port_call.add_actual(repair(100))
  _ = port_call.issue()
  port_call.correct_actual(Actual { ..repair(100), cause: "cargo" })
  expect port_call.issue().map(each => each.lines.map(line_text).join("; ")) == [
    "repair, added: engine, 0.00, 100.00 to 0.00",
    "repair, added: cargo, 100.00, 0.00 to 100.00, awaiting bill",
  ]
}

test "a credit note that cancels a bill is shown to each party that it credits" {
  var port_call = PortCall.new(sample_terms())
  port_call.add_actual(Actual { id: "B1", service: "berth", quantity: 60, cause: "engine" })
  port_call.add_bill(bill("1", [("B1", 6600)]))
  _ = port_call.issue()
  port_call.add_bill(note("C1", [("B1", -6600)]))
  hirer = port_call.issue()[1]
  expect hirer.lines.map(line_text) == ["berth, under estimate, 0.00, 4800.00 to 0.00, 1, C1"]
  expect hirer.lines[0].cost.vouchers.map(voucher => voucher.amount) == [6600, -6600]
  expect hirer.lines[0].cost.departure == :cheaper
}

test "a refund comes only from the party's own credit, on its last account and on a draft" {
  var port_call = planned_call()
  port_call.add_bill(bill("1", [("B1", 4000)]))
  _ = port_call.issue()
  expect port_call.refund(payment("Owner", "R1", 0.01)) fails :refund_too_large("Owner", 0)
  expect port_call.refund(payment("Hirer", "R1", 800.01)) fails :refund_too_large("Hirer", 800)

  port_call.add_bill(bill("2", [("T1", 1300)]))
  port_call.refund(payment("Hirer", "R1", 400))
  expect port_call.refund(payment("Hirer", "R1", 400)) fails :repeated(:payment, "R1")
  expect port_call.refund(payment("Hirer", "R2", 400)) fails :refund_too_large("Hirer", 350)
  port_call.refund(payment("Hirer", "R2", 350))
  expect figures(port_call.issue()) == [(2050, 0, 50), (5250, 0, 0)]
}
