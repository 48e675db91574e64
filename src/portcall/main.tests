// These tests run the real main on a simulated machine.
import server/scenarios { CommandResult, run_command }

const demo_bytes: [u8] = embed "../../demo/colombo.json"

fn demo() -> Text { demo_bytes.utf8_lossy() }

fn with_tool(scene: fn()) {
  scenarios.run(main, autostart: false, files: [("call.json", demo())], scene)
}

// The demo, with one more entry at its end.
fn demo_and(entry: Str) -> Text { demo().replace("\n  ]\n}", ",{entry}]}") }

// The journal's terms, with these entries in place of its own.
fn with_entries(source: Str, entries: [Text]) -> Text {
  source.cut_text(`"entries"`).0 + `"entries":[` + entries.join(",") + "]}"
}

// A payment, a refund or a consent, or with no amount, a reversal or a withdrawal.
fn entry(kind: Str, party: Str, reference: Str, amount: Int? = none) -> Text {
  start = json.object().put("type", kind).put("party", party).put("reference", reference)
  if amount is some(sum) { start.put("amount", sum).finish() } else { start.finish() }
}

const issue = `{"type":"issue"}`
const late_berth = `{"type":"actual","id":"1","service":"berth","quantity":58,"cause":"late cargo"}`

// Each account's party, what's held from it, and its balance.
fn balances(arguments: Str, input: Str = "") -> List<Text> {
  output = run_command("--json {arguments}", input: input).stdout
  json.decode<List<Round>>(output).flat_map(round => round.accounts.map(account => {
    "{account.party} {account.unapproved} {account.balance}{if round.is_draft { " draft" } else { "" }}"
  }))
}

test "the latest accounts are printed, or all of one party's" with scenarios {
  with_tool(() => {
    expect balances("call.json")
      == ["Serendib Shipping 275.94 250.00", "Baltic Charter 0.00 33.33", "Kandy Tea 33.33 1700.00"]
    expect balances("call.json --all --party 'kandy tea'")
      == ["Kandy Tea 1340.00 360.00", "Kandy Tea 33.33 1700.00"]
  })
}

test "a party isn't sent the account of another whose name begins with its own" with scenarios {
  with_tool(() => {
    expect balances("--party 'Kandy Tea'", demo().replace("Baltic Charter", "Kandy Tea Exports"))
      == ["Kandy Tea 33.33 1700.00"]
  })
}

test "a party is found by a name that was pasted" with scenarios {
  with_tool(() => {
    expect balances("call.json --party 'Kandy\u{a0}Tea\u{200b}'") == ["Kandy Tea 33.33 1700.00"]
  })
}

test "entries after the last issue make a draft" with scenarios {
  correction = `{"type":"correction","id":"tug-2","service":"towage","cause":"weather"}`
  with_tool(() => {
    expect balances("", demo_and(correction)) == [
      "Serendib Shipping 0.00 25.94 draft",
      "Baltic Charter 0.00 283.33 draft",
      "Kandy Tea 283.33 1700.00 draft",
    ]
  })
}

fn refusal(input: Str) -> Text {
  outcome = run_command("", input: input)
  expect outcome.exit_code == 1 and outcome.stdout == ""
  outcome.stderr.trim_prefix("portcall: ").trim_end()
}

fn tug_bill(number: Str, amount: Str, more: Str = "") -> Text {
  demo_and(
    `{"type":"bill","vendor":"Harbour Tugs","number":"`
      + number
      + `","charges":[{"id":"tug-1","amount":`
      + amount
      + "}]{more}}"
  )
}

test "a mistake in the journal is reported with its place, and no account is printed"
    with scenarios {
  with_tool(() => {
    expect refusal(tug_bill("t-19", "1"))
      == "entries[17]: the bill 'Harbour Tugs (t-19)' has been entered already"
    expect refusal(tug_bill("T-20", "1"))
      == "entries[17]: 'tug-1' has been billed already, so only an adjustment can change it"
    expect refusal(tug_bill("T-20", "-1200.01", `,"is_adjustment":true`))
      == "entries[17]: 'tug-1' would be credited with more than was billed for it"
    expect refusal(
      tug_bill("D-1", "1", `,"is_adjustment":true`).replace(`Tugs","number"`, `Tugs Ltd","number"`)
    ) == "entries[17]: 'tug-1' was billed by 'Harbour Tugs', so no other vendor can adjust it"
    expect refusal(demo().replace("498.99", "499"))
      == "entries[13]: 'Baltic Charter' has only 498.99 to be refunded"
    expect refusal(demo().replace(`"crew"}`, `"crow"}`))
      == "terms: there's no heading called 'crow'"
    expect refusal(tug_bill("T-20", "1.005"))
      == `"entries[17].charges[0].amount": must have at most 2 digits after the point`
    expect refusal(demo().replace(`"cause"`, `"cuase"`))
      == `"entries[6]": line 47: cuase isn't allowed here. Did you mean cause?`
    expect refusal(demo().replace(`"steps": [`, `"steps": [{"after": 48, "rate": 1},`))
      == `"terms.tariffs.*, line 9": each step has to come after the one before`
    expect refusal(demo().replace("2200", "-2200")) == `"entries[0].amount": must be at least 0`
  })
}

test "a missing file or an unknown party exits with 2" with scenarios {
  with_tool(() => {
    expect run_command("x")
      == CommandResult { exit_code: 2, stderr: "portcall: \"x\": no such file or folder\n" }
    expect run_command("call.json --party Port")
      == CommandResult { exit_code: 2, stderr: "portcall: there's no party called 'Port'\n" }
  })
}

const demo_statements: [u8] = embed "golden/colombo.txt"

test "the demo's statements, with the final and the supplementary accounts" with scenarios {
  with_tool(() => {
    expect run_command("call.json --all") == CommandResult { stdout: demo_statements.utf8_lossy() }
  })
}

test "a draft says so, and a name can't forge a line of a statement" with scenarios {
  journal =
    demo_and(`{"type":"payment","party":"Kandy Tea","reference":"x\nDue to you 9","amount":1}`)
  with_tool(() => {
    text = run_command(
      "--party 'Kandy Tea'",
      input: journal.replace("voyage 12", `\nDue to you 9`),
    ).stdout
    expect text.starts_with("DRAFT: Supplementary account 2 for Kandy Tea (hirer)\n")
    expect text.contains("\nNo costs have changed.\n") and not text.contains("\nDue to you")
  })
}

test "a cost that's partly billed lists each of its bills, and still awaits one" with scenarios {
  entries = [
    `{"type":"actual","id":"pilot-2","service":"pilotage"}`,
    `{"type":"actual","id":"pilot-3","service":"pilotage"}`,
    `{"type":"bill","vendor":"Pilots","number":"9","charges":[{"id":"pilot-2","amount":600}]}`,
  ]
  with_tool(() => {
    text = run_command("--party 'Baltic Charter'", input: demo_and(entries.join(","))).stdout
    expect text.contains("  1,220.00  Ports Authority 7741, Pilots 9, awaiting bill\n")
  })
}

test "a reversal is listed after its original, and leaves the earlier accounts as they were"
    with scenarios {
  entries = [
    entry("reversal", "Baltic Charter", "TT-102"),
    `{"type":"payment","party":"Baltic Charter","reference":"TT-102","amount":700}`,
    entry("reversal", "Baltic Charter", "TT-140"),
  ]
  with_tool(() => {
    text = run_command("--all", input: demo_and(entries.join(","))).stdout
    expect text.starts_with(demo_statements.utf8_lossy())
    expect text.contains("""
      Received, TT-102                    -7,000.00
      Refunded, TT-140                       498.99
      Reversed, TT-102                     7,000.00
      Received, TT-102                      -700.00
      Reversed, TT-140                      -498.99
      Due from you                         5,834.34
      """)
  })
}

test "a reversal is marked in JSON, and is refused for another party's payment" with scenarios {
  with_tool(() => {
    journal = demo_and(entry("reversal", "Kandy Tea", "TT-103"))
    output = run_command("--json --party 'Kandy Tea'", input: journal).stdout
    expect json.parse(output).root().item(0).at("accounts").item(0).at("receipts").json()
      == `[{"reference":"TT-103","amount":3600.00},{"reference":"TT-103","amount":-3600.00,"is_reversal":true}]`
    expect refusal(demo_and(entry("reversal", "Kandy Tea", "TT-101")))
      == "entries[17]: 'Kandy Tea' has no payment or refund 'TT-101' to reverse"
  })
}

// The demo, with its stay at the berth corrected to have these fields.
fn stay(fields: Str) -> Text {
  demo_and(`{"type":"correction","id":"berth","service":"berth",` + fields + "}")
}

test "a part's outcome has both quantities, with no trailing zeros" with scenarios {
  first = `"quantity":12.250,"parts":[{"cause":"WEATHER","quantity":0.50}]`
  then = `},{"type":"issue"},{"type":"correction","id":"berth","service":"berth","quantity":100`
  with_tool(() => {
    text = run_command("--all --party 'Serendib Shipping'", input: stay(first + then)).stdout
    expect text.contains(
      "berth    0.5 of 12.25: weather      257.15    0.00       85.72   85.72  Ports Authority 7741\n"
    )
    expect text.contains("berth    0 of 100: weather        0.00   85.72        0.00  -85.72\n")
  })
}

test "only a part has quantities in JSON" with scenarios {
  journal = stay(`"quantity":58,"parts":[{"cause":"engine trouble","quantity":6}]`)
  with_tool(() => {
    output = run_command("--json --party 'Serendib Shipping'", input: journal).stdout
    expect json.parse(output)
      .root()
      .json()
      .contains(
        `"departure":"part","cause":"engine trouble","quantity":6.000,"whole_quantity":58.000,`
      )
    expect not run_command("call.json --all --json").stdout.contains("quantity")
  })
}

test "a part needs a quantity above 0, and an empty list may stand beside a cause" with scenarios {
  with_tool(() => {
    expect refusal(stay(`"parts":[{"cause":"weather"}]`))
      == `"entries[17].parts[0].quantity": is needed`
    for quantity in ["0", "-1"] {
      expect refusal(stay(`"parts":[{"cause":"weather","quantity":` + quantity + "}]"))
        == `"entries[17].parts[0].quantity": has to be more than 0`
    }

    unchanged = run_command("", input: stay(`"quantity":58,"cause":"late cargo","parts":[]`))
    expect unchanged.stdout.count("No costs have changed.") == 3
  })
}

// The demo, with this commission for Baltic Charter.
fn demo_at(percent: Str) -> Text {
  party = `"name": "Baltic Charter",`
  demo().replace(party, party + `"commission":` + percent + ",")
}

test "a commission is under the party's share of all costs, on every account" with scenarios {
  with_tool(() => {
    journal = demo_at("2.5").replace("498.99", "336.46")
    text = run_command("--all", input: journal).stdout
    expect text.count("Commission") == 2
    expect text.contains("""
      Your share of all costs              6,501.01
      Commission, 2.5%                       162.53
      Unapproved, held until you consent       0.00
      Total charged                        6,663.54
      """)
    expect text.contains("""
      Your share of all costs              6,534.34
      Commission, 2.5%                       163.36
      Unapproved, held until you consent       0.00
      Charged before                       6,663.54
      Charged on this account                 34.16
      Total charged                        6,697.70
      """)
  })
}

test "a draft with no costs has a commission, and its rate has no trailing zeros" with scenarios {
  with_tool(() => {
    for (percent, label) in [("2.50", "2.5"), ("2", "2"), ("0.01", "0.01"), ("100", "100")] {
      text = run_command("", input: with_entries(demo_at(percent), [])).stdout
      expect text.contains("\n{"Commission, {label}%".pad_end(38)}  0.00\n")
    }
  })
}

test "only a party with a commission has its two fields in JSON" with scenarios {
  with_tool(() => {
    output = run_command("--json", input: with_entries(demo_at("2.5"), [])).stdout
    account = json.parse(output).root().item(0).at("accounts").item(1).json()
    expect account.contains(`"cost":0.00,"commission":0.00,"commission_percent":2.50,`)
    expect output.count("commission") == 2
  })
}

test "a commission of 0 is the same as none" with scenarios {
  with_tool(() => {
    expect run_command("--all", input: demo_at("0")).stdout == demo_statements.utf8_lossy()
    as_json = run_command("--all --json", input: demo_at("0"))
    expect as_json == run_command("call.json --all --json")
    expect not as_json.stdout.contains("commission")
  })
}

test "a commission has to be from 0 to 100, with at most two places" with scenarios {
  place = `"terms.agreement.hirers[0].commission"`
  with_tool(() => {
    expect refusal(demo_at("-1")) == "{place}: must be 0 to 100"
    expect refusal(demo_at("100.01")) == "{place}: must be 0 to 100"
    expect refusal(demo_at("2.555")) == "{place}: must have at most 2 digits after the point"
  })
}

test "a withdrawn consent is credited on the next account, and its reference is free"
    with scenarios {
  journal = with_entries(demo(), [
    late_berth,
    entry("consent", "Kandy Tea", "M-1", 1140),
    issue,
    entry("withdrawal", "Kandy Tea", "M-1"),
    issue,
    entry("consent", "Kandy Tea", "M-1", 140),
    issue,
  ])
  with_tool(() => {
    outcome = run_command("--all --json --party 'Kandy Tea'", input: journal)
    expect outcome.stderr == ""
    accounts = json.decode<List<Round>>(outcome.stdout).flat_map(round => round.accounts)
    expect accounts.map(each => (each.consented, each.unapproved, each.newly_charged))
      == [(1140, 0, 5100), (0, 1140, -1140), (140, 1000, 140)]
    expect run_command("--all --party 'Kandy Tea'", input: journal).stdout.contains("""
      No costs have changed.

      Your estimate                        3,600.00
      Tolerance                              360.00
      Overrun consented to                     0.00

      Your share of all costs              5,100.00
      Unapproved, held until you consent  -1,140.00
      Charged before                       5,100.00
      Charged on this account             -1,140.00
      Total charged                        3,960.00
      Due from you                         3,960.00
      """)
  })
}

table Payer | full_name: Str {
  serendib  | "Serendib Shipping"
  kandy     | "Kandy Tea"
}

// Gives this consent, or withdraws the party's consent with this reference if it has one.
data Turn { payer: Payer, reference: Reference, amount: Overrun, is_issued: Bool }
type Reference = first | second
type Overrun = Int where 1 <= it <= 1500

fn Turn.consent(self) -> Text { entry("consent", @payer.full_name, @reference.name, @amount) }

test "a withdrawn consent counts for nothing on any later account" (turns: List<Turn>) {
  repair = `{"type":"actual","id":"2","service":"repair","price":4000,"cause":"engine trouble"}`
  var entries: List<Text> = [late_berth, repair], standing = List<Turn>()
  for turn in turns {
    at = standing.find_where(each => each.payer == turn.payer and each.reference == turn.reference)
    if at is some(found) {
      entries.push(entry("withdrawal", turn.payer.full_name, turn.reference.name))
      standing.remove(found)
    } else {
      entries.push(turn.consent())
      standing.push(turn)
    }

    if turn.is_issued { entries.push(issue) }
  }

  never_given = [Text(late_berth), repair] + standing.map(turn => turn.consent())
  figures = [entries, never_given].map(version => {
    latest = journal.replay(with_entries(demo(), version)).last() else never
    latest.accounts.map(each => (each.consented, each.unapproved, each.charged, each.balance))
  })

  expect figures[0] == figures[1]
}

test "a credit names the cause that was charged, and not another party's" with scenarios {
  journal = with_entries(demo(), [
    late_berth,
    issue,
    late_berth.replace("actual", "correction").replace("late cargo", "engine trouble"),
    `{"type":"bill","vendor":"Port","number":"7","charges":[{"id":"1","amount":7000}]}`,
    issue,
  ])
  with_tool(() => {
    text = run_command("--party 'Kandy Tea'", input: journal).stdout
    expect text.contains(
      "\nberth    extra: late cargo        0.00  1,500.00        0.00  -1,500.00\n"
    )
    as_json = run_command("--json --party 'Kandy Tea'", input: journal).stdout
    account = json.parse(as_json).root().item(0).at("accounts").item(0).json()
    expect account.contains(
      `"cause":"late cargo","estimated":0.00,"actual":0.00,"vouchers":[],"awaits_bill":false}`
    )
    expect not (text + as_json).contains("engine trouble")
  })
}

test "a number that's pasted between invisible marks prints without them, but JSON keeps them"
    with scenarios {
  plain = with_entries(demo(), [
    `{"type":"actual","id":"1","service":"berth","quantity":48}`,
    `{"type":"bill","vendor":"Harbour Tugs","number":"T-19","charges":[{"id":"1","amount":4800}]}`,
    entry("payment", "Kandy Tea", "TT-103", 3600),
  ])
  number = "\u{202a}T-19\u{202c}"
  reference = "\u{2066}TT-103\u{2069}"
  pasted = plain.replace("T-19", number).replace("TT-103", reference)
  with_tool(() => {
    text = run_command("--party 'Kandy Tea'", input: pasted).stdout
    expect text.contains("  Harbour Tugs T-19\n") and text.contains("\nReceived, TT-103  ")
    expect text == run_command("--party 'Kandy Tea'", input: plain).stdout
    as_json = run_command("--json --party 'Kandy Tea'", input: pasted).stdout
    account = json.decode<List<Round>>(as_json)[0].accounts[0]
    expect account.lines[0].cost.vouchers[0].number == number
    expect account.receipts[0].reference == reference
  })
}

// The characters that only set the direction of text.
const direction_marks =
  "\u{61c}\u{200e}\u{200f}\u{202a}\u{202b}\u{202c}\u{202d}\u{202e}\u{2066}\u{2067}\u{2068}\u{2069}"

// Each kind of name that the demo's statements print.
const printed_names: List<Text> = [
  "MV Serendib Star, Colombo, voyage 12",
  "USD",
  "Kandy Tea",
  "towage",
  "arrival",
  "shifting",
  "weather",
  "Harbour Tugs",
  "T-19",
  "TT-140",
]

test "a direction mark changes nothing on a statement, wherever it's pasted" {
  name = printed_names[each(0..printed_names.size)]
  for mark in direction_marks.chars {
    pasted = demo().replace("\"{name}\"", "\"{mark}{name[..1]}{mark}{name[1..]}{mark}\"")
    expect pasted != demo()
    expect text_of(journal.replay(pasted)) == demo_statements.utf8_lossy()
  }
}

test "a bill for two of an item's services is named once in text, and has two vouchers in JSON"
    with scenarios {
  journal = with_entries(demo(), [
    `{"type":"actual","id":"1","service":"berth","quantity":30}`,
    `{"type":"actual","id":"2","service":"berth","quantity":30}`,
    issue,
    `{"type":"bill","vendor":"Ports Authority","number":"7741",`
      + `"charges":[{"id":"1","amount":3000},{"id":"2","amount":3000}]}`,
    issue,
  ])
  with_tool(() => {
    rounds = json.decode<List<Round>>(run_command("--all --json", input: journal).stdout)
    (first, second) = (rounds[0].accounts, rounds[1].accounts)

    // The tariff's steps start again for each service.
    expect first[2].lines[0].cost.actual == 6000
    expect first.map(each => (each.cost, each.unapproved)) == [(0, 0), (1500, 0), (4500, 540)]
    expect second.all(account => account.newly_charged == 0)
    expect second[2].lines[0].cost.vouchers.map(voucher => voucher.amount) == [3000, 3000]
    text = run_command("--party 'Kandy Tea'", input: journal).stdout
    expect text.count("Ports Authority 7741") == 1
  })
}

test "the terms may leave out tariffs, hirers and causes" with scenarios {
  journal = [
    `{"call":"Stores only","currency":"USD","terms":{`,
    `"estimate":[{"service":"provisions","price":1800,"heading":"crew"}],"agreement":{`,
    `"owner":{"name":"Serendib Shipping","tolerance":{"percent":5,"at_least":250}},`,
    `"headings":{"crew":{"Serendib Shipping":1}}}},`,
    `"entries":[{"type":"actual","id":"stores","service":"provisions","price":2100}]}`,
  ].join("")
  with_tool(() => {
    round = json.decode<List<Round>>(run_command("--json", input: journal).stdout)[0]
    expect round.is_draft
    expect round.accounts.map(each => "{each.party} {each.charged} {each.unapproved}")
      == ["Serendib Shipping 2050.00 50.00"]
  })
}

test "an unknown option is named, and exits with 2" with scenarios {
  with_tool(() => {
    outcome = run_command("call.json --every")
    expect outcome.exit_code == 2 and outcome.stdout == "" and outcome.stderr.contains("--every")
  })
}
