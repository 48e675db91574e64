// Lays an account out as text, to send to its party.

import portcall { Account, Cost, Line, Money, Quantity }
import printf
import unicode
import ./journal { Round }

pub fn statement(round: Round, account: Account) -> Text {
  kind = if account.supplement == 0 {
    "Final account"
  } else {
    "Supplementary account {account.supplement}"
  }

  draft = if round.is_draft { "DRAFT: " } else { "" }
  heading: List<Text> = [
    "{draft}{kind} for {account.party} ({account.role.name})",
    "{round.call}. Amounts are in {round.currency}.",
  ]

  title = heading.map(line => printf.replace_control_chars(unmarked(line)) + "\n").join("")
  [title, costs(account), totals(account)].join("\n")
}

// A final account compares each share with the estimate, and a supplementary one with the last
// account.
fn costs(account: Account) -> Text {
  is_final = account.supplement == 0
  if account.lines.is_empty() {
    return if is_final { "No costs.\n" } else { "No costs have changed.\n" }
  }

  var rows: List<List<Text>> = [
    [
      "Service",
      "Outcome",
      "Whole cost",
      if is_final { "Estimated" } else { "Before" },
      "Your share",
      "Change",
      "Bills",
    ],
  ]
  for line in account.lines {
    rows.push(row(line, if is_final { line.estimated } else { line.share_before }))
  }

  laid_out(rows, [:left, :left, :right, :right, :right, :right])
}

fn row(line: Line, earlier: Money) -> List<Text> {
  cost = line.cost
  [
    cost.title,
    outcome(cost),
    shown(cost.actual),
    shown(earlier),
    shown(line.share),
    shown(line.share - earlier),
    bills(cost),
  ]
}

fn outcome(cost: Cost) -> Text {
  cause = cost.cause else return cost.departure.words
  if cost.quantity is some(quantity) and cost.whole_quantity is some(whole) {
    "{counted(quantity)} of {counted(whole)}: {cause}"
  } else {
    "{cost.departure.words}: {cause}"
  }
}

fn bills(cost: Cost) -> Text {
  var names = Set.of(cost.vouchers.map(voucher => "{voucher.vendor} {voucher.number}")).keys()
  if cost.awaits_bill { names.push("awaiting bill") }
  names.join(", ")
}

fn totals(account: Account) -> Text {
  var rows: List<(Text, Money)> = [
    ("Your estimate", account.estimated),
    ("Tolerance", account.tolerance),
    ("Overrun consented to", account.consented),
    ("Your share of all costs", account.cost),
  ]
  if account.commission is some(amount) and account.commission_percent is some(percent) {
    rows.push(("Commission, {percent.text().without_trailing_zeros()}%", amount))
  }

  rows.push(("Unapproved, held until you consent", -account.unapproved))
  if account.supplement > 0 {
    rows.push(("Charged before", account.charged - account.newly_charged))
    rows.push(("Charged on this account", account.newly_charged))
  }

  rows.push(("Total charged", account.charged))
  for receipt in account.receipts {
    verb = if receipt.is_reversal {
      "Reversed"
    } else if receipt.amount < 0 {
      "Refunded"
    } else {
      "Received"
    }

    rows.push(("{verb}, {receipt.reference}", -receipt.amount))
  }

  rows.push(
    (if account.balance < 0 { "Due to you" } else { "Due from you" }, account.balance.abs())
  )
  var cells: List<List<Text>> = rows.map(((label, amount)) => [label, shown(amount)])
  cells.insert(3, [])  // A blank line parts the limits from the sum.
  laid_out(cells, [:left, :right])
}

fn laid_out(take rows: List<List<Text>>, alignments: [unicode.Align]) -> Text {
  for edit cells in rows {
    for edit cell in cells { cell = unmarked(replace(edit cell, "")) }
  }

  unicode.format_table(rows, alignments)
}

// Leaves out the invisible marks that set the direction of text. They come with pasted names, and
// aren't safe to print, so they would otherwise show as U+FFFD.
fn unmarked(take text: Text) -> Text {
  if text.is_ascii() { return text }
  var kept = ""
  for c in text.chars {
    if not is_direction_mark(c) { kept.push_char(c) }
  }

  kept
}

fn is_direction_mark(c: Char) -> Bool {
  c is '\u{61c}' | '\u{200e}' | '\u{200f}' | '\u{202a}'..='\u{202e}' | '\u{2066}'..='\u{2069}'
}

fn shown(amount: Money) -> Text { amount.text().with_commas() }

fn counted(quantity: Quantity) -> Text { quantity.text().without_trailing_zeros() }
