// Short ways to read what accounts show.

import portcall { Account, Cost, Line, Money }
import ../drawn/inputs { untyped }

// Each party's share of all costs.
pub fn costs(accounts: [Account]) -> List<Money> { accounts.map(account => account.cost) }

// Each party's charge, what's held from it, and its balance.
pub fn figures(accounts: [Account]) -> List<(Money, Money, Money)> {
  accounts.map(each => (each.charged, each.unapproved, each.balance))
}

// What each cost on these accounts comes to. With one service, its cause tells a part from the
// rest.
pub fn costs_by_cause(accounts: [Account]) -> Map<Text?, Money> {
  lines = accounts.flat_map(account => account.lines).filter(line => line.cost.actual > 0)
  Map.of(lines, line => (line.cost.cause.map(untyped), Money(line.cost.actual)))
}

pub fn lines_titled(account: Account, title: Str) -> List<Text> {
  account.lines.filter(line => line.cost.title == title).map(line_text)
}

pub fn caused_lines(account: Account) -> List<Text> {
  account.lines.filter(line => line.cost.cause is not none).map(line_text)
}

// The title, the outcome, the whole cost, the party's share before and now, and the bills' numbers.
pub fn line_text(line: Line) -> Text {
  cost = line.cost
  bills = cost.vouchers.map(voucher => ", {voucher.number}").join("")
  awaited = if cost.awaits_bill { ", awaiting bill" } else { "" }
  "{cost.title}, {outcome(cost)}, {cost.actual}, "
    + "{line.share_before} to {line.share}{bills}{awaited}"
}

fn outcome(cost: Cost) -> Text {
  words: Text = if cost.quantity is some(quantity) and cost.whole_quantity is some(whole) {
    "{quantity.text().without_trailing_zeros()} of {whole.text().without_trailing_zeros()}"
  } else {
    cost.departure.words
  }

  if cost.cause is some(cause) { "{words}: {cause}" } else { words }
}
