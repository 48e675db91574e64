# portcall
A library that turns a ship's prepaid port estimate into a final account for its owner and each hirer. It pairs actual services with the estimate, gives each added cost to its cause, holds overruns until they have consent, and issues supplementary accounts when bills come late.

## The library
Add it with `stet add DIR scope/portcall`, and write `import scope/portcall`. demo/main.stet is a whole program, which does this:

    var call = PortCall.new(terms())  // the tariffs, the estimate and the agreement
    call.receive(Payment { party: "Hirer", reference: "TT-1", amount: 1200 })
    call.add_actual(Actual { id: "tugs", service: "towage", quantity: 3, cause: "engine trouble" })
    show(call.issue())

| Method | Entry in a journal | What it does |
|-|-|-|
| `add_actual` | `actual` | Records a service. It costs its tariff, or its own `price`, until it's billed. |
| `correct_actual` | `correction` | Replaces the service with that id, as when its cause or its parts were wrong. |
| `add_bill` | `bill` | Records a vendor's bill. A credit or debit note has `is_adjustment`. |
| `receive`, `refund` | `payment`, `refund` | Records money from or to one party. |
| `reverse` | `reversal` | Takes back one party's payment or refund, as when it was entered for the wrong party. |
| `add_consent` | `consent` | Records that a party accepts an amount of overrun beyond its tolerance. |
| `withdraw` | `withdrawal` | Takes back one party's consent, as when it was never given. |
| `issue` | `issue` | Returns each party's final account, and after that, supplementary ones. |
| `draft` | | Returns what `issue` would, and changes nothing. |

An entry that's refused fails with a `Problem`. `is_same_name` compares two names as a call does. The library saves nothing, so keep the entries and replay them, as the command does.

## Who pays
- An actual service is paired with the estimated item that has the same `service` and `occasion`. Its cost is divided as the agreement's heading for that item says, whether it's more or less than the estimate.
- If it names a `cause`, the heading bears the lesser of two amounts, and the cause bears what's left. One is the estimate for the planned quantity that the service used. The other is what that quantity would take as the service's rest, if the remainder were a part.
- If it has `parts`, each part's cause bears that part, and the rest counts as a service with no cause.
- A service that isn't in the estimate needs a cause, which bears all of it, or has to be wholly in parts.
- A party is charged its costs and any commission, up to its share of the estimate, plus its tolerance, plus its consents. Anything more is shown as unapproved, and is left out of its balance.

## `cause` or `parts`
Use `cause` when one cause should bear whatever the estimate doesn't cover, be it a higher quantity or a higher price. It bears nothing if the service stays within what's left of the planned quantity and costs no more per unit than was estimated. So a short service that's charged a tariff's minimum can put something on its cause. With the 48 hours that demo/colombo.json plans, late cargo bears 1,500.00 of this 6,300.00, and all of any increase on the bill. A discount is shared, so of a bill for 4,725.00 it bears 1,125.00:

    {"type": "actual", "id": "berth", "service": "berth", "quantity": 58, "cause": "late cargo"}

Use `parts` when you know what quantity each cause brought: there are several causes, or one should pay although the service stayed within the plan. Here the berth's heading bears 4,800.00, late cargo 900.00 and weather 600.00, and a higher bill raises all three:

    {"type": "actual", "id": "berth", "service": "berth", "quantity": 58,
     "parts": [{"cause": "late cargo", "quantity": 6}, {"cause": "weather", "quantity": 4}]}

In the library that's `parts: [Part { cause: "late cargo", quantity: 6 }, …]`. It's still one service, priced once and billed under one id. The quantity in no part is "the rest", and only that uses up the plan.

- The rest takes the cost, times the tariff's price for the rest alone, divided by its price for the whole, rounded down. So the rest bears a tariff's minimum, and the parts may cost nothing. If the service has its own `price`, or the tariff gives 0, the two quantities are used instead.
- The parts share what's left by quantity. Odd cents go to the largest remainders, and then to the cause that the agreement lists first.
- Each part needs an agreed cause of its own and a quantity above 0. Parts can't exceed the service's quantity, or stand beside a `cause`. An empty list is the same as none.
- Each part has its own line, such as "6 of 58: late cargo", in the agreement's order of causes. In JSON its cost has `"departure": "part"`, `cause`, `quantity` and `whole_quantity`. Other costs leave the last two out.
- A correction replaces all of the parts.

## Correcting a cause
When a service no longer has the `cause` that it had at the last issue, that cause's line is credited once. The credit has the service, occasion, outcome and cause that the line had then, and a whole cost of 0.00. It lists no bills, and awaits none. Any new cause has its own line, with 0.00 before. A party that shares both sees both, in the agreement's order of causes, before any parts.

A removed part is credited in the same way, but its outcome is "0 of" the service's quantity now, as in "0 of 58: late cargo".

## Commission
The agreement may give the owner or any hirer a `commission`, which is a percentage from 0 to 100 with at most two decimal places:

    {"name": "Baltic Charter", "tolerance": {"percent": 10}, "commission": 2.5}

In the library that's `Party { name, tolerance, commission: 2.5 }`. A journal with any other value is refused, and the field's type, `CommissionPercent`, can't hold one.

The commission is that percentage of the party's share of all costs, billed or not. It's rounded once, on that total, with half a cent going up. Every account shows it for the whole call so far, and a supplementary one charges or credits the difference.

    Your share of all costs              6,301.01
    Commission, 2.5%                       157.53
    Unapproved, held until you consent       0.00
    Total charged                        6,458.54

- It has no line among the costs, and doesn't change the party's estimate, tolerance or share of all costs.
- It counts against the tolerance, as the costs do. If a party's estimate and tolerance come to 3,960.00, its costs are 3,900.00 and its commission is 78.00, then 18.00 is held until it consents.
- In JSON the account has `commission`, which is the amount, and `commission_percent`. A party with no commission, or one of 0, has neither the row nor those fields, and in the library both are `none`.

## Vendors
A service's vendor is the one on its latest ordinary bill. A note from any other vendor is refused, whole. Capitals, extra spaces and the kind of hyphen don't matter, but other spellings are other vendors: "Harbour Tugs Ltd" isn't "Harbour Tugs".

When what's been billed for a service comes to 0, it may have a new ordinary bill, from any vendor. Until then it costs 0. Its earlier bills and notes stay listed, and can't be entered again.

Enter a second vendor's charge as a service of its own. These entries add one to the arrival towage in demo/colombo.json. The quantity is 0 so that it doesn't use up a planned tug. If a cause should bear it, name the `cause` too.

    {"type": "actual", "id": "tug-lines", "service": "towage", "occasion": "arrival", "quantity": 0, "price": 80},
    {"type": "bill", "vendor": "Lanka Mooring", "number": "5", "charges": [{"id": "tug-lines", "amount": 80}]}

## Refunds and reversals
Enter a refund before you send it, since it may be refused. It's at most what the party has paid, less the greater of its total charge on its last account and the total that a draft would charge it now. So unbilled services, commission and new consents count, and nothing is kept back for an unapproved amount. The refusal gives the most that can be refunded, which is never less than 0.

    {"type": "reversal", "party": "Owner", "reference": "TT-1"}

A reversal takes back that party's whole payment or refund with that reference, even if an account or a refund has used the money. What the party has paid may then be below 0, and it owes that too. The reference is free to be entered again, for any party. Later accounts list the original and, in the order of entry, "Reversed, TT-1" with the opposite amount. In JSON that's a receipt with `"is_reversal": true`, and other receipts leave the field out. No cost, charge or earlier account changes.

## Withdrawing a consent
    {"type": "withdrawal", "party": "Kandy Tea", "reference": "M-1"}

In the library that's `call.withdraw(Withdrawal { party, reference })`. It takes back that party's whole consent with that reference, even if an account has used it, and is refused if the party has no such consent standing. The reference is then free for a new consent. Later accounts leave it out of the consented amount, hold whatever is now past the limit, and credit the difference. That credit can be refunded once an account has shown it. No cost, payment, earlier account or other party's account changes.

## The command
    stet build src/portcall/main.stet -o tmp/portcall
    tmp/portcall demo/colombo.json
    tmp/portcall demo/colombo.json --all --party "Kandy Tea"
    tmp/portcall demo/colombo.json --json

It reads a journal, which has the terms and then the entries in order, and prints the latest accounts. demo/colombo.json shows the form. The accounts are marked as drafts unless the last entry is an `issue`. Once you've sent accounts, only add to the end of the journal, since earlier accounts are worked out again from it on every run. That goes for the terms too: a commission that's added later counts as if the earlier accounts had charged it.

**Existing journals follow today's rules too.** If a journal was begun before the rules here on discounts, hyphens, corrected causes and invisible marks, compare `--all` with the accounts that you sent before you send another.
- Where a service with a `cause` was discounted, its earlier accounts may now have other amounts. The next one takes those as charged before, so it won't show the difference as new, though its total and balance are right.
- An earlier credit for a corrected cause or a removed part now has the old name, and no bills.
- The journal is refused if a bill, a note, a payment, a consent or a service is there twice under different hyphens, or two names in its terms differ only so. It's also refused if a refund is more than the new amounts allow. No account prints until that's mended.
- An occasion or a service that differed from the estimate's only by a hyphen is now paired with it.

It exits with 1 for a mistake in the journal, with 2 for a wrong option or a file that can't be read, and with 3 if output was lost.

## What's proved
These hold for every call in the library. The proofs stop at the `Account` that it returns, so they don't cover the command. NOTES.md says when two names, ids or references are the same.

Where a rule says that an entry is accepted, it may still be refused if it would make a total too large for 64 bits of cents. The running total behind that is only tested. Indexes and sums are checked at run time, and aren't proved free of panics.

The terms:
- Each item's price is its quoted one, or else what its tariff's steps and minimum give.
- An item has the weights of its own `heading`, or if it has none, of the heading with its service's name. Each cause has its agreed weights.
- A party's estimate is the sum of its shares of the items, and its tolerance is the agreed one for that estimate. No entry changes them.

Services:
- A service is paired with the item that has its service and occasion. It has the cause or the parts that it names, and its quoted or tariff price.
- A service is accepted if all of these hold, and is refused otherwise:
  - Its id is new, or for a correction, known.
  - It has a quoted price, a tariff or a quantity of 0.
  - It's in the estimate, has a `cause` or is wholly in parts.
  - Any `cause` is an agreed one, and has no parts beside it.
  - Any parts each have a different agreed cause, and together fit in its quantity.
- A correction replaces only that service, and keeps its bills.

Bills and notes:
- No two have the same vendor and number.
- A new one is accepted if all of these hold, and is refused otherwise:
  - Its services are known, and it takes none of them below zero.
  - If it's a note, it's from the vendor of each of them.
  - If it's an ordinary bill, each of them is unbilled or has bills that come to 0.
- Each charge goes to the service that it names, and to no other.
- What's been billed for a service is what its present vendor's bills and notes come to. Any earlier vendor's come to 0.

Dividing:
- Every cent is allocated once. What the parties are charged, plus what's held from them, less their commissions, equals the bills plus the prices of services not yet billed.
- A cost is split between its heading and its cause as "Who pays" says, for fractional quantities too. Services with a cause put no more on a heading than the estimate for the quantity that the others left unused.
- A `cause` bears at least what it would if the quantity beyond the plan were its part.
- A service's rest and parts add up to its cost, to the cent. The rest takes what "`cause` or `parts`" says, and each part is less than a cent from its exact proportion of what's left.
- While a service with no `price` of its own costs its tariff, its rest costs the tariff's price for the rest alone.
- In whatever order a service's parts are listed, it's accepted or refused alike, and its cost is divided alike.
- Each share is less than a cent from its exact proportion by the agreed weights. A party has no share of a cost unless the agreement gives it a weight in that cost's heading or cause.
- A cost is marked as awaiting a bill when one of its services has a price above 0 and has never been billed, and only then. The credit for a cause or a part that has gone awaits none. NOTES.md says which services are an estimated item's.

Charges:
- A party's commission is the agreed percentage of its share of all costs, with half a cent going up. So the same share gives the same commission, whatever bills and accounts came before. An account has a commission if that percentage is above 0, and not otherwise.
- A party is charged its share of all costs and its commission, up to the sum of its estimate, tolerance and consents. The rest is held. With the same share, estimate and consents, it's charged the same whatever the other parties' commissions are.
- A consent releases what's held from its giver, up to its amount. It moves no cost, and changes no other party's charge.
- A withdrawal is accepted if that party has that consent standing, and is refused otherwise. It takes away that whole consent and no other, so no later account counts it. It changes no cost or payment, and no other party's charge or balance.

Payments, refunds and references:
- A party's balance is its charge less its own payments. A payment changes no charge, and no other party's balance.
- After a refund, the party's own money covers both its last account and what a draft would charge it. That leaves out anything that's held.
- A payment's or a refund's reference is accepted once in a call, until it's reversed. A consent's is accepted once for each party, until it's withdrawn. Otherwise they're refused only for an unknown party, or a refund beyond the limit in "Refunds and reversals".
- A reversal is accepted if that party has that payment or refund and it isn't reversed yet, and is refused otherwise. It adds a receipt for the opposite amount and frees the reference. It changes no cost, no charge and no other party's balance.
- However often a reference is reversed and entered again, it counts at most once, for one party.

Accounts:
- An account lists the new or changed costs that the party shares or shared on its last account, each with the party's own share. It also credits the party's whole share of each cause or part that has gone since then, as "Correcting a cause" says. It has no other lines.
- What a line shows as the party's share before was charged under that line's own cause.
- A supplementary account newly charges only the difference from the last one. The changes on its lines add up to the change in the party's share of all costs.
- An entry that's refused changes nothing.

## What's only tested
- That valid terms are accepted and faulty ones refused, and which `Problem` a refusal gives, with the vendor or the most that can be refunded.
- The running total that makes an entry too large, and that it keeps every balance within 64 bits.
- Which spellings count as the same name. The proofs show only that the library uses one rule throughout.
- Which party or part gets an odd cent.
- That the order of the parts changes nothing else on an account.
- That one party's commission changes nothing else on another's account, such as its estimate or its shares.
- The order of an account's lines, a line's outcome and list of bills, the title of a cost that a cause bears, and the number of a supplement.
- Reading the journal, choosing a party's accounts, and printing.

tests/model.tests compares every field of each account with a plain model, after each step of a generated call. The calls have occasions, headings, stepped tariffs, fractional quantities, valid and faulty parts, commissions, two vendors, bills with several charges, credit and debit notes, services that are billed again, reversals, withdrawals, entries that come again, and names in capitals, with spaces around them or with invisible marks and dashes. Without the model, it also checks that a bill which changes a share is named on that line, that "not used" is true, that a party can be refunded exactly its spare money, that a reference counts once, and the rules for causes, parts and commission in NOTES.md. tests/tugs.tests has worked cases of refunds, notes and reversals, tests/causes.tests of discounts and corrected causes, tests/parts.tests of parts, tests/references.tests of hyphens and withdrawals, and tests/commission.tests of commission. test/large.sh runs 20,000 services, bills and reversals through the built command, with and without commissions, then 60,000 parts and their corrections, and then 20,000 corrected causes and withdrawals.
