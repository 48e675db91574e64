# portcall
A ship's agent collects money in advance for pilots, tugs, berth time and supplies, and then the visit goes differently. portcall turns that prepaid estimate into a final account for each *party*: the ship's owner, and each company that hires it. It divides every cost as they agreed, holds back large overruns until the party consents, and issues supplementary accounts when bills come late. It's a Stet library, with a small command that drives it.

## A first account
Two tugs at 600 each are estimated for a ship's arrival, but engine trouble makes it take three. The example needs four words:

- An *occasion*, such as arrival or departure, tells apart two uses of one service.
- A *heading* is a clause of the agreement that says how the parties divide a kind of estimated cost. Here the owner bears a quarter of the heading "port".
- A *cause* is a clause that says who bears the extra cost that some event brings. Here the owner bears engine trouble.
- A *tolerance* is how much a party may be charged beyond its share of the estimate without its consent. The owner's is 250.

The agent keeps a *journal* for the visit, which has the terms and then each entry in the order it came. This one is demo/tugs.json:

    {
      "call": "MV Lotus, Colombo",
      "currency": "USD",
      "terms": {
        "tariffs": {"towage": {"rate": 600}},
        "estimate": [{"service": "towage", "occasion": "arrival", "quantity": 2, "heading": "port"}],
        "agreement": {
          "owner": {"name": "Owner", "tolerance": {"at_least": 250}},
          "hirers": [{"name": "Hirer", "tolerance": {"percent": 10}}],
          "headings": {"port": {"Owner": 1, "Hirer": 3}},
          "causes": {"engine trouble": {"Owner": 1}}
        }
      },
      "entries": [
        {"type": "payment", "party": "Owner", "reference": "TT-1", "amount": 300},
        {"type": "payment", "party": "Hirer", "reference": "TT-2", "amount": 900},
        {"type": "actual", "id": "tugs", "service": "towage", "occasion": "arrival", "quantity": 3,
         "cause": "engine trouble"},
        {"type": "bill", "vendor": "Harbour Tugs", "number": "19",
         "charges": [{"id": "tugs", "amount": 1800}]},
        {"type": "issue"}
      ]
    }

From the project's folder, build the command and print the owner's account:

    stet build src/portcall/main.stet -o tmp/portcall
    tmp/portcall demo/tugs.json --party Owner

It prints this:

    Final account for Owner (owner)
    MV Lotus, Colombo. Amounts are in USD.

    Service           Outcome                Whole cost  Estimated  Your share  Change  Bills
    towage (arrival)  as estimated             1,200.00     300.00      300.00    0.00  Harbour Tugs 19
    towage (arrival)  extra: engine trouble      600.00       0.00      600.00  600.00  Harbour Tugs 19

    Your estimate                        300.00
    Tolerance                            250.00
    Overrun consented to                   0.00

    Your share of all costs              900.00
    Unapproved, held until you consent  -350.00
    Total charged                        550.00
    Received, TT-1                      -300.00
    Due from you                         250.00

The owner bears its quarter of the two planned tugs, and all of the third. That's 600.00 over its estimate, so 250.00 is due now and 350.00 is held until it consents.

The command prints every party's latest account, unless `--party` names one. `--all` adds the earlier accounts, and `--json` prints JSON in place of text. The accounts are marked as drafts unless the last entry is an `issue`. The command exits with 1 for a mistake in the journal, with 2 for a wrong option or a file that can't be read, and with 3 if output was lost.

demo/colombo.json is a fuller journal, with three parties and a late bill. The amounts in the rules below come from its terms.

## The terms
| Field | What it holds |
|-|-|
| `tariffs` | Each service's `rate` per unit. A tariff may also have a `minimum` price, and `steps`. The step `{"after": 48, "rate": 150}` prices each unit beyond 48 at 150. |
| `estimate` | The items that were planned. Each has a `service`, and may have an `occasion`. Its `quantity` is 1 unless you give one. A `price` is for the whole quantity, and takes the tariff's place. Its `heading` is the service's name unless you give one. |
| `agreement.owner`, `agreement.hirers` | Each party's `name`, its `tolerance` and any `commission`. The tolerance is the greater of the amount `at_least` and a `percent` of the party's estimate, and each is 0 if it's left out. |
| `agreement.headings`, `agreement.causes` | Each clause's whole-number weights, by party. Weights of 1 and 3 give a quarter and three quarters, and a party that's left out bears nothing. |

You may leave out `tariffs`, `hirers` and `causes`.

## The entries
| `type` in a journal | Fields | Library method | What it does |
|-|-|-|-|
| `actual` | `id` and `service`, and any `occasion`, `quantity`, `price`, `cause` or `parts` | `add_actual` | Records a service under a new id. It costs its tariff, or its own `price`, until it's billed. |
| `correction` | The same | `correct_actual` | Replaces the whole service with that id, parts included, and keeps its bills. |
| `bill` | `vendor`, `number` and `charges`, each with a service's `id` and an `amount` | `add_bill` | Records a vendor's bill. A credit or debit note has `"is_adjustment": true`. |
| `payment`, `refund` | `party`, `reference`, `amount` | `receive`, `refund` | Records money from or to one party. |
| `reversal` | `party`, `reference` | `reverse` | Takes back a payment or a refund, as when it was entered for the wrong party. |
| `consent` | `party`, `reference`, `amount` | `add_consent` | Records that a party accepts that much overrun beyond its tolerance. |
| `withdrawal` | `party`, `reference` | `withdraw` | Takes back a consent, as when it was never given. |
| `issue` | | `issue` | Draws up each party's final account, and after that, supplementary ones. |
| | | `draft` | Returns what `issue` would, and changes nothing. |

## The library
Add it to your project with `stet add DIR scope/portcall`, and write `import scope/portcall`. This whole program is demo/main.stet, which `stet run demo/main.stet` runs:

    // A short call: an extra tug after engine trouble, and a bill that comes after the final accounts.

    import portcall {
      Account, Actual, Agreement, Bill, Charge, Consent, Item, Party, Payment, PortCall, Tariff, Terms,
      Tolerance,
    }

    fn terms() -> Terms {
      Terms {
        tariffs: Map.of_pairs([("towage", Tariff { rate: 600 })]),
        estimate: [Item { service: "towage", quantity: 2 }],
        agreement: Agreement {
          owner: Party { name: "Owner", tolerance: Tolerance { at_least: 250 } },
          hirers: [Party { name: "Hirer", tolerance: Tolerance { percent: 10 } }],
          headings: Map.of_pairs([("towage", Map.of_pairs([("Hirer", 1)]))]),
          causes: Map.of_pairs([("engine trouble", Map.of_pairs([("Owner", 1)]))]),
        },
      }
    }

    fn show(accounts: [Account]) {
      for account in accounts {
        Console.print("{account.party}: {account.balance} due, {account.unapproved} unapproved")
      }
    }

    fn main() {
      var call = PortCall.new(terms())
      call.receive(Payment { party: "Hirer", reference: "TT-1", amount: 1200 })
      call.add_actual(Actual { id: "tugs", service: "towage", quantity: 3, cause: "engine trouble" })
      show(call.issue())  // The owner owes 250.00 for the third tug, and 350.00 is held.

      call.add_consent(Consent { party: "Owner", reference: "e-mail", amount: 350 })
      call.add_bill(Bill {
        vendor: "Harbour Tugs",
        number: "19",
        charges: [Charge { id: "tugs", amount: 1850 }],
      })

      show(call.issue())  // Now it owes 600.00, and the bill's extra 50.00 is held.
    }

An entry that's refused fails with a `Problem`. `is_same_name` compares two names as a call does. The library saves nothing, so keep the entries and replay them, as the command does.

## Mistakes that move money
These are accepted without a warning, so check a draft before you issue.

- Beside a `cause`, a misspelled occasion or service counts as a service outside the estimate, so the cause bears all of it. A `quantity` that's left out counts as 1, so a cause would bear 47 of a berth's 48 planned hours if you gave only their `price`. A correction mends either.
- A `price` that's quoted in the estimate isn't used for the actual service. Give the service that price too, or it costs its tariff until it's billed.
- Giving a `price` to a service with parts divides it by quantity, which can move money between parties even if it's just the tariff's price.
- An interim bill replaces a service's whole price, and a service that's credited in full costs 0. Neither is then marked as awaiting a bill, so a refund may pay out money that a later bill needs.
- Once you've sent accounts, only add to the end of the journal, since they're worked out again on every run. That goes for the terms too. A commission that's added later counts as if the earlier accounts had charged it, and can make an earlier refund too large.

## The rules
NOTES.md has the finer points, such as rounding and when two names are the same.

### Who pays
- An actual service is paired with the estimated item that has the same `service` and `occasion`. Its cost is divided as that item's heading says, whether it's more or less than the estimate.
- If it has `parts`, each part's cause bears that part. The quantity in no part is *the rest*, which counts as a service with no cause.
- If it names a `cause`, the heading bears the lesser of two amounts, and the cause bears what's left. One is the estimate for the planned quantity that the service used. The other is what that quantity would take as the service's rest, if the remainder were a part.
- A service that isn't in the estimate needs a cause, which bears all of it, or has to be wholly in parts.
- A party is charged its costs and any commission, up to its share of the estimate, plus its tolerance, plus its consents. Anything more is shown as unapproved, and is left out of its balance.

### `cause` or `parts`
Use `cause` when one cause should bear whatever the estimate doesn't cover, be it a higher quantity or a higher price. It bears nothing if the service stays within what's left of the planned quantity and costs no more per unit than was estimated. So a short service that's charged a tariff's minimum can put something on its cause. With 48 hours planned, late cargo bears 1,500.00 of this 6,300.00, and all of any increase on the bill. A discount is shared, so of a bill for 4,725.00 it bears 1,125.00:

    {"type": "actual", "id": "berth", "service": "berth", "quantity": 58, "cause": "late cargo"}

Use `parts` when you know what quantity each cause brought: there are several causes, or one should pay although the service stayed within the plan. It's still one service, priced once and billed under one id. Here the berth's heading bears 4,800.00, late cargo 900.00 and weather 600.00, and a higher bill raises all three:

    {"type": "actual", "id": "berth", "service": "berth", "quantity": 58,
     "parts": [{"cause": "late cargo", "quantity": 6}, {"cause": "weather", "quantity": 4}]}

- The rest takes the cost, times the tariff's price for the rest alone, divided by its price for the whole, rounded down. So the rest bears a tariff's minimum, and the parts may cost nothing. If the service has its own `price`, or the tariff gives 0, the two quantities are used instead. Only the rest uses up the plan.
- The parts share what's left by quantity. Odd cents go to the largest remainders, and then to the cause that the agreement lists first.
- Each part needs an agreed cause of its own and a quantity above 0. Parts can't exceed the service's quantity, or stand beside a `cause`. An empty list is the same as none.
- Each part has its own line, such as "6 of 58: late cargo", in the agreement's order of causes. In JSON its cost has `"departure": "part"`, `cause`, `quantity` and `whole_quantity`. Other costs leave the last two out.

### Correcting a cause
When a service no longer has the `cause` or a part that it had at the last issue, the next account credits that line once, under the cause that was charged. Any new cause has its own line, with 0.00 before.

### Commission
A party's `commission` is what it pays the agent. It's a percentage from 0 to 100, with at most two decimal places:

    {"name": "Baltic Charter", "tolerance": {"percent": 10}, "commission": 2.5}

The party pays that percentage of its share of all costs, even those that are unbilled or held. It's rounded once, on that total, with half a cent going up. Every account shows it for the whole call so far, in a row such as "Commission, 2.5%", and a supplementary one charges or credits the difference.

- It has no line among the costs, and doesn't change the party's estimate, tolerance or share of all costs.
- It uses up the tolerance and consents, as the costs do. If a party's estimate and tolerance come to 3,960.00, its costs are 3,900.00 and its commission is 78.00, then 18.00 is held until it consents. So with no tolerance, a commission is held even on a call that went as estimated, and an advance that was meant for it shows as due back.
- In JSON the account has `commission`, which is the amount, and `commission_percent`. A party with no commission, or one of 0, has neither the row nor those fields, and in the library both are `none`.

### Bills and vendors
Once a service is billed, only a note can change its cost, until what's been billed for it comes to 0. It may then have a new ordinary bill, from any vendor, and its earlier bills and notes stay listed. A service's vendor is the one on its latest ordinary bill. A note from any other vendor is refused, whole, and "Harbour Tugs Ltd" isn't "Harbour Tugs".

Each vendor's number is accepted once, for bills and notes alike. So you need a made-up number to enter a bill again for the right service, to enter a note that has a bill's number, or to split a bill that charges one service and adjusts another. The check for repeats can't catch a bill that you've renumbered.

Enter a second vendor's charge as a service of its own. These entries add one to the arrival towage. The quantity is 0 so that it doesn't use up a planned tug. If a cause should bear it, name the `cause` too.

    {"type": "actual", "id": "tug-lines", "service": "towage", "occasion": "arrival", "quantity": 0, "price": 80},
    {"type": "bill", "vendor": "Lanka Mooring", "number": "5", "charges": [{"id": "tug-lines", "amount": 80}]}

### Refunds and reversals
Enter a refund before you send it, since it may be refused. It's at most what the party has paid, less the greater of its total charge on its last account and the total that a draft would charge it now. So unbilled services, commission and new consents count, and nothing is kept back for an unapproved amount. The refusal gives the most that can be refunded, which is never less than 0.

A payment's or a refund's reference is used once in a call, until it's reversed. It can then be entered again, for any party. A reversal takes back that party's whole payment or refund, even if an account or a refund has used the money. What the party has paid may then be below 0, and it owes that too. No charge or earlier account changes. Later accounts list the original and, in the order of entry, "Reversed, TT-1" with the opposite amount. In JSON that's a receipt with `"is_reversal": true`, and other receipts leave the field out.

### Withdrawing a consent
A consent's reference is used once for each party, until it's withdrawn. A withdrawal takes back that whole consent, even if an account has used it, and is refused if the party has no such consent standing. Later accounts leave it out of the consented amount, hold whatever is now past the limit, and credit the difference. That credit can be refunded once an account has shown it.

## What's proved
The proofs hold for every call in the library. They stop at the `Account` that it returns, so they don't cover the command. Indexes and sums are checked at run time, and aren't proved free of panics.

- Prices, weights, estimates and tolerances are those that the terms give, and no entry changes the terms.
- Every cent is allocated once. What the parties are charged, plus what's held from them, less their commissions, equals the bills plus the prices of services not yet billed. Each charge on a bill goes to the service that it names, and only that service's vendor can adjust it.
- A cost is split between its heading, its cause and its parts as "Who pays" says, in whatever order the parts are listed. Each part and each party's share is less than a cent from its exact proportion, and a party with no weight has no share.
- A party is charged its share of all costs and its agreed commission, up to the sum of its estimate, its tolerance and the consents that it hasn't withdrawn. The rest is held.
- A party's balance is its charge less its own payments. A payment, a reversal, a consent or a withdrawal changes no cost, and no other party's charge or balance. After a refund, the party's own money covers both its last account and what a draft would charge it.
- No bill, note, payment, refund or consent counts twice under one number or reference.
- An account lists just the party's new or changed costs, and its credits for causes and parts that have gone, each under the cause that was charged. Those credits aside, a cost awaits a bill just when one of its services has a price above 0 and has never been billed. A supplementary account newly charges only the difference from the last one.
- An entry that follows the rules here and in NOTES.md is accepted, unless it would make a total too large for 64 bits of cents. Any other is refused, and a refusal changes nothing.

## What's only tested
The tests have worked cases, very large journals, and random calls whose accounts are compared with a plain model after each entry. These things rest on tests alone:

- Valid terms are accepted and faulty ones are refused. Each refusal gives the right `Problem`, with the vendor or the most that can be refunded.
- The running total that makes an entry too large is right, and keeps every balance within 64 bits.
- The right spellings count as the same name. The proofs show only that the library uses one rule throughout.
- The right party or part gets an odd cent.
- The order of the parts changes nothing else on an account, and one party's commission changes nothing on another's.
- An account's lines are in order, and have the right outcomes and lists of bills. A cost that a cause bears has the right title, and a supplement has the right number.
- The command reads the journal, chooses a party's accounts and prints them correctly.

## Journals from earlier versions
An existing journal follows today's rules on discounts, hyphens and corrected causes, so compare `--all` with the accounts that you sent before you send another. Earlier credits may have other names. Earlier amounts may differ where a service with a `cause` was discounted, or where a name differed from the estimate's only by a hyphen. The next account won't show that difference as new, though its total and balance are right. The journal is refused, until you mend it, if it has an entry or a name twice under different hyphens, or a refund that's now too large.
