# portcall
A library that turns a ship's prepaid port estimate into a final account for its owner and each hirer. It pairs actual services with the estimate, gives each added cost to its cause, holds overruns until they have consent, and issues supplementary accounts when bills come late.

## The library
Add it with `stet add DIR scope/portcall`, and write `import scope/portcall`. demo/main.stet is a whole program, which does this:

    var call = PortCall.new(terms())  // the tariffs, the estimate and the agreement
    call.receive(Payment { party: "Hirer", reference: "TT-1", amount: 1200 })
    call.add_actual(Actual { id: "tugs", service: "towage", quantity: 3, cause: "engine trouble" })
    show(call.issue())

| Method | Entry in a journal | What it does |
|-|-|-|
| `add_actual` | `actual` | Records a service. It costs its tariff, or its own `price`, until it's billed. |
| `correct_actual` | `correction` | Replaces the service with that id, as when its cause was wrong. |
| `add_bill` | `bill` | Records a vendor's bill. A credit or debit note has `is_adjustment`. |
| `receive`, `refund` | `payment`, `refund` | Records money from or to one party. |
| `add_consent` | `consent` | Records that a party accepts an amount of overrun beyond its tolerance. |
| `issue` | `issue` | Returns each party's final account, and after that, supplementary ones. |
| `draft` | | Returns what `issue` would, and changes nothing. |

An entry that's refused fails with a `Problem`. The library saves nothing, so keep the entries and replay them, as the command does.

## Who pays
- An actual service is paired with the estimated item that has the same `service` and `occasion`. Its cost is divided as the agreement's heading for that item says, whether it's more or less than the estimate.
- If it names a `cause`, the heading bears at most the estimate for the planned quantity that it used, and the cause bears the rest.
- A service that isn't in the estimate needs a cause, which bears all of it.
- A party is charged up to its share of the estimate, plus its tolerance, plus its consents. Anything more is shown as unapproved, and is left out of its balance.

## The command
    stet build src/portcall/main.stet -o tmp/portcall
    tmp/portcall demo/colombo.json
    tmp/portcall demo/colombo.json --all --party "Kandy Tea"
    tmp/portcall demo/colombo.json --json

It reads a journal, which has the terms and then the entries in order, and prints the latest accounts. demo/colombo.json shows the form. The accounts are marked as drafts unless the last entry is an `issue`. Once you've sent accounts, only add to the end of the journal, since earlier accounts are worked out again from it on every run.

It exits with 1 for a mistake in the journal, with 2 for a wrong option or a file that can't be read, and with 3 if output was lost.

## What's proved
These hold for every entry that's accepted and every account that's returned.
- What the parties are charged, plus what's held from them, is exactly the total of the bills and of the prices of services not yet billed.
- No two bills have the same vendor and number, and only an adjustment changes what has been billed for a service.
- A party's balance is its charge less its own payments. A payment changes no charge, and no other party's balance. After a refund, the party's own money still covers its last account.
- A party is charged its cost up to its estimate, tolerance and consents, and the rest is held. A consent moves no cost, and raises no other party's charge.
- A party with no weight in a heading or a cause gets no share of what's divided under it.
- A supplementary account newly charges just the difference from the last one, and its lines add up to the change in the party's cost.
- An entry that's refused changes nothing.

## What's only tested
- Pairing, and how much of a service falls on its cause. Finding a party, a service or a clause by its name, and working out weights, tariff prices, estimates and tolerances from the terms. That valid entries are accepted. tests/model.tests compares generated calls with a plain model.
- Which lines an account shows, reading the journal, and printing. test/large.sh runs 20,000 services and bills through the built command.

Indexes and sums are checked at run time, and aren't proved free of panics. An entry is refused if it would make a total too large for 64 bits of cents.
