# Notes

## Open questions about the spec
- **Is the tolerance on a party's total, or on each item?** It's on the total, so a party's savings offset its own overruns. With the demo's terms, an owner that takes no water or provisions can be charged 2,400.00 for divers without being asked. On each item, every added service would need consent, however small.
- **What does a consent cover?** A stated amount beyond the tolerance, and not a particular service. It may come before the cost does, and can't be withdrawn, so a consent for a repair that's called off will cover any other overrun. Tying it to a service would stop that. A late bill that goes past it is held again.
- **How is a payment that was entered for the wrong party put right?** By a refund and a new payment. Once an account has used the money, that refund is refused, and the only way left is to edit the journal, which changes accounts that were sent. An entry that reverses a payment would mend it on the next account.
- **When two causes want the last planned tug, which gets it?** The one that was entered first, so the order of entry decides which party pays for a tug. They could share it by quantity instead.
- **Should a tariff's steps run on across the services of one item?** They don't. With the demo's berth, 58 hours cost 6,300.00, and 48 and 10 hours cost 5,800.00 until they're billed. Nor does the estimate follow the steps: if 60 hours are planned and billed as planned, a cause that's named for the last 12 bears 480.00. Running on would be wrong for a tariff that's per job, such as a pilot's.
- **What does a service cost before its bill arrives?** Its tariff or quoted price, marked as awaiting the bill. Leaving it out would refund money that the agent is about to owe.
- **Is there more than one currency?** No. The agent converts a bill in rupees before entering it.

## Rules that must always hold
1. Every vendor charge is allocated in full, to the cent.
2. No charge is allocated twice, even if its bill is late or is sent again.
3. My advance never covers another party's debt.
4. I'm never charged more than my estimate, my tolerance and what I've consented to. The rest is held apart, and isn't passed to anyone else.
5. I pay nothing toward a cost that the agreement gives me no share of.
6. A supplementary account charges me only what has changed since my last account.
7. A refund never leaves my own money short of what I've been charged, or would be charged now.
8. Only the vendor that billed a service can change what that bill charges.

## Other rules
- Names, ids and references match whatever their case, their invisible characters and the spaces at either end. Between words, any run of spaces of any kind counts as one. Punctuation counts, so "T-19" and "T19" differ.
- Shares are whole-number weights. Odd cents go to the largest remainders, and on a tie to the owner and then the hirers in order. An estimated item's services are added up before they're divided.
- A tariff's price is rounded once, with half a cent going up. Its steps and its minimum apply to each actual service by itself.
- A service is called off by a quantity of 0, which costs nothing, with or without a tariff. A `price` beside it still counts, as a fee for calling it off.
- A tolerance is the greater of `percent` of the party's estimate, rounded down, and `at_least`. It's for the whole call, and isn't given again for a supplementary account.
- Services with no cause use up an item's planned quantity first. Those with a cause get what's left, in the order they were entered. The estimate for what's left is in proportion to its quantity, fractions included, and is rounded down to a cent.
- A cause bears a higher price as well as a higher quantity. If only part of a service is due to the cause, enter it as two.
- An estimated item's services are those with no cause, and those that use some of its planned quantity, even at no charge. Its line lists their bills, and says "not used" only if none has a quantity or a cost.
- A cost is marked as awaiting its bill until each of its services that has a price above 0 is billed.
- A bill may have several charges for one service. Anything later is an adjustment, unless what's been billed has come to 0. An adjustment can't take it below zero, and the service's vendor can still send one at 0.
- A payment's or a refund's reference is used once in a call, and a consent's once for each party.
- Every party gets an account at each issue. It lists only the costs that the party shares or used to share, and a supplementary one only those whose amount or bills have changed, or whose name, cause or outcome a correction or a new service has changed.
