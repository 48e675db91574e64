# Notes

## Open questions about the spec
None.

## Rules that must always hold
1. Every vendor charge is allocated in full and only once, to the cent. That holds even if its bill is late or is sent again, and however its service is divided into parts, credited or corrected.
2. My advance never covers another party's debt.
3. I'm never charged more than my estimate, my tolerance and what I've consented to, and a withdrawn consent counts for nothing on any later account. The rest is held apart, and isn't passed to anyone else.
4. I pay nothing toward a cost that the agreement gives me no share of.
5. A supplementary account charges me only what has changed since my last account.
6. A refund never leaves my own money short of what I've been charged, or would be charged now.
7. Only the vendor that billed a service can change what that bill charges.
8. A transfer counts at most once, for one party, however often it's reversed and entered again.
9. While a service with no `price` of its own costs its tariff, its rest costs just what it would have without the parts.
10. The order in which I list a service's parts changes nothing.
11. The same costs give me the same commission, however many bills and accounts it took to reach them.
12. Another party's commission changes nothing on my account.
13. A `cause` bears at least what it would if the quantity beyond the plan were its part.
14. I'm credited under the cause that I was charged under.

## Other rules
- There's one currency. The agent converts a bill in any other before entering it.
- Names, ids and references match whatever their case, their invisible characters and the spaces at either end. Between words, any run of spaces of any kind counts as one. The hyphens and dashes U+2010 to U+2015, and the minus sign U+2212, match the plain hyphen. Other punctuation counts, so "T-19" and "T19" differ.
- Names are shown as they were entered, except that a text account leaves out the invisible direction marks U+061C, U+200E, U+200F, U+202A to U+202E and U+2066 to U+2069, and prints a line break or another control character as U+FFFD.
- Among parties, odd cents go to the largest remainders, and on a tie to the owner and then the hirers in order. An estimated item's services are added up before they're divided.
- A tariff's price is rounded once, with half a cent going up. Its steps start again for each actual service, and its minimum applies to each.
- A service is called off by a quantity of 0, which costs nothing, with or without a tariff. A `price` beside it still counts, as a fee for calling it off. Any other service needs a tariff or a `price`.
- A tolerance is on a party's total, and not on each item, so its savings offset its own overruns. Its `percent` is rounded down to a cent. It's for the whole call, and isn't given again for a supplementary account.
- A consent isn't for a particular service, and may come before the cost does. A late bill that goes past it is held again.
- Services with no cause use up an item's planned quantity first. Services with a cause get what's left, in the order they were entered, so the cause entered first gets the last planned tug. The estimate for what's left is in proportion to its quantity, fractions included, and is rounded down to a cent.
- A service with a quantity of 0 is never wholly in parts, so outside the estimate it needs a `cause`.
- An estimated item's services are those with no cause, and those that use some of its planned quantity, even at no charge. A service that's wholly in parts isn't one of them. The item's line lists their bills, and says "not used" only if none has a quantity or a cost.
- A bill may have several charges for one service. No bill or note can take a service below zero, and its vendor can still send a note once what's been billed has come to 0.
- A reversal is listed under the reference as its payment or refund spelled it. It can't itself be reversed, so enter the transfer again.
- For each party, every price and charge so far, without its sign, plus that party's commission on all of that, plus what its payments are below 0, has to fit in 64 bits of cents. An entry that would pass that is refused, so that every balance fits.
- Every party gets an account at each issue. It lists only the costs that the party shares or used to share, and a supplementary one only those whose amount or bills have changed, or whose name or outcome a correction or a new service has changed.
- What a `cause` or a part bears is the same line on every account while its service's id and its cause are the same, and has the service's present title and bills. A part's outcome has both quantities, so a change to either is listed. A cause that becomes a part, or a part that becomes the cause, is credited and has a new line.
- The credit for a cause or a part that has gone has the title, outcome and cause that were last issued, and a whole cost of 0.00. It lists no bills, and awaits none. A removed part's outcome becomes "0 of" the service's quantity now, as in "0 of 58: late cargo".
- A party that shares both a service's old `cause` and its new one sees both, in the agreement's order of causes, before any parts.
