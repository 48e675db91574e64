# Notes

## Open questions about the spec
- **Is the tolerance on a party's total, or on each item?** It's on the total, so a party's savings offset its own overruns. On each item, every added service would need consent, however small.
- **What does a consent cover?** A stated amount beyond the tolerance, and not a particular service. It may come before the cost does. A late bill that goes past it is held again.
- **What does a service cost before its bill arrives?** Its tariff or quoted price, marked as awaiting the bill. Leaving it out would refund money that the agent is about to owe.
- **Is there more than one currency?** No. The agent converts a bill in rupees before entering it.

## Rules that must always hold
1. Every vendor charge is allocated in full, to the cent.
2. No charge is allocated twice, even if its bill is late or is sent again.
3. My advance never covers another party's debt.
4. I'm never charged more than my estimate, my tolerance and what I've consented to. The rest is held apart, and isn't passed to anyone else.
5. I pay nothing toward a cost that the agreement gives me no share of.
6. A supplementary account charges me only what has changed since my last account.
