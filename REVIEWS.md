# Reviews

## 2027-01-07, at 9425a75
No bug found.

### What I tried
- 4,000 drawn calls through the built command, against a model that I wrote from README.md and NOTES.md. They had steps, minimums, causes, parts, ties, corrections, notes, reversals, commissions, and refunds at the limit and a cent over it. Each account's totals agreed with the model, its printed rows added up, and the hirers' commissions changed nothing on the owner's account.
- 32,000 drawn entries with amounts and quantities up to the 64-bit limit. Each was accepted or refused, and none panicked.
- Commissions at and beyond each limit, in a journal and from a Stet caller.
- Repeated, misspelled and null fields, a journal cut short, doubled or reached through a link, the command's own output as its input, a full disk, and names with line breaks, escapes and Sinhala.
- A bill with 100,000 charges, and 100,000 notes, took 0.2 s each. Each issue or refund goes over the whole call, so 4,000 services with an issue after each took 6 s. No real call is that large.

### For the owner to decide
These follow README.md and NOTES.md, but could hurt. I saw each with the terms of demo/colombo.json, changed only as it says.

1. **A commission can be held, and even shown as due back, with no overrun.** Give Kandy Tea a commission of 2 and no tolerance. It pays 3,672, and the berth is 48 hours, as estimated. Its account holds the 72.00 as unapproved and says that 72.00 is due to it, and a refund of 72 is accepted. With its usual 10% and a berth of 50 hours for late cargo, its costs of 3,900.00 are within its tolerance, yet 18.00 is held. Should a commission be charged outside the tolerance? This is the open question in NOTES.md.
2. **A commission that's added to a call under way is treated as already charged.** Enter arrival towage for 2 and issue, and Baltic Charter is sent 1,200.00. Now give it a commission of 2.5, enter a bill for 1,300, and issue. The supplement has 1,230.00 as charged before and 102.50 as new, though 132.50 is new to it. The total and the balance are right. In the demo's own journal, that commission makes the refund TT-140 too large, and then no account prints. Should there be an entry that starts a commission?
3. **A cause can bear part of a service that's shorter and cheaper than planned.** Enter pilotage for 1 with the cause engine trouble, billed at the tariff's minimum of 620. The estimate is 4 for 1,240. The heading bears a quarter of that estimate, so Serendib Shipping is charged 310.00 as "extra". A tariff whose rate falls does the same. README.md said that a cause "bears nothing if the service stays within the estimate", and the ticket on parts assumes so too. Should the heading bear the tariff's price for the planned quantity that was used?
4. **A slip beside a `cause` moves money with no warning.** Departure towage for 3 with the cause weather, and the occasion typed as "departur", counts as an added service. Serendib Shipping and Kandy Tea then bear 600.00 each, in place of 200.00. A berth with a `price` of 4,800, the cause late cargo and no `quantity` counts as 1 hour, so late cargo bears 4,700.00 of a berth that cost just its estimate. A correction mends either. Should a new occasion have to be marked as new, and a quantity be required where the estimate's isn't 1?
5. **A consent that's entered by mistake can't be taken back.** With a berth of 58 hours for late cargo, a consent of 1,140 entered for Kandy Tea raises its charge from 3,960.00 to 5,100.00. A reversal of it is refused. Once an account has used it, the only cure is to rewrite accounts that were sent. Should a consent be reversible, as a payment is?
6. **A note counts twice if its hyphen differs.** Debit note "DN-1" for 100 is accepted again from the same vendor with a no-break hyphen (U+2011), as a PDF may have. The two look the same, and tugs billed at 1,200 then cost 1,400.00. Should all hyphens match, as all spaces do?
7. **Some real bills can be entered only under a made-up number.** If T-19 is entered for the wrong service and credited back, T-19 for the right one is refused as a repeat. So is a vendor's credit note 1 after its bill 1, though vendors may number the two apart. Should a bill be correctable, as a service is?
