# Reviews

## 2027-01-07, at 9425a75
No bug found.

### What I tried
- 4,000 drawn calls through the built command, against a model that I wrote from README.md and NOTES.md. They had steps, minimums, causes, parts, ties, corrections, notes, reversals, commissions, and refunds at the limit and a cent over it. Each account's totals agreed with the model, its printed rows added up, and the hirers' commissions changed nothing on the owner's account.
- 32,000 drawn entries with amounts and quantities up to the 64-bit limit. Each was accepted or refused, and none panicked.
- Commissions at and beyond each limit, in a journal and from a Stet caller.
- Repeated, misspelled and null fields, a journal cut short, doubled or reached through a link, the command's own output as its input, a full disk, and names with line breaks, escapes and Sinhala.
- A bill with 100,000 charges, and 100,000 notes, took 0.2 s each. Each issue or refund goes over the whole call, so 4,000 services with an issue after each took 6 s. No real call is that large.

### For the owner to decide
These follow README.md and NOTES.md, but could hurt. I saw each with the terms of demo/colombo.json, changed only as it says.

1. **A commission can be held, and even shown as due back, with no overrun.** Give Kandy Tea a commission of 2 and no tolerance. It pays 3,672, and the berth is 48 hours, as estimated. Its account holds the 72.00 as unapproved and says that 72.00 is due to it, and a refund of 72 is accepted. With its usual 10% and a berth of 50 hours for late cargo, its costs of 3,900.00 are within its tolerance, yet 18.00 is held. Should a commission be charged outside the tolerance? This is the open question in NOTES.md.
2. **A commission that's added to a call under way is treated as already charged.** Enter arrival towage for 2 and issue, and Baltic Charter is sent 1,200.00. Now give it a commission of 2.5, enter a bill for 1,300, and issue. The supplement has 1,230.00 as charged before and 102.50 as new, though 132.50 is new to it. The total and the balance are right. In the demo's own journal, that commission makes the refund TT-140 too large, and then no account prints. Should there be an entry that starts a commission?
3. **A cause can bear part of a service that's shorter and cheaper than planned.** Enter pilotage for 1 with the cause engine trouble, billed at the tariff's minimum of 620. The estimate is 4 for 1,240. The heading bears a quarter of that estimate, so Serendib Shipping is charged 310.00 as "extra". A tariff whose rate falls does the same. README.md said that a cause "bears nothing if the service stays within the estimate", and the ticket on parts assumes so too. Should the heading bear the tariff's price for the planned quantity that was used?
4. **A slip beside a `cause` moves money with no warning.** Departure towage for 3 with the cause weather, and the occasion typed as "departur", counts as an added service. Serendib Shipping and Kandy Tea then bear 600.00 each, in place of 200.00. A berth with a `price` of 4,800, the cause late cargo and no `quantity` counts as 1 hour, so late cargo bears 4,700.00 of a berth that cost just its estimate. A correction mends either. Should a new occasion have to be marked as new, and a quantity be required where the estimate's isn't 1?
5. **A consent that's entered by mistake can't be taken back.** With a berth of 58 hours for late cargo, a consent of 1,140 entered for Kandy Tea raises its charge from 3,960.00 to 5,100.00. A reversal of it is refused. Once an account has used it, the only cure is to rewrite accounts that were sent. Should a consent be reversible, as a payment is?
6. **A note counts twice if its hyphen differs.** Debit note "DN-1" for 100 is accepted again from the same vendor with a no-break hyphen (U+2011), as a PDF may have. The two look the same, and tugs billed at 1,200 then cost 1,400.00. Should all hyphens match, as all spaces do?
7. **Some real bills can be entered only under a made-up number.** If T-19 is entered for the wrong service and credited back, T-19 for the right one is refused as a repeat. So is a vendor's credit note 1 after its bill 1, though vendors may number the two apart. Should a bill be correctable, as a service is?

## 2027-01-07, at 0fd0804
No bug found. The code is the same as in the review above, so I looked where that one didn't.

### What I tried
- Each account's lines, in 2,000 drawn calls through the built command, with up to 12 parties, 20 causes, and corrections that change a service, its cause or its parts. All 158,609 printed lines agreed with the JSON, and each party's lines added up to its share over all of its accounts.
- The same calls, changed in one way each. Shuffling fields, tariffs, weights, parts and charges changed nothing. Later entries changed no earlier account, and a draft matched the issue that followed. Entering the bills last, with no issues, gave the same totals. `--party` gave just that party's accounts, and a call that went as estimated cost each party its estimate.
- The library, added to a new project by `stet add` as README.md says. The demo ran, terms and a service that were saved as JSON gave the same accounts, a copy of a call left the original alone, and a refused entry left its number or reference free.
- Numbers with too many places, exponents, quotes or commas, fractional weights, names repeated in the terms, and steps out of order. Also a byte-order mark, CRLF, UTF-16, Latin-1, deep nesting, accents typed two ways, and wrong options. Each was read exactly or refused.
- 1,000 hirers, and 20,000 each of estimated items, a tariff's steps, one service's parts, one line's bills and consents. None took over 0.3 s.

### For the owner to decide
These follow README.md and NOTES.md, but could hurt. I saw each with the terms of demo/colombo.json, changed only as it says. The numbers go on from the review above.

8. **A cause gets all of a discount, so a hirer can pay for the owner's tug.** Enter departure towage for 3 with the cause engine trouble, and a bill for 1,200, which is 400 a tug. Baltic Charter bears all 1,200.00, "as estimated", and Serendib Shipping nothing. A bill for 1,800 and a note for -600 do the same. With the third tug as a part, they bear 800.00 and 400.00. Should the heading bear no more than its quantity's proportion of the cost?
9. **A service can look settled while a bill is still to come.** Baltic Charter pays 1,200, and arrival towage for 2 is billed at 1,200 and then credited in full, to be billed again. Its line reads "under estimate" at 0.00, without "awaiting bill", and a refund of all 1,200 is accepted. Likewise, an interim bill of 2,400 for a 48-hour berth replaces its whole price, and Kandy Tea can be refunded 1,800 of its 3,600. Should a bill or a note be able to say that more will follow?
10. **A price that's quoted in the estimate isn't used for the service.** Give the estimate's arrival towage a `price` of 1,000, and enter arrival towage for 2, as planned. Until it's billed it costs the tariff's 1,200.00, "over estimate". With the cause engine trouble, Serendib Shipping is charged the 200.00. Should a service with no `price` take its item's quote?
11. **A corrected cause is credited under the new cause's name.** Enter a berth of 58 hours for late cargo, and issue. Correct it to engine trouble, enter a bill for 7,000, and issue. Kandy Tea's line reads "extra: engine trouble", with a whole cost of 2,200.00 and 1,500.00 before, though it never paid for engine trouble. If a correction changes the service too, the party is shown the other party's service, cost and bill. The amounts credited are right. Should the credit keep its old name, as a removed part's keeps its cause?
12. **Typing the tariff's own price moves money between parts.** A berth of 58 hours with a part of 10 for engine trouble, billed at 6,300, costs Serendib Shipping 1,500.00. Add a `price` of 6,300, which is just what the tariff gives, and it costs Serendib Shipping 1,086.21. The hirers bear the other 413.79. The ticket on parts asked for this. Should the tariff's ratio be used wherever there's a tariff?
13. **One bill can't charge a new service and add to an earlier one.** T-1 bills the arrival towage. T-2 bills the departure towage, and 100 of overtime on the arrival. It's refused as an ordinary bill, as a note, and as one of each under its number. So it needs a made-up number, as in 7. Should each charge say whether it's an adjustment?

Two smaller things move no money. A bad or repeated weight is reported at "terms.agreement.headings.\*.\*", with no name or line, and a bad tariff likewise. And a bill's number that's pasted with the invisible marks U+202A and U+202C is printed with U+FFFD in place of each.

## The owner's answers, 2027-01-07
A commission isn't charged beyond a party's limit (1). The program has changed for 5, 6, 8 and 11, and for the invisible marks. On the other questions it stays as it is.
