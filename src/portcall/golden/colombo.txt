Final account for Serendib Shipping (owner)
MV Serendib Star, Colombo, voyage 12. Amounts are in USD.

Service             Outcome                Whole cost  Estimated  Your share   Change  Bills
fresh water         not used                     0.00     400.00        0.00  -400.00
provisions          under estimate           1,742.60   1,800.00    1,742.60   -57.40  Lanka Chandlers C-88
towage (shifting)   added: engine trouble      600.00       0.00      600.00   600.00  awaiting bill
towage (departure)  extra: weather             600.00       0.00      200.00   200.00  awaiting bill

Your estimate                        2,200.00
Tolerance                              250.00
Overrun consented to                     0.00

Your share of all costs              2,542.60
Unapproved, held until you consent     -92.60
Total charged                        2,450.00
Received, TT-101                    -2,200.00
Due from you                           250.00


Final account for Baltic Charter (hirer)
MV Serendib Star, Colombo, voyage 12. Amounts are in USD.

Service             Outcome         Whole cost  Estimated  Your share  Change  Bills
port dues           as estimated      1,461.01   1,461.01    1,461.01    0.00  Ports Authority 7741
pilotage            as estimated      1,240.00   1,240.00    1,240.00    0.00  Ports Authority 7741
towage (arrival)    as estimated      1,200.00   1,200.00    1,200.00    0.00  awaiting bill
towage (departure)  as estimated      1,200.00   1,200.00    1,200.00    0.00  awaiting bill
berth               as estimated      4,800.00   1,200.00    1,200.00    0.00  Ports Authority 7741
towage (departure)  extra: weather      600.00       0.00      200.00  200.00  awaiting bill

Your estimate                        6,301.01
Tolerance                              630.10
Overrun consented to                     0.00

Your share of all costs              6,501.01
Unapproved, held until you consent       0.00
Total charged                        6,501.01
Received, TT-102                    -7,000.00
Due to you                             498.99


Final account for Kandy Tea (hirer)
MV Serendib Star, Colombo, voyage 12. Amounts are in USD.

Service             Outcome            Whole cost  Estimated  Your share    Change  Bills
berth               as estimated         4,800.00   3,600.00    3,600.00      0.00  Ports Authority 7741
towage (departure)  extra: weather         600.00       0.00      200.00    200.00  awaiting bill
berth               extra: late cargo    1,500.00       0.00    1,500.00  1,500.00  Ports Authority 7741

Your estimate                        3,600.00
Tolerance                              360.00
Overrun consented to                     0.00

Your share of all costs              5,300.00
Unapproved, held until you consent  -1,340.00
Total charged                        3,960.00
Received, TT-103                    -3,600.00
Due from you                           360.00


Supplementary account 1 for Serendib Shipping (owner)
MV Serendib Star, Colombo, voyage 12. Amounts are in USD.

Service             Outcome                Whole cost  Before  Your share  Change  Bills
towage (shifting)   added: engine trouble      750.00  600.00      750.00  150.00  Harbour Tugs T-19
towage (departure)  extra: weather             700.00  200.00      233.34   33.34  Harbour Tugs T-19

Your estimate                        2,200.00
Tolerance                              250.00
Overrun consented to                     0.00

Your share of all costs              2,725.94
Unapproved, held until you consent    -275.94
Charged before                       2,450.00
Charged on this account                  0.00
Total charged                        2,450.00
Received, TT-101                    -2,200.00
Due from you                           250.00


Supplementary account 1 for Baltic Charter (hirer)
MV Serendib Star, Colombo, voyage 12. Amounts are in USD.

Service             Outcome         Whole cost    Before  Your share  Change  Bills
towage (arrival)    as estimated      1,200.00  1,200.00    1,200.00    0.00  Harbour Tugs T-19
towage (departure)  as estimated      1,200.00  1,200.00    1,200.00    0.00  Harbour Tugs T-19
towage (departure)  extra: weather      700.00    200.00      233.33   33.33  Harbour Tugs T-19

Your estimate                        6,301.01
Tolerance                              630.10
Overrun consented to                     0.00

Your share of all costs              6,534.34
Unapproved, held until you consent       0.00
Charged before                       6,501.01
Charged on this account                 33.33
Total charged                        6,534.34
Received, TT-102                    -7,000.00
Refunded, TT-140                       498.99
Due from you                            33.33


Supplementary account 1 for Kandy Tea (hirer)
MV Serendib Star, Colombo, voyage 12. Amounts are in USD.

Service             Outcome         Whole cost  Before  Your share  Change  Bills
towage (departure)  extra: weather      700.00  200.00      233.33   33.33  Harbour Tugs T-19

Your estimate                        3,600.00
Tolerance                              360.00
Overrun consented to                 1,340.00

Your share of all costs              5,333.33
Unapproved, held until you consent     -33.33
Charged before                       3,960.00
Charged on this account              1,340.00
Total charged                        5,300.00
Received, TT-103                    -3,600.00
Due from you                         1,700.00
