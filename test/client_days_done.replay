Run 1 of seed 1, in euros

Contract  Outcome            First worked  Last worked
Support   did 5 of 55 days   2027-02-01    2027-02-05
Audit     did 8 of 20 days   2027-01-11    2027-02-11
Webshop   did 13 of 30 days  2027-01-15    2027-02-22

Invoice                Sent        Due         Paid           Total
Tamm: Support, 5 days  2027-02-28  later       later       2,976.00
Koivu: Audit, 4 days   2027-01-31  2027-02-07  2027-02-07  2,000.00
Koivu: Audit, 4 days   2027-02-28  later       later       2,000.00
Tamm: Webshop, 6 days  2027-01-31  2027-02-14  2027-02-19  2,976.00
Tamm: Webshop, 7 days  2027-02-28  later       later       3,472.00

Date        Entry                     Amount   Balance
2027-01-11  Opening cash                      7,000.00
2027-01-27  Net pay                -1,600.00  5,400.00
2027-02-07  Koivu: Audit, 4 days    2,000.00  7,400.00
2027-02-10  Payroll taxes          -1,000.00  6,400.00
2027-02-19  Tamm: Webshop, 6 days   2,976.00  9,376.00
2027-02-20  VAT                      -576.00  8,800.00
2027-02-27  Net pay                -1,600.00  7,200.00

Opening 7,000.00 + in 4,976.00 - out 4,776.00 = closing 7,200.00
Closing 7,200.00 - taxes still owed 2,248.00 = 4,952.00
