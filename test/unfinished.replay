Run 1 of seed 1, in euros

Contract   Outcome            First worked  Last worked
Migration  did 12 of 20 days  2027-02-01    2027-03-10
Archive    did 8 of 10 days   2027-02-15    2027-03-22
Manual     did 4 of 6 days    2027-02-23    2027-03-24

Invoice                    Sent        Due         Paid           Total
Koivu: Migration, interim  2027-03-01  2027-03-08  2027-03-08  1,125.00
Tamm: Archive, interim     2027-03-31  later       later       3,720.00

Date        Entry                         Amount   Balance
2027-02-01  Opening cash                          7,000.00
2027-02-27  Net pay                    -1,600.00  5,400.00
2027-03-08  Koivu: Migration, interim   1,125.00  6,525.00
2027-03-10  Payroll taxes              -1,000.00  5,525.00
2027-03-27  Net pay                    -1,600.00  3,925.00

Opening 7,000.00 + in 1,125.00 - out 4,200.00 = closing 3,925.00
Closing 3,925.00 - taxes still owed 1,720.00 = 2,205.00
