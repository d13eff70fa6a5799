Run 1 of seed 1, in euros

Contract  Outcome  First worked  Last worked

Invoice                         Sent     Due         Paid           Total
Kask: invoice 11, part 1 of 1   earlier  2027-01-25  2027-02-01    300.00
Kask: invoice 12, part 1 of 3   earlier  2027-02-28  2027-02-28  1,000.00
Kask: invoice 12, part 2 of 3   earlier  2027-03-09  2027-03-09    600.50
Kask: invoice 12, part 3 of 3   earlier  2027-04-01  later         250.00
Kask: invoice 12, not promised  earlier  2027-01-10  never         149.50
Kask: invoice 13                earlier  2027-01-31  never         299.99
Tamm: invoice 14, part 1 of 2   earlier  2027-02-10  never         100.00
Tamm: invoice 14, part 2 of 2   earlier  2027-02-20  never         200.00
Tamm: invoice 15                earlier  2027-02-13  2027-03-05  3,500.00
Tamm: invoice 16, part 1 of 2   earlier  2027-03-02  2027-03-02     50.00
Tamm: invoice 16, part 2 of 2   earlier  2027-03-31  2027-03-31    100.00

Date        Entry                             Amount   Balance
2027-02-01  Opening cash                              1,900.00
2027-02-01  Kask: invoice 11, part 1 of 1     300.00  2,200.00
2027-02-28  Net pay                        -2,000.00    200.00  short
2027-02-28  Kask: invoice 12, part 1 of 3   1,000.00  1,200.00
2027-03-02  Tamm: invoice 16, part 1 of 2      50.00  1,250.00
2027-03-05  Tamm: invoice 15                3,500.00  4,750.00
2027-03-09  Kask: invoice 12, part 2 of 3     600.50  5,350.50
2027-03-10  Payroll taxes                  -1,250.00  4,100.50
2027-03-31  Net pay                        -2,000.00  2,100.50
2027-03-31  Tamm: invoice 16, part 2 of 2     100.00  2,200.50

Opening 1,900.00 + in 5,550.50 - out 5,250.00 = closing 2,200.50
Closing 2,200.50 - taxes still owed 1,250.00 = 950.50
