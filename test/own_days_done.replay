Run 1 of seed 1, in euros

Contract  Outcome           First worked  Last worked
Support   did 5 of 45 days  2027-04-01    2027-04-07
Training  did 2 of 3 days   2027-03-29    2027-03-30

Invoice                  Sent        Due         Paid           Total
Tamm: Support, 5 days    2027-04-30  later       later       2,976.00
Koivu: Training, 2 days  2027-03-31  2027-04-07  2027-04-07  1,000.00

Date        Entry                       Amount   Balance
2027-03-29  Opening cash                        7,000.00
2027-04-07  Koivu: Training, 2 days   1,000.00  8,000.00
2027-04-27  Net pay                  -1,600.00  6,400.00

Opening 7,000.00 + in 1,000.00 - out 1,600.00 = closing 6,400.00
Closing 6,400.00 - taxes still owed 1,576.00 = 4,824.00
