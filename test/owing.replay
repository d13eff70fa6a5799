Run 1 of seed 1, in euros

Contract  Outcome          First worked  Last worked
Audit     did 4 of 4 days  2027-03-01    2027-03-09

Invoice              Sent        Due         Paid           Total
Kask: invoice 7      earlier     2027-03-31  2027-03-31    620.00
Kask: Audit, 4 days  2027-03-31  later       later       2,480.00

Date        Entry                Amount   Balance
2027-02-01  Opening cash                 5,000.00
2027-02-05  Laptop            -1,240.00  3,760.00
2027-02-28  Net pay             -800.00  2,960.00
2027-03-10  Payroll taxes       -500.00  2,460.00
2027-03-31  Tax debt, part 1    -100.00  2,360.00
2027-03-31  Net pay             -800.00  1,560.00
2027-03-31  Kask: invoice 7      620.00  2,180.00

Opening 5,000.00 + in 620.00 - out 3,440.00 = closing 2,180.00
Closing 2,180.00 - taxes still owed 1,040.00 = 1,140.00
