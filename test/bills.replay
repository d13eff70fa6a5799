Run 1 of seed 1, in euros

Contract  Outcome          First worked  Last worked
Lost      not won
Audit     did 4 of 4 days  2027-02-01    2027-02-08

Invoice              Sent        Due         Paid           Total
Tamm: Audit, 4 days  2027-02-28  2027-03-14  2027-03-19  2,480.00

Date        Entry                   Amount   Balance
2027-02-01  Opening cash                    9,000.00
2027-02-01  Repair                  -75.00  8,925.00
2027-02-02  Cleaner                 -30.00  8,895.00
2027-02-09  Cleaner                 -30.00  8,865.00
2027-02-16  Cleaner                 -30.00  8,835.00
2027-02-27  Net pay              -1,600.00  7,235.00
2027-02-28  Desk                   -248.00  6,987.00
2027-03-10  Payroll taxes        -1,000.00  5,987.00
2027-03-15  Accountant             -300.00  5,687.00
2027-03-19  Tamm: Audit, 4 days   2,480.00  8,167.00
2027-03-20  VAT                    -432.00  7,735.00
2027-03-27  Net pay              -1,600.00  6,135.00
2027-03-31  Desk                   -248.00  5,887.00
2027-04-03  Insurance              -640.00  5,247.00
2027-04-10  Payroll taxes        -1,000.00  4,247.00
2027-04-27  Net pay              -1,600.00  2,647.00
2027-04-30  Desk                   -248.00  2,399.00

Opening 9,000.00 + in 2,480.00 - out 9,081.00 = closing 2,399.00
Closing 2,399.00 - taxes still owed 1,000.00 = 1,399.00
