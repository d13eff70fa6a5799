Run 1 of seed 1, in euros

Contract  Outcome          First worked  Last worked
Audit     did 4 of 4 days  2027-02-01    2027-02-08

Invoice              Sent        Due         Paid           Total
Tamm: Audit, 4 days  2027-02-28  2027-03-14  2027-03-19  2,480.00

Date        Entry                   Amount    Balance
2027-02-01  Opening cash                     4,500.00
2027-02-19  Net pay              -1,600.00   2,900.00
2027-03-19  Land tax                -90.00   2,810.00
2027-03-19  Laptop                 -900.00   1,910.00
2027-03-19  Payroll taxes        -1,000.00     910.00
2027-03-19  Net pay              -1,600.00    -690.00  short
2027-03-19  VAT                    -480.00  -1,170.00  short
2027-03-19  Tamm: Audit, 4 days   2,480.00   1,310.00

Opening 4,500.00 + in 2,480.00 - out 5,670.00 = closing 1,310.00
Closing 1,310.00 - taxes still owed 1,000.00 = 310.00  short
