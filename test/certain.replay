Run 2 of seed 9, in euros

Contract  Outcome          First worked  Last worked
Audit     did 4 of 4 days  2027-02-01    2027-02-09
Website   did 3 of 3 days  2027-02-15    2027-03-01

Invoice                Sent        Due         Paid           Total
Kask: invoice 7        earlier     2027-01-29  2027-02-08    620.00
Tamm: invoice 3        earlier     2026-10-01  never          99.99
Kask: Audit, 4 days    2027-02-28  2027-03-14  2027-03-24  2,480.00
Tamm: Website, 3 days  2027-03-01  2027-03-31  later       1,240.00

Date        Entry                  Amount   Balance
2027-02-01  Opening cash                   2,000.00
2027-02-05  Desk                  -248.00  1,752.00
2027-02-08  Kask: invoice 7        620.00  2,372.00
2027-02-20  January VAT           -120.00  2,252.00
2027-02-28  Net pay               -800.00  1,452.00
2027-03-05  Desk                  -248.00  1,204.00
2027-03-10  Payroll taxes         -500.00    704.00
2027-03-20  VAT                   -432.00    272.00  short
2027-03-24  Kask: Audit, 4 days  2,480.00  2,752.00
2027-03-31  Net pay               -800.00  1,952.00
2027-04-05  Desk                  -248.00  1,704.00
2027-04-10  Payroll taxes         -500.00  1,204.00
2027-04-20  VAT                   -192.00  1,012.00
2027-04-30  Net pay               -800.00    212.00  short

Opening 2,000.00 + in 3,100.00 - out 4,888.00 = closing 212.00
Closing 212.00 - taxes still owed 500.00 = -288.00  short
