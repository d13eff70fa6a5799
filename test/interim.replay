Run 1 of seed 1, in euros

Contract   Outcome            First worked  Last worked
Warehouse  did 29 of 29 days  2027-02-01    2027-04-13

Invoice                   Sent        Due         Paid           Total
Tamm: Warehouse, interim  2027-03-14  2027-03-28  2027-04-02  7,440.04
Tamm: Warehouse, final    2027-04-13  2027-04-27  2027-05-02  7,440.02

Date        Entry                        Amount    Balance
2027-02-01  Opening cash                          7,000.00
2027-02-27  Net pay                   -1,600.00   5,400.00
2027-03-10  Payroll taxes             -1,000.00   4,400.00
2027-03-27  Net pay                   -1,600.00   2,800.00
2027-04-02  Tamm: Warehouse, interim   7,440.04  10,240.04
2027-04-10  Payroll taxes             -1,000.00   9,240.04
2027-04-20  VAT                       -1,440.01   7,800.03
2027-04-27  Net pay                   -1,600.00   6,200.03
2027-05-02  Tamm: Warehouse, final     7,440.02  13,640.05
2027-05-10  Payroll taxes             -1,000.00  12,640.05
2027-05-20  VAT                       -1,440.00  11,200.05
2027-05-27  Net pay                   -1,600.00   9,600.05

Opening 7,000.00 + in 14,880.06 - out 12,280.01 = closing 9,600.05
Closing 9,600.05 - taxes still owed 1,000.00 = 8,600.05
