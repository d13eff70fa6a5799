Run 1 of seed 1, in euros

Contract   Outcome            First worked  Last worked
Warehouse  did 4 of 4 days    2027-07-26    2027-07-29
Webshop    did 10 of 10 days  2027-07-30    2027-08-12

Invoice                   Sent        Due         Paid           Total
Tamm: Warehouse, interim  2027-06-30  2027-07-14  2027-07-19  9,300.00
Tamm: Warehouse, final    2027-07-29  2027-08-12  2027-08-17  9,300.00
Koivu: Webshop, interim   2027-08-03  2027-08-10  2027-08-10  2,400.00
Koivu: Webshop, final     2027-08-12  2027-08-19  2027-08-19  3,600.00

Date        Entry                        Amount    Balance
2027-06-23  Opening cash                          7,000.00
2027-06-27  Net pay                   -1,600.00   5,400.00
2027-07-10  Payroll taxes             -1,000.00   4,400.00
2027-07-19  Tamm: Warehouse, interim   9,300.00  13,700.00
2027-07-20  VAT                       -1,800.00  11,900.00
2027-07-27  Net pay                   -1,600.00  10,300.00
2027-08-10  Payroll taxes             -1,000.00   9,300.00
2027-08-10  Koivu: Webshop, interim    2,400.00  11,700.00
2027-08-17  Tamm: Warehouse, final     9,300.00  21,000.00
2027-08-19  Koivu: Webshop, final      3,600.00  24,600.00
2027-08-20  VAT                       -1,800.00  22,800.00
2027-08-27  Net pay                   -1,600.00  21,200.00

Opening 7,000.00 + in 24,600.00 - out 10,400.00 = closing 21,200.00
Closing 21,200.00 - taxes still owed 1,000.00 = 20,200.00
