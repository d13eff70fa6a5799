Run 1 of seed 1, in euros

Contract  Outcome          First worked  Last worked
Audit     did 5 of 5 days  2027-02-01    2027-02-09
Report    did 4 of 4 days  2027-02-10    2027-02-17
Portal    did 6 of 6 days  2027-03-01    2027-03-10

Invoice                 Sent        Due         Paid           Total
Tamm: Audit, 5 days     2027-02-09  2027-02-23  2027-02-28  3,720.00
Koivu: Report, 4 days   2027-02-17  2027-02-24  2027-02-24  2,000.00
Koivu: Portal, interim  2027-03-09  2027-03-16  2027-03-16    333.30
Koivu: Portal, final    2027-03-10  2027-03-17  2027-03-17    666.70

Date        Entry                      Amount    Balance
2027-02-01  Opening cash                        7,000.00
2027-02-24  Koivu: Report, 4 days    2,000.00   9,000.00
2027-02-27  Net pay                 -1,600.00   7,400.00
2027-02-28  Tamm: Audit, 5 days      3,720.00  11,120.00
2027-03-10  Payroll taxes           -1,000.00  10,120.00
2027-03-16  Koivu: Portal, interim     333.30  10,453.30
2027-03-17  Koivu: Portal, final       666.70  11,120.00
2027-03-20  VAT                       -720.00  10,400.00
2027-03-27  Net pay                 -1,600.00   8,800.00

Opening 7,000.00 + in 6,720.00 - out 4,920.00 = closing 8,800.00
Closing 8,800.00 - taxes still owed 1,000.00 = 7,800.00
