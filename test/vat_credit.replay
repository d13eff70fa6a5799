Run 1 of seed 1, in euros

Contract  Outcome  First worked  Last worked

Invoice  Sent  Due  Paid  Total

Date        Entry            Amount   Balance
2027-02-01  Opening cash             3,348.00
2027-02-05  Desk            -248.00  3,100.00
2027-02-28  Net pay       -2,000.00  1,100.00

Opening 3,348.00 + in 0.00 - out 2,248.00 = closing 1,100.00
Closing 1,100.00 - taxes still owed 1,250.00 = -150.00  short
