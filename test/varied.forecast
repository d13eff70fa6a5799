Cash runway from 2027-02-01 to 2027-04-30, in euros (200 runs, seed 4)

Your planned monthly pay is 1,000.00 gross (800.00 net).
Cash dips below the floor of 500.00 in 11.00% of runs.
Counting the taxes still owed at the end, 12.50% of runs are short.
The risk passes your limit of 5.00% on 2027-03-10.
The highest tested pay within the limit is 400.00 gross (320.00 net).

Cash at the planned pay (bad is the 5th percentile, and good the 95th)
         Lowest,   Lowest,  Month end,  Month end,  Month end,    Short
Month        bad    median         bad      median        good  by then
2027-02   600.00  2,000.00      900.00    3,000.00    5,000.00    3.00%
2027-03   450.00  1,850.00      750.00    2,850.00    4,850.00    6.50%
2027-04   300.00  1,700.00      600.00    2,700.00    4,700.00   11.00%

Risky dates (the day in each month when most runs are below the floor)
Date        Runs short  Due that day
2027-02-20       1.50%  January VAT
2027-03-05       3.50%  Desk
2027-04-30       4.50%  Net pay
The lowest balance of all is -12.34, on 2027-03-31 in run 137.

Monthly pay (16 amounts tested on the same runs)
   Gross     Net  Full cost  Runs short  Median end cash
  100.00   80.00     130.00       2.00%         5,760.00
  200.00  160.00     260.00       3.00%         5,420.00
  300.00  240.00     390.00       4.00%         5,080.00
  400.00  320.00     520.00       5.00%         4,740.00  highest within limit
  500.00  400.00     650.00       6.00%         4,400.00
  600.00  480.00     780.00       7.00%         4,060.00
  700.00  560.00     910.00       8.00%         3,720.00
1,000.00  800.00   1,300.00      12.50%         2,700.00  planned

Not counted
- Money that moves after 2027-04-30, apart from the taxes still owed.
- Payroll taxes on any pay of 2027-01-31: nothing in taxes_owed is due on 2027-02-10.
- Invoice 3 for 99.99: Tamm has never paid this late.
