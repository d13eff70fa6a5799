Cash runway from 2027-02-01 to 2027-03-31, in euros (20 runs, seed 1)

Your planned monthly pay is 2,000.00 gross (1,657.84 net).
Cash dips below the floor of 500.00 in 100.00% of runs.
Counting the taxes still owed at the end, 100.00% of runs are short.
The risk passes your limit of 5.00% on 2027-02-01.
No tested pay is within the limit, not even 0.00.

Cash at the planned pay (bad is the 5th percentile, and good the 95th)
          Lowest,   Lowest,  Month end,  Month end,  Month end,    Short
Month         bad    median         bad      median        good  by then
2027-02    499.99    499.99    7,842.15    7,842.15    7,842.15  100.00%
2027-03  5,166.15  5,166.15    5,166.15    5,166.15    5,166.15  100.00%

Risky dates (the day in each month when most runs are below the floor)
Date        Runs short  Due that day
2027-02-01     100.00%  Nothing (cash is short already)
The lowest balance of all is 499.99, on 2027-02-01 in run 1.

Monthly pay (11 amounts tested on the same runs)
   Gross       Net  Full cost  Runs short  Median end cash
    0.00      0.00       0.00     100.00%         9,499.99
  400.00    385.60     695.58     100.00%         8,418.81
  800.00    755.54   1,098.78     100.00%         7,645.67
1,200.00  1,056.30   1,605.60     100.00%         6,838.09
2,000.00  1,657.84   2,676.00     100.00%         5,166.15  planned

Not counted
- Money that moves after 2027-03-31, apart from the taxes still owed.
- Payroll taxes on any pay of 2027-01-27: nothing in taxes_owed is due on 2027-02-10.
