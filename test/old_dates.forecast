Cash runway from 2027-02-01 to 2027-02-28, in euros (20 runs, seed 1)

Your planned monthly pay is 3,500.00 gross (2,800.00 net).
Cash dips below the floor of 500.00 in 100.00% of runs.
Counting the taxes still owed at the end, 100.00% of runs are short.
The risk passes your limit of 5.00% on 2027-02-28.
The highest tested pay within the limit is 1,500.00 gross (1,200.00 net).

Cash at the planned pay (bad is the 5th percentile, and good the 95th)
         Lowest,  Lowest,  Month end,  Month end,  Month end,    Short
Month        bad   median         bad      median        good  by then
2027-02   300.00   300.00      300.00      300.00      300.00  100.00%

Risky dates (the day in each month when most runs are below the floor)
Date        Runs short  Due that day
2027-02-28     100.00%  Net pay
The lowest balance of all is 300.00, on 2027-02-28 in run 1.

Monthly pay (9 amounts tested on the same runs)
   Gross       Net  Full cost  Runs short  Median end cash
    0.00      0.00       0.00       0.00%         3,100.00
  500.00    400.00     650.00       0.00%         2,700.00
1,000.00    800.00   1,300.00       0.00%         2,300.00
1,500.00  1,200.00   1,950.00       0.00%         1,900.00  highest within limit
2,000.00  1,600.00   2,600.00     100.00%         1,500.00
2,500.00  2,000.00   3,250.00     100.00%         1,100.00
3,000.00  2,400.00   3,900.00     100.00%           700.00
3,500.00  2,800.00   4,550.00     100.00%           300.00  planned

Not counted
- Money that moves after 2027-02-28, apart from the taxes still owed.
- Payroll taxes on any pay of 2027-01-31: nothing in taxes_owed is due on 2027-02-10.
