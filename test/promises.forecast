Cash runway from 2027-02-01 to 2027-03-31, in euros (20 runs, seed 1)

Your planned monthly pay is 2,500.00 gross (2,000.00 net).
Cash dips below the floor of 500.00 in 100.00% of runs.
Counting the taxes still owed at the end, 100.00% of runs are short.
The risk passes your limit of 5.00% on 2027-02-28.
The highest tested pay within the limit is 2,000.00 gross (1,600.00 net).

Cash at the planned pay (bad is the 5th percentile, and good the 95th)
          Lowest,   Lowest,  Month end,  Month end,  Month end,    Short
Month         bad    median         bad      median        good  by then
2027-02    200.00    200.00    1,200.00    1,200.00    1,200.00  100.00%
2027-03  1,200.00  1,200.00    2,200.50    2,200.50    2,200.50  100.00%

Risky dates (the day in each month when most runs are below the floor)
Date        Runs short  Due that day
2027-02-28     100.00%  Net pay
The lowest balance of all is 200.00, on 2027-02-28 in run 1.

Monthly pay (9 amounts tested on the same runs)
   Gross       Net  Full cost  Runs short  Median end cash
  500.00    400.00     650.00       0.00%         6,400.50
1,000.00    800.00   1,300.00       0.00%         5,350.50
1,500.00  1,200.00   1,950.00       0.00%         4,300.50
2,000.00  1,600.00   2,600.00       0.00%         3,250.50  highest within limit
2,500.00  2,000.00   3,250.00     100.00%         2,200.50  planned
3,000.00  2,400.00   3,900.00     100.00%         1,150.50
3,500.00  2,800.00   4,550.00     100.00%           100.50

Not counted
- Money that moves after 2027-03-31, apart from the taxes still owed.
- Payroll taxes on any pay of 2027-01-31: nothing in taxes_owed is due on 2027-02-10.
- Invoice 12 for 2,000.00: 149.50 of it isn't promised.
- Invoice 13 for 299.99: Kask has never paid this late.
