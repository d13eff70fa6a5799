Cash runway from 2027-02-01 to 2027-02-28, in euros (20 runs, seed 1)

Your planned monthly pay is 3,500.00 gross (2,800.00 net).
Cash dips below the floor of 500.00 in 100.00% of runs.
Counting the taxes still owed at the end, 100.00% of runs are short.
The risk passes your limit of 5.00% on 2027-02-15.
The highest tested pay within the limit is 1,000.00 gross (800.00 net).
Nothing between that and your planned pay was tested. Raise test_up_to to try more.

Cash at the planned pay (bad is the 5th percentile, and good the 95th)
         Lowest,  Lowest,  Month end,  Month end,  Month end,    Short
Month        bad   median         bad      median        good  by then
2027-02   300.00   300.00    6,500.00    6,500.00    6,500.00  100.00%

Risky dates (the day in each month when most runs are below the floor)
Date        Runs short  Due that day
2027-02-15     100.00%  Net pay
The lowest balance of all is 300.00, on 2027-02-15 in run 1.

Monthly pay (4 amounts tested on the same runs)
   Gross       Net  Full cost  Runs short  Median end cash
    0.00      0.00       0.00       0.00%         9,300.00
  500.00    400.00     650.00       0.00%         8,900.00
1,000.00    800.00   1,300.00       0.00%         8,500.00  highest within limit
3,500.00  2,800.00   4,550.00     100.00%         6,500.00  planned

Not counted
- Money that moves after 2027-02-28, apart from the taxes still owed.
- Payroll taxes on any pay of 2027-01-15: nothing in taxes_owed is due on 2027-02-10.
