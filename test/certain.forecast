Cash runway from 2027-02-01 to 2027-04-30, in euros (20 runs, seed 1)

Your planned monthly pay is 1,000.00 gross (800.00 net).
Cash dips below the floor of 500.00 in 100.00% of runs.
Counting the taxes still owed at the end, 100.00% of runs are short.
The risk passes your limit of 5.00% on 2027-03-20.
The highest tested pay within the limit is 750.00 gross (600.00 net).

Cash at the planned pay (bad is the 5th percentile, and good the 95th)
          Lowest,   Lowest,  Month end,  Month end,  Month end,    Short
Month         bad    median         bad      median        good  by then
2027-02  1,452.00  1,452.00    1,452.00    1,452.00    1,452.00    0.00%
2027-03    272.00    272.00    1,952.00    1,952.00    1,952.00  100.00%
2027-04    212.00    212.00      212.00      212.00      212.00  100.00%

Risky dates (the day in each month when most runs are below the floor)
Date        Runs short  Due that day
2027-03-20     100.00%  VAT if owed
2027-04-30     100.00%  Net pay
The lowest balance of all is 212.00, on 2027-04-30 in run 1.

Monthly pay (7 amounts tested on the same runs)
   Gross       Net  Full cost  Runs short  Median end cash
    0.00      0.00       0.00       0.00%         3,612.00
  250.00    200.00     325.00       0.00%         2,762.00
  500.00    400.00     650.00       0.00%         1,912.00
  750.00    600.00     975.00       0.00%         1,062.00  highest within limit
1,000.00    800.00   1,300.00     100.00%           212.00  planned
1,250.00  1,000.00   1,625.00     100.00%          -638.00
1,500.00  1,200.00   1,950.00     100.00%        -1,488.00

Not counted
- Money that moves after 2027-04-30, apart from the taxes still owed.
- Payroll taxes on any pay of 2027-01-31: nothing in taxes_owed is due on 2027-02-10.
- Invoice 3 for 99.99: Tamm has never paid this late.
