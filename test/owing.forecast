Cash runway from 2027-02-01 to 2027-03-31, in euros (20 runs, seed 1)

Your planned monthly pay is 1,000.00 gross (800.00 net).
Cash dips below the floor of 500.00 in 0.00% of runs.
Counting the taxes still owed at the end, 0.00% of runs are short.
That's within your limit of 5.00%.
The highest tested pay within the limit is 1,000.00 gross (800.00 net).

Cash at the planned pay (bad is the 5th percentile, and good the 95th)
          Lowest,   Lowest,  Month end,  Month end,  Month end,    Short
Month         bad    median         bad      median        good  by then
2027-02  2,960.00  2,960.00    2,960.00    2,960.00    2,960.00    0.00%
2027-03  1,560.00  1,560.00    2,180.00    2,180.00    2,180.00    0.00%

No date is risky in any run.
The lowest balance of all is 1,560.00, on 2027-03-31 in run 1.

Monthly pay (9 amounts tested on the same runs)
   Gross       Net  Full cost  Runs short  Median end cash
  250.00    200.00     325.00       0.00%         3,755.00
  500.00    400.00     650.00       0.00%         3,230.00
  750.00    600.00     975.00       0.00%         2,705.00
1,000.00    800.00   1,300.00       0.00%         2,180.00  planned, highest within limit
1,250.00  1,000.00   1,625.00     100.00%         1,655.00
1,500.00  1,200.00   1,950.00     100.00%         1,130.00
1,750.00  1,400.00   2,275.00     100.00%           605.00

Not counted
- Money that moves after 2027-03-31, apart from the taxes still owed.
- Payroll taxes on any pay of 2027-01-31: nothing in taxes_owed is due on 2027-02-10.
