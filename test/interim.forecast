Cash runway from 2027-02-01 to 2027-05-31, in euros (20 runs, seed 1)

Your planned monthly pay is 2,000.00 gross (1,600.00 net).
Cash dips below the floor of 500.00 in 0.00% of runs.
Counting the taxes still owed at the end, 0.00% of runs are short.
That's within your limit of 5.00%.
The highest tested pay within the limit is 3,000.00 gross (2,400.00 net).

Cash at the planned pay (bad is the 5th percentile, and good the 95th)
          Lowest,   Lowest,  Month end,  Month end,  Month end,    Short
Month         bad    median         bad      median        good  by then
2027-02  5,400.00  5,400.00    5,400.00    5,400.00    5,400.00    0.00%
2027-03  2,800.00  2,800.00    2,800.00    2,800.00    2,800.00    0.00%
2027-04  2,800.00  2,800.00    6,200.03    6,200.03    6,200.03    0.00%
2027-05  6,200.03  6,200.03    9,600.05    9,600.05    9,600.05    0.00%

No date is risky in any run.
The lowest balance of all is 2,800.00, on 2027-03-27 in run 1.

Monthly pay (9 amounts tested on the same runs)
   Gross       Net  Full cost  Runs short  Median end cash
1,500.00  1,200.00   1,950.00       0.00%        11,950.05
2,000.00  1,600.00   2,600.00       0.00%         9,600.05  planned
2,500.00  2,000.00   3,250.00       0.00%         7,250.05
3,000.00  2,400.00   3,900.00       0.00%         4,900.05  highest within limit
3,500.00  2,800.00   4,550.00     100.00%         2,550.05
4,000.00  3,200.00   5,200.00     100.00%           200.05

Not counted
- Money that moves after 2027-05-31, apart from the taxes still owed.
- Payroll taxes on any pay of 2027-01-27: nothing in taxes_owed is due on 2027-02-10.
