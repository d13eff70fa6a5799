Cash runway from 2027-02-05 to 2027-03-31, in euros (20 runs, seed 1)

Your planned monthly pay is 2,000.00 gross (1,600.00 net).
Cash dips below the floor of 500.00 in 0.00% of runs.
Counting the taxes still owed at the end, 0.00% of runs are short.
That's within your limit of 5.00%.
The highest tested pay within the limit is 2,500.00 gross (2,000.00 net).

Cash at the planned pay (bad is the 5th percentile, and good the 95th)
          Lowest,   Lowest,  Month end,  Month end,  Month end,    Short
Month         bad    median         bad      median        good  by then
2027-02  6,400.00  6,400.00    6,400.00    6,400.00    6,400.00    0.00%
2027-03  3,800.00  3,800.00    3,800.00    3,800.00    3,800.00    0.00%

No date is risky in any run.
The lowest balance of all is 3,800.00, on 2027-03-10 in run 1.

Monthly pay (9 amounts tested on the same runs)
   Gross       Net  Full cost  Runs short  Median end cash
1,000.00    800.00   1,300.00       0.00%         5,900.00
1,500.00  1,200.00   1,950.00       0.00%         4,850.00
2,000.00  1,600.00   2,600.00       0.00%         3,800.00  planned
2,500.00  2,000.00   3,250.00       0.00%         2,750.00  highest within limit
3,000.00  2,400.00   3,900.00     100.00%         1,700.00
3,500.00  2,800.00   4,550.00     100.00%           650.00
4,000.00  3,200.00   5,200.00     100.00%          -400.00

Not counted
- Money that moves after 2027-03-31, apart from the taxes still owed.
