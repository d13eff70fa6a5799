Cash runway from 2027-02-10 to 2027-03-31, in euros (20 runs, seed 1)

Your planned monthly pay is 2,000.00 gross (1,600.00 net).
Cash dips below the floor of 500.00 in 0.00% of runs.
Counting the taxes still owed at the end, 0.00% of runs are short.
That's within your limit of 5.00%.
The highest tested pay within the limit is 4,000.00 gross (3,200.00 net).
Nothing higher was tested. Raise test_up_to to try more.

Cash at the planned pay (bad is the 5th percentile, and good the 95th)
          Lowest,   Lowest,  Month end,  Month end,  Month end,    Short
Month         bad    median         bad      median        good  by then
2027-02  6,600.00  6,600.00    6,600.00    6,600.00    6,600.00    0.00%
2027-03  5,000.00  5,000.00    5,000.00    5,000.00    5,000.00    0.00%

No date is risky in any run.
The lowest balance of all is 5,000.00, on 2027-03-05 in run 1.

Monthly pay (9 amounts tested on the same runs)
   Gross       Net  Full cost  Runs short  Median end cash
2,000.00  1,600.00   2,600.00       0.00%         5,000.00  planned
2,500.00  2,000.00   3,250.00       0.00%         4,600.00
3,000.00  2,400.00   3,900.00       0.00%         4,200.00
3,500.00  2,800.00   4,550.00       0.00%         3,800.00
4,000.00  3,200.00   5,200.00       0.00%         3,400.00  highest within limit

Not counted
- Money that moves after 2027-03-31, apart from the taxes still owed.
- Payroll taxes on any pay of 2027-01-05: nothing in taxes_owed is due on 2027-02-10.
- Payroll taxes on any pay of 2027-02-05: nothing in taxes_owed is due on 2027-03-10.
- Invoice 41 for 900.00: Koivu has never paid this late.
