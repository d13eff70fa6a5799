Cash runway from 2027-02-28 to 2027-02-28, in euros (20 runs, seed 1)

Your planned monthly pay is 2,000.00 gross (1,600.00 net).
Cash dips below the floor of 500.00 in 0.00% of runs.
Counting the taxes still owed at the end, 0.00% of runs are short.
That's within your limit of 5.00%.
No pay day falls in the forecast, so no pay was tested. Raise months.

Cash at the planned pay (bad is the 5th percentile, and good the 95th)
          Lowest,   Lowest,  Month end,  Month end,  Month end,    Short
Month         bad    median         bad      median        good  by then
2027-02  7,000.00  7,000.00    7,000.00    7,000.00    7,000.00    0.00%

No date is risky in any run.
The lowest balance of all is 7,000.00, on 2027-02-28 in run 1.

Not counted
- Money that moves after 2027-02-28, apart from the taxes still owed.
- Payroll taxes on any pay of 2027-02-27: nothing in taxes_owed is due on 2027-03-10.
