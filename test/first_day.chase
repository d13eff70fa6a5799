Open invoices from 2027-02-01 to 2027-02-28, in euros (20 runs, seed 1)

At a monthly pay of 2,500.00 gross, 100.00% of runs are short.

                           Paid by,    Paid by,    Short if    Short if
Invoice  Client     Total  median      bad         paid now  never paid
21       Kask    9,000.00  2027-02-15  2027-02-15   100.00%     100.00%
