Open invoices from 2027-02-01 to 2027-03-31, in euros (20 runs, seed 1)

At a monthly pay of 2,500.00 gross, 100.00% of runs are short.

                           Paid by,    Paid by,    Short if    Short if
Invoice  Client     Total  median      bad         paid now  never paid
15       Tamm    3,500.00  2027-03-05  2027-03-05     0.00%     100.00%
12       Kask    2,000.00  unpaid      unpaid         0.00%     100.00%
14       Tamm      300.00  unpaid      unpaid         0.00%     100.00%
11       Kask      300.00  2027-02-01  2027-02-01   100.00%     100.00%
13       Kask      299.99  unpaid      unpaid       100.00%     100.00%
16       Tamm      150.00  2027-03-31  2027-03-31   100.00%     100.00%
