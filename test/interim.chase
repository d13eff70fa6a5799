Open invoices from 2027-02-01 to 2027-05-31, in euros (20 runs, seed 1)

At a monthly pay of 2,000.00 gross, 0.00% of runs are short.

                           Paid by,    Paid by,    Short if    Short if
Invoice  Client     Total  median      bad         paid now  never paid
7        Koivu   1,500.00  2027-03-01  2027-03-01     0.00%     100.00%
8        Koivu     900.00  unpaid      unpaid         0.00%       0.00%
