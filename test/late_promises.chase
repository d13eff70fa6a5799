Open invoices from 2027-02-01 to 2027-02-28, in euros (5,000 runs, seed 1)

At a monthly pay of 2,000.00 gross, 0.00% of runs are short.

                         Paid by,    Paid by,    Short if    Short if
Invoice  Client   Total  median      bad         paid now  never paid
31       Koivu   800.00  2027-02-01  2027-02-01     0.00%       0.00%
32       Koivu   700.00  2027-02-01  unpaid         0.00%       0.00%
33       Koivu   600.00  2027-02-01  unpaid         0.00%       0.00%
34       Koivu   500.00  unpaid      unpaid         0.00%       0.00%
35       Koivu   400.00  2027-02-02  unpaid         0.00%       0.00%
36       Koivu   300.00  2027-02-02  unpaid         0.00%       0.00%
37       Koivu   200.00  unpaid      unpaid         0.00%       0.00%
