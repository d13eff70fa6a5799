Open invoices from 2027-02-01 to 2027-02-28, in euros (20 runs, seed 1)

At a monthly pay of 2,000.00 gross, 100.00% of runs are short.

                           Paid by,    Paid by,    Short if    Short if
Invoice  Client     Total  median      bad         paid now  never paid
51       Tamm    5,208.00  2027-02-20  2027-02-20   100.00%     100.00%
54       Koivu   2,480.00  2027-02-12  2027-02-12   100.00%     100.00%
52       Koivu   2,480.00  2027-02-08  2027-02-08   100.00%     100.00%
53       Koivu     930.00  unpaid      unpaid       100.00%     100.00%
