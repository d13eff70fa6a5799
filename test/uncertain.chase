Open invoices from 2027-02-01 to 2027-05-31, in euros (37 runs, seed 7)

At a monthly pay of 2,000.00 gross, 8.11% of runs are short.

                           Paid by,    Paid by,    Short if    Short if
Invoice  Client     Total  median      bad         paid now  never paid
71       Tamm    3,000.00  2027-03-08  unpaid         2.71%      29.73%
73       Tamm    1,240.00  2027-03-15  unpaid         5.41%      24.33%
72       Koivu   1,500.00  2027-02-20  2027-03-12     8.11%      29.73%
