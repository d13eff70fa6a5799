# Notes

## Open questions
None.

## Rules that must always hold
1. Cash reconciles to the cent: every balance is the opening cash, plus what came in, less what went out.
2. Each invoice is paid at most once, and paying in parts counts as once. No invoice brings in more than its total. Each part is paid at most once, and never before the previous one.
3. Work is billed only after it's done, counting the days that I say were done, and only once. So an interim invoice waits for its share of the job, and is never an advance.
4. No day is sold to two clients, and no day is sold that I don't work.
5. Any dip below the floor counts as a shortfall, even if cash later recovers.
6. The pay that I'm told I can take is the highest tested one within my limit, counting every run that dips or that can't cover its taxes still owed and keep the floor.
7. The same plan and seed give the same report.
8. Each bill, tax and month's pay that's due in the forecast goes out exactly once.
9. A contract is won at most once, and keeps its terms.
10. No contract loses a day to one that's listed after it.
11. Every tax that I listed, or that a run gives rise to, either goes out in the forecast or is still owed at its end: never both, and never neither.
12. With the same seed, adding or changing a promise changes no run's contracts or other invoices.
13. No invoice's "Short if paid now" is above the forecast's share of short runs, and no "Short if never paid" is below it.
14. Before VAT, a finished job's invoices add up to its fixed price, to the cent.
15. An interim changes neither which contracts are won nor which days are worked.
16. A promise's chance never rises as its days pass, and 0% and 100% stay certain.
17. No day is sold beyond a monthly limit, counting the days that I say I've used of it.

## Other rules
Payments
- Each invoice without a promise repeats one of its client's past outcomes, all equally likely: a delay, or a write-off. An early payment counts as on time.
- If it's overdue, it draws only from the delays that it hasn't outlasted, and the write-offs. One that's already later than its client has ever been is never paid, and the report names it.
- On one day, money goes out before any comes in. So a bill that's only covered by that day's receipt is a shortfall.
- Invoices and contracts are drawn independently, so a slump that hits them all at once is underrated.
- No payment, bill or tax date moves for a weekend or a holiday. The 31st of a shorter month is its last day.

Promises
- A promise replaces the client's history for that invoice alone, which is never written off as too late. It changes no VAT.
- Each part is paid in full with `chance_percent` (100 if left out), or else missed. After a miss, no later part is paid. So at 80%, the second part comes in 64% of runs, or in fewer once the first is late (see README.md).
- A paid part draws its day evenly from its date to `most_days_late` (0 if left out) days after, leaving out days before the plan's start. If the previous part comes later than that, both come on the previous part's day.
- Whatever the parts don't cover is never paid. "Not counted" names it, in the invoices' order, but doesn't name a part that has no chance or comes after the end.
- In `replay`, each part has its own row and receipt, with the part's date and amount. Any rest follows as `not promised`, with the invoice's due date.

Work
- In each month, the contracts book their earliest free days in the order listed. So days are kept for one that starts late in the month, if it's won and listed earlier.
- A contract whose `start` has passed can begin from the forecast's first day, at its full chance, unless it's refused as out of date (see Plans).
- A partial first month gets its share of each monthly limit that has no `done_this_month`, rounded down. So a retainer of one day a month gets none if the forecast starts on the 2nd.
- Days that aren't done by `until` are lost, and an unfinished fixed price earns nothing but an interim that's been sent. The report doesn't name won work that doesn't fit, and only `replay` shows it.
- Days at a day rate that were worked before the start aren't billed. The owner enters them as an open invoice.

Interim invoices
- An interim is sent on its `date`, whatever the weekday, if its percent of the job's days are done by that evening. Otherwise it's sent on the day when they are. So 40% of 12 days needs 5.
- For that share, the job's days are those that the run drew, plus `days_done`. Those are taken at the owner's word, even if the contract starts later, but only in a run that wins it. `replay`'s "did 4 of 4 days" leaves them out.
- If the job is finished by the day when the interim would be sent, there's just one invoice.
- Its price is that percent of the fixed price, to the nearest cent, with half a cent going up. The final invoice is for the rest.
- Each has its own VAT, terms and draw from the client's history. That's one more draw, so with the same seed, adding an interim can change when that job and those listed after it are paid.

Bills, pay and taxes
- Pay is a gross salary or board member's fee. A dividend and its tax can be entered as one-off bills.
- An overdue tax or one-off bill is paid on the first day. A recurring bill or a pay day before the start counts as paid.
- Pay is the same every month, and it and every bill go out even when cash is short. An overdraft costs nothing.
- Each tax is rounded to the nearest cent, with half a cent going up. A pay of 0 owes no minimum social tax.
- VAT is owed on invoicing, even if the client never pays. There's no cash-basis VAT or bad-debt relief.
- A bill's VAT is deducted in the month when it's paid. So an overdue bill is entered without `vat` if that was deducted already.
- A VAT credit is set against later months, but not against `taxes_owed`, and is never refunded.
- A run's taxes still owed are those due after the forecast's last day: payroll taxes on pay taken within it, at the pay being tested, the last month's VAT after any credit, and anything in `taxes_owed`. A credit that's left over lowers nothing.

The report
- A run is short if it dips, or if its closing cash less its taxes still owed is below the floor. Later bills and receipts don't count, so a pay can pass by using up savings.
- The line "Counting the taxes still owed", the advice and the pay table's "Runs short" count runs that are short in either way, each once. The line "Cash dips", the cash table, the risky dates, the lowest balance and "Median end cash" describe the bank account alone.
- If dips alone pass the limit, the report gives the date. If it's passed only with the taxes still owed, the report says that those take the risk past it.
- Cash that's exactly at the floor isn't short, and opening cash below it is. A risk that's exactly at the limit is within it.
- Risks are printed rounded up, to a hundredth of a percent.
- The planned pay and `test_up_to` are always tested, even if they aren't on a step.
- If the advised pay is `test_up_to` or more, the report says to raise that. It says that nothing higher was tested, or if the planned pay is higher, nothing between the two.
- If no pay day falls in the forecast, the report says so, and neither advises nor lists any pay.
- The reminder of earlier payroll taxes leaves out a pay if either of its dates is outside the years 0 to 9999.
- `replay` ends with the closing cash less the taxes still owed, marked `short` only if that result is below the floor.

Whom to chase
- `chase` plays the forecast's runs, and counts both ways to be short.
- "Paid by" is the first day by which the whole total is in, in at least 50% (median) or 95% (bad) of runs, or `unpaid` if the forecast has no such day. So an invoice that's only partly promised is always `unpaid`, and one for 0.00 is paid by the first day.
- "Short if" changes that invoice alone, in every run: its whole total comes on the first day, after that day's outgoings, or none of it ever comes.
- Fewest runs short if paid now comes first, then most runs short if never paid, then the larger total, then the plan's order. That goes by the counts of runs, and not by the rounded shares.

Plans
- Unknown fields, fractions of a cent and unlisted clients are refused. So is an invoice number, client or contract that's listed twice, even with other capitals or a stray space at its end.
- A point in an amount is always a decimal point, so `1.200` means 1.20.
- `forecast`, `chase` and `replay` refuse a contract whose chance is neither 0 nor 100, if its `latest_start` (or its `start`, if it has none) is before the plan's `start`. The message names the first such contract, and says to update its dates or make its chance 0 or 100.
- They also refuse a promise that has no parts, a part of 0, a date that isn't after the previous one, parts that exceed the total, or a part whose last possible day is before the plan's `start`, even at a chance of 0. The message names the invoice.
- They refuse an interim on work that's priced per day, at 0% or 100%, or dated before the plan's `start`, even if the contract's chance is 0. The message names the contract.
- `done_this_month` is checked even if a contract's chance is 0. It isn't compared with the contract's dates, with the working days or with any other `done_this_month`.
- To keep sums exact and memory bounded, a plan is limited to amounts of a billion euros, spans of 36,500 days, 120 months and 10,000 pay steps, and a forecast to a million runs. A million runs of 120 months take about 3 GB.
