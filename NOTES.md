# Notes

## Open questions
None.

## Rules that must always hold
1. Cash reconciles to the cent: every balance is the opening cash, plus what came in, less what went out.
2. Each invoice, or each part of its promise, is paid at most once, and no part comes before the previous one. No invoice brings in more than its total.
3. Work is billed only after it's done, counting `days_done`, and only once, so an interim is never an advance. Before VAT, a finished job's invoices add up to its fixed price, to the cent.
4. No day is sold to two clients, on a day that the owner doesn't work, or beyond a monthly limit, counting `done_this_month`.
5. A contract is won at most once, keeps its terms, and loses no day to one that's listed after it.
6. Each bill, tax and month's pay that's due in the forecast goes out exactly once. Every other tax that the owner listed, or that a run gives rise to, is still owed at the end.
7. Any dip below the floor counts as a shortfall, even if cash later recovers.
8. The advised pay is the highest tested one within the owner's limit, counting every run that dips or that can't cover its taxes still owed and keep the floor.
9. No invoice's "Short if paid now" is above the forecast's share of short runs, and no "Short if never paid" is below it.
10. A promise's chance never rises as its days pass, and 0% and 100% stay certain.
11. The same plan and seed give the same report. With the same seed, a promise changes no run's contracts, VAT or other invoices, and an interim changes neither which contracts are won nor which days are worked.

## Other rules
These are the ones that neither SPEC.md nor README.md gives.

### Payments
- A client's past delays and write-offs are all equally likely. An early payment counts as on time.
- An overdue invoice without a promise draws only from the delays that it hasn't outlasted, and the write-offs. One that's already later than its client has ever been is never paid, and the report names it.
- On one day, money goes out before any comes in. So a bill that's only covered by that day's receipt is a shortfall.
- Invoices and contracts are drawn independently, so a slump that hits them all at once is underrated.
- No payment, bill or tax date moves for a weekend or a holiday. The 31st of a shorter month is its last day.
- A promised part that's paid draws its day evenly from its possible days, leaving out those before the plan's start.

### Work
- Contracts book a whole month at a time. So days are kept for one that starts late in the month, if it's won and listed earlier.
- An offer whose `start` has passed keeps its full chance through its `latest_start`.
- Days that aren't done by `until` are lost. The forecast doesn't name won work that doesn't fit, and only `replay` shows it.
- An interim's share counts the work of the day when it's sent, so 40% of 12 days goes out on the fifth.
- `days_done` is taken at the owner's word, even if the contract starts later, but only in a run that wins it.
- An interim takes one more draw from its client's history. So with the same seed, adding one can change when that job and those listed after it are paid.

### Bills, pay and taxes
- Pay is a gross salary or board member's fee. A dividend and its tax can be entered as one-off bills.
- A recurring bill or a pay day before the start counts as paid.
- Pay is the same every month, and it and every bill go out even when cash is short. An overdraft costs nothing.
- Each tax, and an interim's price, is rounded to the nearest cent, with half a cent going up.
- A pay of 0 owes no minimum social tax.
- VAT is owed on invoicing, even if the client never pays. There's no cash-basis VAT or bad-debt relief.
- A bill's VAT is deducted in the month when it's paid. So an overdue bill is entered without `vat` if that was deducted already.
- A VAT credit is set against later months, but not against `taxes_owed`, and is never refunded.

### The reports
- Bills and receipts after the last day don't count, so a pay can pass by using up savings.
- The line "Cash dips", the cash table, the risky dates, the lowest balance and "Median end cash" describe the bank account alone. So "Short by then" and a risky date's "Runs short" count only dips.
- If dips alone pass the limit, the report gives the date. If it's passed only with the taxes still owed, the report says that those take the risk past it.
- Opening cash below the floor is a dip. A risk that's exactly at the limit is within it.
- Risks are printed rounded up, to a hundredth of a percent. `chase` orders its rows by the counts of runs, and not by those rounded shares.
- The planned pay and `test_up_to` are always tested, even if they aren't on a step. Each tested pay has its own payroll taxes still owed.
- If the advised pay is `test_up_to` or more, the report says to raise that. It says that nothing higher was tested, or if the planned pay is higher, nothing between the two.
- If no pay day falls in the forecast, the report says so, and has no table of pays.
- "Not counted" names invoices in the plan's order. It doesn't name a promised part that has no chance or comes after the end.
- The reminder of earlier payroll taxes leaves out a pay if either of its dates is outside the years 0 to 9999.
- In `chase`, an invoice for 0.00 is paid by the first day.
- In `replay`, a promised part's row has that part's date and amount. Any rest follows as `not promised`, with the invoice's due date.
- `replay`'s "did 4 of 4 days" leaves out `days_done`.
- `replay` ends with the closing cash less the taxes still owed, marked `short` only if that result is below the floor.

### Plans
- Unknown fields and fractions of a cent are refused. An invoice number, client or contract counts as listed twice even with other capitals or a stray space at its end.
- A point in an amount is always a decimal point, so `1.200` means 1.20.
- A promise, an interim and `done_this_month` are checked even at a chance of 0. `done_this_month` isn't compared with the contract's dates, with the working days or with any other `done_this_month`.
- A refusal tells of one mistake, and says where it is. A mistake in the JSON or its fields comes first, then a name listed twice, an unknown client, an offer whose time has passed, an interim, a promise and `done_this_month`. Within a kind, the first one listed is named, and `work` comes before the contracts.
- To keep sums exact and memory bounded, a plan is limited to amounts of a billion euros, spans of 36,500 days, 120 months and 10,000 pay steps, and a forecast to a million runs. A million runs of 120 months take about 3 GB.
