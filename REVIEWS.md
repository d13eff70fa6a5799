# Reviews

## 2027-01-08, at eaf0fe3

I found no wrong answer and no panic. There's one minor bug, which is a slow case.

### Bug
**Finding the pay to the euro over many runs takes minutes.**
- Input: the example with `"test_step": 1`, and `forecast --runs 1000000`.
- Right answer: the same report, in seconds. The same million runs take 5 s with a step of 100, and the report shows at most 8 pays either way.
- What it did: it advised 3,314.00 after 156 s on four cores, with no sign of progress. At the default 10,000 runs it takes 2 s.

### For the owner to decide
README.md or NOTES.md gives each of these rules, so none counts as a bug. Each could still hurt. The figures are from the example, which has 21.62% of runs short and advises 3,300.

These make the forecast look safer than it is, with no warning:
1. **Tax on this month's pay is left out if pay day has passed,** unless you list it. Change just `pay.day` to 10, and no payroll tax goes out in February: 5.78% of runs are short, and it advises 3,500. With that 1,955.89 in `taxes_owed`, it's 13.87% and 3,200. Should the report remind you?
2. **An overdue recurring bill counts as paid.** A yearly bill of 3,000 that was due on 2027-01-10 changes nothing. Entered as `once`, it gives 62.28% and 2,800. The example's comment on overdue bills doesn't mention the difference.
3. **An offer keeps its full chance to its last day, and then starts at once.** Date Data migration from 2026-03-15 to 2027-01-11, and the risk falls to 19.10%.
4. **Bills after the end don't count,** beyond a general line under "Not counted". One of 30,000 on 2028-01-01 changes nothing, and a one-month forecast can advise 8,000.
5. **`1.200` is 1.20,** as you decided earlier. With the Conference written so, the risk is 20.71%. `--pay 3.000` tests 3 euros too, though the report does show that.

These make it look worse:

6. **A job that's under way gets its interim late, though its share is done.** Take one signed job for Kask OÜ at a fixed 15,000, with 20 days from 2027-06-01 and a 50% interim on 2027-06-30. A plan that starts on 1 June sends it on 30 June. Bring that plan up to date on 23 June, with 4 days left, and it's sent on 27 July, after the holiday, though 16 of the 20 days are done. The ticket asks for 30 June, and SPEC.md allows it, but a plan can't say what's been done already. Decide this first, with the open question in NOTES.md.
7. **The forecast doesn't say when an interim waits.** A 40% interim on the Warehouse system dated 2027-01-31 is sent on 18 February in run 1. Only `replay` shows it.
8. **Signed work can drop out unnamed.** In a plan that starts on 2027-03-29, a job at a day rate on 29 to 31 March gets 1 of its 3 days, with nothing else booked, since a partial month has only its share of the limit. With the example's contracts in reverse order, Support gets 32 of 60 days in run 1, and the risk is 55.55%.
9. **One day turns a certain invoice into a lost one.** Make 2026-038 due on 2026-10-28, and it's paid on the first day of every run. A day earlier it's never paid, and the risk is 76.26%. The report names that loss, but not the one from a promise at 0% (75.90%).
10. **A VAT credit doesn't lower the same month's listed VAT.** With 2,400 of VAT on a January bill, "VAT for January so far" still takes 480 on 20 February.

### What I tried
- A separate model, on 1,400 random plans and about 17,000 replays. Given each run's draws, it agreed on the days worked, interims, invoices, taxes and entries, and on the figures that `forecast` and `chase` print. The plans favored month ends, the forecast's first and last days, amounts of 0 and a cent, and cash at the floor or a cent below it.
- The joint odds of two promises and an invoice, over a million runs. That a promise leaves the rest of a run alone, and an interim its work, over 100 runs each.
- About 100 odd plans and options: number and date formats, repeated fields and names, comment marks inside names, other encodings and line ends, a file cut short or doubled, a link, a pipe and a full disk.
- Large input. A million runs of 120 months take 31 s. `chase` takes 1 s for 200 open invoices, and 56 s for 2,000, which one person is unlikely to have.

## 2027-01-08, a second review, at c27aa22

I found no new bug. The slow case above is still open, and a long plan shows it at the default 10,000 runs too. Give the example 120 months, 30 more monthly bills, and Support for 15 days a month throughout: `forecast` takes 88 s with a `test_step` of 1, and 2 s with 100.

### For the owner to decide
These follow from README.md or NOTES.md too, and the numbers carry on from the list above. Each case changes the example, which has 21.62% of runs short and advises 3,300.

These make the forecast look safer than it is, with no warning:

11. **A plan that starts in mid-month can sell days that the month no longer has.** Say that Support's 5 January days are done by the 11th. Enter them as NOTES.md says: an open invoice of 2,976 due on 14 February, its VAT of 576 in `taxes_owed`, and 55 days left. `replay` bills 3 more January days, so a client who takes at most 5 pays for 8. The risk is 6.16%, and it advises 3,500. With Support's `start` moved to 1 February, it's 16.28% and 3,400. Like 6 and 8, this needs a way to say what's been done already.
12. **A promise keeps its full chance as its days run out.** Promise all of 2026-038 for 2027-01-04, at 80% and up to 7 days late. Seven of its eight days have passed, yet it comes on the last in 80% of runs: 32.37% and 2,900. By the promise's own odds, the chance that's left is one in three: 57.62% and 2,600. An invoice without a promise does get riskier as it ages.
13. **A short history counts as the worst that a client can do.** Tamm AS has paid six invoices, so none of its invoices is ever lost in a run. With `never_paid` 1, it's 44.55% and 2,400. Nor does an invoice that the report writes off count against its client. Adding 2026-031 to Idu OÜ's `never_paid` gives 25.39% and 3,200.
14. **A slump can double the risk of the advised pay.** In my own model, with all clients slow or quick together, 3,300 is short in 10% of runs, against 4% with independent draws. If just each client's own invoices move together, it's 4.5%.

These could mislead in other ways:

15. **`chase` ranks nothing when cash is short on the first day,** which is when you'd most want to call. With `cash` 3,900, that day's tax takes it below the floor, so every "Short if" is 100.00%, even with `--pay 0`. The rows keep the plan's order, and "Call from the top" sends you to the 930 invoice before the 5,208 one.
16. **A VAT credit that's left over isn't named.** Put every client at 0% VAT, as for work abroad, and add a bill with 1,200 of VAT. The year's credit of 2,148 appears nowhere: `forecast` and `replay` print the same as if no bill had any VAT.

### What I tried
- The draws, which the first review took as given. A separate model with its own random numbers played 200 plans, with promises, interims, leap years and extreme seeds. About 16,600 risks and cash percentiles agreed with `forecast` within sampling error.
- The example on 300 seeds. Its risk ran from 19.91% to 21.88%, and every seed advised 3,300. No two of 900 runs from neighboring seeds were alike. One core, or another time zone and locale, gave the same report.
- 20,000 plans with extreme amounts, dates in the years 0 and 9999, empty or doubled lists, or damaged text. Nothing panicked, and `forecast`, `chase` and `replay` always agreed on whether to refuse one.
- About 65 slips by hand, to read the refusals. The line numbers were right. Two messages could puzzle you: an unclosed `/*` is told that JSON "doesn't allow comments", and `Kask OÜ` pasted with a no-break space "isn't among the clients", though it looks the same.
- Two other gaps in NOTES.md, in my model: moving weekend receipts to Monday, and taking a day's receipts before its bills. Each moved the example's risk by half a point or less.
- The 24 given cases, a plan replaced during a forecast, and the program piped into itself.
- Large input. 1,200 past delays for a client, or 200 contracts over 120 months, take 2 s or less. A million runs of 120 months take 3.0 GB, as NOTES.md says.
