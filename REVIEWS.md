# Reviews

## 2027-01-08, at eaf0fe3

I found no wrong answer and no panic. There's one minor bug, which is a slow case.

### Bug
**Finding the pay to the euro over many runs takes minutes.**
- Input: the example with `"test_step": 1`, and `forecast --runs 1000000`.
- Right answer: the same report, in seconds. The same million runs take 5 s with a step of 100, and the report shows at most 8 pays either way.
- What it did: it advised 3,314.00 after 156 s on four cores, with no sign of progress. At the default 10,000 runs it takes 2 s.

### For the owner to decide
README.md or NOTES.md gives each of these rules, so none counts as a bug. Each could still hurt. The figures are from the example, which has 21.62% of runs short and advises 3,300.

These make the forecast look safer than it is, with no warning:
1. **Tax on this month's pay is left out if pay day has passed,** unless you list it. Change just `pay.day` to 10, and no payroll tax goes out in February: 5.78% of runs are short, and it advises 3,500. With that 1,955.89 in `taxes_owed`, it's 13.87% and 3,200. Should the report remind you?
2. **An overdue recurring bill counts as paid.** A yearly bill of 3,000 that was due on 2027-01-10 changes nothing. Entered as `once`, it gives 62.28% and 2,800. The example's comment on overdue bills doesn't mention the difference.
3. **An offer keeps its full chance to its last day, and then starts at once.** Date Data migration from 2026-03-15 to 2027-01-11, and the risk falls to 19.10%.
4. **Bills after the end don't count,** beyond a general line under "Not counted". One of 30,000 on 2028-01-01 changes nothing, and a one-month forecast can advise 8,000.
5. **`1.200` is 1.20,** as you decided earlier. With the Conference written so, the risk is 20.71%. `--pay 3.000` tests 3 euros too, though the report does show that.

These make it look worse:

6. **A job that's under way gets its interim late, though its share is done.** Take one signed job for Kask OÜ at a fixed 15,000, with 20 days from 2027-06-01 and a 50% interim on 2027-06-30. A plan that starts on 1 June sends it on 30 June. Bring that plan up to date on 23 June, with 4 days left, and it's sent on 27 July, after the holiday, though 16 of the 20 days are done. The ticket asks for 30 June, and SPEC.md allows it, but a plan can't say what's been done already. Decide this first, with the open question in NOTES.md.
7. **The forecast doesn't say when an interim waits.** A 40% interim on the Warehouse system dated 2027-01-31 is sent on 18 February in run 1. Only `replay` shows it.
8. **Signed work can drop out unnamed.** In a plan that starts on 2027-03-29, a job at a day rate on 29 to 31 March gets 1 of its 3 days, with nothing else booked, since a partial month has only its share of the limit. With the example's contracts in reverse order, Support gets 32 of 60 days in run 1, and the risk is 55.55%.
9. **One day turns a certain invoice into a lost one.** Make 2026-038 due on 2026-10-28, and it's paid on the first day of every run. A day earlier it's never paid, and the risk is 76.26%. The report names that loss, but not the one from a promise at 0% (75.90%).
10. **A VAT credit doesn't lower the same month's listed VAT.** With 2,400 of VAT on a January bill, "VAT for January so far" still takes 480 on 20 February.

### What I tried
- A separate model, on 1,400 random plans and about 17,000 replays. Given each run's draws, it agreed on the days worked, interims, invoices, taxes and entries, and on the figures that `forecast` and `chase` print. The plans favored month ends, the forecast's first and last days, amounts of 0 and a cent, and cash at the floor or a cent below it.
- The joint odds of two promises and an invoice, over a million runs. That a promise leaves the rest of a run alone, and an interim its work, over 100 runs each.
- About 100 odd plans and options: number and date formats, repeated fields and names, comment marks inside names, other encodings and line ends, a file cut short or doubled, a link, a pipe and a full disk.
- Large input. A million runs of 120 months take 31 s. `chase` takes 1 s for 200 open invoices, and 56 s for 2,000, which one person is unlikely to have.
