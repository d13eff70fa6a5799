# runway

`runway` shows when a one-person Estonian company might run short of cash, what monthly pay it can sustain, and which clients to chase.

You enter your open invoices, your clients' past payment delays, possible contracts, bills, and your own tax rates and dates. `runway` plays the coming months 10,000 times from a seed. In each *run*, work is won, done in the days that you have, billed, and paid late or never.

## Running a forecast

Build the program, save its example plan, and forecast that:

    stet build -o tmp/runway
    tmp/runway example > tmp/plan.jsonc
    tmp/runway forecast tmp/plan.jsonc

The report begins:

    Cash runway from 2027-01-11 to 2027-12-31, in euros (10,000 runs, seed 1)

    Your planned monthly pay is 3,600.00 gross (2,860.91 net).
    Cash dips below the floor of 2,000.00 in 16.16% of runs.
    Counting the taxes still owed at the end, 21.62% of runs are short.
    The risk passes your limit of 5.00% on 2027-06-10.
    The highest tested pay within the limit is 3,300.00 gross (2,635.34 net).

A run is *short* if its cash dips below the floor, or if its closing cash can't cover the *taxes still owed* and keep the floor. Those are the taxes due after the last day: the last month's payroll taxes and VAT, and any that you listed.

The report goes on with each month's cash range, the risky dates and what's due on them, and the risk of nearby pays. It also names the worst run, which `replay` sets out entry by entry. These commands replay that run, and then try a lower pay on more runs from another seed:

    tmp/runway replay tmp/plan.jsonc --run 1213
    tmp/runway forecast tmp/plan.jsonc --pay 3000 --runs 50000 --seed 2

Give `replay` the same `--seed` and `--pay` as the forecast. The exit code is 0 for a report, whatever its risk, 1 for a mistake in the plan, 2 for a bad option or an unreadable file, and 3 if the output couldn't be written.

To forecast your own company, edit the saved plan, whose comments explain the fields. Its tax figures are only examples, so enter your own.

## Limits

- **A client never does worse than its history.** A new invoice repeats one of its client's past outcomes, so a client who has always paid always pays, and never later than before. If a history is short, add a longer delay or a `never_paid` to see what that would cost.
- **`chase` is slow with many hundreds of open invoices.** It takes about a second for 200, and about a minute for 2,000.
- **A small `test_step` is slow over many runs or months,** since every tested pay is tried on every run. A step of 1 can take minutes where 100 takes seconds.

[NOTES.md](NOTES.md) lists what else the simulation assumes.

## Starting in mid-month

Taxes on pay that you took before the plan's start count only if they're in `taxes_owed`. So "Not counted" reminds you of each earlier pay day whose taxes are due on or after the start:

    - Payroll taxes on any pay of 2027-01-10: nothing in taxes_owed is due on 2027-02-10.

This goes by the date alone, and changes no figure. Anything in `taxes_owed` that's due on that very date silences it, whatever its name or amount. You still get it if you took no pay, paid the taxes early or listed them under another date.

A partial first month gets its share of each `days_per_month`, rounded down. If you know how many whole days you've already worked that month, add them to `work`, or to any contract that has such a limit:

    "days_per_month": 5, "done_this_month": 3

In place of its share, that limit then has what's left of it for the first month: here 2 days, and never less than 0. Each limit goes by its own field alone, so count a contract's days in `work`'s too. The field doesn't bill those days or take them off `days`. List them as an open invoice, with its VAT in `taxes_owed`.

A plan is refused if `done_this_month` is more than the month's calendar days before the start, or is on a contract with no `days_per_month`.

## Whom to chase

`chase` shows which open invoices are most worth a call:

    tmp/runway chase tmp/plan.jsonc

It has `forecast`'s options and exit codes, and plays the same runs. For the example, it prints this:

    Open invoices from 2027-01-11 to 2027-12-31, in euros (10,000 runs, seed 1)

    At a monthly pay of 3,600.00 gross, 21.62% of runs are short.

                                 Paid by,    Paid by,    Short if    Short if
    Invoice   Client      Total  median      bad         paid now  never paid
    2027-001  Idu OÜ   2,480.00  2027-02-16  unpaid        16.93%      42.78%
    2026-031  Idu OÜ     930.00  unpaid      unpaid        18.52%      21.62%
    2026-038  Tamm AS  5,208.00  2027-02-02  2027-03-15    21.62%      75.90%
    2026-041  Tamm AS  3,720.00  2027-02-20  2027-04-15    21.62%      70.62%
    2026-042  Kask OÜ  2,380.80  2027-01-15  2027-01-23    21.62%      48.32%

"Paid by" is the first day by which the whole total is in, in at least 50% (median) or 95% (bad) of runs. It's `unpaid` if the forecast has no such day. "Short if" is the share of runs that are short if that invoice alone comes in full on the first day, after that day's outgoings, or never comes at all.

Call from the top. The invoice that helps most if it's paid now comes first, and in a tie, the one that hurts most if it's lost. Where both tie, the larger total comes first, and then the one that you listed first.

## What clients promise

When a client says when it will pay, add that to its open invoice:

    { "number": "2026-031", "client": "Idu OÜ", "total": 930.00, "due": "2026-10-15",
      "promise": { "chance_percent": 80, "most_days_late": 7, "parts": [
        { "date": "2027-01-25", "amount": 430 }, { "date": "2027-02-25", "amount": 370 }] } }

The promise replaces the client's history for that invoice, however late it is. Each part is paid in full with `chance_percent` (100 if left out), and after a miss no later part is. A part comes up to `most_days_late` (0 if left out) after its date, and never before the previous one.

Once the first listed part is late, its chance falls to `p × s / (p × s + 1 − p)`, where `p` is the promise's chance and `s` is the share of that part's possible days that are on or after the plan's start. So 80% becomes a third on the last of eight days. Later parts keep `p`.

Whatever the parts don't cover, here 130.00, is never paid, and the forecast names it under "Not counted". `replay` has a row for each part.

Once a part has come, take it off both the promise and the total. A plan is refused if a part's last possible day has passed, or if a promise has no parts, a part of 0, a date that isn't after the previous one, or parts that exceed the total.

## An interim invoice

A fixed price is billed when the job is finished. If the client agrees to one invoice before that, add it to the contract:

    { "name": "Warehouse system", "client": "Tamm AS", "chance_percent": 100,
      "price": { "fixed": 15000 }, "start": "2027-01-11", "days": 25, "most_days": 40,
      "interim": { "date": "2027-02-28", "percent": 40 } }

The interim is for that percent of the price, which may have two decimals, and is sent on `date`, whatever the weekday. The final invoice is for the rest. Each has its own VAT, the client's terms and its own delay, and `replay` names them `interim` and `final`. An interim that's been sent counts even if the job isn't finished within the forecast.

Work is billed only after it's done. So in a run where less than that share of the job's days is done by `date`, the interim waits until it is. If the job is finished by the day when the interim would be sent, there's just one invoice.

If the job is under way, give the interim `days_done`: its whole days worked before the plan's start, from 0 (the default) to 36,500. For the interim's share alone, they count both as done and as part of the job. `days` and `most_days` still mean what's left. So with `"days": 4`, this job is 80% done, and its interim goes out on time:

    "interim": { "date": "2027-06-30", "percent": 50, "days_done": 16 }

Once you've sent the interim, remove it, take it off the price, and list it as an open invoice, with its VAT in `taxes_owed`. A plan is refused if an interim is dated before the plan's start, is for 0% or 100%, or is on work that's priced per day.

## What's proved

These rules hold for every plan and seed, whenever the command finishes. They're about the figures that the program works out, after it has read your plan and before it prints them. They take a month's net pay and payroll taxes as given, and begin on the plan's first day.

When a plan is read:
- **An offer whose time has passed is always refused.** That's a contract that's neither at 0% nor at 100%, and had to start before the plan does.
- **A mistake in a promise, an interim or a `done_this_month` is always refused,** if it's one that the sections above list.

In each run:
- **Cash reconciles to the cent.** Each balance is the opening cash plus the run's entries so far, and money comes in only for an invoice.
- **No bill, tax or month's pay is lost or doubled.** Each goes out once on each day of the forecast that it's due, and on no other, except that an overdue tax or one-off bill goes out on the first day. Bills and earlier taxes have your amounts, and VAT is that on the month's new invoices, less that on its bills and any credit.
- **Every tax either goes out or is still owed at the end,** never both and never neither. That covers the taxes that you listed, the payroll taxes on each pay in the forecast, and the run's VAT. A VAT credit that's left over lowers nothing.
- **Each invoice is paid at most once, and never brings in more than its total.** Without a promise, it's paid in full or not at all.
- **Each part of a promise is paid at most once, in full, and never before the previous one** or after a miss. It comes between its date and `most_days_late` after, or with the previous part if that's later, and never before the start. At 100% none is missed, at 0% all are, and what isn't promised never comes.
- **For any count of days that have passed, a promise's chance follows [its formula](#what-clients-promise).** It never rises with that count, and 0% and 100% stay certain.
- **Each contract is won at most once,** with its own price, monthly limit, end date and interim, and a start and a size within its ranges. A start that has passed becomes the first day. One at 100% is always won, and one at 0% never is.
- **Work is billed only after it's done, and just once.** An invoice for new work counts only days that were worked by its date, and its total is the price of that work plus the client's VAT. Apart from its interim, a fixed price waits for all its days, and no other work is left unbilled.
- **Before VAT, a finished job's invoices add up to its fixed price,** to the cent. What's been billed is never more than the share of the job that's done, counting `days_done`, beyond half a cent of rounding.
- **An interim is sent once, for its percent of the price,** as soon as its date has come and that share of the job's days is done. The share counts `days_done` both as done and as part of the job. It isn't sent if the job is finished by then, or the forecast ends first.
- **No day is sold to two clients,** since the diary has room for one contract a day. No day is sold that you don't work, and no month passes your limit on days or a contract's. The first month has what `done_this_month` leaves of a limit, or without that field, its share, rounded down.
- **Contracts get their days in the order that you list them.** A contract misses a working day within its dates only if it has all the days that it needs, it's at its own monthly limit, an earlier-listed one has that day, or it and the earlier ones have used up your monthly limit.

In a forecast:
- **Any dip below the floor makes a run short,** even if cash recovers that same day, and cash that's exactly at the floor doesn't. The counts behind "Cash dips below the floor" and each day's risk are exactly the runs that dip.
- **A run is also short if it closes below the floor once the taxes still owed are taken off.** The counts behind "Counting the taxes still owed" and each pay's risk are exactly the runs that are short in either way, each once.
- **The advised pay is the highest tested one within your limit,** counting both ways to be short. The pays that your plan asks for are all tested, on every run, and no others are.

In `chase`:
- **Its count of short runs is the forecast's,** and each open invoice has one row.
- **"Short if" counts exactly the runs that are short,** in either way, with that invoice's receipts taken out, and for "paid now", its total put in after the first day's outgoings.
- **No "Short if paid now" is above the forecast's share of short runs, and no "Short if never paid" is below it.**
- **The rows are in the order** that [Whom to chase](#whom-to-chase) gives.

## What's only tested

These have tests, but no proof:
- **Reading your plan and options.** That includes accepting a good plan, refusing an unknown client or a name or invoice number that's listed twice, and which mistake a refusal names.
- **Working out the net pay and the payroll taxes from your rates.** Every balance and risk depends on that, and so does the advised pay.
- **The odds.** That's how often a contract is won or a promise is kept, how many of a promise's days have passed, and whether and when an invoice is paid, going by its client's history. A risk is a share of the runs that were played, so another seed can change it and the advice.
- **What a seed keeps the same.** The same plan and seed give the same report. A promise changes no run's contracts or other invoices, and an interim changes neither which contracts are won nor which days are worked.
- **That work is prompt.** A contract gets its earliest free days, and is billed at the month's end or on the day when a fixed price is finished.
- **Summing up the runs.** That covers the cash ranges and medians, the worst run, picking the risky dates and the date when the risk passes your limit, and `chase`'s "Paid by" days.
- **All the printed text, and the exit codes.** That includes the hint to raise `test_up_to`, the reminder of earlier payroll taxes, `replay`'s last line, and advising no pay when the forecast has no pay day.

The tests compare runs of random plans with a separate day-by-day model of the contracts won, the diary, invoices, promises, taxes, cash, advised pay and whom to chase. They also compare forecasts with their runs played one at a time, and whole reports with examples, some of which were worked out by hand.

Overflow and indexes are checked as the program runs.
