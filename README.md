# runway

Shows when a one-person Estonian company might run short of cash, and what monthly pay it can sustain.

You enter your open invoices, your clients' past payment delays, possible contracts, bills, and your own tax rates and dates. `runway` plays the coming months 10,000 times from a seed. In each *run*, work is won, done in the days that you have, billed, and paid late or never.

## Running it

    stet build -o tmp/runway
    tmp/runway example > tmp/plan.jsonc    # its comments explain the fields: edit it
    tmp/runway forecast tmp/plan.jsonc

The report begins:

    Cash runway from 2027-01-11 to 2027-12-31, in euros (10,000 runs, seed 1)

    Your planned monthly pay is 3,600.00 gross (2,860.91 net).
    Cash dips below the floor of 2,000.00 in 16.19% of runs.
    The risk passes your limit of 5.00% on 2027-06-10.
    The highest tested pay within the limit is 3,300.00 gross (2,635.34 net).

It goes on with each month's cash range, the risky dates and what's due on them, and the risk of nearby pays. It also names the worst run, which `replay` sets out entry by entry.

    tmp/runway replay tmp/plan.jsonc --run 1213
    tmp/runway forecast tmp/plan.jsonc --pay 3000 --runs 50000 --seed 2

Give `replay` the same `--seed` and `--pay` as the forecast. The exit code is 0 for a report, whatever its risk, 1 for a mistake in the plan, 2 for a bad option or an unreadable file, and 3 if the output couldn't be written.

The example's tax figures aren't advice. [NOTES.md](NOTES.md) lists what the simulation assumes.

## What's proved

These hold for every plan and seed, whenever a run finishes.

- **Cash reconciles to the cent.** Each balance is the opening cash plus the run's entries so far, and money comes in only for an invoice. That the right bills and taxes are entered is only tested.
- **Each invoice is paid at most once,** in full. Refusing an invoice number that you listed twice is only tested.
- **Work is billed only after it's done.** An invoice for new work counts only days that were worked by its date, no day is on two invoices, and a fixed price waits for all its days. That all finished work does get billed is only tested.
- **No day is sold to two clients,** since the diary has room for one contract a day. Only a day that's marked as a working day is sold. Marking those days from your plan, and applying your monthly limits, are only tested.
- **Any dip below the floor makes a run short,** even if cash recovers that same day. Counting those runs is only tested.
- **The advised pay is the highest tested one** whose count of short runs is within your limit.

## What's only tested

Runs of random plans are compared with a separate day-by-day model of the diary, invoices, taxes and cash, and forecasts with their runs played one at a time. Examples that were worked out by hand cover the odds of contracts and delays, the reading of plans, the printed reports, and that a seed repeats. Overflow and indexes are checked at run time.
