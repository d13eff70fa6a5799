# Notes

## Open questions
SPEC.md is a brief. Where it's silent, the program takes the cautious side.

- **Is pay a salary or a dividend?** It's taken as a gross salary or board member's fee. A planned dividend and its tax can be entered as one-off bills.
- **When is an invoice paid that's already later than its client has ever been?** The history can't say, so it's never paid in any run, and the report names it.
- **Which comes first on one day, money in or money out?** Money out. A bill that's only covered by that same day's receipt is a shortfall.
- **Is VAT owed on invoicing or on payment?** On invoicing, even if the client never pays. Cash-basis VAT and bad-debt relief aren't modeled.

## Rules that must always hold
1. Cash reconciles to the cent: every balance is the opening cash, plus what came in, less what went out.
2. Each invoice is paid at most once.
3. Work is billed only after it's done, and only once.
4. No day is sold to two clients, and no day is sold that I don't work.
5. Any dip below the floor counts as a shortfall, even if cash later recovers.
6. The pay that I'm told I can take is the highest tested one within my risk limit.
7. The same plan and seed give the same report.
