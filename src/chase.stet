// Plays the forecast's runs to see when each open invoice is paid, and how much hangs on it.
import parallel
import ./calendar { Day }
import ./forecast { RunCount, batch_count, first_run_of }
import ./invoices { paid_in_full_on }
import ./payroll { Payslip, payslip }
import ./plan { Plan }
import ./simulation { Run, Simulation }
import ./what_if { WhatIf }

// A day is none if the forecast has none by which enough runs have the whole total.
pub data InvoiceOutlook {
  invoice: Int,  // This is its position in the plan.
  median_paid_by: Day?,
  bad_paid_by: Day?,
  short_if_paid_now: Int,
  short_if_never_paid: Int,
}

// The invoice that's most worth a call comes first.
pub data Chase { runs: RunCount, short_runs: Int, invoices: List<InvoiceOutlook> }

pub fn make_chase(simulation: Simulation, runs: RunCount) -> Chase uses nothing {
  pay = payslip(simulation.plan.pay.gross, simulation.plan.payroll_taxes)
  tally = count_in_parallel(simulation, runs, pay)
  day_count = simulation.calendar.day_count()
  var invoices = List.filled_by(tally.invoices.size, at => InvoiceOutlook {
    invoice: at,
    median_paid_by: paid_by(tally.invoices[at].runs_paid_on, 50, runs, day_count),
    bad_paid_by: paid_by(tally.invoices[at].runs_paid_on, 95, runs, day_count),
    short_if_paid_now: tally.invoices[at].short_if_paid_now,
    short_if_never_paid: tally.invoices[at].short_if_never_paid,
  })

  invoices.sort_by(row => (row.short_if_paid_now, -row.short_if_never_paid, row.invoice))
  Chase { runs, short_runs: tally.short_runs, invoices }
}

// The first day by which at least this percent of the runs have been paid.
fn paid_by(runs_paid_on: Map<Day, Int>, percent: Int, runs: RunCount, day_count: Size) -> Day? {
  var paid = 0
  for day in 0..day_count {
    if runs_paid_on.get(day) is some(count) { paid += count }
    if paid * 100 >= runs * percent { return day }
  }

  none
}

type ChaseTally { short_runs: Int, invoices: List<InvoiceTally> }

type InvoiceTally {
  runs_paid_on: Map<Day, Int> = Map(),
  short_if_paid_now: Int = 0,
  short_if_never_paid: Int = 0,
}

fn ChaseTally.new(plan: Plan) -> ChaseTally {
  ChaseTally { short_runs: 0, invoices: List.filled(plan.invoices.size, InvoiceTally {}) }
}

fn count_in_parallel(simulation: Simulation, runs: RunCount, pay: Payslip) -> ChaseTally {
  batches = parallel.filled_by(batch_count, batch => {
    count_runs(simulation, first_run_of(batch, runs), first_run_of(batch + 1, runs), pay)
  })

  var tally = ChaseTally(simulation.plan)
  for later in batches { tally.merge(later) }

  tally
}

fn count_runs(simulation: Simulation, first: Size, end: Size, pay: Payslip) -> ChaseTally {
  var tally = ChaseTally(simulation.plan)
  for number in first..end { tally.add(simulation.play(number), simulation.plan, pay) }

  tally
}

fn ChaseTally.add(edit self, run: Run, plan: Plan, pay: Payslip) {
  if run.ledger.falls_short(pay, plan.floor) { @short_runs += 1 }
  for at, open in plan.invoices {
    edit tally = @invoices[at]
    if paid_in_full_on(run.invoices, at) is some(day) { tally.runs_paid_on.increment(day) }
    paid_now = WhatIf { invoice: at, paid_now: open.total }
    never_paid = WhatIf { invoice: at, paid_now: 0 }
    if paid_now.falls_short(run, pay, plan.floor) { tally.short_if_paid_now += 1 }
    if never_paid.falls_short(run, pay, plan.floor) { tally.short_if_never_paid += 1 }
  }
}

fn ChaseTally.merge(edit self, later: ChaseTally) {
  @short_runs += later.short_runs
  for at, more in later.invoices {
    edit tally = @invoices[at]
    for day, count in more.runs_paid_on { tally.runs_paid_on.get_or_insert(day, 0) += count }
    tally.short_if_paid_now += more.short_if_paid_now
    tally.short_if_never_paid += more.short_if_never_paid
  }
}
