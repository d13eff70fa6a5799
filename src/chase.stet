// Plays the forecast's runs to see when each open invoice is paid, and how much hangs on it.
import ./calendar { Day }
import ./counting { one_if }
import ./money { Euros }
import ./payroll { Payslip, payslip }
import ./plan { OpenInvoice, Plan }
import ./receivable { Receivable }
import ./runs { RunCount, Survey, played_run, short_run_count, tally_in_parallel }
import ./simulation { Run, Simulation }
import ./what_if { WhatIf, outcomes_bound_the_risk }

// A day is none if the forecast has none by which enough runs have the whole total.
pub data InvoiceOutlook {
  invoice: Int,  // This is its position in the plan.
  median_paid_by: Day?,
  bad_paid_by: Day?,
  short_if_paid_now: Int,
  short_if_never_paid: Int,
}

// The invoice that's most worth a call comes first.
pub data Chase { runs: RunCount, short_runs: Int, invoices: List<InvoiceOutlook> }

// How many of the runs numbered from `first` up to `end` are short if the invoice brings in just
// `paid_now`.
spec fn short_count_if(
  invoice: Int,
  paid_now: Euros,
  simulation: Simulation,
  first: Size,
  end: Size,
  pay: Payslip,
) -> Int {
  range_list(first, end).count(
    number => played_run(simulation, number) is some(run)
      and WhatIf { invoice, paid_now }.is_short(run, pay, simulation.plan.floor)
  )
}

// The first of these to differ decides: what a payment helps, what a loss hurts, the total, and the
// place in the plan.
spec fn is_called_before(a: InvoiceOutlook, b: InvoiceOutlook, open: [OpenInvoice]) -> Bool {
  a_total = open.get(a.invoice)?.total else return false
  b_total = open.get(b.invoice)?.total else return false
  if a.short_if_paid_now != b.short_if_paid_now { return a.short_if_paid_now < b.short_if_paid_now }
  if a.short_if_never_paid != b.short_if_never_paid {
    return a.short_if_never_paid > b.short_if_never_paid
  }

  if a_total != b_total { a_total > b_total } else { a.invoice <= b.invoice }
}

pub fn make_chase(simulation: Simulation, runs: RunCount) -> Chase uses nothing {
  // The headline risk is the forecast's.
  spec planned_pay = payslip(simulation.plan.pay.gross, simulation.plan.payroll_taxes)
  claim result.runs == runs
  claim result.short_runs == short_run_count(simulation, 1, runs + 1, planned_pay)

  // Each open invoice has one row, and is tried both ways on every run.
  spec open = simulation.plan.invoices
  claim is_permutation(result.invoices.map(row => row.invoice), range_list(0, open.size))
  claim every row in result.invoices {
    open.get(row.invoice) is some(invoice)
      and row.short_if_paid_now
        == short_count_if(row.invoice, invoice.total, simulation, 1, runs + 1, planned_pay)
      and row.short_if_never_paid
        == short_count_if(row.invoice, 0, simulation, 1, runs + 1, planned_pay)
  }

  // Being paid now never adds to the risk, and never being paid never lowers it.
  claim every row in result.invoices {
    row.short_if_paid_now <= result.short_runs <= row.short_if_never_paid
  }

  // No row is above one that's more worth a call.
  claim every later, row in result.invoices {
    every earlier in 0..later { is_called_before(result.invoices[earlier], row, open) }
  }

  pay = payslip(simulation.plan.pay.gross, simulation.plan.payroll_taxes)
  tally = tally_in_parallel(ChaseSurvey { simulation, pay }, runs)
  day_count = simulation.calendar.day_count()
  var invoices = List.filled_by(tally.invoices.size, at => InvoiceOutlook {
    invoice: at,
    median_paid_by: paid_by(tally.invoices[at].runs_paid_on, 50, runs, day_count),
    bad_paid_by: paid_by(tally.invoices[at].runs_paid_on, 95, runs, day_count),
    short_if_paid_now: tally.invoices[at].short_if_paid_now,
    short_if_never_paid: tally.invoices[at].short_if_never_paid,
  })

  invoices.sort_by(row => {
    total = simulation.plan.invoices[row.invoice].total
    (row.short_if_paid_now, -row.short_if_never_paid, -total.units, row.invoice)
  })

  Chase { runs, short_runs: tally.short_runs, invoices }
}

// The first day by which at least this percent of the runs have been paid.
fn paid_by(runs_paid_on: Map<Day, Int>, percent: Int, runs: RunCount, day_count: Size) -> Day? {
  var paid = 0
  for day in 0..day_count {
    if runs_paid_on.get(day) is some(count) { paid += count }
    if paid * 100 >= runs * percent { return day }
  }

  none
}

type ChaseTally { short_runs: Int, invoices: List<InvoiceTally> }

type InvoiceTally {
  runs_paid_on: Map<Day, Int> = Map(),
  short_if_paid_now: Int = 0,
  short_if_never_paid: Int = 0,
}

type ChaseSurvey { simulation: read Simulation, pay: Payslip }

ChaseSurvey is Survey {
  spec fn has_counted(self, tally: ChaseTally, first: Size, end: Size) -> Bool {
    tally.short_runs == short_run_count(@simulation, first, end, @pay)
      and tally.invoices.size == @simulation.plan.invoices.size
      and every at, invoice in tally.invoices {
        total = @simulation.plan.invoices[at].total
        invoice.short_if_paid_now == short_count_if(at, total, @simulation, first, end, @pay)
          and invoice.short_if_never_paid == short_count_if(at, 0, @simulation, first, end, @pay)
          and invoice.short_if_paid_now <= tally.short_runs <= invoice.short_if_never_paid
      }
  }

  fn empty_tally(self) -> ChaseTally {
    invoices = List.filled(@simulation.plan.invoices.size, InvoiceTally {})
    ChaseTally { short_runs: 0, invoices }
  }

  fn add_run(self, edit tally: ChaseTally, number: RunCount) {
    run = @simulation.play(number)
    proof outcomes_bound_the_risk(run, @simulation.plan, @pay)
    tally.add(run, @simulation.plan, @pay)
  }

  fn merge(self, edit tally: ChaseTally, later: ChaseTally) { tally.merge(later) }
}

fn ChaseTally.add(edit self, run: Run, plan: Plan, pay: Payslip) {
  require @invoices.size == plan.invoices.size
  claim @short_runs == old @short_runs + one_if(run.ledger.is_short(pay, plan.floor))
  claim @invoices.size == plan.invoices.size and every at, open in plan.invoices {
    before = (old @invoices)[at]
    paid_now = WhatIf { invoice: at, paid_now: open.total }
    never_paid = WhatIf { invoice: at, paid_now: 0 }
    @invoices[at].short_if_paid_now
        == before.short_if_paid_now + one_if(paid_now.is_short(run, pay, plan.floor))
      and @invoices[at].short_if_never_paid
        == before.short_if_never_paid + one_if(never_paid.is_short(run, pay, plan.floor))
  }

  if run.ledger.falls_short(pay, plan.floor) { @short_runs += 1 }
  for at, open in plan.invoices {
    edit tally = @invoices[at]
    if paid_in_full_on(run.receivables, at) is some(day) { tally.runs_paid_on.increment(day) }
    paid_now = WhatIf { invoice: at, paid_now: open.total }
    never_paid = WhatIf { invoice: at, paid_now: 0 }
    if paid_now.falls_short(run, pay, plan.floor) { tally.short_if_paid_now += 1 }
    if never_paid.falls_short(run, pay, plan.floor) { tally.short_if_never_paid += 1 }
  }
}

// The day by which the whole of the plan's open invoice is in, or none if it never is.
fn paid_in_full_on(receivables: [Receivable], position: Int) -> Day? {
  var last = 0
  for receivable in receivables {
    if receivable.is_portion_of(position) and receivable.total > 0 {
      last = max(last, try receivable.paid)
    }
  }

  last
}

fn ChaseTally.merge(edit self, later: ChaseTally) {
  require @invoices.size == later.invoices.size
  claim @short_runs == old @short_runs + later.short_runs
  claim @invoices.size == later.invoices.size and every at, more in later.invoices {
    before = (old @invoices)[at]
    @invoices[at].short_if_paid_now == before.short_if_paid_now + more.short_if_paid_now
      and @invoices[at].short_if_never_paid == before.short_if_never_paid + more.short_if_never_paid
  }

  @short_runs += later.short_runs
  for at, more in later.invoices {
    edit tally = @invoices[at]
    for day, count in more.runs_paid_on { tally.runs_paid_on.get_or_insert(day, 0) += count }
    tally.short_if_paid_now += more.short_if_paid_now
    tally.short_if_never_paid += more.short_if_never_paid
  }
}
