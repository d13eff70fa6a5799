// Plays one run, in which work is won, done, billed and paid.
import random
import ./calendar { Calendar, Month }
import ./invoices {
  Invoice, bills_no_day_twice, bills_only_work_done, draw_invoices, lists_open_once, pays_each_once,
  receipts, receipts_match,
}
import ./ledger { Entry, Ledger }
import ./outgoings { VatItem }
import ./plan { Plan }
import ./work { Diary, Job }

// A plan and a seed, with the parts that all runs share worked out once.
pub type Simulation {
  pub readonly plan: Plan,
  pub readonly seed: Int,
  pub readonly calendar: Calendar,
  pub readonly months: List<Month>,
  pub readonly working_days: List<Bool>,
  pub readonly fixed_entries: List<Entry>,
}
  claim every entry in @fixed_entries { not entry.is_receipt() }

pub fn Simulation.new(take plan: Plan, seed: Int) -> Simulation {
  calendar = plan.calendar()
  months = calendar.months()
  working_days = calendar.dates.map(date => work.is_working_day(plan.work, date))
  fixed_entries = outgoings.fixed_entries(plan, calendar)
  Simulation { plan, seed, calendar, months, working_days, fixed_entries }
}

pub data Run { jobs: List<Job>, diary: Diary, invoices: List<Invoice>, ledger: Ledger }

// Runs are numbered from 1. Each has its own random stream, so any can be played again by itself.
pub fn Simulation.play(self, number: Int) -> Run uses nothing {
  claim result.ledger.opening == @plan.cash

  claim lists_open_once(result.invoices, @plan.invoices)
  claim pays_each_once(result.ledger.entries, result.invoices, @calendar.day_count())
  claim receipts_match(result.ledger.entries, result.invoices)

  claim bills_only_work_done(result.invoices, result.diary)
  claim bills_no_day_twice(result.invoices)

  claim every day, sold in result.diary {
    if sold is some(job) { work.may_sell(day, job, result.jobs, @working_days) }
  }

  var rng = random.stream(@seed, number)
  jobs = work.win_jobs(@plan.contracts, @calendar, edit rng)
  diary = work.schedule(jobs, @working_days, @months, @plan.work.days_per_month)
  invoices = draw_invoices(@plan, @calendar, jobs, diary, edit rng)

  var entries = receipts(invoices, @calendar.day_count())
  entries.extend(@fixed_entries)
  entries.append(outgoings.vat_entries(@vat_items(invoices), @calendar, @plan.vat.due_day))
  Run { jobs, diary, invoices, ledger: Ledger(@plan.cash, entries) }
}

// The VAT in open invoices isn't here, since the owner lists it in taxes_owed.
fn Simulation.vat_items(self, invoices: [Invoice]) -> List<VatItem> {
  var items = List<VatItem>()
  for invoice in invoices {
    if invoice.origin is :work(_, charge) {
      items.push(VatItem { day: charge.issued, amount: invoice.total - charge.net })
    }
  }

  for entry in @fixed_entries {
    if entry.movement is :bill(bill, _) {
      items.push(VatItem { day: entry.day, amount: -@plan.bills[bill].vat })
    }
  }

  items
}
