// Plays one run, in which work is won, done, billed and paid.
import random { Rng }
import ./calendar { Calendar, Month }
import ./dues { owes_as_planned, pays_as_planned, pays_vat, vat_owed }
import ./ledger { Entry, Ledger, StillOwed, is_outgoing }
import ./money { Euros }
import ./monthly_limit { MonthlyLimit }
import ./open_invoices { draw_open_invoices, lists_open_once }
import ./outgoings { VatItem, month_total, monthly_totals }
import ./plan { Plan }
import ./receipts {
  brings_in_at_most, pays_each_once, portions_limit_receipts, receipt_entries, receipts_add_up,
  receipts_match, received_for,
}
import ./receivable { Receivable }
import ./tax_totals { earlier_taxes_paid, fixed_taxes_add_up, untaxed_pays, vat_paid }
import ./work { Diary, Job }
import ./work_invoices {
  bills_all_work_done, bills_no_day_twice, bills_on_clients_terms, bills_only_work_done,
  draw_work_invoices, keeps_fixed_prices,
}

// A plan and a seed, with the parts that all runs share worked out once.
pub type Simulation {
  pub readonly plan: Plan,
  pub readonly seed: Int,
  pub readonly calendar: Calendar,
  pub readonly months: List<Month>,
  pub readonly working_days: List<Bool>,
  pub readonly fixed_entries: List<Entry>,
  fixed_still_owed: StillOwed,
}
  claim @calendar.spans(@plan.start, @plan.months) and @calendar.is_split_into(@months)
  claim @working_days == @calendar.dates.map(date => work.works_on(date, @plan.work))
  claim every entry in @fixed_entries { is_outgoing(entry) and entry.movement is not :vat(_) }
  claim pays_as_planned(@fixed_entries, @plan, @calendar)
  claim owes_as_planned(@fixed_still_owed, @plan, @calendar)
  claim fixed_taxes_add_up(@fixed_entries, @fixed_still_owed, @plan)

pub fn Simulation.new(take plan: Plan, seed: Int) -> Simulation {
  claim result.plan == old plan and result.seed == seed

  calendar = plan.calendar()
  months = calendar.months()
  working_days = calendar.dates.map(date => work.is_working_day(plan.work, date))
  fixed_entries = outgoings.fixed_entries(plan, calendar)
  fixed_still_owed = outgoings.fixed_still_owed(plan, calendar)
  Simulation { plan, seed, calendar, months, working_days, fixed_entries, fixed_still_owed }
}

pub data Run { jobs: List<Job>, diary: Diary, receivables: List<Receivable>, ledger: Ledger }

pub spec fn only_receipts_add_cash(entries: [Entry]) -> Bool {
  every entry in entries { entry.movement is :receipt(_, _) or is_outgoing(entry) }
}

spec fn Simulation.vat_charged(self, receivables: [Receivable], month: Int) -> Euros {
  receivables.sum(receivable => match receivable.origin {
    :work(_, charge) if @calendar.month_of(charge.issued) == month => receivable.total - charge.net
    else => 0
  })
}

spec fn Simulation.vat_deducted(self, entries: [Entry], month: Int) -> Euros {
  entries.sum(entry => match entry.movement {
    :bill(bill, _) if @calendar.month_of(entry.day) == month => @plan.bills.get(bill)?.vat else 0
    else => 0
  })
}

// For each month, the VAT on its new invoices less the VAT on its bills.
spec fn Simulation.net_vat(self, receivables: [Receivable]) -> [Euros] {
  range_list(0, @calendar.month_count())
    .map(month => @vat_charged(receivables, month) - @vat_deducted(@fixed_entries, month))
}

// What has gone out and what's still owed come to all the tax there is, apart from a VAT credit
// that's left over.
spec fn Simulation.taxes_add_up(self, ledger: Ledger, receivables: [Receivable]) -> Bool {
  net_vat = @net_vat(receivables)
  unused_credit = max(-vat_owed(net_vat), 0)
  fixed_taxes_add_up(ledger.entries, ledger.still_owed, @plan)
    and vat_paid(ledger.entries) + ledger.still_owed.vat == net_vat.sum() + unused_credit
}

// Runs are numbered from 1. Each has its own random stream, so any can be played again by itself.
pub fn Simulation.play(self, number: Int) -> Run uses nothing {
  // No money comes from nowhere.
  claim result.ledger.opening == @plan.cash and only_receipts_add_cash(result.ledger.entries)

  // No bill, tax or month's pay is lost or doubled.
  claim pays_as_planned(result.ledger.entries, @plan, @calendar)
  claim pays_vat(result.ledger.entries, @net_vat(result.receivables), @calendar, @plan.vat.due_day)

  // The taxes that are due after the end are still owed. A VAT credit that's left lowers nothing.
  claim owes_as_planned(result.ledger.still_owed, @plan, @calendar)
  claim result.ledger.still_owed.vat == max(vat_owed(@net_vat(result.receivables)), 0)

  // Every tax either goes out or is still owed: never both, and never neither.
  claim @taxes_add_up(result.ledger, result.receivables)

  // Each contract is won at most once, and on its own terms.
  claim work.are_won_from(result.jobs, @plan.contracts, @calendar)

  // Each invoice, or each part of its promise, is paid at most once.
  claim lists_open_once(result.receivables, @plan.invoices, @calendar)
  claim pays_each_once(result.ledger.entries, result.receivables, @calendar.day_count())
  claim receipts_match(result.ledger.entries, result.receivables)

  // However its promise splits it, no open invoice brings in more than its total.
  claim every position, open in @plan.invoices {
    brings_in_at_most(result.ledger.entries, result.receivables, position, open.total)
  }

  // Work is billed only after it's done, and only once.
  claim bills_only_work_done(result.receivables, result.jobs, result.diary)
  claim bills_no_day_twice(result.receivables)

  // No work is left unbilled, unless it's at a fixed price and isn't finished.
  claim bills_all_work_done(result.receivables, result.jobs, result.diary)

  // A finished job's invoices add up to its fixed price. An interim is sent as soon as it may be,
  // and never bills ahead of the work.
  claim keeps_fixed_prices(result.receivables, result.jobs, result.diary)

  // Each invoice is for the price that was earned, and the VAT on that.
  claim bills_on_clients_terms(result.receivables, result.jobs, @plan)

  // Only working days are sold, and only to a job that's under way.
  claim every day, sold in result.diary {
    if sold is some(job) { work.may_sell(day, job, result.jobs, @working_days) }
  }

  // No more days are sold than a job needs, or than a month allows.
  spec owner_limit = MonthlyLimit {
    days: @plan.work.days_per_month,
    done_this_month: @plan.work.done_this_month,
  }

  claim every position, job in result.jobs { work.days_sold(result.diary, position) <= job.days }
  claim work.keeps_monthly_limits(result.diary, @months, result.jobs, owner_limit)
  claim work.counts_done_this_month(result.diary, @months[0], result.jobs, @plan)

  // No contract loses a day to one that's listed after it, and no day that could be sold is idle.
  claim work.serves_in_order(result.diary, @months, result.jobs, @working_days, owner_limit)

  var rng = random.stream(@seed, number)
  jobs = work.win_jobs(@plan.contracts, @calendar, edit rng)
  limit = MonthlyLimit {
    days: @plan.work.days_per_month,
    done_this_month: @plan.work.done_this_month,
  }

  diary = work.schedule(jobs, @working_days, @months, limit)
  receivables = @draw_receivables(jobs, diary, edit rng)
  ledger = @ledger_for(receivables)
  prove every position, open in @plan.invoices {
    brings_in_at_most(ledger.entries, receivables, position, open.total)
  } by {
    portions_limit_receipts(ledger.entries, receivables, position, open, @calendar)
  }

  Run { jobs, diary, receivables, ledger }
}

fn Simulation.draw_receivables(
  self,
  jobs: [Job],
  diary: [Int?],
  edit rng: Rng,
) -> List<Receivable> {
  claim lists_open_once(result, @plan.invoices, @calendar)
  claim bills_only_work_done(result, jobs, diary) and bills_no_day_twice(result)
  claim bills_on_clients_terms(result, jobs, @plan) and keeps_fixed_prices(result, jobs, diary)
  claim if diary.size == @calendar.day_count() { bills_all_work_done(result, jobs, diary) }

  open = draw_open_invoices(@plan, @calendar, edit rng)
  for_work = draw_work_invoices(@plan, @months, jobs, diary, edit rng)
  open + for_work
}

fn Simulation.ledger_for(self, receivables: [Receivable]) -> Ledger {
  claim result.opening == @plan.cash and only_receipts_add_cash(result.entries)
  claim pays_each_once(result.entries, receivables, @calendar.day_count())
  claim receipts_match(result.entries, receivables)
  claim receipts_add_up(result.entries, receivables, @calendar.day_count())
  claim pays_as_planned(result.entries, @plan, @calendar)
  claim pays_vat(result.entries, @net_vat(receivables), @calendar, @plan.vat.due_day)
  claim owes_as_planned(result.still_owed, @plan, @calendar)
  claim result.still_owed.vat == max(vat_owed(@net_vat(receivables)), 0)
  claim @taxes_add_up(result, receivables)

  vat = outgoings.vat_payments(@vat_items(receivables), @calendar, @plan.vat.due_day)
  var entries = receipt_entries(receivables, @calendar.day_count())
  prove earlier_taxes_paid(entries) == 0 and untaxed_pays(entries) == 0 and vat_paid(entries) == 0
  prove vat_paid(@fixed_entries) == 0
  prove every position: Int {
    received_for(@fixed_entries, receivables, position) == 0
      and received_for(vat.entries, receivables, position) == 0
  }

  prove earlier_taxes_paid(vat.entries) == 0 and untaxed_pays(vat.entries) == 0
  entries.extend(@fixed_entries)
  entries.extend(vat.entries)
  prove pays_each_once(entries, receivables, @calendar.day_count())
  prove receipts_add_up(entries, receivables, @calendar.day_count())
  prove fixed_taxes_add_up(entries, @fixed_still_owed, @plan)
  prove vat_paid(entries) == vat_paid(vat.entries)
  Ledger(@plan.cash, entries, StillOwed { ..@fixed_still_owed, vat: vat.still_owed })
}

// The VAT in open invoices isn't here, since the owner lists it in taxes_owed.
fn Simulation.vat_items(self, receivables: [Receivable]) -> List<VatItem> {
  claim monthly_totals(result, @calendar) == @net_vat(receivables)

  var items = List<VatItem>()
  for at, receivable in receivables {
    invariant every month in 0..@calendar.month_count() {
      month_total(items, @calendar, month) == @vat_charged(receivables[..at], month)
    }

    if receivable.origin is :work(_, charge) {
      items.push(VatItem { day: charge.issued, amount: receivable.total - charge.net })
    }
  }

  for at, entry in @fixed_entries {
    invariant every month in 0..@calendar.month_count() {
      month_total(items, @calendar, month)
        == @vat_charged(receivables, month) - @vat_deducted(@fixed_entries[..at], month)
    }

    if entry.movement is :bill(bill, _) {
      items.push(VatItem { day: entry.day, amount: -@plan.bills[bill].vat })
    }
  }

  items
}
