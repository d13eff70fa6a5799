// Invoices the work of one run, and draws when each invoice is paid.
import random { Rng }
import ./billing {
  Charge, are_billable_days, charges_for, end_together, is_earned, is_for_work_done,
  keeps_fixed_price,
}
import ./calendar { Month }
import ./lateness { draw_payment_day }
import ./money { is_percent_of, percent_of }
import ./plan { Client, Plan }
import ./receivable { Receivable }
import ./work { Job, days_sold }

pub spec fn bills_only_work_done(receivables: [Receivable], jobs: [Job], diary: [Int?]) -> Bool {
  every receivable in receivables {
    if receivable.origin is :work(job, charge) {
      0 <= job < jobs.size
        and is_earned(charge, jobs[job], job, diary)
        and is_for_work_done(charge, job, diary)
        and charge.issued <= (receivable.paid else charge.issued)
    }
  }
}

pub spec fn bills_no_day_twice(receivables: [Receivable]) -> Bool {
  every later in 0..receivables.size {
    every earlier in 0..later {
      if receivables[earlier].origin is :work(job, first)
          and receivables[later].origin is :work(other, second) {
        job != other or first.issued < second.since
      }
    }
  }
}

pub spec fn bills_all_work_done(receivables: [Receivable], jobs: [Job], diary: [Int?]) -> Bool {
  every position, job in jobs {
    are_billable_days(days_billed(receivables, position), job, days_sold(diary, position))
  }
}

pub spec fn keeps_fixed_prices(receivables: [Receivable], jobs: [Job], diary: [Int?]) -> Bool {
  every position, job in jobs {
    keeps_fixed_price(charges_of(receivables, position), job, position, diary)
  }
}

// Each invoice for new work is on the terms of the client that its contract names.
pub spec fn bills_on_clients_terms(receivables: [Receivable], jobs: [Job], plan: Plan) -> Bool {
  every receivable in receivables {
    if receivable.origin is :work(position, charge) {
      jobs.get(position) is some(job)
        and plan.contracts.get(job.contract) is some(contract)
        and plan.clients.first_where(each => each.name == contract.client) is some(client)
        and is_on_terms_of(receivable, charge, client, plan)
    }
  }
}

pub fn draw_work_invoices(
  plan: Plan,
  months: [Month],
  jobs: [Job],
  diary: [Int?],
  edit rng: Rng,
) -> List<Receivable> {
  claim every invoice in result { invoice.origin is :work(_, _) }
  claim bills_only_work_done(result, jobs, diary) and bills_no_day_twice(result)
  claim bills_on_clients_terms(result, jobs, plan) and keeps_fixed_prices(result, jobs, diary)
  claim if end_together(months, diary) { bills_all_work_done(result, jobs, diary) }

  var invoices = List<Receivable>()
  for position, job in jobs {
    invariant every invoice in invoices { invoice.origin is :work(billed, _) and billed < position }
    invariant keeps_fixed_prices(invoices, jobs[..position], diary)
    invariant bills_all_work_done(invoices, jobs[..position], diary)
      or not end_together(months, diary)

    client = plan.client(plan.contracts[job.contract].client)
    charges = charges_for(job, position, diary, months)
    invoices.append(draw_job_invoices(plan, client, position, charges, edit rng))
  }

  invoices
}

pub spec fn days_billed(receivables: [Receivable], position: Int) -> Int {
  receivables.sum(receivable => match receivable.origin {
    :work(job, charge) if job == position => charge.days
    else => 0
  })
}

pub spec fn charges_of(receivables: [Receivable], position: Int) -> [Charge] {
  receivables.filter_map(receivable => match receivable.origin {
    :work(job, charge) if job == position => some(charge)
    else => none
  })
}

// The total is the price and its VAT, at the client's own rate if it has one.
pub spec fn is_on_terms_of(
  invoice: Receivable,
  charge: Charge,
  client: Client,
  plan: Plan,
) -> Bool {
  is_percent_of(invoice.total - charge.net, charge.net, client.vat_percent else plan.vat.percent)
    and invoice.due == charge.issued + client.terms_days
}

fn draw_job_invoices(
  plan: Plan,
  client: Client,
  job: Int,
  charges: [Charge],
  edit rng: Rng,
) -> List<Receivable> {
  claim result.size == charges.size
  claim every at, invoice in result {
    invoice.origin == :work(job, charges[at])
      and is_on_terms_of(invoice, charges[at], client, plan)
      and if invoice.paid is some(day) { charges[at].issued <= day }
  }

  claim every other: Int {
    days_billed(result, other) == if other == job { charges.sum(charge => charge.days) } else { 0 }
  }

  claim every other: Int {
    charges_of(result, other) == if other == job { charges } else { [] }
  }

  var invoices = List<Receivable>()
  for charge in charges {
    vat = percent_of(charge.net, client.vat_percent else plan.vat.percent)
    due = charge.issued + client.terms_days
    paid = draw_payment_day(client, due, edit rng)
    invoices.push(Receivable { origin: :work(job, charge), total: charge.net + vat, due, paid })
  }

  invoices
}
