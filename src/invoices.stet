// The invoices of one run, and the money that they bring in.
import random { Rng }
import ./billing {
  Charge, are_billable_days, charges_for, is_earned, is_for_work_done, keeps_fixed_price,
}
import ./calendar { Calendar, Day }
import ./lateness { draw_payment_day }
import ./ledger { Entry }
import ./money { Euros, is_percent_of, percent_of }
import ./plan { Client, OpenInvoice, Plan, Promise }
import ./promises { draw_part_days, is_outcome_of }
import ./work { Job, days_sold }

// Each Int is a position: in the plan's open invoices, or in the run's jobs.
pub type Origin = open(invoice: Int, portion: Portion) | work(job: Int, charge: Charge)

// A run lists an open invoice with a promise as several: one for each part, and one for any rest.
pub type Portion = whole | part(Int) | unpromised

// `paid` is none if the client never pays, and may be after the forecast's end.
pub data Invoice { origin: Origin, total: Euros, due: Day, paid: Day? }

// Whether this is all or some of the plan's open invoice at this position.
pub fn Invoice.is_portion_of(self, position: Int) -> Bool {
  @origin is :open(invoice, _) and invoice == position
}

pub spec fn portions_of(invoices: [Invoice], position: Int) -> [Invoice] {
  invoices.filter(invoice => invoice.is_portion_of(position))
}

// The plan's open invoices come first, in order and once each, whole or as a promise splits them.
pub spec fn lists_open_once(invoices: [Invoice], open: [OpenInvoice], calendar: Calendar) -> Bool {
  lists_open_first(invoices, open.size) and every at in 0..open.size {
    are_portions_of(portions_of(invoices, at), at, open[at], calendar)
  }
}

pub spec fn lists_open_first(invoices: [Invoice], open_count: Int) -> Bool {
  every later, invoice in invoices {
    if invoice.origin is :open(position, _) {
      0 <= position < open_count and every earlier in 0..later {
        invoices[earlier].origin is :open(other, _) and other <= position
      }
    }
  }
}

pub spec fn are_portions_of(
  portions: [Invoice],
  position: Int,
  open: OpenInvoice,
  calendar: Calendar,
) -> Bool {
  portions.sum(portion => portion.total) == open.total and match open.promise {
    none => portions is [whole]
      and whole.origin == :open(position, :whole)
      and if whole.paid is some(day) { day >= 0 }
    some(promise) => follow_promise(portions, position, promise, calendar)
  }
}

// The parts come once each, in order. Any rest follows, and is never paid.
pub spec fn follow_promise(
  portions: [Invoice],
  position: Int,
  promise: Promise,
  calendar: Calendar,
) -> Bool {
  promise.parts.size <= portions.size <= promise.parts.size + 1 and every at, portion in portions {
    if at < promise.parts.size {
      portion.origin == :open(position, :part(at))
        and portion.total == promise.parts[at].amount
        and is_outcome_of(portions.map(each => each.paid), at, promise, calendar)
    } else {
      portion.origin == :open(position, :unpromised) and portion.total > 0 and portion.paid is none
    }
  }
}

pub spec fn bills_only_work_done(invoices: [Invoice], jobs: [Job], diary: [Int?]) -> Bool {
  every invoice in invoices {
    if invoice.origin is :work(job, charge) {
      0 <= job < jobs.size
        and is_earned(charge, jobs[job], job, diary)
        and is_for_work_done(charge, job, diary)
        and charge.issued <= (invoice.paid else charge.issued)
    }
  }
}

pub spec fn bills_no_day_twice(invoices: [Invoice]) -> Bool {
  every later in 0..invoices.size {
    every earlier in 0..later {
      if invoices[earlier].origin is :work(job, first)
          and invoices[later].origin is :work(other, second) {
        job != other or first.issued < second.since
      }
    }
  }
}

pub spec fn days_billed(invoices: [Invoice], position: Int) -> Int {
  invoices.sum(invoice => match invoice.origin {
    :work(job, charge) if job == position => charge.days
    else => 0
  })
}

pub spec fn bills_all_work_done(invoices: [Invoice], jobs: [Job], diary: [Int?]) -> Bool {
  every position, job in jobs {
    are_billable_days(days_billed(invoices, position), job, days_sold(diary, position))
  }
}

pub spec fn charges_of(invoices: [Invoice], position: Int) -> [Charge] {
  invoices.filter_map(invoice => match invoice.origin {
    :work(job, charge) if job == position => some(charge)
    else => none
  })
}

pub spec fn keeps_fixed_prices(invoices: [Invoice], jobs: [Job], diary: [Int?]) -> Bool {
  every position, job in jobs {
    keeps_fixed_price(charges_of(invoices, position), job, position, diary)
  }
}

// The total is the price and its VAT, at the client's own rate if it has one.
pub spec fn is_on_terms_of(invoice: Invoice, charge: Charge, client: Client, plan: Plan) -> Bool {
  is_percent_of(invoice.total - charge.net, charge.net, client.vat_percent else plan.vat.percent)
    and invoice.due == charge.issued + client.terms_days
}

// Each invoice for new work is on the terms of the client that its contract names.
pub spec fn bills_on_clients_terms(invoices: [Invoice], jobs: [Job], plan: Plan) -> Bool {
  every invoice in invoices {
    if invoice.origin is :work(position, charge) {
      jobs.get(position) is some(job)
        and plan.contracts.get(job.contract) is some(contract)
        and plan.clients.first_where(each => each.name == contract.client) is some(client)
        and is_on_terms_of(invoice, charge, client, plan)
    }
  }
}

// Lists the open invoices and those for new work, and draws the day that each is paid.
pub fn draw_invoices(
  plan: Plan,
  calendar: Calendar,
  jobs: [Job],
  diary: [Int?],
  edit rng: Rng,
) -> List<Invoice> {
  claim lists_open_once(result, plan.invoices, calendar)
  claim bills_only_work_done(result, jobs, diary) and bills_no_day_twice(result)
  claim bills_on_clients_terms(result, jobs, plan) and keeps_fixed_prices(result, jobs, diary)
  claim if diary.size == calendar.day_count() { bills_all_work_done(result, jobs, diary) }

  var invoices = draw_open_invoices(plan, calendar, edit rng)
  spec open = invoices
  months = calendar.months()
  for position, job in jobs {
    invariant lists_open_first(invoices, plan.invoices.size)
    invariant every at in 0..plan.invoices.size {
      portions_of(invoices, at) == portions_of(open, at)
    }

    invariant every invoice in invoices {
      if invoice.origin is :work(billed, _) { billed < position }
    }

    invariant keeps_fixed_prices(invoices, jobs[..position], diary)
    invariant bills_all_work_done(invoices, jobs[..position], diary)
      or diary.size != calendar.day_count()

    client = plan.client(plan.contracts[job.contract].client)
    charges = charges_for(job, position, diary, months)
    invoices.append(draw_job_invoices(plan, client, position, charges, edit rng))
  }

  invoices
}

fn draw_open_invoices(plan: Plan, calendar: Calendar, edit rng: Rng) -> List<Invoice> {
  claim lists_open_once(result, plan.invoices, calendar)
  claim every invoice in result { invoice.origin is :open(_, _) }

  var invoices = List<Invoice>()
  for position, open in plan.invoices {
    invariant lists_open_once(invoices, plan.invoices[..position], calendar)
    invariant every invoice in invoices { invoice.origin is :open(_, _) }

    portions = draw_portions(open, position, plan.client(open.client), calendar, edit rng)
    spec earlier = invoices
    invoices.extend(portions)
    prove portions_of(invoices, position) == portions
    prove every at in 0..position { portions_of(invoices, at) == portions_of(earlier, at) }
  }

  invoices
}

fn draw_portions(
  open: OpenInvoice,
  position: Int,
  client: Client,
  calendar: Calendar,
  edit rng: Rng,
) -> List<Invoice> {
  claim are_portions_of(result, position, open, calendar)
  claim every portion in result { portion.is_portion_of(position) }

  // This is drawn even if a promise replaces it, or the promise would shift every later draw.
  due = calendar.day_of(open.due)
  paid = draw_payment_day(client, due, edit rng)
  match open.promise {
    none => [Invoice { origin: :open(position, :whole), total: open.total, due, paid }]
    some(promise) => draw_promised_portions(open, position, promise, calendar, rng)
  }
}

// Each promise has its own random stream. That's seeded from a copy of the run's, so that however
// much a promise draws, the rest of the run stays as it was.
fn draw_promised_portions(
  open: OpenInvoice,
  position: Int,
  promise: Promise,
  calendar: Calendar,
  run_rng: Rng,
) -> List<Invoice> {
  claim follow_promise(result, position, promise, calendar)
  claim result.sum(portion => portion.total) == open.total

  var seeds = run_rng
  var rng = random.stream(seeds.next(), position)
  days = draw_part_days(promise, calendar, edit rng)
  var portions = List<Invoice>()
  for at, part in promise.parts {
    portions.push(Invoice {
      origin: :open(position, :part(at)),
      total: part.amount,
      due: calendar.day_of(part.date),
      paid: days[at],
    })
  }

  rest = promise.rest_of(open.total)
  if rest > 0 {
    due = calendar.day_of(open.due)
    portions.push(Invoice { origin: :open(position, :unpromised), total: rest, due, paid: none })
  }

  portions
}

fn draw_job_invoices(
  plan: Plan,
  client: Client,
  job: Int,
  charges: [Charge],
  edit rng: Rng,
) -> List<Invoice> {
  claim result.size == charges.size
  claim every at, invoice in result {
    invoice.origin == :work(job, charges[at])
      and is_on_terms_of(invoice, charges[at], client, plan)
      and if invoice.paid is some(day) { charges[at].issued <= day }
  }

  claim every other: Int {
    days_billed(result, other) == if other == job { charges.sum(charge => charge.days) } else { 0 }
  }

  claim every other: Int {
    charges_of(result, other) == if other == job { charges } else { [] }
  }

  var invoices = List<Invoice>()
  for charge in charges {
    vat = percent_of(charge.net, client.vat_percent else plan.vat.percent)
    due = charge.issued + client.terms_days
    paid = draw_payment_day(client, due, edit rng)
    invoices.push(Invoice { origin: :work(job, charge), total: charge.net + vat, due, paid })
  }

  invoices
}

pub spec fn times_paid(entries: [Entry], position: Int) -> Int {
  entries.count(entry => entry.movement is :receipt(invoice, _) and invoice == position)
}

// An invoice that's paid within the forecast has one receipt, and any other has none.
pub spec fn pays_each_once(entries: [Entry], invoices: [Invoice], day_count: Int) -> Bool {
  every position, invoice in invoices {
    times_paid(entries, position)
      == if invoice.paid is some(day) and day < day_count { 1 } else { 0 }
  }
}

// Money only comes in for an invoice, in full and on its day.
pub spec fn receipts_match(entries: [Entry], invoices: [Invoice]) -> Bool {
  every entry in entries {
    if entry.movement is :receipt(at, amount) {
      0 <= at < invoices.size and amount == invoices[at].total and invoices[at].paid == entry.day
    }
  }
}

pub fn receipts(invoices: [Invoice], day_count: Int) -> List<Entry> {
  claim every entry in result { entry.movement is :receipt(_, _) }
  claim pays_each_once(result, invoices, day_count) and receipts_match(result, invoices)
  claim receipts_add_up(result, invoices, day_count)

  var entries = List<Entry>()
  for position, invoice in invoices {
    invariant receipts_match(entries, invoices[..position])

    if invoice.paid is some(day) and day < day_count {
      entries.push(Entry { day, movement: :receipt(position, invoice.total) })
    }
  }

  entries
}

// Whether the entry pays all or some of the plan's open invoice at this position.
pub fn is_receipt_for(entry: Entry, invoices: [Invoice], position: Int) -> Bool {
  entry.movement is :receipt(at, _)
    and invoices.get(at) is some(invoice)
    and invoice.is_portion_of(position)
}

pub spec fn received_for(entries: [Entry], invoices: [Invoice], position: Int) -> Euros {
  entries.sum(entry => match entry.movement {
    :receipt(_, amount) if is_receipt_for(entry, invoices, position) => amount
    else => 0
  })
}

pub spec fn receipts_add_up(entries: [Entry], invoices: [Invoice], day_count: Int) -> Bool {
  every position: Int {
    received_for(entries, invoices, position)
      == total_paid(portions_of(invoices, position), day_count)
  }
}

pub spec fn total_paid(invoices: [Invoice], day_count: Int) -> Euros {
  invoices.sum(invoice => if invoice.paid is some(day) and day < day_count {
    invoice.total
  } else {
    0
  })
}

// The open invoice brings in no more than `total`, and nothing before the first day.
pub spec fn brings_in_at_most(
  entries: [Entry],
  invoices: [Invoice],
  position: Int,
  total: Euros,
) -> Bool {
  received_for(entries, invoices, position) <= total and every entry in entries {
    if entry.movement is :receipt(_, amount) and is_receipt_for(entry, invoices, position) {
      amount >= 0 and entry.day >= 0
    }
  }
}

pub proof fn portions_limit_receipts(
  entries: [Entry],
  invoices: [Invoice],
  position: Int,
  open: OpenInvoice,
  calendar: Calendar,
) {
  require are_portions_of(portions_of(invoices, position), position, open, calendar)
  require receipts_match(entries, invoices),
    receipts_add_up(entries, invoices, calendar.day_count())
  claim brings_in_at_most(entries, invoices, position, open.total)

  portions = portions_of(invoices, position)
  portions_are_not_negative(portions, position, open, calendar)
}

proof fn portions_are_not_negative(
  portions: [Invoice],
  position: Int,
  open: OpenInvoice,
  calendar: Calendar,
) {
  require are_portions_of(portions, position, open, calendar)
  claim every portion in portions { portion.total >= 0 and (portion.paid else 0) >= 0 }
  claim total_paid(portions, calendar.day_count()) <= open.total
}

// The day by which the whole of the plan's open invoice is in, or none if it never is.
pub fn paid_in_full_on(invoices: [Invoice], position: Int) -> Day? {
  var last = 0
  for invoice in invoices {
    if invoice.is_portion_of(position) and invoice.total > 0 { last = max(last, try invoice.paid) }
  }

  last
}
