// The money that a run's invoices bring in within the forecast.
import ./calendar { Calendar }
import ./invoices { Invoice, portions_of }
import ./ledger { Entry }
import ./money { Euros }
import ./open_invoices { are_portions_of }
import ./plan { OpenInvoice }

pub spec fn times_paid(entries: [Entry], position: Int) -> Int {
  entries.count(entry => entry.movement is :receipt(invoice, _) and invoice == position)
}

// An invoice that's paid within the forecast has one receipt, and any other has none.
pub spec fn pays_each_once(entries: [Entry], invoices: [Invoice], day_count: Int) -> Bool {
  every position, invoice in invoices {
    times_paid(entries, position)
      == if invoice.paid is some(day) and day < day_count { 1 } else { 0 }
  }
}

// Money only comes in for an invoice, in full and on its day.
pub spec fn receipts_match(entries: [Entry], invoices: [Invoice]) -> Bool {
  every entry in entries {
    if entry.movement is :receipt(at, amount) {
      0 <= at < invoices.size and amount == invoices[at].total and invoices[at].paid == entry.day
    }
  }
}

pub fn receipt_entries(invoices: [Invoice], day_count: Int) -> List<Entry> {
  claim every entry in result { entry.movement is :receipt(_, _) }
  claim pays_each_once(result, invoices, day_count) and receipts_match(result, invoices)
  claim receipts_add_up(result, invoices, day_count)

  var entries = List<Entry>()
  for position, invoice in invoices {
    invariant receipts_match(entries, invoices[..position])

    if invoice.paid is some(day) and day < day_count {
      entries.push(Entry { day, movement: :receipt(position, invoice.total) })
    }
  }

  entries
}

// Whether the entry pays all or some of the plan's open invoice at this position.
pub fn is_receipt_for(entry: Entry, invoices: [Invoice], position: Int) -> Bool {
  entry.movement is :receipt(at, _)
    and invoices.get(at) is some(invoice)
    and invoice.is_portion_of(position)
}

pub spec fn received_for(entries: [Entry], invoices: [Invoice], position: Int) -> Euros {
  entries.sum(entry => match entry.movement {
    :receipt(_, amount) if is_receipt_for(entry, invoices, position) => amount
    else => 0
  })
}

pub spec fn receipts_add_up(entries: [Entry], invoices: [Invoice], day_count: Int) -> Bool {
  every position: Int {
    received_for(entries, invoices, position)
      == total_paid(portions_of(invoices, position), day_count)
  }
}

pub spec fn total_paid(invoices: [Invoice], day_count: Int) -> Euros {
  invoices.sum(invoice => if invoice.paid is some(day) and day < day_count {
    invoice.total
  } else {
    0
  })
}

// The open invoice brings in no more than `total`, and nothing before the first day.
pub spec fn brings_in_at_most(
  entries: [Entry],
  invoices: [Invoice],
  position: Int,
  total: Euros,
) -> Bool {
  received_for(entries, invoices, position) <= total and every entry in entries {
    if entry.movement is :receipt(_, amount) and is_receipt_for(entry, invoices, position) {
      amount >= 0 and entry.day >= 0
    }
  }
}

pub proof fn portions_limit_receipts(
  entries: [Entry],
  invoices: [Invoice],
  position: Int,
  open: OpenInvoice,
  calendar: Calendar,
) {
  require are_portions_of(portions_of(invoices, position), position, open, calendar)
  require receipts_match(entries, invoices),
    receipts_add_up(entries, invoices, calendar.day_count())
  claim brings_in_at_most(entries, invoices, position, open.total)

  portions = portions_of(invoices, position)
  portions_are_not_negative(portions, position, open, calendar)
}

proof fn portions_are_not_negative(
  portions: [Invoice],
  position: Int,
  open: OpenInvoice,
  calendar: Calendar,
) {
  require are_portions_of(portions, position, open, calendar)
  claim every portion in portions { portion.total >= 0 and (portion.paid else 0) >= 0 }
  claim total_paid(portions, calendar.day_count()) <= open.total
}
