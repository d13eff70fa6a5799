// The money that a run's receivables bring in within the forecast.
import ./calendar { Calendar }
import ./ledger { Entry }
import ./money { Euros }
import ./open_invoices { are_portions_of }
import ./plan { OpenInvoice }
import ./receivable { Receivable, portions_of }

pub spec fn times_paid(entries: [Entry], position: Int) -> Int {
  entries.count(entry => entry.movement is :receipt(receivable, _) and receivable == position)
}

// A receivable that's paid within the forecast has one receipt, and any other has none.
pub spec fn pays_each_once(entries: [Entry], receivables: [Receivable], day_count: Int) -> Bool {
  every position, receivable in receivables {
    times_paid(entries, position)
      == if receivable.paid is some(day) and day < day_count { 1 } else { 0 }
  }
}

// Money only comes in for a receivable, in full and on its day.
pub spec fn receipts_match(entries: [Entry], receivables: [Receivable]) -> Bool {
  every entry in entries {
    if entry.movement is :receipt(at, amount) {
      0 <= at < receivables.size
        and amount == receivables[at].total
        and receivables[at].paid == entry.day
    }
  }
}

pub fn receipt_entries(receivables: [Receivable], day_count: Int) -> List<Entry> {
  claim every entry in result { entry.movement is :receipt(_, _) }
  claim pays_each_once(result, receivables, day_count) and receipts_match(result, receivables)
  claim receipts_add_up(result, receivables, day_count)

  var entries = List<Entry>()
  for position, receivable in receivables {
    invariant receipts_match(entries, receivables[..position])

    if receivable.paid is some(day) and day < day_count {
      entries.push(Entry { day, movement: :receipt(position, receivable.total) })
    }
  }

  entries
}

// Whether the entry pays all or some of the plan's open invoice at this position.
pub fn is_receipt_for(entry: Entry, receivables: [Receivable], position: Int) -> Bool {
  entry.movement is :receipt(at, _)
    and receivables.get(at) is some(receivable)
    and receivable.is_portion_of(position)
}

pub spec fn received_for(entries: [Entry], receivables: [Receivable], position: Int) -> Euros {
  entries.sum(entry => match entry.movement {
    :receipt(_, amount) if is_receipt_for(entry, receivables, position) => amount
    else => 0
  })
}

pub spec fn receipts_add_up(entries: [Entry], receivables: [Receivable], day_count: Int) -> Bool {
  every position: Int {
    received_for(entries, receivables, position)
      == total_paid(portions_of(receivables, position), day_count)
  }
}

pub spec fn total_paid(receivables: [Receivable], day_count: Int) -> Euros {
  receivables.sum(receivable => if receivable.paid is some(day) and day < day_count {
    receivable.total
  } else {
    0
  })
}

// The open invoice brings in no more than `total`, and nothing before the first day.
pub spec fn brings_in_at_most(
  entries: [Entry],
  receivables: [Receivable],
  position: Int,
  total: Euros,
) -> Bool {
  received_for(entries, receivables, position) <= total and every entry in entries {
    if entry.movement is :receipt(_, amount) and is_receipt_for(entry, receivables, position) {
      amount >= 0 and entry.day >= 0
    }
  }
}

pub proof fn portions_limit_receipts(
  entries: [Entry],
  receivables: [Receivable],
  position: Int,
  open: OpenInvoice,
  calendar: Calendar,
) {
  require are_portions_of(portions_of(receivables, position), position, open, calendar)
  require receipts_match(entries, receivables),
    receipts_add_up(entries, receivables, calendar.day_count())
  claim brings_in_at_most(entries, receivables, position, open.total)

  portions = portions_of(receivables, position)
  portions_are_not_negative(portions, position, open, calendar)
}

proof fn portions_are_not_negative(
  portions: [Receivable],
  position: Int,
  open: OpenInvoice,
  calendar: Calendar,
) {
  require are_portions_of(portions, position, open, calendar)
  claim every portion in portions { portion.total >= 0 and (portion.paid else 0) >= 0 }
  claim total_paid(portions, calendar.day_count()) <= open.total
}
