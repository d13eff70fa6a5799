// What leaves the account, and when.
import time { Date }
import ./calendar { Calendar, Day, DayOfMonth }
import ./ledger { Entry, is_outgoing }
import ./money { Euros }
import ./plan { Bill, Plan }

// The entries that are the same in every run.
pub fn fixed_entries(plan: Plan, calendar: Calendar) -> List<Entry> {
  claim every entry in result { is_outgoing(entry) }

  var entries = List<Entry>()
  for position, tax in plan.taxes_owed {
    day = day_to_settle(tax.due, calendar) else continue
    entries.push(Entry { day, movement: :earlier_tax(position, tax.amount) })
  }

  for position, bill in plan.bills {
    for day in bill_days(bill, calendar) {
      entries.push(Entry { day, movement: :bill(position, bill.total) })
    }
  }

  for month in calendar.months() {
    pay_day = calendar.day_of(month.name.first_day().with_day(plan.pay.day))
    if pay_day < 0 { continue }  // That pay has left already, and its taxes are in taxes_owed.
    entries.push(Entry { day: pay_day, movement: :net_pay })
    if calendar.day_in_month_after(month, plan.payroll_taxes.due_day) is some(day) {
      entries.push(Entry { day, movement: :payroll_taxes })
    }
  }

  entries
}

// A single debt that's overdue is paid on the first day.
fn day_to_settle(due: Date, calendar: Calendar) -> Day? {
  if due > calendar.last_date() { none } else { max(calendar.day_of(due), 0) }
}

fn bill_days(bill: Bill, calendar: Calendar) -> List<Day> {
  if bill.repeats is :once { return [day_to_settle(bill.due, calendar) else return []] }

  var days = List<Day>(), count = 0
  while due_date(bill, count) is some(due)
      and due <= calendar.last_date()
      and due <= (bill.until else due) {
    if due >= calendar.first_date() { days.push(calendar.day_of(due)) }
    count += 1
  }

  days
}

// Counts from the first date each time, so that February doesn't move a bill off the 31st for good.
fn due_date(bill: Bill, count: Int) -> Date? {
  match bill.repeats {
    :once => if count == 0 { bill.due } else { none }
    :weekly => bill.due.plus_days(7 * count)
    :monthly => bill.due.plus_months(count)
    :quarterly => bill.due.plus_months(3 * count)
    :yearly => bill.due.plus_months(12 * count)
  }
}

// VAT that's charged to a client, or if it's negative, deducted from a bill.
pub data VatItem { day: Day, amount: Euros }

// Each month's VAT is due in the next. A credit isn't refunded, but is set against later months.
pub fn vat_entries(items: [VatItem], calendar: Calendar, due_day: DayOfMonth) -> List<Entry> {
  claim every entry in result { entry.movement is :vat(amount) and amount > 0 }

  var entries = List<Entry>(), owed: Euros = 0
  for month in calendar.months() {
    for item in items {
      if month.first_day <= item.day <= month.last_day { owed += item.amount }
    }

    if owed > 0 and calendar.day_in_month_after(month, due_day) is some(day) {
      entries.push(Entry { day, movement: :vat(owed) })
      owed = 0
    }
  }

  entries
}
