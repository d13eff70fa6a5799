// What leaves the account and when, and which taxes haven't left by the end.
import time { Date }
import ./calendar { Calendar, Day, DayOfMonth, Month, month_number }
import ./counting { one_if }
import ./dues {
  is_bill_due, is_planned, is_settled_on, pays_as_planned, periods_until, is_vat_due,
  owes_as_planned, pays_vat, vat_owed, has_last_pay, total_due_after,
}
import ./ledger { Entry, StillOwed, is_outgoing }
import ./money { Euros }
import ./plan { Bill, Plan }
import ./tax_totals { earlier_taxes_paid, fixed_taxes_add_up, untaxed_pays, vat_paid }

// The entries that are the same in every run.
pub fn fixed_entries(plan: Plan, calendar: Calendar) -> List<Entry> {
  claim every entry in result { is_outgoing(entry) and entry.movement is not :vat(_) }
  claim pays_as_planned(result, plan, calendar)
  claim fixed_taxes_add_up(result, fixed_still_owed(plan, calendar), plan)

  earlier_tax_entries(plan, calendar) + bill_entries(plan, calendar) + pay_entries(plan, calendar)
}

// What every run still owes at its end. That leaves out VAT, which depends on the run.
pub fn fixed_still_owed(plan: Plan, calendar: Calendar) -> StillOwed {
  claim owes_as_planned(result, plan, calendar)

  end = calendar.last_date()
  StillOwed {
    earlier_taxes: plan.taxes_owed.filter(tax => tax.due > end).sum(tax => tax.amount),
    vat: 0,
    has_payroll_taxes: end.with_day(plan.pay.day) >= calendar.first_date(),
  }
}

fn earlier_tax_entries(plan: Plan, calendar: Calendar) -> List<Entry> {
  claim every entry: Entry {
    result.count_of(entry)
      == one_if(entry.movement is :earlier_tax(_, _) and is_planned(entry, plan, calendar))
  }

  claim earlier_taxes_paid(result) + total_due_after(plan.taxes_owed, calendar.last_date())
    == plan.taxes_owed.sum(tax => tax.amount)
  claim untaxed_pays(result) == 0

  var entries = List<Entry>()
  for position, tax in plan.taxes_owed {
    invariant earlier_taxes_paid(entries)
        + total_due_after(plan.taxes_owed[..position], calendar.last_date())
      == plan.taxes_owed[..position].sum(each => each.amount)

    day = day_to_settle(tax.due, calendar) else continue
    entries.push(Entry { day, movement: :earlier_tax(position, tax.amount) })
  }

  entries
}

fn bill_entries(plan: Plan, calendar: Calendar) -> List<Entry> {
  claim every entry: Entry {
    result.count_of(entry)
      == one_if(entry.movement is :bill(_, _) and is_planned(entry, plan, calendar))
  }

  claim earlier_taxes_paid(result) == 0 and untaxed_pays(result) == 0

  var entries = List<Entry>()
  for position, bill in plan.bills {
    invariant every entry: Entry {
      is_done = entry.movement is :bill(at, _) and at < position
      entries.count_of(entry) == one_if(is_done and is_planned(entry, plan, calendar))
    }

    spec earlier = entries
    days = bill_days(bill, calendar)
    for done, day in days {
      invariant every entry: Entry {
        entries.count_of(entry)
          == earlier.count_of(entry)
            + if entry.movement == :bill(position, bill.total) {
              days[..done].count_of(entry.day)
            } else {
              0
            }
      }

      entries.push(Entry { day, movement: :bill(position, bill.total) })
    }
  }

  entries
}

fn pay_entries(plan: Plan, calendar: Calendar) -> List<Entry> {
  claim every entry: Entry {
    result.count_of(entry)
      == one_if(entry.movement is :net_pay | :payroll_taxes and is_planned(entry, plan, calendar))
  }

  claim untaxed_pays(result) == one_if(has_last_pay(plan, calendar))
  claim earlier_taxes_paid(result) == 0

  var entries = List<Entry>()
  for at, month in calendar.months() {
    invariant untaxed_pays(entries)
      == one_if(at == calendar.month_count() and has_last_pay(plan, calendar))
    invariant every entry: Entry {
      is_done = payslip_month(entry, calendar) is some(number)
        and number < month_number(calendar.first_date()) + at
      entries.count_of(entry) == one_if(is_done and is_planned(entry, plan, calendar))
    }

    entries.append(payslip_entries(plan, calendar, month))
  }

  entries
}

// The number of the month whose pay this entry is part of, if any.
spec fn payslip_month(entry: Entry, calendar: Calendar) -> Int? {
  date = calendar.dates.get(entry.day) else return none
  match entry.movement {
    :net_pay => month_number(date)
    :payroll_taxes => month_number(date) - 1
    else => none
  }
}

fn payslip_entries(plan: Plan, calendar: Calendar, month: Month) -> List<Entry> {
  proved require calendar.has_month(month)
  claim every entry: Entry {
    result.count_of(entry) == one_if(
      payslip_month(entry, calendar) == month.number() and is_planned(entry, plan, calendar)
    )
  }

  claim untaxed_pays(result)
    == one_if(month.number() == month_number(calendar.last_date()) and has_last_pay(plan, calendar))
  claim earlier_taxes_paid(result) == 0

  pay_date = month.name.first_day().with_day(plan.pay.day)
  pay_day = calendar.day_of(pay_date)

  // That pay has left already. Its taxes count only if they're in taxes_owed (see tax_reminder).
  if pay_day < 0 { return [] }

  var entries: List<Entry> = [Entry { day: pay_day, movement: :net_pay }]
  if calendar.day_in_month_after(month, plan.payroll_taxes.due_day) is some(day) {
    entries.push(Entry { day, movement: :payroll_taxes })
  }

  entries
}

// A single debt that's overdue is paid on the first day.
fn day_to_settle(due: Date, calendar: Calendar) -> Day? {
  claim if result is some(day) { calendar.covers(day) }
  claim every day, date in calendar.dates {
    (result == day) == is_settled_on(date, due, calendar.first_date())
  }

  if due > calendar.last_date() { none } else { max(calendar.day_of(due), 0) }
}

fn bill_days(bill: Bill, calendar: Calendar) -> List<Day> {
  spec start = calendar.first_date()
  claim every day: Day {
    result.count_of(day)
      == one_if(calendar.dates.get(day) is some(date) and is_bill_due(bill, date, start))
  }

  if bill.repeats is :once { return [day_to_settle(bill.due, calendar) else return []] }

  var days = List<Day>(), count = 0
  while due_date(bill, count) is some(due)
      and due <= calendar.last_date()
      and due <= (bill.until else due) {
    invariant every day: Day {
      days.count_of(day) == one_if(
        calendar.dates.get(day) is some(date)
          and is_bill_due(bill, date, start)
          and periods_until(bill, date) is some(periods)
          and periods < count
      )
    }

    if due >= calendar.first_date() { days.push(calendar.day_of(due)) }
    count += 1
  }

  days
}

// Counts from the first date each time, so that February doesn't move a bill off the 31st for good.
fn due_date(bill: Bill, count: Int) -> Date? {
  require count >= 0
  claim every date: Date { (result == date) == (periods_until(bill, date) == count) }
  claim every date: Date {
    if periods_until(bill, date) is some(periods) and periods > count {
      result is some(due) and due < date
    }
  }

  match bill.repeats {
    :once => if count == 0 { bill.due } else { none }
    :weekly => bill.due.plus_days(7 * count)
    :monthly => bill.due.plus_months(count)
    :quarterly => bill.due.plus_months(3 * count)
    :yearly => bill.due.plus_months(12 * count)
  }
}

// VAT that's charged to a client, or if it's negative, deducted from a bill.
pub data VatItem { day: Day, amount: Euros }

pub spec fn month_total(items: [VatItem], calendar: Calendar, month: Int) -> Euros {
  items.sum(item => if calendar.month_of(item.day) == month { item.amount } else { 0 })
}

pub spec fn monthly_totals(items: [VatItem], calendar: Calendar) -> [Euros] {
  range_list(0, calendar.month_count()).map(month => month_total(items, calendar, month))
}

pub data VatPayments { entries: List<Entry>, still_owed: Euros }

// Each month's VAT is due in the next. A credit isn't refunded, but is set against later months.
pub fn vat_payments(items: [VatItem], calendar: Calendar, due_day: DayOfMonth) -> VatPayments {
  claim every entry in result.entries { entry.movement is :vat(amount) and amount > 0 }
  spec net_vat = monthly_totals(items, calendar)
  claim pays_vat(result.entries, net_vat, calendar, due_day)
  claim result.still_owed == max(vat_owed(net_vat), 0)
  claim vat_paid(result.entries) + vat_owed(net_vat) == net_vat.sum()

  var entries = List<Entry>(), owed: Euros = 0
  for at, month in calendar.months() {
    invariant vat_paid(entries) + owed == net_vat[..at].sum()
    invariant at == net_vat.size or owed == min(vat_owed(net_vat[..at]), 0)

    // The entries so far are just the VAT that's due by the end of this month.
    invariant every entry: Entry {
      is_done = calendar.month_of(entry.day) is some(paid_in) and paid_in <= at
      entries.count_of(entry) == one_if(is_done and is_vat_due(entry, net_vat, calendar, due_day))
    }

    spec credit = owed
    for done, item in items {
      invariant owed == credit + month_total(items[..done], calendar, at)

      if month.first_day <= item.day <= month.last_day { owed += item.amount }
    }

    prove owed == vat_owed(net_vat[..at + 1])
    if owed > 0 and calendar.day_in_month_after(month, due_day) is some(day) {
      entries.push(Entry { day, movement: :vat(owed) })
      owed = 0
    }
  }

  VatPayments { entries, still_owed: max(owed, 0) }
}
