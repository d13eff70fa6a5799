// What's due on each date. The claims hold a run's ledger to this, so it shares no code with
// outgoings.stet, which makes the entries.
import time { Date, epoch_day }
import ./calendar { Calendar, falls_on, month_number }
import ./counting { one_if }
import ./ledger { Entry, Movement, StillOwed }
import ./money { Euros }
import ./plan { Bill, Plan, TaxOwed }

// A single debt is paid on its date, or at the start if it's overdue.
pub spec fn is_settled_on(date: Date, due: Date, start: Date) -> Bool {
  date == due or (date == start and due < start)
}

// How many of the bill's periods have passed at this date, if that's a whole number.
pub spec fn periods_until(bill: Bill, date: Date) -> Int? {
  days = epoch_day(date) - epoch_day(bill.due)
  months = month_number(date) - month_number(bill.due)
  is_its_day = months >= 0 and falls_on(date, bill.due.day)
  match bill.repeats {
    :once if days == 0 => 0
    :weekly if days >= 0 and days % 7 == 0 => days / 7
    :monthly if is_its_day => months
    :quarterly if is_its_day and months % 3 == 0 => months / 3
    :yearly if is_its_day and months % 12 == 0 => months / 12
    else => none
  }
}

pub spec fn is_bill_due(bill: Bill, date: Date, start: Date) -> Bool {
  if bill.repeats is :once { return is_settled_on(date, bill.due, start) }
  periods_until(bill, date) is not none and date <= (bill.until else date)
}

// The number of the first month whose pay hasn't left before the start.
pub spec fn first_paid_month(pay_day: Int, start: Date) -> Int {
  month_number(start) + one_if(pay_day < start.day)
}

// Whether the plan has this go out on this date. Receipts and VAT depend on the run instead.
spec fn is_due(movement: Movement, date: Date, plan: Plan, start: Date) -> Bool {
  match movement {
    :bill(at, amount) =>
      plan.bills.get(at) is some(bill) and amount == bill.total and is_bill_due(bill, date, start)
    :earlier_tax(at, amount) => plan.taxes_owed.get(at) is some(tax)
      and amount == tax.amount
      and is_settled_on(date, tax.due, start)
    :net_pay => falls_on(date, plan.pay.day)
    :payroll_taxes => falls_on(date, plan.payroll_taxes.due_day)
      and month_number(date) > first_paid_month(plan.pay.day, start)
    :receipt(_, _) | :vat(_) => false
  }
}

pub spec fn is_planned(entry: Entry, plan: Plan, calendar: Calendar) -> Bool {
  calendar.dates.get(entry.day) is some(date)
    and is_due(entry.movement, date, plan, calendar.first_date())
}

// Each bill, earlier tax, pay and payroll tax goes out once on each day that it's due, and on no
// other.
pub spec fn pays_as_planned(entries: [Entry], plan: Plan, calendar: Calendar) -> Bool {
  every entry: Entry {
    if entry.movement is not :receipt(_, _) | :vat(_) {
      entries.count_of(entry) == one_if(is_planned(entry, plan, calendar))
    }
  }
}

pub spec fn total_due_after(taxes: [TaxOwed], end: Date) -> Euros {
  taxes.sum(tax => if tax.due > end { tax.amount } else { 0 })
}

// Whether the last month's pay is taken within the forecast, and not before its start.
pub spec fn has_last_pay(plan: Plan, calendar: Calendar) -> Bool {
  month_number(calendar.last_date()) >= first_paid_month(plan.pay.day, calendar.first_date())
}

// The listed taxes that are due after the end are still owed, and so are those on the last pay.
pub spec fn owes_as_planned(owed: StillOwed, plan: Plan, calendar: Calendar) -> Bool {
  owed.earlier_taxes == total_due_after(plan.taxes_owed, calendar.last_date())
    and owed.has_payroll_taxes == has_last_pay(plan, calendar)
}

// `net_vat` has each month's VAT on sales less its VAT on bills. This is what's owed for the last
// of them, or if it's negative, the credit that's carried on.
pub spec fn vat_owed(net_vat: [Euros]) -> Euros {
  last = net_vat.last() else return 0
  min(vat_owed(net_vat[..net_vat.size - 1]), 0) + last
}

pub spec fn is_vat_due(entry: Entry, net_vat: [Euros], calendar: Calendar, due_day: Int) -> Bool {
  date = calendar.dates.get(entry.day) else return false
  months_past = month_number(date) - month_number(calendar.first_date())
  entry.movement is :vat(amount)
    and amount > 0
    and falls_on(date, due_day)
    and 0 <= months_past <= net_vat.size
    and amount == vat_owed(net_vat[..months_past])
}

// The VAT that's owed for a month goes out once, on its day in the next, and no other VAT does.
pub spec fn pays_vat(entries: [Entry], net_vat: [Euros], calendar: Calendar, due_day: Int) -> Bool {
  every entry: Entry {
    if entry.movement is :vat(_) {
      entries.count_of(entry) == one_if(is_vat_due(entry, net_vat, calendar, due_day))
    }
  }
}
