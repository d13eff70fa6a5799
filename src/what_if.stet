// Whether a run would be short if one open invoice were paid now, or never.
import ./ledger { Entry }
import ./money { Euros }
import ./payroll { Payslip }
import ./plan { Plan }
import ./receipts { brings_in_at_most, is_receipt_for, received_for }
import ./simulation { Run }

// The plan's open invoice at position `invoice` brings in `paid_now` on the first day, after that
// day's outgoings, and nothing else ever.
pub data WhatIf { invoice: Int, paid_now: Euros }

// The balance once the first `count` entries have been posted, without anything from the invoice.
spec fn WhatIf.other_cash(self, run: Run, count: Int, pay: Payslip) -> Euros {
  run.ledger.balance_after(count, pay)
    - received_for(run.ledger.entries[..count], run.receivables, @invoice)
}

spec fn WhatIf.balance_after(self, run: Run, count: Int, pay: Payslip) -> Euros {
  has_come = run.ledger.entries.get(count - 1) is some(last)
    and (last.day > 0 or last.movement is :receipt(_, _))
  @other_cash(run, count, pay) + if has_come { @paid_now } else { 0 }
}

pub spec fn WhatIf.is_short(self, run: Run, pay: Payslip, floor: Euros) -> Bool {
  end = run.ledger.entries.size
  (any count in 0..=end { @balance_after(run, count, pay) < floor })
    or @other_cash(run, end, pay) + @paid_now - run.ledger.still_owed.exact_total(pay) < floor
}

pub fn WhatIf.falls_short(self, run: Run, pay: Payslip, floor: Euros) -> Bool {
  claim result == @is_short(run, pay, floor)

  var other_cash = run.ledger.opening, balance = run.ledger.opening
  for at, entry in run.ledger.entries {
    invariant other_cash == @other_cash(run, at, pay) and balance == @balance_after(run, at, pay)
    invariant every count in 0..at { @balance_after(run, count, pay) >= floor }

    if balance < floor { return true }
    if not is_receipt_for(entry, run.receivables, @invoice) { other_cash += entry.change(pay) }
    balance = if is_first_day_outgoing(entry) { other_cash } else { other_cash + @paid_now }
  }

  balance < floor or other_cash + @paid_now - run.ledger.still_owed.total(pay) < floor
}

fn is_first_day_outgoing(entry: Entry) -> Bool { entry.day <= 0 and not entry.is_receipt() }

// Being paid now is the best that can happen to an invoice, and never being paid is the worst.
pub proof fn outcomes_bound_the_risk(run: Run, plan: Plan, pay: Payslip) {
  require every at, open in plan.invoices {
    brings_in_at_most(run.ledger.entries, run.receivables, at, open.total)
  }

  claim every at, open in plan.invoices {
    if run.ledger.is_short(pay, plan.floor) {
      WhatIf { invoice: at, paid_now: 0 }.is_short(run, pay, plan.floor)
    } else {
      not WhatIf { invoice: at, paid_now: open.total }.is_short(run, pay, plan.floor)
    }
  } by {
    outcomes_bound_the_balances(run, at, open.total, pay)
  }
}

// What the invoice has really brought in is never more than its total, and is still nothing while
// the first day's outgoings are being posted.
proof fn outcomes_bound_the_balances(run: Run, invoice: Int, total: Euros, pay: Payslip) {
  require brings_in_at_most(run.ledger.entries, run.receivables, invoice, total)
  claim every count in 0..=run.ledger.entries.size {
    WhatIf { invoice, paid_now: 0 }.balance_after(run, count, pay)
      <= run.ledger.balance_after(count, pay)
      <= WhatIf { invoice, paid_now: total }.balance_after(run, count, pay)
  }
}
