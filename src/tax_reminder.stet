// Finds the payroll taxes that the owner may have forgotten. No run pays the taxes on a pay from
// before the plan's start, unless she lists them in taxes_owed.
import time { Date }
import ./plan { Plan }

pub data EarlierPay { paid: Date, taxes_due: Date }

// The pay days before the start whose taxes are yet to fall due and aren't listed, earliest first.
pub fn pays_with_unlisted_taxes(plan: Plan) -> List<EarlierPay> {
  // Taxes are due in the month after their pay, so no month before the last can have any to come.
  [-1, 0].filter_map(months => {
    paid = (try plan.start.plus_months(months)).with_day(plan.pay.day)
    taxes_due = (try paid.plus_months(1)).with_day(plan.payroll_taxes.due_day)

    // This goes by the date alone, whatever a listed tax's name or amount.
    is_listed = plan.taxes_owed.any(tax => tax.due == taxes_due)
    if is_listed or not (paid < plan.start <= taxes_due) { return none }
    EarlierPay { paid, taxes_due }
  })
}
