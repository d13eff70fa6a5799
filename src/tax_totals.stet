// Terms for the claims that no tax is lost or counted twice. They look at no due date, so those
// claims can't share a mistake about which side of the forecast's end a tax falls on.
import ./counting { one_if }
import ./ledger { Entry, StillOwed }
import ./money { Euros }
import ./plan { Plan }

pub spec fn earlier_taxes_paid(entries: [Entry]) -> Euros {
  entries.sum(entry => if entry.movement is :earlier_tax(_, amount) { amount } else { 0 })
}

pub spec fn vat_paid(entries: [Entry]) -> Euros {
  entries.sum(entry => if entry.movement is :vat(amount) { amount } else { 0 })
}

// How many more times pay has gone out than its taxes have.
pub spec fn untaxed_pays(entries: [Entry]) -> Int {
  entries.sum(
    entry => one_if(entry.movement is :net_pay) - one_if(entry.movement is :payroll_taxes)
  )
}

// The listed taxes, and those on each pay that's taken, have either gone out or are still owed.
pub spec fn fixed_taxes_add_up(entries: [Entry], owed: StillOwed, plan: Plan) -> Bool {
  earlier_taxes_paid(entries) + owed.earlier_taxes == plan.taxes_owed.sum(tax => tax.amount)
    and untaxed_pays(entries) == one_if(owed.has_payroll_taxes)
}
