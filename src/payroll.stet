// What one month's pay costs an Estonian company. The owner supplies every rate.
import json { Json }
import ./calendar { DayOfMonth }
import ./money { Amount, Euros, Percent, percent_of }

pub data PayrollTaxes is Json {
  // These are withheld from the gross pay.
  income_tax_percent: Percent,
  tax_free_per_month: Amount,
  pension_percent: Percent,
  employee_unemployment_percent: Percent,

  // The company pays these on top of it.
  employer_unemployment_percent: Percent,
  social_tax_percent: Percent,
  social_tax_minimum_base: Amount,

  due_day: DayOfMonth,  // This is in the month after the pay day.
}
  where pension_percent + employee_unemployment_percent < 100,
    "the pension and the employee's unemployment insurance must add up to less than 100 percent"

// `net` leaves the account on pay day, and `taxes` in the month after.
pub data Payslip { gross: Euros, net: Euros, taxes: Euros }

pub fn payslip(gross: Amount, rates: PayrollTaxes) -> Payslip {
  claim result.gross == gross

  // The owner never pays to work, and all that's withheld from her is handed on as tax.
  claim 0 <= result.net <= gross
  claim result.taxes >= gross - result.net

  contributions = percent_of(gross, rates.pension_percent)
    + percent_of(gross, rates.employee_unemployment_percent)
  taxable = max(gross - contributions - rates.tax_free_per_month, 0)
  withheld = contributions + percent_of(taxable, rates.income_tax_percent)
  Payslip { gross, net: gross - withheld, taxes: withheld + employer_taxes(gross, rates) }
}

fn employer_taxes(gross: Amount, rates: PayrollTaxes) -> Euros {
  // With no pay there's no employee, so the minimum social tax doesn't apply.
  if gross == 0 { return 0 }

  percent_of(max(gross, rates.social_tax_minimum_base), rates.social_tax_percent)
    + percent_of(gross, rates.employer_unemployment_percent)
}
