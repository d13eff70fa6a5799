const rates = PayrollTaxes {
  income_tax_percent: 22,
  tax_free_per_month: 700,
  pension_percent: 2,
  employee_unemployment_percent: 1.6,
  employer_unemployment_percent: 0.8,
  social_tax_percent: 33,
  social_tax_minimum_base: 886,
  due_day: 10,
}

test "a salary, worked out by hand" {
  // Withheld: 40 + 32 + 22% of 1,228. On top: 660 + 16.
  expect payslip(2000, rates) == Payslip { gross: 2000, net: 1657.84, taxes: 1018.16 }
}

test "a small salary pays no income tax, but the minimum social tax" {
  // Withheld: 10 + 8. On top: 33% of 886, and 4.
  expect payslip(500, rates) == Payslip { gross: 500, net: 482, taxes: 314.38 }
}

test "no pay costs nothing" {
  expect payslip(0, rates) == Payslip { gross: 0, net: 0, taxes: 0 }
}
