// Nothing here is left to chance. Tests add the contracts, invoices and bills.
{
  "start": "2027-02-01", "months": 4, "cash": 7000, "floor": 500, "risk_limit_percent": 5,
  "pay": { "gross": 2000, "day": 27, "test_up_to": 4000, "test_step": 500 },
  "payroll_taxes": {
    "income_tax_percent": 20, "tax_free_per_month": 0, "pension_percent": 0,
    "employee_unemployment_percent": 0, "employer_unemployment_percent": 0,
    "social_tax_percent": 30, "social_tax_minimum_base": 0, "due_day": 10
  },
  "vat": { "percent": 24, "due_day": 20 },
  "taxes_owed": [],
  "work": { "weekdays": ["mon", "tue", "wed"], "days_per_month": 12 },
  "clients": [
    { "name": "Tamm", "terms_days": 14, "past_delays": [5] },
    { "name": "Koivu", "terms_days": 7, "past_delays": [0], "vat_percent": 0 }
  ]
}
