// A month in which only the pay moves. Pay of 2,500 is 2,000 net, and 1,250 in taxes.
{
  "start": "2027-02-01", "months": 1, "cash": 3100, "floor": 500, "risk_limit_percent": 5,
  "pay": { "gross": 2500, "day": 31, "test_up_to": 4000, "test_step": 500 },
  "payroll_taxes": {
    "income_tax_percent": 20, "tax_free_per_month": 0, "pension_percent": 0,
    "employee_unemployment_percent": 0, "employer_unemployment_percent": 0,
    "social_tax_percent": 30, "social_tax_minimum_base": 0, "due_day": 10
  },
  "vat": { "percent": 24, "due_day": 20 },
  "taxes_owed": [],
  "work": { "weekdays": ["mon", "tue"], "days_per_month": 6 },
  "clients": [{ "name": "Kask", "terms_days": 14, "past_delays": [0] }]
}
