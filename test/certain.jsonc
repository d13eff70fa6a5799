// Nothing here is left to chance. Pay of 1,000 is 800 net, and 500 in taxes.
{
  "start": "2027-02-01", "months": 3, "cash": 2000, "floor": 500, "risk_limit_percent": 5,
  "pay": { "gross": 1000, "day": 31, "test_up_to": 1500, "test_step": 250 },
  "payroll_taxes": {
    "income_tax_percent": 20, "tax_free_per_month": 0, "pension_percent": 0,
    "employee_unemployment_percent": 0, "employer_unemployment_percent": 0,
    "social_tax_percent": 30, "social_tax_minimum_base": 0, "due_day": 10
  },
  "vat": { "percent": 24, "due_day": 20 },
  "taxes_owed": [{ "name": "January VAT", "amount": 120, "due": "2027-02-20" }],
  "work": { "weekdays": ["mon", "tue"], "days_per_month": 6 },
  "clients": [
    { "name": "Kask", "terms_days": 14, "past_delays": [10] },
    { "name": "Tamm", "terms_days": 30, "past_delays": [60] }
  ],
  "invoices": [
    { "number": "7", "client": "Kask", "total": 620, "due": "2027-01-29" },
    { "number": "3", "client": "Tamm", "total": 99.99, "due": "2026-10-01" }
  ],
  "contracts": [
    { "name": "Audit", "client": "Kask", "chance_percent": 100, "price": { "per_day": 500 },
      "start": "2027-02-01", "days": 4 },
    { "name": "Website", "client": "Tamm", "chance_percent": 100, "price": { "fixed": 1000 },
      "start": "2027-02-01", "days": 3 }
  ],
  "bills": [{ "name": "Desk", "total": 248, "vat": 48, "due": "2027-01-05", "repeats": "monthly" }]
}
