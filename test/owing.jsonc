// This ends with 1,040 still owed: 500 on March's pay, 300 of the tax debt, and 480 of VAT on the
// audit less the laptop's credit of 240. The conference is after the end, and doesn't count.
{
  "start": "2027-02-01", "months": 2, "cash": 5000, "floor": 500, "risk_limit_percent": 5,
  "pay": { "gross": 1000, "day": 31, "test_up_to": 2000, "test_step": 250 },
  "payroll_taxes": {
    "income_tax_percent": 20, "tax_free_per_month": 0, "pension_percent": 0,
    "employee_unemployment_percent": 0, "employer_unemployment_percent": 0,
    "social_tax_percent": 30, "social_tax_minimum_base": 0, "due_day": 10
  },
  "vat": { "percent": 24, "due_day": 20 },
  "taxes_owed": [
    { "name": "Tax debt, part 1", "amount": 100, "due": "2027-03-31" },
    { "name": "Tax debt, part 2", "amount": 300, "due": "2027-09-01" }
  ],
  "work": { "weekdays": ["mon", "tue"], "days_per_month": 6 },
  "clients": [{ "name": "Kask", "terms_days": 14, "past_delays": [0] }],
  "invoices": [{ "number": "7", "client": "Kask", "total": 620, "due": "2027-03-31" }],
  "contracts": [
    { "name": "Audit", "client": "Kask", "chance_percent": 100, "price": { "per_day": 500 },
      "start": "2027-03-01", "days": 4 }
  ],
  "bills": [
    { "name": "Laptop", "total": 1240, "vat": 240, "due": "2027-02-05", "repeats": "once" },
    { "name": "Conference", "total": 900, "due": "2027-04-01", "repeats": "once" }
  ]
}
