// Promises that leave nothing to chance. Cash dips to 200 when February's pay goes out.
{
  "start": "2027-02-01", "months": 2, "cash": 1900, "floor": 500, "risk_limit_percent": 5,
  "pay": { "gross": 2500, "day": 31, "test_up_to": 4000, "test_step": 500 },
  "payroll_taxes": {
    "income_tax_percent": 20, "tax_free_per_month": 0, "pension_percent": 0,
    "employee_unemployment_percent": 0, "employer_unemployment_percent": 0,
    "social_tax_percent": 30, "social_tax_minimum_base": 0, "due_day": 10
  },
  "vat": { "percent": 24, "due_day": 20 },
  "taxes_owed": [],
  "work": { "weekdays": ["mon", "tue"], "days_per_month": 6 },
  "clients": [
    { "name": "Kask", "terms_days": 14, "past_delays": [0] },
    { "name": "Tamm", "terms_days": 30, "past_delays": [20] }
  ],
  "invoices": [
    { "number": "11", "client": "Kask", "total": 300, "due": "2027-01-05",
      "promise": { "most_days_late": 7, "parts": [{ "date": "2027-01-25", "amount": 300 }] } },
    { "number": "12", "client": "Kask", "total": 2000, "due": "2027-01-10",
      "promise": { "parts": [
        { "date": "2027-02-28", "amount": 1000 },
        { "date": "2027-03-09", "amount": 600.5 },
        { "date": "2027-04-01", "amount": 250 }
      ] } },
    { "number": "13", "client": "Kask", "total": 299.99, "due": "2027-01-31" },
    { "number": "14", "client": "Tamm", "total": 300, "due": "2027-02-03",
      "promise": { "chance_percent": 0, "parts": [
        { "date": "2027-02-10", "amount": 100 }, { "date": "2027-02-20", "amount": 200 }
      ] } },
    { "number": "15", "client": "Tamm", "total": 3500, "due": "2027-02-13" },
    { "number": "16", "client": "Tamm", "total": 150, "due": "2027-03-20",
      "promise": { "parts": [
        { "date": "2027-03-02", "amount": 50 }, { "date": "2027-03-31", "amount": 100 }
      ] } }
  ]
}
