// A plan for runway. Amounts are in euros. The tax figures are only examples, so enter your own.
{
  "start": "2027-01-11",     // The first day of the forecast.
  "months": 12,              // Calendar months. The rest of the starting month is the first.
  "cash": 14500.00,          // In the bank on the morning of the first day.
  "floor": 2000.00,          // A shortfall is any dip below this, or ending below it after taxes.
  "risk_limit_percent": 5,   // The share of runs that may have a shortfall.

  // Your monthly gross pay, and the others to try: 0, 100, 200 and so on up to 5,000.
  "pay": { "gross": 3600, "day": 31, "test_up_to": 5000, "test_step": 100 },

  "payroll_taxes": {
    "income_tax_percent": 22,
    "tax_free_per_month": 700,
    "pension_percent": 2,
    "employee_unemployment_percent": 1.6,   // For a board member's fee, make both of these 0.
    "employer_unemployment_percent": 0.8,
    "social_tax_percent": 33,
    "social_tax_minimum_base": 886,         // 0 if the minimum doesn't apply to you.
    "due_day": 10                           // In the month after the pay day.
  },

  // Due in the month after the invoice. If you aren't registered for VAT, make it 0 percent.
  "vat": { "percent": 24, "due_day": 20 },

  // Unpaid tax on all that happened before the start, including the VAT in your open invoices.
  "taxes_owed": [
    { "name": "December payroll taxes", "amount": 1955.89, "due": "2027-01-11" },
    { "name": "December VAT", "amount": 1130.40, "due": "2027-01-20" },
    { "name": "VAT for January so far", "amount": 480.00, "due": "2027-02-20" }
  ],

  // A partial first month gets its share of each days_per_month, here and in a contract. If you know
  // the whole days that you've already worked that month, add beside it: "done_this_month": 3
  // That one limit then has what's left of it instead, so count a contract's days here too. They
  // can't be more than the month's days before the start.
  "work": {
    "weekdays": ["mon", "tue", "wed", "thu", "fri"],
    "days_per_month": 16,   // The most that you can sell in a month.
    "days_off": [           // Public holidays go here too.
      { "from": "2027-02-24" },
      { "from": "2027-03-26" },
      { "from": "2027-06-23", "to": "2027-07-25" },
      { "from": "2027-08-20" },
      { "from": "2027-12-23", "to": "2027-12-31" }
    ]
  },

  // terms_days runs from an invoice's date to its due date. past_delays has the days that each past
  // invoice was late, and never_paid counts those that you wrote off.
  "clients": [
    { "name": "Kask OÜ", "terms_days": 14, "past_delays": [0, 0, 1, 3, 4, 9] },
    { "name": "Tamm AS", "terms_days": 30, "past_delays": [5, 12, 21, 34, 48, 75] },
    { "name": "Koivu Oy", "terms_days": 21, "past_delays": [0, 2, 7, 15], "vat_percent": 0 },
    { "name": "Idu OÜ", "terms_days": 14, "past_delays": [3, 10, 25, 40, 60], "never_paid": 1 }
  ],

  // Sent but not paid yet. The total is what's left to pay, with VAT.
  //
  // If a client says when it will pay, add that to the invoice. It replaces the client's history
  // for that invoice, however late it is:
  //   "promise": { "chance_percent": 80, "most_days_late": 7, "parts": [
  //     { "date": "2027-01-25", "amount": 430 }, { "date": "2027-02-25", "amount": 370 }] }
  // Each part is paid in full with that chance (100 if left out), and after a miss no later part
  // is. A part may come up to most_days_late after its date (0 if left out). Whatever the parts
  // don't cover is never paid. Once a part has come, take it off the promise and the total.
  "invoices": [
    { "number": "2026-031", "client": "Idu OÜ", "total": 930.00, "due": "2026-10-15" },
    { "number": "2026-038", "client": "Tamm AS", "total": 5208.00, "due": "2026-12-30" },
    { "number": "2026-041", "client": "Tamm AS", "total": 3720.00, "due": "2027-01-30" },
    { "number": "2026-042", "client": "Kask OÜ", "total": 2380.80, "due": "2027-01-14" },
    { "number": "2027-001", "client": "Idu OÜ", "total": 2480.00, "due": "2027-01-22" }
  ],

  // The contract that's listed first has first pick of each month's days. Prices are without VAT.
  // Work that's priced per day is billed at each month's end, and a fixed price when it's done.
  //
  // A fixed price may have one interim invoice: "interim": { "date": "2027-02-28", "percent": 40 }
  // That share of the price is billed on the date, and the rest when the job is finished. If that
  // share of the days isn't done by then, the interim waits until it is. A job that's finished
  // first has just one invoice. Once you've sent the interim, remove it, take it off the price,
  // and list it in invoices, with its VAT in taxes_owed.
  //
  // If the job is under way, give its interim the days worked before the start: "days_done": 16
  // They count toward the interim's share alone. days and most_days still mean what's left.
  "contracts": [
    {
      "name": "Support", "client": "Kask OÜ", "chance_percent": 100,
      "price": { "per_day": 480 },
      "start": "2027-01-01",
      "days": 60,              // The days that are left to do.
      "days_per_month": 5,     // The most that the client takes in a month.
      "until": "2027-12-31"    // Days that aren't done by then are lost.
    },
    {
      "name": "Warehouse system", "client": "Tamm AS", "chance_percent": 100,
      "price": { "fixed": 15000 },
      "start": "2027-01-11",
      "days": 25, "most_days": 40   // It may take any number in between.
    },
    {
      "name": "Data migration", "client": "Koivu Oy", "chance_percent": 70,
      "price": { "per_day": 560 },
      "start": "2027-03-15", "latest_start": "2027-05-31",   // It may start on any day in between.
      "days": 25, "most_days": 40
    },
    {
      "name": "Prototype", "client": "Idu OÜ", "chance_percent": 40,
      "price": { "fixed": 7500 },
      "start": "2027-04-01", "latest_start": "2027-09-01", "days": 12, "most_days": 20
    },
    {
      "name": "Warehouse, second phase", "client": "Tamm AS", "chance_percent": 60,
      "price": { "per_day": 520 },
      "start": "2027-08-02", "latest_start": "2027-10-01", "days": 30
    }
  ],

  // The total leaves your account, and vat is the part of it that you can deduct. A bill repeats
  // once, weekly, monthly, quarterly or yearly. Enter an overdue bill without vat if that was
  // deducted already. A recurring bill's dates before the start count as paid, so if one is
  // overdue, enter it again as once.
  "bills": [
    { "name": "Desk", "total": 310.00, "vat": 60.00, "due": "2027-01-05", "repeats": "monthly" },
    { "name": "Accountant", "total": 124.00, "vat": 24.00, "due": "2027-01-15", "repeats": "monthly" },
    { "name": "Laptop lease", "total": 89.90, "due": "2027-01-28", "repeats": "monthly", "until": "2027-09-28" },
    { "name": "Insurance", "total": 640.00, "due": "2027-05-03", "repeats": "yearly" },
    { "name": "Conference", "total": 1200.00, "due": "2027-09-06", "repeats": "once" }
  ]
}
