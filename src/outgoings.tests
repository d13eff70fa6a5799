import ./ledger { Movement }
import ./plan { Pay, Repeat, TaxOwed }
import ./samples { calendar_from, date, example_plan }

// The dates of a bill from 2027-01-11 to 2027-04-30.
fn dates_due(repeats: Repeat, due: Str, until: Str?) -> Text {
  calendar = calendar_from("2027-01-11", 4)
  bill = Bill {
    name: "Desk",
    total: 1,
    due: date(due),
    repeats,
    until: until.map(text => date(text)),
  }

  bill_days(bill, calendar).map(day => "{calendar.dates[day]}").join(" ").replace("2027-", "")
}

test dates_due {
  :monthly, "2026-12-31", none         => "01-31 02-28 03-31 04-30"
  :monthly, "2027-01-10", "2027-03-10" => "02-10 03-10"
  :weekly, "2027-01-04", "2027-01-31"  => "01-11 01-18 01-25"
  :quarterly, "2026-10-15", none       => "01-15 04-15"
  :yearly, "2024-02-29", none          => "02-28"
  :once, "2027-04-30", none            => "04-30"
  :once, "2027-05-01", none            => ""
  :once, "2026-12-01", none            => "01-11"
}

fn dated(entries: [Entry], calendar: Calendar) -> List<(Text, Movement)> {
  entries.map(entry => ("{calendar.dates[entry.day]}", entry.movement))
}

test "overdue tax is paid at once, and payroll taxes follow only a pay day in the forecast" {
  example = example_plan()
  plan = Plan {
    ..example,
    months: 3,
    bills: [],
    pay: Pay { ..example.pay, day: 5 },
    taxes_owed: [TaxOwed { name: "VAT", amount: 70, due: date("2026-12-20") }],
  }

  expect dated(fixed_entries(plan, plan.calendar()), plan.calendar()) == [
    ("2027-01-11", :earlier_tax(0, 70)),
    ("2027-02-05", :net_pay),
    ("2027-03-10", :payroll_taxes),
    ("2027-03-05", :net_pay),
  ]
}

test "payroll taxes are still owed only on pay that's taken in the forecast" {
  var plan = Plan { ..example_plan(), months: 1 }
  plan.pay.day = 11
  expect fixed_still_owed(plan, plan.calendar())
    == StillOwed { earlier_taxes: 480, vat: 0, has_payroll_taxes: true }
  plan.pay.day = 10
  expect not fixed_still_owed(plan, plan.calendar()).has_payroll_taxes
  plan.months = 2
  expect fixed_still_owed(plan, plan.calendar())
    == StillOwed { earlier_taxes: 0, vat: 0, has_payroll_taxes: true }
}

test "VAT is due in the next month, less any credit from earlier ones" {
  calendar = calendar_from("2027-01-01", 4)
  items = [
    VatItem { day: 30, amount: 240 },
    VatItem { day: 4, amount: -40 },
    VatItem { day: 31, amount: -60 },
    VatItem { day: 59, amount: 100 },
    VatItem { day: 90, amount: 999 },
  ]
  vat = vat_payments(items, calendar, 20)
  expect dated(vat.entries, calendar) == [("2027-02-20", :vat(200)), ("2027-04-20", :vat(40))]
  expect vat.still_owed == 999

  // February ends with a credit, which isn't owed to the company but does lower March's VAT.
  expect vat_payments(items, calendar_from("2027-01-01", 2), 20).still_owed == 0
  expect vat_payments(items, calendar_from("2027-01-01", 3), 20).still_owed == 40
}
