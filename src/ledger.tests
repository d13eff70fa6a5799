const sample_pay = Payslip { gross: 100, net: 80, taxes: 53.8 }

fn receipt(day: Day, amount: Euros) -> Entry { Entry { day, movement: :receipt(0, amount) } }
fn bill(day: Day, amount: Euros) -> Entry { Entry { day, movement: :bill(0, amount) } }

test "only a receipt adds to the balance" {
  ledger = Ledger(1000, [
    Entry { day: 5, movement: :payroll_taxes },
    Entry { day: 4, movement: :net_pay },
    Entry { day: 3, movement: :vat(24) },
    Entry { day: 2, movement: :earlier_tax(0, 6) },
    bill(1, 0.01),
    receipt(0, 124),
  ])
  expect ledger.balances(sample_pay) == [1124, 1123.99, 1117.99, 1093.99, 1013.99, 960.19]
  expect ledger.closing(sample_pay) == 960.19
}

test "a dip of one cent is a shortfall though cash recovers, and touching the floor isn't" {
  ledger = Ledger(100, [bill(1, 50), receipt(2, 9000)])
  expect ledger.falls_short(sample_pay, 50.01)
  expect not ledger.falls_short(sample_pay, 50)
}

test "a receipt doesn't hide a dip on the same day" {
  ledger = Ledger(100, [receipt(1, 500), bill(1, 150)])
  expect ledger.falls_short(sample_pay, 0)
  expect ledger.daily_balances(sample_pay, 3) == [
    DayBalance { lowest: 100, closing: 100 },
    DayBalance { lowest: -50, closing: 450 },
    DayBalance { lowest: 450, closing: 450 },
  ]
}

test "starting or ending below the floor is a shortfall" {
  expect Ledger(-1, []).falls_short(sample_pay, 0)
  expect Ledger(-1, [receipt(0, 500)]).falls_short(sample_pay, 0)
  expect Ledger(1, [bill(9, 2)]).falls_short(sample_pay, 0)
}
