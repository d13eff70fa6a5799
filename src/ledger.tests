const sample_pay = Payslip { gross: 100, net: 80, taxes: 53.8 }
const nothing_owed = StillOwed { earlier_taxes: 0, vat: 0, has_payroll_taxes: false }

fn receipt(day: Day, amount: Euros) -> Entry { Entry { day, movement: :receipt(0, amount) } }
fn bill(day: Day, amount: Euros) -> Entry { Entry { day, movement: :bill(0, amount) } }

test "only a receipt adds to the balance" {
  ledger = Ledger(
    1000,
    [
      Entry { day: 5, movement: :payroll_taxes },
      Entry { day: 4, movement: :net_pay },
      Entry { day: 3, movement: :vat(24) },
      Entry { day: 2, movement: :earlier_tax(0, 6) },
      bill(1, 0.01),
      receipt(0, 124),
    ],
    nothing_owed,
  )
  expect ledger.balances(sample_pay) == [1124, 1123.99, 1117.99, 1093.99, 1013.99, 960.19]
  expect ledger.closing(sample_pay) == 960.19
}

test "a dip of one cent is a shortfall though cash recovers, and touching the floor isn't" {
  ledger = Ledger(100, [bill(1, 50), receipt(2, 9000)], nothing_owed)
  expect ledger.falls_short(sample_pay, 50.01)
  expect not ledger.falls_short(sample_pay, 50)
}

test "a receipt doesn't hide a dip on the same day" {
  ledger = Ledger(100, [receipt(1, 500), bill(1, 150)], nothing_owed)
  expect ledger.falls_short(sample_pay, 0)
  expect ledger.daily_balances(sample_pay, 3) == [
    DayBalance { lowest: 100, closing: 100 },
    DayBalance { lowest: -50, closing: 450 },
    DayBalance { lowest: 450, closing: 450 },
  ]
}

test "starting or ending below the floor is a shortfall" {
  expect Ledger(-1, [], nothing_owed).falls_short(sample_pay, 0)
  expect Ledger(-1, [receipt(0, 500)], nothing_owed).falls_short(sample_pay, 0)
  expect Ledger(1, [bill(9, 2)], nothing_owed).falls_short(sample_pay, 0)
}

test "closing cash has to cover the taxes still owed and the floor, to the cent" {
  owed = StillOwed { earlier_taxes: 6, vat: 24, has_payroll_taxes: true }
  ledger = Ledger(50, [receipt(9, 50)], owed)
  expect ledger.falls_short(sample_pay, 16.21)
  expect not ledger.falls_short(sample_pay, 16.2)
}
