import ./ledger { Ledger, StillOwed }
import ./receipts { receipt_entries }
import ./receivable { Receivable }

const no_pay = Payslip { gross: 0, net: 0, taxes: 0 }

// Cash opens at 100. Invoice 0 brings in 30 on day 0 and 20 on day 5, and invoice 1 brings in 7.
fn run_with(bill_day: Int, bill: Euros, vat_owed: Euros = 0) -> Run {
  receivables: List<Receivable> = [
    Receivable { origin: :open(0, :part(0)), total: 30, due: 0, paid: 0 },
    Receivable { origin: :open(0, :part(1)), total: 20, due: 5, paid: 5 },
    Receivable { origin: :open(1, :whole), total: 7, due: 1, paid: 1 },
  ]
  entries = receipt_entries(receivables, 10) + [Entry { day: bill_day, movement: :bill(0, bill) }]
  owed = StillOwed { earlier_taxes: 0, vat: vat_owed, has_payroll_taxes: false }
  Run { jobs: [], diary: [], receivables, ledger: Ledger(100, entries, owed) }
}

// Whether this is the highest floor that the run keeps, if invoice 0 brings in just `paid_now`.
fn just_keeps(run: Run, paid_now: Euros, floor: Euros) -> Bool {
  what_if = WhatIf { invoice: 0, paid_now }
  not what_if.falls_short(run, no_pay, floor) and what_if.falls_short(run, no_pay, floor + 0.01)
}

test "an invoice that's paid now is too late for the first day's bills, but not the second's" {
  expect just_keeps(run_with(0, 200), paid_now: 50, floor: -100)
  expect just_keeps(run_with(1, 200), paid_now: 50, floor: -50)
}

test "none of its parts comes a second time, and the other invoice still does" {
  expect just_keeps(run_with(9, 200), paid_now: 50, floor: -43)
  expect just_keeps(run_with(9, 200), paid_now: 0, floor: -93)
}

test "the taxes still owed count" {
  expect just_keeps(run_with(9, 0, vat_owed: 200), paid_now: 50, floor: -43)
  expect just_keeps(run_with(9, 0, vat_owed: 200), paid_now: 0, floor: -93)
}

test "opening below the floor is short, whatever comes that day" {
  expect just_keeps(run_with(9, 0), paid_now: 50, floor: 100)
}
