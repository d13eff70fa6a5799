import ./payroll
import ./samples { certain_plan, example_plan }

test "a run, worked out by hand" {
  plan = certain_plan()
  simulation = Simulation(plan, 1)
  ledger = simulation.play(1).ledger
  pay = payroll.payslip(plan.pay.gross, plan.payroll_taxes)
  expect ledger.entries.map(entry => "{simulation.calendar.dates[entry.day]} {entry.change(pay)}")
    == [
      "2027-02-05 -248.00",
      "2027-02-08 620.00",  // Invoice 7, ten days late.
      "2027-02-20 -120.00",
      "2027-02-28 -800.00",
      "2027-03-05 -248.00",
      "2027-03-10 -500.00",
      "2027-03-20 -432.00",  // The audit's VAT less the desk's, before the audit is paid for.
      "2027-03-24 2480.00",
      "2027-03-31 -800.00",
      "2027-04-05 -248.00",
      "2027-04-10 -500.00",
      "2027-04-20 -192.00",  // The website was finished in March, and isn't paid for until May.
      "2027-04-30 -800.00",
    ]
  expect ledger.closing(pay) == 212
}

test "a run depends on its seed and its number" {
  first = Simulation(example_plan(), 7).play(3).invoices
  expect Simulation(example_plan(), 7).play(3).invoices == first
  expect Simulation(example_plan(), 7).play(4).invoices != first
  expect Simulation(example_plan(), 8).play(3).invoices != first
}
