import ./forecast { make_forecast }
import ./random_plans { random_plan }
import ./samples { certain_plan }

test "an invoice is paid by the first day that reaches the share, if that's in the forecast" {
  runs_paid_on: Map<Day, Int> = Map.of_pairs([(9, 9), (2, 9), (4, 1)])
  expect paid_by(runs_paid_on, 50, 20, 10) == 4
  expect paid_by(runs_paid_on, 50, 21, 10) == 9
  expect paid_by(runs_paid_on, 95, 20, 10) == 9
  expect paid_by(runs_paid_on, 95, 21, 10) is none
  expect paid_by(runs_paid_on, 95, 20, 9) is none
}

test "an invoice for nothing is paid by the first day" {
  var plan = certain_plan()
  for edit invoice in plan.invoices { invoice.total = 0 }
  expect make_chase(Simulation(plan, 1), 3).invoices.map(row => row.bad_paid_by) == [0, 0]
}

test "being paid now never adds to the forecast's risk, nor a loss takes from it" (seed: Int) {
  simulation = Simulation(random_plan(seed), seed)
  chase = make_chase(simulation, 21)
  expect chase.short_runs == make_forecast(simulation, 21).short_runs
  for row in chase.invoices {
    expect row.short_if_paid_now <= chase.short_runs <= row.short_if_never_paid
  }
}
