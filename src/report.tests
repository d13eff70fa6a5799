import ./forecast { make_forecast }
import ./samples { certain_plan }

fn report_on(plan: Plan) -> Text {
  simulation = Simulation(plan, 1)
  render(simulation, make_forecast(simulation, 1))
}

test percent_text {
  0, 10         => "0.00%"
  1, 1_000_000  => "0.01%"
  5001, 100_000 => "5.01%"
  3, 3          => "100.00%"
}

test "a company that starts below its floor can sustain no pay" {
  text = report_on(Plan { ..certain_plan(), cash: 499.99 })
  expect text.contains("The risk passes your limit of 5.00% on 2027-02-01.")
  expect text.contains("No tested pay is within the limit, not even 0.00.")
  expect text.contains("2027-02-01     100.00%  Nothing (cash is short already)")
  expect not text.contains("highest")
}

test "a rich company is told that the tests stopped short" {
  text = report_on(Plan { ..certain_plan(), cash: 100_000 })
  expect text.contains("is 1,500.00 gross (1,200.00 net).\nNothing higher was tested.")
  expect text.contains("No date is risky in any run.")
}
