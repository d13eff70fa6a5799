import ./samples { certain_plan }

test "a replay shows a lost contract and unfinished work, and no invoice for either" {
  var plan = certain_plan()
  plan.contracts[0].chance_percent = 0
  plan.contracts[1].days = 19
  text = render(Simulation(plan, 1), 1)
  expect text.contains("Audit     not won\n")
  expect text.contains("Website   did 18 of 19 days  2027-02-01    2027-04-20\n")
  expect not text.contains("Kask: Audit") and not text.contains("Tamm: Website")
}
