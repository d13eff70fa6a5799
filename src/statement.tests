import ./money { Balance }
import ./samples { certain_plan }

test "a replay shows a lost contract and unfinished work, and no invoice for either" {
  var plan = certain_plan()
  plan.contracts[0].chance_percent = 0
  plan.contracts[1].days = 19
  text = render(Simulation(plan, 1), 1)
  expect text.contains("Audit     not won\n")
  expect text.contains("Website   did 18 of 19 days  2027-02-01    2027-04-20\n")
  expect not text.contains("Kask: Audit") and not text.contains("Tamm: Website")
}

test "an invoice and its payment name their own contract, though an earlier one was lost" {
  var plan = certain_plan()
  plan.contracts.reverse()
  plan.contracts[0].chance_percent = 0
  text = render(Simulation(plan, 1), 1)
  expect text.contains("Website   not won\nAudit     did 4 of 4 days")
  expect text.contains("Kask: Audit, 4 days  2027-02-28  2027-03-14  2027-03-24  2,480.00\n")
  expect text.contains("2027-03-24  Kask: Audit, 4 days  2,480.00  2,752.00\n")
  expect not text.contains("Tamm: Website")
}

test "a replay shows the size that its own run drew, and each invoice's part of it" {
  var plan = certain_plan()
  plan.contracts[0].days = 8
  plan.contracts[0].most_days = 12
  simulation = Simulation(plan, 1)
  var sizes = Set<Int>()
  for number in 1..=10 {
    days = simulation.play(number).jobs[0].days
    sizes.add(days)
    text = render(simulation, number)
    expect text.contains("Audit     did {days} of {days} days")

    // Six days are all that fit in February.
    expect text.contains("Kask: Audit, 6 days    2027-02-28")
    expect text.contains("Kask: Audit, {days - 6} days    2027-03-31")
  }

  expect sizes.size > 1
}

// The dates that are marked short. Cash opens at 2,000, and its two lowest balances are 272
// and 212.
fn short_dates(floor: Balance) -> Text {
  lines = render(Simulation(Plan { ..certain_plan(), floor }, 1), 1).lines()
  lines[..lines.size - 1].filter(line => line.ends_with("short")).map(line => line[5..10]).join(" ")
}

test short_dates {
  212    => ""
  212.01 => "04-30"
  272    => "04-30"
  272.01 => "03-20 04-30"
}

test "opening cash is marked short only below the floor" {
  expect render(Simulation(Plan { ..certain_plan(), floor: 2000 }, 1), 1).contains(" 2,000.00\n")
  expect render(Simulation(Plan { ..certain_plan(), floor: 2000.01 }, 1), 1)
    .contains(" 2,000.00  short\n")
}

test "the last line is marked short only if its own result is below the floor" {
  // Cash dips to 272 in March, and then closes with 500 of payroll taxes and 192 of VAT to pay.
  plan = Plan { ..certain_plan(), months: 2 }
  sum = "\nClosing 1,952.00 - taxes still owed 692.00 = 1,260.00"
  expect render(Simulation(Plan { ..plan, floor: 1260 }, 1), 1).ends_with("{sum}\n")
  expect render(Simulation(Plan { ..plan, floor: 1260.01 }, 1), 1).ends_with("{sum}  short\n")
}
