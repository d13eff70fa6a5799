import ./plan { Plan }
import ./random_plans { random_plan }
import ./samples { certain_plan }

test "percentiles are by nearest rank" {
  expect range_of([7]) == Range { bad: 7, median: 7, good: 7 }
  expect range_of([9, -2]) == Range { bad: -2, median: -2, good: 9 }
  expect range_of(List.filled_by(100, n => Euros(100 - n)))
    == Range { bad: 5, median: 50, good: 95 }
}

test "a run that recovers still counts as short" {
  forecast = make_forecast(Simulation(Plan { ..certain_plan(), months: 2 }, 1), 3)

  // Cash is 272 from March 20, and 2,752 from the evening of March 24.
  expect forecast.worst == LowPoint { balance: 272, run: 1, day: 47 }
  expect forecast.days[46..53].map(risk => risk.dipping_runs) == [0, 3, 3, 3, 3, 3, 0]
  expect forecast.months[1].closing.bad == 1952
  expect forecast.runs_dipped_by(46) == 0 and forecast.runs_dipped_by(58) == 3
  expect forecast.sustainable == PayTrial { gross: 750, short_runs: 0, median_closing: 2477 }
}

test "cash that's exactly at the floor isn't short, and a cent less is" {
  // The lowest balance is 212, on the last day.
  at_floor = make_forecast(Simulation(Plan { ..certain_plan(), floor: 212 }, 1), 3)
  expect at_floor.days == List.filled(89, DayRisk {})

  below = make_forecast(Simulation(Plan { ..certain_plan(), floor: 212.01 }, 1), 3)
  expect below.days[..88].all(risk => risk == DayRisk {})
  expect below.days[88] == DayRisk { dipping_runs: 3, first_dips: 3 }
  expect below.sustainable?.gross == 750
}

test "a pay that leaves exactly the floor after its taxes is advised, and not with a cent less" {
  // With 500 more to start with, cash closes at 712, and 500 of payroll taxes are still owed.
  plan = Plan { ..certain_plan(), cash: 2500 }
  at_floor = make_forecast(Simulation(Plan { ..plan, floor: 212 }, 1), 3)
  expect at_floor.short_runs == 0 and at_floor.sustainable?.gross == 1000

  below = make_forecast(Simulation(Plan { ..plan, floor: 212.01 }, 1), 3)
  expect below.short_runs == 3 and below.sustainable?.gross == 750
  expect below.days == List.filled(89, DayRisk {})
}

test "the risk is near the one that's worked out by hand" {
  // Cash dips only if invoice 7 comes after February's pay, which one delay in four does.
  var plan = Plan { ..certain_plan(), months: 1, floor: 1000 }
  plan.clients[0].past_delays = [0, 5, 10, 29, 30]
  expect 900 < make_forecast(Simulation(plan, 1), 4000).runs_dipped_by(27) < 1100
}

test "a forecast is what its runs add up to, played one at a time" (seed: Int) {
  plan = random_plan(seed)
  simulation = Simulation(plan, seed)
  forecast = make_forecast(simulation, 21)
  ledgers = List.filled_by(21, index => simulation.play(index + 1).ledger)

  var pays = List.filled_by(9, steps => Euros(750 * steps))
  pays.push_unique(plan.pay.gross)
  expect forecast.trials.map(trial => trial.gross) == pays.sorted()

  var best: PayTrial? = none, short_runs_before = 0
  for trial in forecast.trials {
    pay = payslip(trial.gross, plan.payroll_taxes)
    never_dip = ledgers.filter(
      ledger => plan.cash >= plan.floor and ledger.balances(pay).all(cash => cash >= plan.floor)
    )
    expect trial.short_runs
      == 21 - never_dip.count(
        ledger => ledger.closing(pay) - ledger.still_owed.total(pay) >= plan.floor
      )
    expect trial.median_closing == ledgers.map(ledger => ledger.closing(pay)).sorted()[10]
    if trial.short_runs * 100 <= 21 * plan.risk_limit_percent.to_int(:down) { best = trial }
    if trial.gross == plan.pay.gross {
      expect forecast.short_runs == trial.short_runs
      expect forecast.runs_dipped_by(forecast.days.size - 1) == 21 - never_dip.size
    }

    // More pay is never safer.
    expect trial.short_runs >= replace(edit short_runs_before, trial.short_runs)
  }

  expect forecast.sustainable == best

  planned = payslip(plan.pay.gross, plan.payroll_taxes)
  runs = ledgers.map(ledger => ledger.daily_balances(planned, forecast.days.size))
  for day, risk in forecast.days {
    expect risk.dipping_runs == runs.count(run => run[day].lowest < plan.floor)
  }

  for at, month in simulation.months {
    closings = runs.map(run => run[month.last_day].closing).sorted()
    expect forecast.months[at].closing
      == Range { bad: closings[1], median: closings[10], good: closings[19] }
    lows = runs
      .filter_map(run => run[month.first_day..=month.last_day].map(day => day.lowest).min())
      .sorted()
    expect forecast.months[at].lowest == Range { bad: lows[1], median: lows[10], good: lows[19] }
    expect forecast.runs_dipped_by(month.last_day)
      == runs.count(run => run[..=month.last_day].any(day => day.lowest < plan.floor))
  }

  worst = forecast.worst
  expect runs[worst.run - 1][worst.day].lowest == worst.balance
  expect runs.all(run => run.all(day => day.lowest >= worst.balance))
}
