import random
import time { Date }
import ./forecast { DayRisk, LowPoint, MonthOutlook, Range, make_forecast }
import ./ledger { Movement }
import ./money { Euros, Percent }
import ./pay_trials { PayTrial }
import ./plan { Bill, TaxOwed }
import ./random_plans { days_after, random_plan }
import ./samples { certain_plan, date, example_plan }

const expected_varied_report: Str = embed "../test/varied.forecast"

fn report_on(plan: Plan) -> Text {
  simulation = Simulation(plan, 1)
  render(simulation, make_forecast(simulation, 1))
}

test "a company that starts below its floor can sustain no pay" {
  text = report_on(Plan { ..certain_plan(), cash: 499.99 })
  expect text.contains("The risk passes your limit of 5.00% on 2027-02-01.")
  expect text.contains("No tested pay is within the limit, not even 0.00.")
  expect text.contains("2027-02-01     100.00%  Nothing (cash is short already)")
  expect not text.contains("highest")
}

test "a rich company is told that the tests stopped short" {
  text = report_on(Plan { ..certain_plan(), cash: 100_000 })
  expect text.contains("is 1,500.00 gross (1,200.00 net).\nNothing higher was tested.")
  expect text.contains("No date is risky in any run.")
}

// The line after the advice, for a company that can pay 790 but not 800.
fn hint(planned: Amount, test_up_to: Amount) -> Text {
  var plan = certain_plan()
  plan.pay.gross = planned
  plan.pay.test_up_to = test_up_to
  report_on(plan).lines()[7]
}

test hint {
  1000, 750 => "Nothing between that and your planned pay was tested. Raise test_up_to to try more."
  790, 750  => "Nothing higher was tested. Raise test_up_to to try more."
  750, 750  => "Nothing higher was tested. Raise test_up_to to try more."
  500, 750  => "Nothing higher was tested. Raise test_up_to to try more."
  1000, 800 => ""
  790, 800  => ""
}

fn advised_pay(plan: Plan) -> Euros? { make_forecast(Simulation(plan, 1), 1).sustainable?.gross }

test "if raising test_up_to would raise the advice, the report says to" (seed: Int) {
  var plan = Plan { ..random_plan(seed), months: 2 }
  best = advised_pay(plan) else return
  plan.pay.test_up_to = each(0, 750, 1000)
  if advised_pay(plan) is some(advised) and advised < best {
    expect report_on(plan).contains("Raise test_up_to to try more.\n")
  }
}

test "a forecast that has no pay day in it advises no pay" {
  var plan = Plan { ..certain_plan(), start: date("2027-02-11"), months: 1 }
  plan.pay.day = 10
  text = report_on(plan)
  expect text.contains("No pay day falls in the forecast, so no pay was tested. Raise months.\n\n")
  expect not text.contains("highest") and not text.contains("Monthly pay (")

  // A pay day on the first day counts, and so does one in a second month.
  expect report_on(Plan { ..plan, start: date("2027-02-10") }).contains("highest")
  expect report_on(Plan { ..plan, months: 2 }).contains("highest")
}

test "the company could pay what it's advised to, at least once" (seed: Int) {
  var plan = Plan { ..random_plan(seed), months: each(1, 2), risk_limit_percent: 0 }
  plan.pay.test_up_to = 100_000
  plan.pay.test_step = 2500
  simulation = Simulation(plan, seed)
  forecast = make_forecast(simulation, 1)
  text = render(simulation, forecast)
  most = plan.cash - plan.floor + simulation.play(1).receivables.sum(each => each.total)
  for trial in forecast.trials {
    if text.contains("within the limit is {show(trial.gross)} gross") {
      expect payslip(trial.gross, plan.payroll_taxes).net <= most
    }
  }
}

test "the advised pay leaves the money for the taxes that are due after the end" {
  var plan = Plan { ..example_plan(), months: 1 }
  plan.pay.test_up_to = 20_000
  simulation = Simulation(plan, 1)
  expect render(simulation, make_forecast(simulation, 10_000))
    .contains("The highest tested pay within the limit is 8,000.00 gross")
}

test "one pay can be both the planned and the highest within the limit" {
  expect report_on(Plan { ..certain_plan(), cash: 2500, floor: 212 })
    .contains("0.00%           712.00  planned, highest within limit\n")
}

test "a risky date names all that's due on it" {
  var plan = certain_plan()
  due = date("2027-03-20")
  plan.taxes_owed.push(TaxOwed { name: "Land tax", amount: 1, due })
  plan.bills.push(Bill { name: "Stamps", total: 1, due, repeats: :once, until: none })
  expect report_on(plan).contains("2027-03-20     100.00%  Land tax, Stamps, VAT if owed\n")
}

fn dates_of(movement: Movement, plan: Plan) -> List<Date> {
  simulation = Simulation(plan, 1)
  simulation.fixed_entries
    .filter(entry => entry.movement == movement)
    .map(entry => simulation.calendar.dates[entry.day])
}

test "starting a plan later drops no unpaid payroll tax without naming it" (seed: Int) {
  var rng = random.new(seed)
  var plan = Plan { ..certain_plan(), start: date("2027-09-01"), months: 8, invoices: [] }
  days = [1, 10, 11, 29, 30, 31]
  plan.pay.day = days[rng.below(days.size)]
  plan.pay.gross = Euros(1000 * rng.below(2))
  plan.payroll_taxes.due_day = days[rng.below(days.size)]
  pay_dates = dates_of(:net_pay, plan)
  due_dates = dates_of(:payroll_taxes, plan)

  // Each tax is listed on its date, or a day off.
  plan.taxes_owed = due_dates.map(due => TaxOwed {
    name: "Tax",
    amount: 0,
    due: days_after(due, rng.between(-1, 1)),
  })

  plan.months = rng.between(1, 2)
  month = days_after(date("2027-12-01"), rng.below(122))
  for day in days {
    plan.start = month.with_day(day)
    var expected = ""
    for at, due in due_dates {
      paid = pay_dates[at]
      if paid < plan.start <= due and plan.taxes_owed[at].due != due {
        expected += "- Payroll taxes on any pay of {paid}: nothing in taxes_owed is due on {due}.\n"
      }
    }

    expect report_on(plan).ends_with("apart from the taxes still owed.\n{expected}")
  }
}

// A made-up forecast for the certain plan's months. No two of its columns are alike, so a figure
// that's printed in the wrong place shows.
fn varied_forecast() -> Forecast {
  var days = List.filled(89, DayRisk {})
  days[4] = DayRisk { dipping_runs: 2, first_dips: 2 }   // February 5
  days[19] = DayRisk { dipping_runs: 3, first_dips: 3 }  // February 20
  days[27] = DayRisk { dipping_runs: 3, first_dips: 1 }  // February 28, which ties with it
  days[32] = DayRisk { dipping_runs: 7, first_dips: 4 }  // March 5, when just 5% have dipped
  days[37] = DayRisk { dipping_runs: 5, first_dips: 1 }  // March 10
  days[58] = DayRisk { dipping_runs: 2, first_dips: 2 }  // March 31
  days[59] = DayRisk { dipping_runs: 3, first_dips: 1 }  // April 1
  days[88] = DayRisk { dipping_runs: 9, first_dips: 8 }  // April 30

  declines: List<Euros> = [0, 150, 300]
  months = declines.map(decline => MonthOutlook {
    lowest: Range { bad: 600 - decline, median: 2000 - decline, good: 4000 - decline },
    closing: Range { bad: 900 - decline, median: 3000 - decline, good: 5000 - decline },
  })

  var trials = List.filled_by(16, steps => PayTrial {
    gross: Euros(100 * steps),
    short_runs: 2 + 2 * steps,
    median_closing: Euros(6100 - 340 * steps),
  })

  // At the planned pay, 22 runs dip, and three more can't cover their taxes.
  short_runs = 25
  trials[10].short_runs = short_runs

  worst = LowPoint { balance: -12.34, run: 137, day: 58 }
  Forecast { runs: 200, short_runs, months, days, worst, trials, sustainable: trials[4] }
}

test "the whole report, for runs that differ" {
  expect render(Simulation(certain_plan(), 4), varied_forecast()) == expected_varied_report
}

fn verdict_at(risk_limit_percent: Percent) -> Text {
  simulation = Simulation(Plan { ..certain_plan(), risk_limit_percent }, 1)
  render(simulation, varied_forecast()).lines()[5]
}

test verdict_at {
  0     => "The risk passes your limit of 0.00% on 2027-02-05."
  1     => "The risk passes your limit of 1.00% on 2027-02-20."
  4.99  => "The risk passes your limit of 4.99% on 2027-03-05."
  5     => "The risk passes your limit of 5.00% on 2027-03-10."
  10.99 => "The risk passes your limit of 10.99% on 2027-04-30."
  11    => "Those taxes take the risk past your limit of 11.00%."
  12.49 => "Those taxes take the risk past your limit of 12.49%."
  12.5  => "That's within your limit of 12.50%."
}
