// Plays many runs, and sums them up as cash ranges, risky days and a trial of each pay.
part tally

import parallel
import ./calendar { Day, Month }
import ./counting { one_if }
import ./ledger { DayBalance, Ledger, daily_lows_show_every_dip }
import ./money { Euros }
import ./pay_trials {
  PayTrial, allowed_short_runs, are_pays_asked_for, highest_sustainable, pays_to_test,
}
import ./payroll { Payslip, payslip }
import ./runs { RunCount, Survey, played_run, short_run_count, tally_in_parallel }
import ./simulation { Simulation }

// The 5th, 50th and 95th percentiles. Each is a balance that some run really had.
pub data Range { bad: Euros, median: Euros, good: Euros }

pub data MonthOutlook { lowest: Range, closing: Range }

// How many runs are below the floor at some point in a day, and how many for the first time.
pub data DayRisk { dipping_runs: Int = 0, first_dips: Int = 0 }

// The runs that dip on any of these days, which begin with the forecast's first.
spec fn runs_dipped(days: [DayRisk]) -> Int { days.sum(risk => risk.first_dips) }

pub data LowPoint { balance: Euros, run: Int, day: Day }

// `short_runs`, `months`, `days` and `worst` are for the planned pay.
pub data Forecast {
  runs: RunCount,
  short_runs: Int,
  months: List<MonthOutlook>,
  days: List<DayRisk>,
  worst: LowPoint,
  trials: List<PayTrial>,
  sustainable: PayTrial?,
}

// The runs that have dipped on or before this day, whether or not they've recovered.
pub fn Forecast.runs_dipped_by(self, day: Day) -> Int {
  claim result == runs_dipped(@days[..=day])

  @days[..=day].sum(risk => risk.first_dips)
}

// The day on which most runs are below the floor, or the first of them if there's a tie. Returns
// none if no run dips in that month.
pub fn Forecast.riskiest_day(self, month: Month) -> Day? {
  counts = @days[month.first_day..=month.last_day].map(risk => risk.dipping_runs)
  most = try counts.max()
  if most == 0 { none } else { month.first_day + try counts.find(most) }
}

// How many of the runs numbered from `first` up to `end` dip below the floor at this pay.
spec fn dipping_run_count(simulation: Simulation, first: Size, end: Size, pay: Payslip) -> Int {
  range_list(first, end).count(
    number => played_run(simulation, number) is some(run)
      and run.ledger.dips_below(pay, simulation.plan.floor)
  )
}

// Whether `risk` counts those of the runs that dip on this day, and those that hadn't before.
spec fn is_risk_on(
  day: Day,
  risk: DayRisk,
  simulation: Simulation,
  first: Size,
  end: Size,
  pay: Payslip,
) -> Bool {
  floor = simulation.plan.floor
  risk.dipping_runs == range_list(first, end).count(
    number => played_run(simulation, number) is some(run) and run.ledger.dips_on(day, pay, floor)
  )
    and risk.first_dips == range_list(first, end).count(
      number => played_run(simulation, number) is some(run)
        and run.ledger.first_dips_on(day, pay, floor)
    )
}

pub fn make_forecast(simulation: Simulation, runs: RunCount) -> Forecast uses nothing {
  // Each pay that the plan asks for is tried on every run.
  claim result.runs == runs
  claim are_pays_asked_for(result.trials.map(trial => trial.gross), simulation.plan.pay)
  claim every trial in result.trials {
    trial.short_runs == short_run_count(
      simulation,
      1,
      runs + 1,
      payslip(trial.gross, simulation.plan.payroll_taxes),
    )
  }

  // The headline risks and the risky dates count the same runs, at the planned pay.
  spec planned_pay = payslip(simulation.plan.pay.gross, simulation.plan.payroll_taxes)
  claim result.short_runs == short_run_count(simulation, 1, runs + 1, planned_pay)
  claim runs_dipped(result.days) == dipping_run_count(simulation, 1, runs + 1, planned_pay)
  claim result.days.size == simulation.calendar.day_count()
  claim every day, risk in result.days {
    is_risk_on(day, risk, simulation, 1, runs + 1, planned_pay)
  }

  // The pay that's advised is within the owner's limit, and no higher tested pay is.
  spec limit = runs * simulation.plan.risk_limit_percent.units
  claim if result.sustainable is some(best) {
    result.trials.has(best) and best.short_runs * 10_000 <= limit
  }

  claim every trial in result.trials {
    if trial.short_runs * 10_000 <= limit {
      result.sustainable is some(best) and trial.gross <= best.gross
    }
  }

  plan = simulation.plan
  planned = payslip(plan.pay.gross, plan.payroll_taxes)
  tested = pays_to_test(plan.pay).map(gross => payslip(gross, plan.payroll_taxes))
  tally = tally_in_parallel(ForecastSurvey { simulation, planned, tested }, runs)

  months = parallel.filled_by(simulation.months.size, month => MonthOutlook {
    lowest: range_of(tally.month_lows[month]),
    closing: range_of(tally.month_closings[month]),
  })

  // Another pay moves every run's closing cash by the same amount, so any run will do to find it.
  any_ledger = simulation.play(1).ledger
  shift = months[months.size - 1].closing.median - any_ledger.closing(planned)
  trials = List.filled_by(tested.size, at => PayTrial {
    gross: tested[at].gross,
    short_runs: tally.short_runs_by_pay[at],
    median_closing: any_ledger.closing(tested[at]) + shift,
  })

  sustainable = highest_sustainable(trials, allowed_short_runs(runs, plan.risk_limit_percent))
  worst = tally.worst else panic("there's at least one run, of at least one day")
  short_runs = trials.first_where(trial => trial.gross == plan.pay.gross)?.short_runs
    else panic("the planned pay is always tested")
  Forecast { runs, short_runs, months, days: tally.days, worst, trials, sustainable }
}

fn range_of(balances: [Euros]) -> Range {
  require not balances.is_empty()

  sorted = balances.sorted()
  Range { bad: percentile(sorted, 5), median: percentile(sorted, 50), good: percentile(sorted, 95) }
}

// The lowest value that at least this percent of the values are at or below.
fn percentile(sorted: [Euros], percent: Int) -> Euros {
  sorted[(sorted.size * percent).ceil_div(100) - 1]
}
