// Counts what a forecast needs to know of each run.
part of forecast

// What's kept of the runs that have been played.
type Tally {
  short_runs_by_pay: List<Int>,
  days: List<DayRisk>,
  month_lows: List<List<Euros>>,
  month_closings: List<List<Euros>>,
  worst: LowPoint? = none,
}

type ForecastSurvey { simulation: read Simulation, planned: Payslip, tested: [Payslip] }

ForecastSurvey is Survey {
  spec fn has_counted(self, tally: Tally, first: Size, end: Size) -> Bool {
    tally.days.size == @simulation.calendar.day_count()
      and (every day, risk in tally.days {
        is_risk_on(day, risk, @simulation, first, end, @planned)
      })
      and runs_dipped(tally.days) == dipping_run_count(@simulation, first, end, @planned)
      and tally.short_runs_by_pay.size == @tested.size
      and every at, pay in @tested {
        tally.short_runs_by_pay[at] == short_run_count(@simulation, first, end, pay)
      }
  }

  fn empty_tally(self) -> Tally {
    Tally {
      short_runs_by_pay: List.filled(@tested.size, 0),
      days: List.filled(@simulation.calendar.day_count(), DayRisk {}),
      month_lows: List.filled(@simulation.months.size, List<Euros>()),
      month_closings: List.filled(@simulation.months.size, List<Euros>()),
    }
  }

  fn add_run(self, edit tally: Tally, number: RunCount) {
    ledger = @simulation.play(number).ledger
    tally.add_balances(@simulation, number, ledger, @planned)
    tally.add_short_runs(ledger, @tested, @simulation.plan.floor)
  }

  fn merge(self, edit tally: Tally, later: Tally) { tally.merge(later) }
}

fn Tally.add_short_runs(edit self, ledger: Ledger, tested: [Payslip], floor: Euros) {
  require @short_runs_by_pay.size == tested.size
  claim every at, pay in tested {
    @short_runs_by_pay[at] == (old @short_runs_by_pay)[at] + one_if(ledger.is_short(pay, floor))
  }

  for at, pay in tested {
    if ledger.falls_short(pay, floor) { @short_runs_by_pay[at] += 1 }
  }
}

fn Tally.add_balances(edit self, simulation: Simulation, run: Int, ledger: Ledger, pay: Payslip) {
  require not @days.is_empty()
  spec floor = simulation.plan.floor
  claim @days.size == old @days.size and every day, risk in @days {
    risk.dipping_runs == (old @days)[day].dipping_runs + one_if(ledger.dips_on(day, pay, floor))
      and risk.first_dips
        == (old @days)[day].first_dips + one_if(ledger.first_dips_on(day, pay, floor))
  }

  claim runs_dipped(@days) == runs_dipped(old @days) + one_if(ledger.dips_below(pay, floor))

  balances = ledger.daily_balances(pay, @days.size)
  proof daily_lows_show_every_dip(ledger, pay, floor, balances)
  add_dips(edit @days, balances, simulation.plan.floor)
  for day, balance in balances { @note_low(LowPoint { balance: balance.lowest, run, day }) }

  for at, month in simulation.months {
    lowest_day = balances[month.first_day..=month.last_day].min_by(balance => balance.lowest)
      else panic("a month has at least one day")
    @month_lows[at].push(lowest_day.lowest)
    @month_closings[at].push(balances[month.last_day].closing)
  }
}

fn add_dips(edit days: [DayRisk], balances: [DayBalance], floor: Euros) {
  require days.size == balances.size
  claim every day, risk in days {
    dips = balances[day].lowest < floor
    is_first = every earlier in 0..day { balances[earlier].lowest >= floor }
    risk.dipping_runs == (old days)[day].dipping_runs + one_if(dips)
      and risk.first_dips == (old days)[day].first_dips + one_if(dips and is_first)
  }

  claim runs_dipped(days)
    == runs_dipped(old days) + one_if(any day in 0..balances.size { balances[day].lowest < floor })

  var has_dipped = false
  for day, balance in balances {
    invariant has_dipped == any earlier in 0..day { balances[earlier].lowest < floor }

    // However many days a run dips on, it adds just one to the headline count.
    invariant runs_dipped(days) == runs_dipped(old days) + one_if(has_dipped)

    if balance.lowest >= floor { continue }
    days[day].dipping_runs += 1
    if not has_dipped { days[day].first_dips += 1 }
    has_dipped = true
  }
}

// A tie goes to the earlier run, and then the earlier day.
fn Tally.note_low(edit self, point: LowPoint) {
  if @worst is some(worst) and worst.balance <= point.balance { return }
  @worst = point
}

fn Tally.merge(edit self, later: Tally) {
  require @short_runs_by_pay.size == later.short_runs_by_pay.size, @days.size == later.days.size
  claim every at, count in later.short_runs_by_pay {
    @short_runs_by_pay[at] == (old @short_runs_by_pay)[at] + count
  }

  claim @days.size == old @days.size and every day, risk in later.days {
    @days[day].dipping_runs == (old @days)[day].dipping_runs + risk.dipping_runs
      and @days[day].first_dips == (old @days)[day].first_dips + risk.first_dips
  }

  claim runs_dipped(@days) == runs_dipped(old @days) + runs_dipped(later.days)

  for at, count in later.short_runs_by_pay { @short_runs_by_pay[at] += count }
  for day, risk in later.days {
    @days[day].dipping_runs += risk.dipping_runs
    @days[day].first_dips += risk.first_dips
  }

  for month, lows in later.month_lows { @month_lows[month].extend(lows) }
  for month, closings in later.month_closings { @month_closings[month].extend(closings) }
  if later.worst is some(point) { @note_low(point) }
}
