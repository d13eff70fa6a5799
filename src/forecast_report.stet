// Words a forecast for the owner.
import unicode
import ./calendar { Day }
import ./forecast { Forecast }
import ./lateness
import ./money { Amount, show }
import ./pay_trials { allowed_short_runs }
import ./payroll { payslip }
import ./plan { OpenInvoice, Plan }
import ./simulation { Simulation }
import ./tax_reminder { pays_with_unlisted_taxes }
import ./wording { heading, outgoing_name, percent_text }

type Report { simulation: read Simulation, plan: read Plan, forecast: read Forecast, allowed: Int }

pub fn render(simulation: Simulation, forecast: Forecast) -> Text {
  allowed = allowed_short_runs(forecast.runs, simulation.plan.risk_limit_percent)
  report = Report { simulation, plan: simulation.plan, forecast, allowed }
  var sections: List<Text> = [report.summary(), report.cash_ranges(), report.risky_dates()]
  if report.has_pay_day() { sections.push(report.pay_trials()) }
  sections.push(report.omissions())
  sections.join("\n")
}

// Without one, every pay has the same risk, so the trials say nothing about what she can take.
fn Report.has_pay_day(self) -> Bool {
  @simulation.fixed_entries.any(entry => entry.movement is :net_pay)
}

fn Report.summary(self) -> Text {
  calendar = @simulation.calendar
  risk = @share(@forecast.runs_dipped_by(calendar.day_count() - 1))
  """
    {heading("Cash runway", @simulation, @forecast.runs)}

    Your planned monthly pay is {@gross_and_net(@plan.pay.gross)}.
    Cash dips below the floor of {show(@plan.floor)} in {risk} of runs.
    Counting the taxes still owed at the end, {@share(@forecast.short_runs)} of runs are short.
    {@verdict()}
    {@pay_advice()}

    """
}

fn Report.verdict(self) -> Text {
  limit = "your limit of {@plan.risk_limit_percent}%"
  for day, date in @simulation.calendar.dates {
    if @forecast.runs_dipped_by(day) > @allowed { return "The risk passes {limit} on {date}." }
  }

  if @forecast.short_runs > @allowed { return "Those taxes take the risk past {limit}." }
  "That's within {limit}."
}

fn Report.pay_advice(self) -> Text {
  if not @has_pay_day() {
    return "No pay day falls in the forecast, so no pay was tested. Raise months."
  }

  best = @forecast.sustainable else return "No tested pay is within the limit, not even 0.00."
  advice = "The highest tested pay within the limit is {@gross_and_net(best.gross)}."
  if best.gross < @plan.pay.test_up_to { return advice }
  untested = if best.gross < @plan.pay.gross {
    "between that and your planned pay"
  } else {
    "higher"
  }

  "{advice}\nNothing {untested} was tested. Raise test_up_to to try more."
}

fn Report.cash_ranges(self) -> Text {
  var rows: List<List<Text>> = [
    ["", "Lowest,", "Lowest,", "Month end,", "Month end,", "Month end,", "Short"],
    ["Month", "bad", "median", "bad", "median", "good", "by then"],
  ]
  for at, month in @simulation.months {
    outlook = @forecast.months[at]
    rows.push([
      "{month.name}",
      show(outlook.lowest.bad),
      show(outlook.lowest.median),
      show(outlook.closing.bad),
      show(outlook.closing.median),
      show(outlook.closing.good),
      @share(@forecast.runs_dipped_by(month.last_day)),
    ])
  }

  "Cash at the planned pay (bad is the 5th percentile, and good the 95th)\n"
    + unicode.format_table(rows, [:left, :right, :right, :right, :right, :right, :right])
}

fn Report.risky_dates(self) -> Text {
  dates = @simulation.calendar.dates
  var rows: List<List<Text>> = [["Date", "Runs short", "Due that day"]]
  for month in @simulation.months {
    day = @forecast.riskiest_day(month) else continue
    rows.push(["{dates[day]}", @share(@forecast.days[day].dipping_runs), @due_on(day)])
  }

  worst = @forecast.worst
  low_point = "The lowest balance of all is {show(worst.balance)}, on {dates[worst.day]} in run {worst.run}.\n"
  if rows.size == 1 { return "No date is risky in any run.\n{low_point}" }
  "Risky dates (the day in each month when most runs are below the floor)\n"
    + unicode.format_table(rows, [:left, :right])
    + low_point
}

fn Report.due_on(self, day: Day) -> Text {
  var names = @simulation.fixed_entries
    .filter(entry => entry.day == day)
    .map(entry => outgoing_name(@plan, entry.movement))
  for month in @simulation.months {
    if @simulation.calendar.day_in_month_after(month, @plan.vat.due_day) == day {
      names.push("VAT if owed")
    }
  }

  if names.is_empty() { "Nothing (cash is short already)" } else { names.join(", ") }
}

// Lists the planned pay, and the three on each side of the highest that's within the limit.
fn Report.pay_trials(self) -> Text {
  trials = @forecast.trials
  center = trials.find_where(trial => trial == @forecast.sustainable) else 0
  var rows: List<List<Text>> = [["Gross", "Net", "Full cost", "Runs short", "Median end cash"]]
  for at, trial in trials {
    var marks = List<Text>()
    if trial.gross == @plan.pay.gross { marks.push("planned") }
    if trial == @forecast.sustainable { marks.push("highest within limit") }
    if marks.is_empty() and (at - center).abs() > 3 { continue }
    pay = payslip(trial.gross, @plan.payroll_taxes)
    var row: List<Text> = [
      show(pay.gross),
      show(pay.net),
      show(pay.net + pay.taxes),
      @share(trial.short_runs),
      show(trial.median_closing),
    ]
    if not marks.is_empty() { row.push(marks.join(", ")) }
    rows.push(row)
  }

  "Monthly pay ({trials.size.with_noun("amount", "amounts")} tested on the same runs)\n"
    + unicode.format_table(rows, [:right, :right, :right, :right, :right])
}

fn Report.omissions(self) -> Text {
  calendar = @simulation.calendar
  var text = "Not counted\n- Money that moves after {calendar.last_date()}, apart from the taxes still owed.\n"
  for pay in pays_with_unlisted_taxes(@plan) {
    reason = "nothing in taxes_owed is due on {pay.taxes_due}"
    text.add("- Payroll taxes on any pay of {pay.paid}: {reason}.\n")
  }

  for invoice in @plan.invoices {
    reason = @reason_not_counted(invoice) else continue
    text.add("- Invoice {invoice.number} for {show(invoice.total)}: {reason}.\n")
  }

  text
}

fn Report.reason_not_counted(self, invoice: OpenInvoice) -> Text? {
  if invoice.promise is some(promise) {
    rest = promise.rest_of(invoice.total)
    return if rest > 0 { "{show(rest)} of it isn't promised" } else { none }
  }

  due = @simulation.calendar.day_of(invoice.due)
  if not lateness.is_past_hope(@plan.client(invoice.client), due) { return none }
  "{invoice.client} has never paid this late"
}

fn Report.gross_and_net(self, gross: Amount) -> Text {
  "{show(gross)} gross ({show(payslip(gross, @plan.payroll_taxes).net)} net)"
}

fn Report.share(self, count: Int) -> Text { percent_text(count, @forecast.runs) }
