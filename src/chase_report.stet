// Words the list of whom to chase.
import unicode
import ./calendar { Calendar, Day }
import ./chase { Chase }
import ./money { show }
import ./simulation { Simulation }
import ./wording { heading, percent_text }

pub fn render(simulation: Simulation, chase: Chase) -> Text {
  risk = percent_text(chase.short_runs, chase.runs)
  """
    {heading("Open invoices", simulation, chase.runs)}

    At a monthly pay of {show(simulation.plan.pay.gross)} gross, {risk} of runs are short.

    {invoice_table(simulation, chase)}
    """
}

fn invoice_table(simulation: Simulation, chase: Chase) -> Text {
  if chase.invoices.is_empty() { return "No invoices are open.\n" }

  var rows: List<List<Text>> = [
    ["", "", "", "Paid by,", "Paid by,", "Short if", "Short if"],
    ["Invoice", "Client", "Total", "median", "bad", "paid now", "never paid"],
  ]
  for outlook in chase.invoices {
    invoice = simulation.plan.invoices[outlook.invoice]
    rows.push([
      invoice.number,
      invoice.client,
      show(invoice.total),
      date_or_unpaid(outlook.median_paid_by, simulation.calendar),
      date_or_unpaid(outlook.bad_paid_by, simulation.calendar),
      percent_text(outlook.short_if_paid_now, chase.runs),
      percent_text(outlook.short_if_never_paid, chase.runs),
    ])
  }

  unicode.format_table(rows, [:left, :left, :right, :left, :left, :right, :right])
}

fn date_or_unpaid(paid_by: Day?, calendar: Calendar) -> Text {
  if paid_by is some(day) { "{calendar.dates[day]}" } else { "unpaid" }
}
