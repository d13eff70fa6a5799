// The wording that more than one command's report uses.
import ./ledger { Movement }
import ./money { Hundredths }
import ./plan { Plan }
import ./simulation { Simulation }

pub fn heading(title: Str, simulation: Simulation, runs: Int) -> Text {
  calendar = simulation.calendar
  played = "{runs.with_noun("run", "runs")}, seed {simulation.seed}"
  "{title} from {calendar.first_date()} to {calendar.last_date()}, in euros ({played})"
}

pub fn outgoing_name(plan: Plan, movement: Movement) -> Text {
  match movement {
    :receipt(_, _) => panic("a receipt isn't an outgoing")
    :bill(bill, _) => plan.bills[bill].name
    :earlier_tax(tax, _) => plan.taxes_owed[tax].name
    :vat(_) => "VAT"
    :net_pay => "Net pay"
    :payroll_taxes => "Payroll taxes"
  }
}

// This rounds up, so that a rare shortfall never reads as 0.00%, nor a risk over the limit as at
// it.
pub fn percent_text(count: Int, total: Int) -> Text {
  "{Hundredths.units((count * 10_000).ceil_div(total))}%"
}
