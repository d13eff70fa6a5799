// When a client pays. Each invoice repeats what happened to one of that client's past invoices.
import random { Rng }
import ./calendar { Day }
import ./plan { Client }

// An early payment isn't counted on, so it stands for one that's on time.
fn day_after_delay(due: Day, delay: Int) -> Day { due + max(delay, 0) }

// The invoice is unpaid when the forecast starts, which rules out the delays that it has outlasted.
fn possible_days(client: Client, due: Day) -> List<Day> {
  client.past_delays.map(delay => day_after_delay(due, delay)).filter(day => day >= 0)
}

// Whether the invoice is already later than any that this client went on to pay.
pub fn is_past_hope(client: Client, due: Day) -> Bool { possible_days(client, due).is_empty() }

// Returns none if the client never pays.
pub fn draw_payment_day(client: Client, due: Day, edit rng: Rng) -> Day? {
  claim if result is some(day) { day >= 0 and day >= due }

  days = possible_days(client, due)
  if days.is_empty() { return none }
  drawn = rng.below(days.size + client.never_paid)
  if drawn < days.size { days[drawn] } else { none }
}
