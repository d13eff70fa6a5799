import ./plan { Delay }
import ./samples { is_near }

fn client_with(take past_delays: List<Delay>, never_paid: u32 = 0) -> Client {
  Client { name: "Tamm", terms_days: 14, past_delays, never_paid, vat_percent: none }
}

fn draws(client: Client, due: Day) -> List<Day?> {
  var rng = random.new(1), days = List<Day?>()
  for _ in 0..4000 { days.push(draw_payment_day(client, due, edit rng)) }
  days
}

test "each past outcome is equally likely, and an early payment counts as on time" {
  days = draws(client_with([-3, 20, 20], never_paid: 1), 10)
  expect days.all(day => day is some(10) | some(30) | none)
  expect is_near(days.count(day => day == 10), 1000)
  expect is_near(days.count(day => day is none), 1000)
}

test "an overdue invoice only draws what it hasn't outlasted, so a loss grows likelier" {
  days = draws(client_with([0, 5, 19, 20], never_paid: 1), -20)
  expect days.all(day => day is some(0) | none)
  expect is_near(days.count(day => day is none), 2000)
}

test "an invoice that's later than ever isn't paid" {
  client = client_with([0, 20])
  expect not is_past_hope(client, -20)
  expect is_past_hope(client, -21)
  expect draws(client, -21).all(day => day is none)
}
