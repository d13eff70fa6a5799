// Makes small, crowded plans, whose dates fall before, inside and after the forecast.
import random { Rng }
import time { Date }
import ./money { Amount, Euros, Hundredths }
import ./plan {
  Availability, Bill, Client, Contract, DaysOff, Interim, OpenInvoice, Part, Pay, Plan, Promise,
  Repeat, TaxOwed, Vat, Weekday,
}
import ./samples { date, example_plan }

pub fn random_plan(seed: Int) -> Plan {
  var rng = random.new(seed)
  var plan = Plan {
    ..example_plan(),
    start: days_after(date("2027-12-01"), rng.below(62)),
    months: rng.between(1, 5),
    cash: any_amount(edit rng) * 4,
    floor: any_amount(edit rng) - 1000,
    risk_limit_percent: Hundredths(rng.below(11) * 10),
    pay: Pay {
      gross: any_amount(edit rng),
      day: rng.between(1, 31),
      test_up_to: 6000,
      test_step: 750,
    },
    vat: Vat { percent: 24, due_day: rng.between(1, 31) },
    taxes_owed: [TaxOwed { name: "Tax", amount: any_amount(edit rng), due: any_date(edit rng) }],
    work: any_availability(edit rng),
    clients: [any_client("0", edit rng), any_client("1", edit rng)],
    invoices: [],
    contracts: [],
    bills: [],
  }

  for n in 0..rng.below(4) {
    plan.invoices.push(OpenInvoice {
      number: "{n}",
      client: "{n % 2}",
      total: any_amount(edit rng),
      due: any_date(edit rng),
    })
  }

  for n in 0..rng.below(5) { plan.contracts.push(any_contract(n, edit rng)) }
  for _ in 0..rng.below(4) { plan.bills.push(any_bill(edit rng)) }
  for edit invoice in plan.invoices {
    if rng.chance(0.4) {
      invoice.promise = any_promise(invoice.total, plan.start, edit rng)
    }
  }

  for edit contract in plan.contracts {
    if contract.price is :fixed(_) and rng.chance(0.6) {
      contract.interim = any_interim(plan.start, edit rng)
    }
  }

  if rng.chance(0.5) { plan.work.done_this_month = rng.below(plan.start.day) }
  for edit contract in plan.contracts {
    if contract.days_per_month is not none and rng.chance(0.6) {
      contract.done_this_month = rng.below(min(plan.start.day, 9))
    }
  }

  plan
}

pub fn days_after(start: Date, days: Int) -> Date {
  start.plus_days(days) else panic("a test's dates are far from the year 9999")
}

fn any_date(edit rng: Rng) -> Date { days_after(date("2027-11-01"), rng.below(150)) }
fn any_amount(edit rng: Rng) -> Amount { Euros.units(rng.below(300_000)) }

fn any_availability(edit rng: Rng) -> Availability {
  from = any_date(edit rng)
  weekday_count = rng.below(8)
  Availability {
    weekdays: rng.sample(Weekday.all, weekday_count),
    days_per_month: rng.below(32),
    days_off: [
      DaysOff { from, to: days_after(from, 9) },
      DaysOff { from: any_date(edit rng), to: none },
    ],
  }
}

fn any_client(name: Str, edit rng: Rng) -> Client {
  Client {
    name,
    terms_days: 7 * rng.below(3),
    past_delays: [rng.between(-5, 5), rng.below(30), rng.below(90)],
    never_paid: u32(rng.below(2)),
    vat_percent: if rng.chance(0.3) { 9 } else { none },
  }
}

// The parts are often close enough to overtake each other, and may leave a rest.
pub fn any_promise(total: Amount, start: Date, edit rng: Rng) -> Promise? {
  most_days_late = if rng.chance(0.3) { 0 } else { rng.below(30) }
  var parts = List<Part>(), cents_left = total.units, due = rng.below(30) - most_days_late
  while cents_left > 0 and parts.size < 3 {
    cents = if rng.chance(0.3) { cents_left } else { rng.between(1, cents_left) }
    parts.push(Part { date: days_after(start, due), amount: Euros.units(cents) })
    cents_left -= cents
    due += rng.between(1, 20)
  }

  if parts.is_empty() { return none }
  Promise { chance_percent: Hundredths([0, 60, 90, 100][rng.below(4)]), most_days_late, parts }
}

// A round percent is often met exactly by the days that are done.
pub fn any_interim(start: Date, edit rng: Rng) -> Interim {
  hundredths = if rng.chance(0.5) { 2500 * rng.between(1, 3) } else { rng.between(1, 9999) }
  Interim {
    date: days_after(start, rng.below(70)),
    percent: Hundredths.units(hundredths),
    days_done: if rng.chance(0.5) { rng.below(30) } else { 0 },
  }
}

fn any_contract(n: Int, edit rng: Rng) -> Contract {
  start = any_date(edit rng)
  is_fixed = rng.chance(0.5)
  Contract {
    name: "{n}",
    client: "{n % 2}",
    chance_percent: 80,
    price: if is_fixed { :fixed(any_amount(edit rng)) } else { :per_day(any_amount(edit rng)) },
    start,
    latest_start: days_after(start, rng.below(20)),
    days: rng.between(1, 10),
    most_days: rng.between(10, 40),
    days_per_month: if rng.chance(0.5) { rng.below(9) } else { none },
    until: if not is_fixed and rng.chance(0.5) { days_after(start, rng.below(60)) } else { none },
  }
}

fn any_bill(edit rng: Rng) -> Bill {
  due = any_date(edit rng)
  total = any_amount(edit rng)
  Bill {
    name: "Bill",
    total,
    vat: total.div(6, :down),
    due,
    repeats: Repeat.all[rng.below(Repeat.all.size)],
    until: if rng.chance(0.5) { days_after(due, rng.below(90)) } else { none },
  }
}
