// Values that several modules' tests start from.
import time { Date }
import ./calendar { Calendar, MonthCount }
import ./money { Amount }
import ./plan { Bill, Contract, OpenInvoice, Part, Plan, Price, Repeat, WorkDays }
import ./plan_file

pub fn date(text: Str) -> Date { Date.parse(text) else panic("a test's date is valid") }

pub fn calendar_from(start: Str, months: MonthCount) -> Calendar {
  Calendar.covering(date(start), months) else panic("a test's calendar ends before the year 9999")
}

pub const example_text: Str = embed "../example.jsonc"

pub fn example_plan() -> Plan { plan_file.parse(example_text) }

// A plan that leaves nothing to chance, and is small enough to work out by hand.
pub const certain_text: Str = embed "../test/certain.jsonc"

pub fn certain_plan() -> Plan { plan_file.parse(certain_text) }

// A signed contract, with no range, limit or interim.
pub fn contract(
  name: Str,
  client: Str,
  price: Price,
  days: WorkDays,
  start: Str = "2027-02-01",
) -> Contract {
  Contract {
    name,
    client,
    chance_percent: 100,
    price,
    start: date(start),
    latest_start: none,
    days,
    most_days: none,
    days_per_month: none,
    until: none,
  }
}

pub fn invoice(number: Str, client: Str, total: Amount, due: Str) -> OpenInvoice {
  OpenInvoice { number, client, total, due: date(due) }
}

pub fn part(due: Str, amount: Amount) -> Part { Part { date: date(due), amount } }

pub fn bill(name: Str, total: Amount, due: Str, repeats: Repeat, vat: Amount = 0) -> Bill {
  Bill { name, total, vat, due: date(due), repeats, until: none }
}

// The margin is about four standard deviations for 4,000 draws.
pub fn is_near(count: Int, expected: Int) -> Bool { (count - expected).abs() < 125 }
