// Values that several modules' tests start from.
import time { Date }
import ./calendar { Calendar, MonthCount }
import ./plan { Plan }
import ./plan_file

pub fn date(text: Str) -> Date { Date.parse(text) else panic("a test's date is valid") }

pub fn calendar_from(start: Str, months: MonthCount) -> Calendar {
  Calendar.covering(date(start), months) else panic("a test's calendar ends before the year 9999")
}

pub const example_text: Str = embed "../example.jsonc"

pub fn example_plan() -> Plan { plan_file.parse(example_text) }

// A plan that leaves nothing to chance, and is small enough to work out by hand.
pub const certain_text: Str = embed "../test/certain.jsonc"

pub fn certain_plan() -> Plan { plan_file.parse(certain_text) }

// The margin is about four standard deviations for 4,000 draws.
pub fn is_near(count: Int, expected: Int) -> Bool { (count - expected).abs() < 125 }
