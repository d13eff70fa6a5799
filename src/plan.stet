// What the owner enters. example.jsonc explains each field.
import json { Json }
import time { Date }
import ./calendar { Calendar, DayOfMonth, MonthCount }
import ./money { Amount, Balance, Percent }
import ./payroll { PayrollTaxes }

pub type Name = Text
  where not it.is_blank(), "can't be blank",
    not it.chars.any(c => c.is_unsafe_to_print()), "can't have control characters"

// These stop at a hundred years, which keeps days and their prices far from overflow.
pub type Wait = Int where 0 <= it <= 36_500
pub type Delay = Int where -36_500 <= it <= 36_500
pub type WorkDays = Int where 1 <= it <= 36_500
pub type DaysDone = Int where 0 <= it <= 36_500

pub type DaysPerMonth = Int where 0 <= it <= 31

// plan_checks has the upper limit, so that its message can name the contract.
pub type DoneThisMonth = Int where it >= 0

pub data Plan is Json {
  start: Date,
  months: MonthCount,
  cash: Balance,
  floor: Balance,
  risk_limit_percent: Percent,
  pay: Pay,
  payroll_taxes: PayrollTaxes,
  vat: Vat,
  taxes_owed: List<TaxOwed>,  // This has no default, since it's easy to forget.
  work: Availability,
  clients: List<Client> = [],
  invoices: List<OpenInvoice> = [],
  contracts: List<Contract> = [],
  bills: List<Bill> = [],
} where Calendar.covering(start, months) is not none, "the forecast must end by the year 9999"

const max_pay_steps = 10_000

pub data Pay { gross: Amount, day: DayOfMonth, test_up_to: Amount, test_step: Amount }
  where test_step > 0, "test_step must be above 0",
    test_up_to <= test_step * max_pay_steps, "test_step must reach test_up_to in 10,000 steps"

pub data Vat { percent: Percent, due_day: DayOfMonth }
pub data TaxOwed { name: Name, amount: Amount, due: Date }

pub type Weekday = mon | tue | wed | thu | fri | sat | sun

pub data Availability {
  weekdays: List<Weekday>,
  days_per_month: DaysPerMonth,
  done_this_month: DoneThisMonth? = none,
  days_off: List<DaysOff> = [],
}

pub data DaysOff { from: Date, to: Date? } where from <= (to else from), "to is before from"

pub data Client {
  name: Name,
  terms_days: Wait,
  past_delays: List<Delay>,
  never_paid: u32 = 0,
  vat_percent: Percent?,
}
  where not past_delays.is_empty() or never_paid > 0,
    "past_delays is empty, so give a guess for a new client"

pub data OpenInvoice {
  number: Name,
  client: Name,
  total: Amount,
  due: Date,
  promise: Promise? = none,
}

// plan_checks has all the rules for the parts, so that its message can name the invoice.
pub data Promise { chance_percent: Percent = 100, most_days_late: Wait = 0, parts: List<Part> = [] }
pub data Part { date: Date, amount: Amount }

// What the parts leave of their invoice's total.
pub fn Promise.rest_of(self, total: Amount) -> Amount {
  claim result + @parts.sum(part => part.amount) == total

  Amount.of(total - @parts.sum(part => part.amount))
    else panic("plan_file refuses parts that exceed the total")
}

pub type Price = per_day(Amount) | fixed(Amount)

// plan_checks sees that it suits its contract, so that its message can name that.
pub data Interim { date: Date, percent: Percent, days_done: DaysDone = 0 }

pub data Contract {
  name: Name,
  client: Name,
  chance_percent: Percent,
  price: Price,
  start: Date,
  latest_start: Date?,
  days: WorkDays,
  most_days: WorkDays?,
  days_per_month: DaysPerMonth?,
  done_this_month: DoneThisMonth? = none,
  until: Date?,
  interim: Interim? = none,
}
  where start <= (latest_start else start), "latest_start is before start",
    start <= (until else start), "until is before start",
    days <= (most_days else days), "most_days is less than days",
    until is none or price is :per_day(_), "until is only for work that's priced per day"

pub type Repeat = once | weekly | monthly | quarterly | yearly

pub data Bill {
  name: Name,
  total: Amount,
  vat: Amount = 0,
  due: Date,
  repeats: Repeat,
  until: Date?,
} where vat <= total, "vat is more than total", due <= (until else due), "until is before due"

pub fn Plan.calendar(self) -> Calendar {
  Calendar.covering(@start, @months) else panic("a Plan's `where` says that it has a calendar")
}

pub fn Plan.client(self, name: Str) -> read Client {
  @clients.first_where(client => client.name == name)
    else panic("plan_file refuses a plan that names an unknown client")
}
