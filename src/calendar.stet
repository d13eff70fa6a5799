// The days that a forecast covers.
import time { Date, YearMonth, epoch_day, month_length }

// A day, counted from the first day of the forecast. An earlier day is negative.
pub type Day = Int

pub type MonthCount = Int where 1 <= it <= 120

// In a month that's too short for it, this stands for the last day.
pub type DayOfMonth = Int where 1 <= it <= 31

pub type Calendar { pub readonly dates: List<Date> } where not dates.is_empty()
  // No date is skipped or repeated, and the last ends a month.
  claim every day, date in @dates { epoch_day(date) == epoch_day(@dates[0]) + day }
  claim falls_on(@dates[@dates.size - 1], 31)

pub spec fn falls_on(date: Date, day_of_month: Int) -> Bool {
  date.day == min(day_of_month, month_length(date.year, date.month))
}

// Goes up by one from each month to the next.
pub spec fn month_number(date: Date) -> Int { 12 * date.year + date.month }

pub spec fn Calendar.month_count(self) -> Int {
  month_number(@last_date()) - month_number(@first_date()) + 1
}

pub spec fn Calendar.spans(self, start: Date, months: Int) -> Bool {
  @first_date() == start and @month_count() == months
}

// Runs to the end of a month, and counts the rest of the starting month as the first. Returns none
// if that would pass the year 9999.
pub fn Calendar.covering(start: Date, months: MonthCount) -> Calendar? {
  claim if result is some(calendar) { calendar.spans(start, months) }

  last_month = try start.year_month().plus_months(months - 1)
  Calendar { dates: start.through(last_month.last_day()) }
}

pub fn Calendar.day_count(self) -> Size { @dates.size }
pub fn Calendar.first_date(self) -> Date { @dates[0] }
pub fn Calendar.last_date(self) -> Date { @dates[@dates.size - 1] }

// The date may be outside the forecast.
pub fn Calendar.day_of(self, date: Date) -> Day {
  claim result == epoch_day(date) - epoch_day(@dates[0])

  time.days_between(@first_date(), date)
}

pub fn Calendar.covers(self, day: Day) -> Bool { 0 <= day < @dates.size }

// The position of the day's month among the forecast's, or none if the day isn't covered.
pub spec fn Calendar.month_of(self, day: Day) -> Int? {
  month_number(try @dates.get(day)) - month_number(@first_date())
}

// The part of a month that the forecast covers.
pub data Month { name: YearMonth, first_day: Day, last_day: Day }

pub spec fn Month.number(self) -> Int { 12 * @name.year + @name.month }

// Whether the month's days are just those whose dates are in it.
pub spec fn Calendar.has_month(self, month: Month) -> Bool {
  0 <= month.first_day <= month.last_day < @dates.size
    and falls_on(@dates[month.last_day], 31)
    and every day, date in @dates {
      (month.first_day <= day <= month.last_day) == (month_number(date) == month.number())
    }
}

// Whether these are all of its months, in order.
pub spec fn Calendar.is_split_into(self, months: [Month]) -> Bool {
  months.size == @month_count() and every at, month in months {
    month.number() == month_number(@first_date()) + at and @has_month(month)
  }
}

pub fn Calendar.months(self) -> List<Month> {
  claim @is_split_into(result)

  first = @first_date().year_month()
  List.filled_by(first.months_until(@last_date().year_month()) + 1, at => {
    @month_named(first.plus_months(at) else panic("no month is after the last date's"))
  })
}

fn Calendar.month_named(self, name: YearMonth) -> Month {
  claim result.name == name
  claim if month_number(@first_date()) <= result.number() <= month_number(@last_date()) {
    @has_month(result)
  }

  Month { name, first_day: max(@day_of(name.first_day()), 0), last_day: @day_of(name.last_day()) }
}

// Returns the given day of the month after `month`, or none if the forecast ends before it.
pub fn Calendar.day_in_month_after(self, month: Month, day_of_month: DayOfMonth) -> Day? {
  claim if @has_month(month) {
    (if result is some(day) { @covers(day) }) and every day, date in @dates {
      (result == day) == (month_number(date) == month.number() + 1 and falls_on(date, day_of_month))
    }
  }

  claim if @has_month(month) {
    (result is none) == (month.number() == month_number(@last_date()))
  }

  first_of_next = try @dates.get(month.last_day + 1)
  prove if @has_month(month) { month_number(first_of_next) == month.number() + 1 } by {
    next_month_follows(@dates[month.last_day], first_of_next)
  }

  @day_of(first_of_next.with_day(day_of_month))
}

proof fn next_month_follows(last: Date, next: Date) {
  require falls_on(last, 31), epoch_day(next) == epoch_day(last) + 1
  claim month_number(next) == month_number(last) + 1

  if last.plus_months(1) is some(between) { time.epoch_day_is_monotonic(last, between) }
}

// Scales a monthly limit to the part of the month that's covered, rounding down.
pub fn Month.share_of(self, days_per_month: Int) -> Int {
  claim result == @exact_share_of(days_per_month)

  days_per_month * (@last_day - @first_day + 1) / time.days_in_month(@name.year, @name.month)
}

pub spec fn Month.exact_share_of(self, days_per_month: Int) -> Int {
  days_per_month * (@last_day - @first_day + 1) / month_length(@name.year, @name.month)
}
