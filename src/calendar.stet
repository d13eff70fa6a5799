// The days that a forecast covers.
import time { Date, YearMonth }

// A day, counted from the first day of the forecast. An earlier day is negative.
pub type Day = Int

pub type MonthCount = Int where 1 <= it <= 120

// In a month that's too short for it, this stands for the last day.
pub type DayOfMonth = Int where 1 <= it <= 31

pub type Calendar { pub readonly dates: List<Date> } where not dates.is_empty()

// Runs to the end of a month, and counts the rest of the starting month as the first. Returns none
// if that would pass the year 9999.
pub fn Calendar.covering(start: Date, months: MonthCount) -> Calendar? {
  last_month = try start.year_month().plus_months(months - 1)
  Calendar { dates: start.through(last_month.last_day()) }
}

pub fn Calendar.day_count(self) -> Size { @dates.size }
pub fn Calendar.first_date(self) -> Date { @dates[0] }
pub fn Calendar.last_date(self) -> Date { @dates[@dates.size - 1] }

// The date may be outside the forecast.
pub fn Calendar.day_of(self, date: Date) -> Day { time.days_between(@first_date(), date) }

pub fn Calendar.covers(self, day: Day) -> Bool { 0 <= day < @dates.size }

// The part of a month that the forecast covers.
pub data Month { name: YearMonth, first_day: Day, last_day: Day }

pub fn Calendar.months(self) -> List<Month> {
  @first_date().year_month().through(@last_date().year_month()).map(name => Month {
    name,
    first_day: max(@day_of(name.first_day()), 0),
    last_day: @day_of(name.last_day()),
  })
}

// Returns the given day of the month after `month`, or none if the forecast ends before it.
pub fn Calendar.day_in_month_after(self, month: Month, day_of_month: DayOfMonth) -> Day? {
  first_of_next = try @dates.get(month.last_day + 1)
  @day_of(first_of_next.with_day(day_of_month))
}

// Scales a monthly limit to the part of the month that's covered, rounding down.
pub fn Month.share_of(self, days_per_month: Int) -> Int {
  days_per_month * (@last_day - @first_day + 1) / time.days_in_month(@name.year, @name.month)
}
