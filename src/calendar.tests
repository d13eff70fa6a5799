import ./samples { calendar_from, date }

test "the first month is partial, and a leap February is whole" {
  calendar = calendar_from("2028-01-20", 3)
  expect calendar.last_date() == date("2028-03-31")
  expect calendar.months().map(month => (month.first_day, month.last_day))
    == [(0, 11), (12, 40), (41, 71)]
  expect calendar.day_of(date("2028-01-19")) == -1
  expect [-1, 0, 71, 72].map(day => calendar.covers(day)) == [false, true, true, false]
}

test "the 31st of a short month is its last day, and the last month has none after it" {
  calendar = calendar_from("2027-01-01", 3)
  expect calendar.months().map(month => calendar.day_in_month_after(month, 31)) == [58, 89, none]
}

test "a calendar can end with the year 9999, but not pass it" {
  expect calendar_from("9999-12-31", 1).day_count() == 1
  expect Calendar.covering(date("9999-12-31"), 2) is none
}
