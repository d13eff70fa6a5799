import ./plan { Price }
import ./samples { calendar_from }

// Charges for job 0, which takes three days, in February to April 2027. Job 1 has all other days.
fn charges(price: Price, worked: [Day]) -> List<Charge> {
  calendar = calendar_from("2027-02-01", 3)
  var diary = List<Int?>()
  for day in 0..calendar.day_count() {
    diary.push(if worked.has(day) { 0 } else { 1 })
  }

  job = Job { contract: 0, price, first_day: 0, last_day: none, days: 3, days_per_month: none }
  charges_for(job, 0, diary, calendar.months())
}

test "days are billed at the end of their month, and an idle month has no invoice" {
  expect charges(:per_day(480.5), [3, 27, 59]) == [
    Charge { since: 0, issued: 27, days: 2, net: 961 },
    Charge { since: 59, issued: 88, days: 1, net: 480.5 },
  ]
}

test "a fixed price is billed on the day that the work is finished" {
  expect charges(:fixed(5000), [3, 27, 59]) == [Charge { since: 0, issued: 59, days: 3, net: 5000 }]
}

test "unfinished work at a fixed price isn't billed" { expect charges(:fixed(5000), [3, 27]) == [] }
