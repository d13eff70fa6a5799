import ./money { Percent }
import ./plan { DaysDone, Price }
import ./samples { calendar_from }
import ./work { InterimTerms }

// Charges for job 0, which takes three days, in February to April 2027. Job 1 has all other days.
fn charges(price: Price, worked: [Day], interim: InterimTerms? = none) -> List<Charge> {
  calendar = calendar_from("2027-02-01", 3)
  var diary = List<Int?>()
  for day in 0..calendar.day_count() {
    diary.push(if worked.has(day) { 0 } else { 1 })
  }

  job = Job { contract: 0, price, first_day: 0, last_day: none, days: 3, monthly_limit: none }
  charges_for(Job { ..job, interim }, 0, diary, calendar.months())
}

test "days are billed at the end of their month, and an idle month has no invoice" {
  expect charges(:per_day(480.5), [3, 27, 59]) == [
    Charge { since: 0, issued: 27, days: 2, net: 961 },
    Charge { since: 59, issued: 88, days: 1, net: 480.5 },
  ]
}

test "a fixed price is billed on the day that the work is finished" {
  expect charges(:fixed(5000), [3, 27, 59]) == [Charge { since: 0, issued: 59, days: 3, net: 5000 }]
}

test "unfinished work at a fixed price isn't billed" { expect charges(:fixed(5000), [3, 27]) == [] }

// What's billed of 100.01, and on which days, if it has an interim on this day.
fn with_interim(day: Day, percent: Percent, worked: [Day], days_done: DaysDone = 0) -> Text {
  charges(:fixed(100.01), worked, InterimTerms { day, percent, days_done })
    .map(charge => "{charge.net} on {charge.issued}")
    .join(", ")
}

test "an interim is sent on its day, with half a cent going up, and the final has the rest" {
  expect charges(:fixed(100.01), [3, 27, 59], InterimTerms { day: 30, percent: 50 }) == [
    Charge { since: 0, issued: 30, days: 2, net: 50.01, stage: :interim },
    Charge { since: 31, issued: 59, days: 1, net: 50, stage: :final },
  ]
}

test "a job that's finished by its interim's day has one invoice" {
  expect with_interim(58, 50, [3, 27, 59]) == "50.01 on 58, 50.00 on 59"
  expect charges(:fixed(5000), [3, 27, 59], InterimTerms { day: each(59, 60, 9999), percent: 50 })
    == charges(:fixed(5000), [3, 27, 59])
}

test "an unfinished job has its interim, if that's sent by the last day" {
  expect with_interim(88, 50, [3, 27]) == "50.01 on 88"
  expect with_interim(89, 50, [3, 27]) == ""
}

test "an interim waits until its share of the job is done" {
  expect with_interim(0, 0.01, [3, 27, 59]) == "0.01 on 3, 100.00 on 59"
  expect with_interim(10, 33.33, [3, 27, 59]) == "33.33 on 10, 66.68 on 59"
  expect with_interim(10, 33.34, [3, 27, 59]) == "33.34 on 27, 66.67 on 59"
}

test "there's no interim if its share is only done with the job, or never" {
  expect with_interim(10, 66.67, [3, 27, 59]) == "100.01 on 59"
  expect with_interim(10, 50, [3]) == ""
  expect with_interim(10, 0.01, []) == ""
}

test "days done before the start count toward the share, but neither the date nor the finish" {
  expect with_interim(1, 25, [3, 27, 59], days_done: 1) == "25.00 on 1, 75.01 on 59"
  expect with_interim(1, 25.01, [3, 27, 59], days_done: 1) == "25.01 on 3, 75.00 on 59"
  expect with_interim(1, 75.01, [3, 27, 59], days_done: 1) == "100.01 on 59"
  expect with_interim(0, 99.99, [], days_done: 36_500) == "100.00 on 0"
}
