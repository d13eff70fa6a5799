import ./plan { DaysPerMonth }
import ./samples { calendar_from, date, example_plan }

fn job_of(days: WorkDays, first_day: Day = 0) -> Job {
  Job { contract: 0, price: :per_day(1), first_day, last_day: none, days, monthly_limit: none }
}

// Draws the diary of someone who works Monday to Friday, with a digit for each day that's sold.
fn drawn_diary(jobs: [Job], calendar: Calendar, days_per_month: DaysPerMonth) -> List<Text> {
  working_days = calendar.dates.map(day => day.weekday() <= 5)
  diary = schedule(jobs, working_days, calendar.months(), MonthlyLimit { days: days_per_month })
  marks: List<Text> = diary.map(sold => if sold is some(job) { "{job}" } else { "." })
  calendar.months().map(month => marks[month.first_day..=month.last_day].join(""))
}

test "the job that's listed first takes over, and the other waits" {
  expect drawn_diary([job_of(4, first_day: 3), job_of(6)], calendar_from("2027-02-01", 1), 31)
    == ["11100..00111................"]
}

test "work beyond the owner's monthly limit, or the client's, moves to the next month" {
  jobs = [Job { ..job_of(9), monthly_limit: MonthlyLimit { days: 2 } }, job_of(7)]
  expect drawn_diary(jobs, calendar_from("2027-02-01", 2), 6)
    == ["00111..1....................", "00111.........................."]
}

test "the job that's listed first gets its days, though they come late in a full month" {
  workshop = Job { ..job_of(3, first_day: 23), last_day: 25 }
  expect drawn_diary([workshop, job_of(20)], calendar_from("2027-02-01", 2), 8)
    == ["11111..................000..", "11111..111....................."]
}

test "a job's days are the same with or without the jobs that are listed after it" (seed: Int) {
  var rng = random.new(seed), jobs = List<Job>()
  for _ in 0..4 {
    first_day = rng.below(60)
    jobs.push(Job {
      ..job_of(rng.between(1, 30), first_day),
      last_day: if rng.chance(0.5) { first_day + rng.below(30) } else { none },
      monthly_limit: if rng.chance(0.5) { MonthlyLimit { days: rng.below(12) } } else { none },
    })
  }

  calendar = calendar_from("2027-02-08", 3)
  days_per_month = rng.below(24)
  var expected = drawn_diary(jobs, calendar, days_per_month)
  for kept in reverse 0..jobs.size {
    expected = expected.map(month => month.replace("{kept}", "."))
    expect drawn_diary(jobs[..kept], calendar, days_per_month) == expected
  }
}

test "half a month has half the limits" {
  jobs = [Job { ..job_of(9), monthly_limit: MonthlyLimit { days: 5 } }, job_of(9)]
  expect drawn_diary(jobs, calendar_from("2027-02-15", 1), 12) == ["00111..1......"]
}

test "a job stops on its last day, done or not" {
  expect drawn_diary([Job { ..job_of(20), last_day: 7 }], calendar_from("2027-02-15", 1), 31)
    == ["00000..0......"]
}

test "weekends and days off aren't working days" {
  work = example_plan().work
  for day in ["2027-01-11", "2027-01-15", "2027-02-25", "2027-06-22", "2027-07-26"] {
    expect is_working_day(work, date(day))
  }

  for day in ["2027-01-16", "2027-01-17", "2027-02-24", "2027-06-23", "2027-12-31"] {
    expect not is_working_day(work, date(day))
  }
}

test "a contract is won as often as its chance says, anywhere in its ranges" {
  plan = example_plan()
  calendar = plan.calendar()
  contracts = [
    Contract { ..plan.contracts[0], chance_percent: 0 },
    plan.contracts[0],
    plan.contracts[2],
  ]
  var rng = random.new(1), jobs = List<Job>()
  for _ in 0..2000 { jobs.append(win_jobs(contracts, calendar, edit rng)) }

  expect jobs.count(job => job.contract == 0) == 0
  expect jobs.count(job => job.contract == 1 and job.first_day == 0 and job.last_day == 354) == 2000
  likely = jobs.filter(job => job.contract == 2)
  expect 1320 < likely.size < 1480
  starts = likely.map(job => calendar.dates[job.first_day])
  expect starts.min() == date("2027-03-15") and starts.max() == date("2027-05-31")
  sizes = likely.map(job => Int(job.days))
  expect sizes.min() == 25 and sizes.max() == 40
}

test "each job has its own contract's terms, even after one that was lost" {
  plan = example_plan()
  contracts = [
    Contract { ..plan.contracts[2], chance_percent: 0 },
    plan.contracts[0],
    Contract { ..plan.contracts[1], start: date("2027-02-01"), most_days: none },
  ]
  var rng = random.new(1)
  expect win_jobs(contracts, plan.calendar(), edit rng) == [
    Job {
      contract: 1,
      price: :per_day(480),
      first_day: 0,
      last_day: 354,
      days: 60,
      monthly_limit: MonthlyLimit { days: 5 },
    },
    Job {
      contract: 2,
      price: :fixed(15_000),
      first_day: 21,
      last_day: none,
      days: 25,
      monthly_limit: none,
    },
  ]
}
