// Winning contracts, and sharing the owner's working days among them.
import random { Rng }
import time { Date }
import ./calendar { Calendar, Day, Month }
import ./money { Percent }
import ./monthly_limit { MonthlyLimit }
import ./plan { Availability, Contract, DaysDone, Plan, Price, Weekday, WorkDays }

// A contract that was won in one run, with its start and its size settled.
pub data Job {
  contract: Int,  // This is its position in the plan.
  price: Price,
  first_day: Day,
  last_day: Day?,
  days: WorkDays,
  monthly_limit: MonthlyLimit?,
  interim: InterimTerms? = none,
}

// `days_done` were worked before the plan's start, so they aren't among the job's `days`.
pub data InterimTerms { day: Day, percent: Percent, days_done: DaysDone = 0 }

// Luck settles only the start and the size, each within the contract's range.
pub spec fn has_terms_of(job: Job, contract: Contract, calendar: Calendar) -> Bool {
  job.price == contract.price
    and job.monthly_limit?.days == contract.days_per_month
    and (if job.monthly_limit is some(limit) { limit.done_this_month == contract.done_this_month })
    and contract.days <= job.days <= (contract.most_days else contract.days)
    and job.first_day >= max(calendar.day_of(contract.start), 0)
    and job.first_day <= max(calendar.day_of(contract.latest_start else contract.start), 0)
    and job.last_day == contract.until.map(date => calendar.day_of(date))
    and job.interim?.day == contract.interim.map(interim => calendar.day_of(interim.date))
    and job.interim?.percent == contract.interim?.percent
    and job.interim?.days_done == contract.interim?.days_done
}

// The jobs keep the plan's order, which is their priority, so no contract is won twice. One with no
// chance is never won, and one that's certain always is.
pub spec fn are_won_from(jobs: [Job], contracts: [Contract], calendar: Calendar) -> Bool {
  (every job in jobs {
    0 <= job.contract < contracts.size
      and contracts[job.contract].chance_percent > 0
      and has_terms_of(job, contracts[job.contract], calendar)
  })
    and (every later in 0..jobs.size {
      every earlier in 0..later { jobs[earlier].contract < jobs[later].contract }
    })
    and (every position, contract in contracts {
      if contract.chance_percent == 100 {
        any job in jobs { job.contract == position }
      }
    })
}

pub fn win_jobs(contracts: [Contract], calendar: Calendar, edit rng: Rng) -> List<Job> {
  claim are_won_from(result, contracts, calendar)

  var jobs = List<Job>()
  for position, contract in contracts {
    // The rule holds for the contracts so far.
    invariant are_won_from(jobs, contracts[..position], calendar)

    if rng.below(10_000) >= contract.chance_percent.units { continue }
    earliest = max(calendar.day_of(contract.start), 0)
    latest = max(calendar.day_of(contract.latest_start else contract.start), 0)
    jobs.push(Job {
      contract: position,
      price: contract.price,
      first_day: rng.between(earliest, latest),
      last_day: contract.until.map(date => calendar.day_of(date)),
      days: rng.between(contract.days, contract.most_days else contract.days),
      monthly_limit: contract.days_per_month.map(days => MonthlyLimit {
        days,
        done_this_month: contract.done_this_month,
      }),
      interim: contract.interim.map(interim => InterimTerms {
        day: calendar.day_of(interim.date),
        percent: interim.percent,
        days_done: interim.days_done,
      }),
    })
  }

  jobs
}

pub spec fn works_on(date: Date, work: Availability) -> Bool {
  (any weekday in work.weekdays { weekday_number(weekday) == time.weekday_of(date) })
    and every off in work.days_off { date < off.from or date > (off.to else off.from) }
}

pub spec fn weekday_number(weekday: Weekday) -> Int {
  match weekday {
    :mon => 1
    :tue => 2
    :wed => 3
    :thu => 4
    :fri => 5
    :sat => 6
    :sun => 7
  }
}

pub fn is_working_day(work: Availability, date: Date) -> Bool {
  claim result == works_on(date, work)

  work.weekdays.has(Weekday.all[date.weekday() - 1])
    and not work.days_off.any(off => off.from <= date <= (off.to else off.from))
}

// For each day, the position of the job that it's sold to. There's no room for a second.
pub type Diary = List<Int?>

pub spec fn days_sold(diary: [Int?], job: Int) -> Int { diary.count(sold => sold == job) }

pub spec fn may_sell(day: Day, job: Int, jobs: [Job], working_days: [Bool]) -> Bool {
  0 <= day < working_days.size
    and working_days[day]
    and 0 <= job < jobs.size
    and jobs[job].first_day <= day <= (jobs[job].last_day else day)
}

// `page` is the month's part of the diary.
pub spec fn is_within_job_limits(page: [Int?], month: Month, jobs: [Job]) -> Bool {
  every at, job in jobs {
    if job.monthly_limit is some(most) { days_sold(page, at) <= most.exact_days_in(month) }
  }
}

// No month has more days sold than the owner allows, in all, or than a job does.
pub spec fn keeps_monthly_limits(
  diary: [Int?],
  months: [Month],
  jobs: [Job],
  owner_limit: MonthlyLimit,
) -> Bool {
  every month in months {
    0 <= month.first_day <= month.last_day < diary.size
      and diary[month.first_day..=month.last_day].count(sold => sold is not none)
        <= owner_limit.exact_days_in(month)
      and is_within_job_limits(diary[month.first_day..=month.last_day], month, jobs)
  }
}

// The first month sells no day beyond a limit, counting the days that the owner says are used.
pub spec fn counts_done_this_month(
  diary: [Int?],
  first_month: Month,
  jobs: [Job],
  plan: Plan,
) -> Bool {
  if not (0 <= first_month.last_day < diary.size) { return false }
  page = diary[..=first_month.last_day]
  all_sold = page.count(sold => sold is not none)
  (if plan.work.done_this_month is some(done) and all_sold > 0 {
    done + all_sold <= plan.work.days_per_month
  })
    and every at, job in jobs {
      if plan.contracts.get(job.contract) is some(contract)
          and contract.days_per_month is some(most)
          and contract.done_this_month is some(done)
          and days_sold(page, at) > 0 {
        done + days_sold(page, at) <= most
      }
    }
}

// Whether the day went to this job, or to one that's listed before it.
spec fn is_sold_up_to(sold: Int?, position: Int) -> Bool { sold is some(job) and job <= position }

// A job goes without a day that it could use only if it needs no more that month, or if the jobs
// up to it have taken that day or all that the owner sells. `booked` is its days before `page`.
spec fn has_had_its_turn(
  position: Int,
  jobs: [Job],
  booked: Int,
  page: [Int?],
  month: Month,
  working_days: [Bool],
  limit: Int,
) -> Bool {
  job = jobs.get(position) else return false
  booked + days_sold(page, position) == job.days
    or (job.monthly_limit is some(most) and days_sold(page, position) == most.exact_days_in(month))
    or page.count(sold => is_sold_up_to(sold, position)) == limit
    or every offset, sold in page {
      if may_sell(month.first_day + offset, position, jobs, working_days) {
        is_sold_up_to(sold, position)
      }
    }
}

// No job loses a day to one that's listed after it, or to idleness.
pub spec fn serves_in_order(
  diary: [Int?],
  months: [Month],
  jobs: [Job],
  working_days: [Bool],
  owner_limit: MonthlyLimit,
) -> Bool {
  every month in months {
    0 <= month.first_day <= month.last_day < diary.size and every position in 0..jobs.size {
      has_had_its_turn(
        position,
        jobs,
        days_sold(diary[..month.first_day], position),
        diary[month.first_day..=month.last_day],
        month,
        working_days,
        owner_limit.exact_days_in(month),
      )
    }
  }
}

// In each month, the jobs take turns to book their earliest free days, until its limit is reached.
pub fn schedule(
  jobs: [Job],
  working_days: [Bool],
  months: [Month],
  owner_limit: MonthlyLimit,
) -> Diary {
  proved require every month in months { month.first_day <= month.last_day }
  claim every day, sold in result {
    if sold is some(job) { may_sell(day, job, jobs, working_days) }
  }

  claim every position, job in jobs { days_sold(result, position) <= job.days }
  claim keeps_monthly_limits(result, months, jobs, owner_limit)
  claim serves_in_order(result, months, jobs, working_days, owner_limit)
  claim if months.last() is some(last) { result.size == last.last_day + 1 }

  var diary: Diary = [], days_booked = List.filled(jobs.size, 0)
  for month in months {
    invariant every at, job in jobs {
      days_sold(diary, at) == days_booked[at] and days_booked[at] <= job.days
    }

    if month.first_day != diary.size { panic("a calendar's months follow one another") }
    diary.append(
      schedule_month(jobs, working_days, month, owner_limit.days_in(month), edit days_booked)
    )
  }

  diary
}

fn schedule_month(
  jobs: [Job],
  working_days: [Bool],
  month: Month,
  limit: Size,
  edit days_booked: [Int],
) -> List<Int?> {
  require days_booked.size == jobs.size
  proved require every at, job in jobs { days_booked[at] <= job.days }
  proved require month.first_day <= month.last_day
  claim result.size == month.last_day - month.first_day + 1
  claim result.count(sold => sold is not none) <= limit
  claim is_within_job_limits(result, month, jobs)
  claim every offset, sold in result {
    if sold is some(job) { may_sell(month.first_day + offset, job, jobs, working_days) }
  }

  claim every at, job in jobs {
    days_booked[at] == (old days_booked)[at] + days_sold(result, at) and days_booked[at] <= job.days
  }

  claim every at in 0..jobs.size {
    has_had_its_turn(at, jobs, (old days_booked)[at], result, month, working_days, limit)
  }

  var page = List<Int?>.filled(month.last_day - month.first_day + 1, none), days_left = limit
  for position, job in jobs {
    invariant page.size == month.last_day - month.first_day + 1
    invariant page.count(sold => sold is not none) == limit - days_left
    invariant every offset, sold in page {
      if sold is some(at) {
        at < position and may_sell(month.first_day + offset, at, jobs, working_days)
      }
    }

    invariant is_within_job_limits(page, month, jobs)
    invariant every at, each in jobs {
      days_booked[at] == (old days_booked)[at] + days_sold(page, at)
        and days_booked[at] <= each.days
    }

    invariant every at in 0..position {
      has_had_its_turn(at, jobs, (old days_booked)[at], page, month, working_days, limit)
    }

    var wanted = min(job.days - days_booked[position], days_left)
    if job.monthly_limit is some(most) { wanted = min(wanted, most.days_in(month)) }
    booked = book_days(edit page, position, jobs, working_days, month, wanted)
    days_booked[position] += booked
    days_left -= booked
  }

  page
}

// Gives the job its earliest free days in the month, up to `wanted`, and returns how many it got.
fn book_days(
  edit page: [Int?],
  position: Int,
  jobs: [Job],
  working_days: [Bool],
  month: Month,
  wanted: Size,
) -> Size {
  require page.size == month.last_day - month.first_day + 1
  claim result <= wanted and is_booking(old page, page, position, result)
  claim every offset, sold in page {
    if may_sell(month.first_day + offset, position, jobs, working_days) {
      sold is not none or result == wanted
    } else {
      sold == (old page)[offset]
    }
  }

  job = jobs[position]
  first_day = max(month.first_day, job.first_day)
  last_day = min(month.last_day, job.last_day else month.last_day)
  var booked = 0
  for day in first_day..last_day + 1 {
    if booked == wanted { break }
    edit sold = page[day - month.first_day]
    if working_days[day] and sold is none {
      sold = position
      booked += 1
    }
  }

  booked
}

// The only change is that `count` free days went to this job.
spec fn is_booking(before: [Int?], after: [Int?], position: Int, count: Int) -> Bool {
  after.size == before.size
    and (every offset, sold in after {
      sold == before[offset] or (before[offset] is none and sold == position)
    })
    and after.count(sold => sold is not none) == before.count(sold => sold is not none) + count
    and every job: Int {
      days_sold(after, job) == days_sold(before, job) + if job == position { count } else { 0 }
    }
}
