// Turns the days in a diary into what clients are charged for them.
import ./calendar { Day, Month }
import ./money { Amount, Euros, percent_of }
import ./work { Job, days_sold }

// Covers a job's days from `since` through `issued`, and is sent that evening. `net` has no VAT.
pub data Charge { since: Day, issued: Day, days: Int, net: Euros, stage: Stage? = none }

// Only a fixed price that's split in two has stages.
pub type Stage = interim | final

pub spec fn is_for_work_done(charge: Charge, position: Int, diary: [Int?]) -> Bool {
  0 <= charge.since <= charge.issued < diary.size
    and charge.days == days_sold(diary[charge.since..=charge.issued], position)
}

// A fixed price isn't earned until all the job's days are done.
pub spec fn is_earned(charge: Charge, job: Job) -> Bool {
  match job.price {
    :per_day(rate) => charge.net == rate * charge.days
    :fixed(price) => charge.net == price and charge.days == job.days
  }
}

// No day is on two charges.
pub spec fn are_apart(charges: [Charge]) -> Bool {
  every later in 0..charges.size {
    every earlier in 0..later { charges[earlier].issued < charges[later].since }
  }
}

// The days that a job has a right to bill, once `worked` of them are done.
pub spec fn billable_days(job: Job, worked: Int) -> Int {
  match job.price {
    :per_day(_) => worked
    :fixed(_) => if worked >= job.days { job.days } else { 0 }
  }
}

pub spec fn end_together(months: [Month], diary: [Int?]) -> Bool {
  months.last() is some(month) and month.last_day == diary.size - 1
}

// `position` is the number that stands for the job in the diary.
pub fn charges_for(job: Job, position: Int, diary: [Int?], months: [Month]) -> List<Charge> {
  claim every charge in result { is_for_work_done(charge, position, diary) }
  claim are_apart(result)
  claim every charge in result { is_earned(charge, job) }
  claim if job.price is :fixed(_) { result.size <= 1 }
  claim if end_together(months, diary) {
    result.sum(charge => charge.days) == billable_days(job, days_sold(diary, position))
  }

  match job.price {
    :per_day(rate) => monthly_charges(rate, position, diary, months)
    :fixed(price) => fixed_charges(price, job, position, diary)
  }
}

fn monthly_charges(rate: Amount, position: Int, diary: [Int?], months: [Month]) -> List<Charge> {
  claim every charge in result {
    is_for_work_done(charge, position, diary) and charge.net == rate * charge.days
  }

  claim are_apart(result)
  claim if end_together(months, diary) {
    result.sum(charge => charge.days) == days_sold(diary, position)
  }

  var charges = List<Charge>(), since = 0
  for at, month in months {
    invariant 0 <= since <= diary.size and if at > 0 { since == months[at - 1].last_day + 1 }
    invariant charges.sum(charge => charge.days) == days_sold(diary[..since], position)

    // The next charge starts after all the others end, which is why no day is billed twice.
    invariant every charge in charges { charge.issued < since }

    days = diary[since..month.last_day + 1].count(sold => sold == position)
    if days > 0 {
      charges.push(Charge { since, issued: month.last_day, days, net: rate * days })
    }

    since = month.last_day + 1
  }

  charges
}

fn fixed_charges(price: Amount, job: Job, position: Int, diary: [Int?]) -> List<Charge> {
  finished = finishing_day(job, position, diary)
  interim = interim_charge(price, job, position, diary)
    else return [Charge { since: 0, issued: finished else return [], days: job.days, net: price }]

  final = Charge {
    since: interim.issued + 1,
    issued: finished else return [interim],
    days: job.days - interim.days,
    net: price - interim.net,
    stage: :final,
  }

  [interim, final]
}

// Work is billed only after it's done, so an interim waits past its day for its share of the job.
// There's none if the job is finished by then.
fn interim_charge(price: Amount, job: Job, position: Int, diary: [Int?]) -> Charge? {
  terms = try job.interim
  var done = 0
  for day, sold in diary {
    if sold == position { done += 1 }
    if done == job.days { return none }
    if day >= terms.day and done * 10_000 >= job.days * terms.percent.units {
      net = percent_of(price, terms.percent)
      return Charge { since: 0, issued: day, days: done, net, stage: :interim }
    }
  }

  none
}

fn finishing_day(job: Job, position: Int, diary: [Int?]) -> Day? {
  claim if result is some(day) {
    0 <= day < diary.size and days_sold(diary[..=day], position) == job.days
  } else {
    days_sold(diary, position) < job.days
  }

  var done = 0
  for day, sold in diary {
    if sold == position { done += 1 }
    if done == job.days { return day }
  }

  none
}
