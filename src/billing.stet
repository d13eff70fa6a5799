// Turns the days in a diary into what clients are charged for them.
import ./calendar { Day, Month }
import ./money { Amount, Euros, is_percent_of, percent_of }
import ./work { Job, days_sold }

// Covers a job's days from `since` through `issued`, and is sent that evening. `net` has no VAT.
pub data Charge { since: Day, issued: Day, days: Int, net: Euros, stage: Stage? = none }

// Only a fixed price that's split in two has stages.
pub type Stage = interim | final

pub spec fn is_for_work_done(charge: Charge, position: Int, diary: [Int?]) -> Bool {
  0 <= charge.since <= charge.issued < diary.size
    and charge.days == days_sold(diary[charge.since..=charge.issued], position)
}

// Apart from its interim, a fixed price isn't earned until all the job's days are done.
pub spec fn is_earned(charge: Charge, job: Job, position: Int, diary: [Int?]) -> Bool {
  match job.price {
    :per_day(rate) => charge.stage is none and charge.net == rate * charge.days
    :fixed(price) => match charge.stage {
      none => charge.net == price and charge.days == job.days
      some(:interim) => job.interim is some(terms)
        and is_percent_of(charge.net, price, terms.percent)
        and may_send_interim(charge.issued, job, position, diary)
      some(:final) => job.interim is some(terms)
        and is_percent_of(price - charge.net, price, terms.percent)
        and days_sold_by(charge.issued, position, diary) == job.days
    }
  }
}

pub spec fn days_sold_by(day: Day, position: Int, diary: [Int?]) -> Int {
  if 0 <= day < diary.size { days_sold(diary[..=day], position) } else { 0 }
}

// Whether the interim's day has come and its share of the job is done, but the job isn't finished.
pub spec fn may_send_interim(day: Day, job: Job, position: Int, diary: [Int?]) -> Bool {
  worked = days_sold_by(day, position, diary)
  job.interim is some(terms)
    and terms.day <= day
    and (terms.days_done + job.days) * terms.percent.units <= (terms.days_done + worked) * 10_000
    and worked < job.days
}

// The interim comes first, and is never later than it has to be.
pub spec fn sends_interim_promptly(
  charges: [Charge],
  job: Job,
  position: Int,
  diary: [Int?],
) -> Bool {
  every day in 0..diary.size {
    if may_send_interim(day, job, position, diary) {
      charges.first() is some(first) and first.stage == :interim and first.issued <= day
    }
  }
}

// Whether `billed` is at most `worked / days` of the price, and half a cent for rounding.
pub spec fn is_worked_for(billed: Euros, price: Euros, worked: Int, days: Int) -> Bool {
  2 * billed.units * days <= 2 * price.units * worked + days
}

// The client is never billed for more of the price than has been worked for, counting the days from
// before the plan's start.
pub spec fn is_never_ahead_of_work(
  charges: [Charge],
  price: Euros,
  job: Job,
  position: Int,
  diary: [Int?],
) -> Bool {
  days_done = job.interim?.days_done else 0
  every at, charge in charges {
    billed = charges[..=at].sum(each => each.net)
    worked = days_sold_by(charge.issued, position, diary)
    is_worked_for(billed, price, days_done + worked, days_done + job.days)
  }
}

// `charges` are all of the job's. Once it's finished, they add up to its price.
pub spec fn keeps_fixed_price(charges: [Charge], job: Job, position: Int, diary: [Int?]) -> Bool {
  if job.price is :fixed(price) {
    (if days_sold(diary, position) >= job.days { charges.sum(charge => charge.net) == price })
      and is_never_ahead_of_work(charges, price, job, position, diary)
      and sends_interim_promptly(charges, job, position, diary)
      and charges.count(charge => charge.stage == :interim) <= 1
  }
}

// No day is on two charges.
pub spec fn are_apart(charges: [Charge]) -> Bool {
  every later in 0..charges.size {
    every earlier in 0..later { charges[earlier].issued < charges[later].since }
  }
}

// Whether `billed` is all the days that a job has a right to bill, once `worked` of them are done.
pub spec fn are_billable_days(billed: Int, job: Job, worked: Int) -> Bool {
  match job.price {
    :per_day(_) => billed == worked
    :fixed(_) if worked >= job.days => billed == job.days
    :fixed(_) => if job.interim is none { billed == 0 } else { billed <= worked }
  }
}

pub spec fn end_together(months: [Month], diary: [Int?]) -> Bool {
  months.last() is some(month) and month.last_day == diary.size - 1
}

// `position` is the number that stands for the job in the diary.
pub fn charges_for(job: Job, position: Int, diary: [Int?], months: [Month]) -> List<Charge> {
  claim every charge in result { is_for_work_done(charge, position, diary) }
  claim are_apart(result)
  claim every charge in result { is_earned(charge, job, position, diary) }
  claim if job.price is :fixed(_) {
    result.size <= if job.interim is none { 1 } else { 2 }
  }

  claim keeps_fixed_price(result, job, position, diary)
  claim if end_together(months, diary) {
    are_billable_days(result.sum(charge => charge.days), job, days_sold(diary, position))
  }

  match job.price {
    :per_day(rate) => monthly_charges(rate, position, diary, months)
    :fixed(price) => fixed_charges(price, job, position, diary)
  }
}

fn monthly_charges(rate: Amount, position: Int, diary: [Int?], months: [Month]) -> List<Charge> {
  claim every charge in result {
    is_for_work_done(charge, position, diary)
      and charge.stage is none
      and charge.net == rate * charge.days
  }

  claim are_apart(result)
  claim if end_together(months, diary) {
    result.sum(charge => charge.days) == days_sold(diary, position)
  }

  var charges = List<Charge>(), since = 0
  for at, month in months {
    invariant 0 <= since <= diary.size and if at > 0 { since == months[at - 1].last_day + 1 }
    invariant charges.sum(charge => charge.days) == days_sold(diary[..since], position)

    // The next charge starts after all the others end, which is why no day is billed twice.
    invariant every charge in charges { charge.issued < since }

    days = diary[since..month.last_day + 1].count(sold => sold == position)
    if days > 0 {
      charges.push(Charge { since, issued: month.last_day, days, net: rate * days })
    }

    since = month.last_day + 1
  }

  charges
}

fn fixed_charges(price: Amount, job: Job, position: Int, diary: [Int?]) -> List<Charge> {
  finished = finishing_day(job, position, diary)
  interim = interim_charge(price, job, position, diary)
    else return [Charge { since: 0, issued: finished else return [], days: job.days, net: price }]

  final = Charge {
    since: interim.issued + 1,
    issued: finished else return [interim],
    days: job.days - interim.days,
    net: price - interim.net,
    stage: :final,
  }

  [interim, final]
}

// Work is billed only after it's done, so an interim waits past its day for its share of the job.
// There's none if the job is finished by then.
fn interim_charge(price: Amount, job: Job, position: Int, diary: [Int?]) -> Charge? {
  claim if result is some(charge) {
    charge.stage == :interim
      and charge.since == 0
      and is_for_work_done(charge, position, diary)
      and may_send_interim(charge.issued, job, position, diary)
      and job.interim is some(terms)
      and is_percent_of(charge.net, price, terms.percent)
      and is_worked_for(
        charge.net,
        price,
        terms.days_done + charge.days,
        terms.days_done + job.days,
      )
  }

  claim every day in 0..(result?.issued else diary.size) {
    not may_send_interim(day, job, position, diary)
  }

  terms = try job.interim
  whole_job = terms.days_done + job.days
  var worked = 0
  for day, sold in diary {
    if sold == position { worked += 1 }
    if worked == job.days { return none }
    if day >= terms.day and (terms.days_done + worked) * 10_000 >= whole_job * terms.percent.units {
      net = percent_of(price, terms.percent)
      return Charge { since: 0, issued: day, days: worked, net, stage: :interim }
    }
  }

  none
}

fn finishing_day(job: Job, position: Int, diary: [Int?]) -> Day? {
  claim if result is some(day) {
    0 <= day < diary.size and days_sold(diary[..=day], position) == job.days
  } else {
    days_sold(diary, position) < job.days
  }

  var worked = 0
  for day, sold in diary {
    if sold == position { worked += 1 }
    if worked == job.days { return day }
  }

  none
}
