// Audits runs of random plans against a slow model, which walks the dates and counts whole cents.
// It takes only a run's luck as given, and calls none of the program's rules.
import time { Date }
import ./chase { InvoiceOutlook, make_chase }
import ./forecast { make_forecast }
import ./money { Euros, Percent }
import ./monthly_limit { MonthlyLimit }
import ./payroll
import ./plan { Bill, Plan, Promise }
import ./random_plans { days_after, random_plan }
import ./receivable { Receivable }
import ./simulation { Run, Simulation }
import ./work { InterimTerms, Job }

fn model_dates(plan: Plan) -> List<Date> {
  plan.start.through(days_after(plan.start, 31 * plan.months))
    .filter(date => months_between(plan.start, date) < plan.months)
}

fn months_between(a: Date, b: Date) -> Int { 12 * (Int(b.year) - a.year) + b.month - a.month }
fn month_length(date: Date) -> Int { time.days_in_month(date.year, date.month) }
fn falls_on(date: Date, day: Int) -> Bool { date.day == min(day, month_length(date)) }
fn share(cents: Int, rate: Percent) -> Int { (cents * rate.units + 5000) / 10_000 }

// Rebuilds the jobs from the plan. Only which were won, their starts and their sizes are luck.
fn model_jobs(plan: Plan, drawn: [Job]) -> List<Job> {
  var jobs = List<Job>()
  for position, contract in plan.contracts {
    luck = drawn.first_where(job => job.contract == position) else continue
    start = days_after(plan.start, luck.first_day)
    expect contract.start.through(contract.latest_start else contract.start)
      .any(date => is_settled_on(start, date, plan.start))
    expect luck.first_day >= 0
    expect contract.days <= luck.days <= (contract.most_days else contract.days)
    jobs.push(Job {
      contract: position,
      price: contract.price,
      first_day: luck.first_day,
      last_day: contract.until.map(date => time.days_between(plan.start, date)),
      days: luck.days,
      monthly_limit: contract.days_per_month.map(days => MonthlyLimit {
        days,
        done_this_month: contract.done_this_month,
      }),
      interim: contract.interim.map(interim => InterimTerms {
        day: time.days_between(plan.start, interim.date),
        percent: interim.percent,
        days_done: interim.days_done,
      }),
    })
  }

  jobs
}

// What a monthly limit allows in this date's month, of which the forecast has `covered` days.
fn model_limit(days_per_month: Int, done: Int?, date: Date, covered: Int, plan: Plan) -> Int {
  if done is some(days) and months_between(plan.start, date) == 0 { return days_per_month - days }
  days_per_month * covered / month_length(date)
}

// Each job in turn books its days, all through the forecast, before the next books any.
fn model_diary(plan: Plan, jobs: [Job]) -> List<Int?> {
  dates = model_dates(plan)
  var diary: List<Int?> = dates.map(_ => none)
  for at, job in jobs {
    contract = plan.contracts[job.contract]
    job_limit = contract.days_per_month else 31
    for day, date in dates {
      month_start = max(day + 1 - date.day, 0)
      covered = dates.count(other => months_between(other, date) == 0)
      this_month = copy diary[month_start..month_start + covered]
      is_free = diary[day] is none
        and plan.work.weekdays.any(weekday => Int(weekday) + 1 == date.weekday())
        and not plan.work.days_off.any(off => off.from.through(off.to else off.from).has(date))
        and this_month.count(sold => sold is not none)
          < model_limit(plan.work.days_per_month, plan.work.done_this_month, date, covered, plan)
      wants_it = job.first_day <= day <= (job.last_day else day)
        and diary.count(sold => sold == at) < job.days
        and this_month.count(sold => sold == at)
          < model_limit(job_limit, contract.done_this_month, date, covered, plan)
      if is_free and wants_it { diary[day] = at }
    }
  }

  diary
}

data Sale { day: Int, client: Text, net: Int, vat: Int }

fn model_sales(plan: Plan, run: Run) -> List<Sale> {
  var sales = List<Sale>()
  for at, job in run.jobs {
    contract = plan.contracts[job.contract]
    client = plan.client(contract.client)
    var unbilled = 0, unsent = contract.interim, billed_early = 0
    for day, date in model_dates(plan) {
      if run.diary[day] == at { unbilled += 1 }
      net = match job.price {
        :fixed(price) if unbilled == job.days => {
          unsent = none
          unbilled = 0
          price.units - billed_early
        }
        :fixed(price) => {
          interim = unsent else continue
          progress = (interim.days_done + unbilled) * 10_000 / (interim.days_done + job.days)
          if date < interim.date or progress < interim.percent.units { continue }

          unsent = none
          billed_early = share(price.units, interim.percent)
          billed_early
        }
        :per_day(rate) if unbilled > 0 and falls_on(date, 31) => {
          rate.units * replace(edit unbilled, 0)
        }
        else => continue
      }

      sales.push(Sale {
        day,
        client: client.name,
        net,
        vat: share(net, client.vat_percent else plan.vat.percent),
      })
    }
  }

  sales
}

fn expect_invoice(invoice: Receivable, plan: Plan, client: Str, cents: Int, due: Int) {
  expect invoice.total.units == cents and invoice.due == due
  history = plan.client(client)
  if invoice.paid is some(day) {
    expect day >= 0 and history.past_delays.any(delay => due + max(delay, 0) == day)
  } else {
    expect history.never_paid > 0 or history.past_delays.all(delay => due + max(delay, 0) < 0)
  }
}

fn is_from(receivable: Receivable, position: Int) -> Bool {
  receivable.origin is :open(at, _) and at == position
}

fn expect_promised(portions: [Receivable], plan: Plan, promise: Promise, cents: Int) {
  var cents_left = cents, last_paid: Int? = none, has_missed = false
  for at, part in promise.parts {
    due = time.days_between(plan.start, part.date)
    expect portions[at].total == part.amount and portions[at].due == due
    cents_left -= part.amount.units
    if portions[at].paid is some(day) {
      expect promise.chance_percent > 0 and not has_missed
      expect day >= due and day >= (last_paid else 0)
      expect day - due <= promise.most_days_late or day == last_paid
      last_paid = day
    } else {
      expect promise.chance_percent < 100
      has_missed = true
    }
  }

  rest = portions[promise.parts.size..].map(portion => (portion.total.units, portion.paid))
  if cents_left == 0 { expect rest.is_empty() } else { expect rest == [(cents_left, none)] }
}

fn is_due(bill: Bill, date: Date, start: Date) -> Bool {
  is_running = bill.due <= date <= (bill.until else date)
  is_its_day = is_running and falls_on(date, bill.due.day)
  match bill.repeats {
    :once => is_settled_on(date, bill.due, start)
    :weekly => is_running and date.weekday() == bill.due.weekday()
    :monthly => is_its_day
    :quarterly => is_its_day and months_between(bill.due, date) % 3 == 0
    :yearly => is_its_day and date.month == bill.due.month
  }
}

fn is_settled_on(date: Date, due: Date, start: Date) -> Bool {
  date == due or (date == start and due < start)
}

data Books {
  balances: List<(Int, Int)>,  // Each day's lowest and closing balance.
  after_taxes: Int,            // What would be left if every unpaid tax went out at the end.
}

fn model_books(plan: Plan, run: Run) -> Books {
  rates = plan.payroll_taxes
  gross = plan.pay.gross.units
  insured =
    gross - share(gross, rates.pension_percent) - share(gross, rates.employee_unemployment_percent)
  net = insured - share(max(insured - rates.tax_free_per_month.units, 0), rates.income_tax_percent)
  social_base = if gross == 0 { 0 } else { max(gross, rates.social_tax_minimum_base.units) }
  cost = gross
    + share(social_base, rates.social_tax_percent)
    + share(gross, rates.employer_unemployment_percent)

  sales = model_sales(plan, run)
  var balances = List<(Int, Int)>(), cash = plan.cash.units
  var vat_accrued = 0, vat_due = 0, payroll_accrued = 0, payroll_due = 0
  var listed_unpaid = plan.taxes_owed.sum(tax => tax.amount.units)
  for day, date in model_dates(plan) {
    if date.day == 1 {
      vat_due = max(vat_accrued, 0)
      vat_accrued -= vat_due
      payroll_due = replace(edit payroll_accrued, 0)
    }

    if falls_on(date, plan.vat.due_day) { cash -= vat_due }
    if falls_on(date, rates.due_day) { cash -= payroll_due }
    if falls_on(date, plan.pay.day) {
      cash -= net
      payroll_accrued = cost - net
    }

    for tax in plan.taxes_owed.filter(tax => is_settled_on(date, tax.due, plan.start)) {
      cash -= tax.amount.units
      listed_unpaid -= tax.amount.units
    }

    for bill in plan.bills.filter(bill => is_due(bill, date, plan.start)) {
      cash -= bill.total.units
      vat_accrued -= bill.vat.units
    }

    vat_accrued += sales.filter(sale => sale.day == day).sum(sale => sale.vat)
    lowest = cash
    cash += run.receivables.filter(each => each.paid == day).sum(each => each.total.units)
    balances.push((lowest, cash))
  }

  Books { balances, after_taxes: cash - payroll_accrued - max(vat_accrued, 0) - listed_unpaid }
}

fn model_is_short(plan: Plan, run: Run) -> Bool {
  books = model_books(plan, run)
  floor = plan.floor.units
  books.after_taxes < floor or books.balances.any(((lowest, _)) => lowest < floor)
}

test "a run's jobs, diary, invoices and balances are the model's" (seed: Int) {
  plan = random_plan(seed)
  run = Simulation(plan, seed).play(1)
  expect run.jobs == model_jobs(plan, run.jobs)
  expect run.diary == model_diary(plan, run.jobs)

  sales = model_sales(plan, run)
  var listed = 0
  for at, open in plan.invoices {
    portions = run.receivables.filter(each => is_from(each, at))
    expect portions == run.receivables[listed..listed + portions.size]
    listed += portions.size
    if open.promise is some(promise) {
      expect_promised(portions, plan, promise, open.total.units)
    } else {
      expect portions.size == 1
      due = time.days_between(plan.start, open.due)
      expect_invoice(portions[0], plan, open.client, open.total.units, due)
    }
  }

  expect run.receivables.size == listed + sales.size
  for at, sale in sales {
    due = sale.day + plan.client(sale.client).terms_days
    expect_invoice(run.receivables[listed + at], plan, sale.client, sale.net + sale.vat, due)
  }

  pay = payroll.payslip(plan.pay.gross, plan.payroll_taxes)
  days = run.ledger.daily_balances(pay, run.diary.size)
  books = model_books(plan, run)
  expect days.map(day => (day.lowest.units, day.closing.units)) == books.balances
  expect (run.ledger.closing(pay) - run.ledger.still_owed.total(pay)).units == books.after_taxes
}

test "the advice is the most that leaves the floor and the tax money in enough runs" (seed: Int) {
  var plan = random_plan(seed)
  simulation = Simulation(plan, seed)
  forecast = make_forecast(simulation, 5)
  runs = List.filled_by(5, index => simulation.play(index + 1))

  var best: Euros? = none
  for trial in forecast.trials {
    plan.pay.gross = trial.gross
    short_runs = runs.count(run => model_is_short(plan, run))
    expect trial.short_runs == short_runs
    if short_runs * 10_000 <= runs.size * plan.risk_limit_percent.units { best = trial.gross }
  }

  expect forecast.sustainable?.gross == best
}

// The same run, except that all of one open invoice is paid on this day, or never.
fn with_payment(plan: Plan, run: Run, position: Int, paid: Int?) -> Run {
  total = plan.invoices[position].total
  whole = Receivable { origin: :open(position, :whole), total, due: 0, paid }
  Run { ..run, receivables: run.receivables.filter(each => not is_from(each, position)) + [whole] }
}

fn model_paid_by(plan: Plan, runs: [Run], position: Int, percent: Int) -> Int? {
  for day in 0..model_dates(plan).size {
    paid = runs.count(run => {
      in_by_then = run.receivables.filter(
        each => is_from(each, position) and each.paid is some(came) and came <= day
      )
      in_by_then.sum(each => each.total) == plan.invoices[position].total
    })

    if paid * 100 >= percent * runs.size { return day }
  }

  none
}

test "whom to chase is what the model finds, once it has changed each run" (seed: Int) {
  var plan = random_plan(seed)

  // At this floor the first run gets by or fails by a cent, so each payment matters.
  books = model_books(plan, Simulation(plan, seed).play(1))
  lowest = books.balances.map(((low, _)) => low).min() else panic("a forecast has days")
  plan.floor = Euros.units(min(lowest, books.after_taxes) + seed.floor_mod(2))

  simulation = Simulation(plan, seed)
  runs = List.filled_by(4, index => simulation.play(index + 1))
  var rows = List.filled_by(plan.invoices.size, at => InvoiceOutlook {
    invoice: at,
    median_paid_by: model_paid_by(plan, runs, at, 50),
    bad_paid_by: model_paid_by(plan, runs, at, 95),
    short_if_paid_now: runs.count(run => model_is_short(plan, with_payment(plan, run, at, 0))),
    short_if_never_paid: runs.count(run => model_is_short(plan, with_payment(plan, run, at, none))),
  })

  // Sorts are stable, so the last decides first.
  rows.sort_by(row => -plan.invoices[row.invoice].total.units)
  rows.sort_by(row => runs.size - row.short_if_never_paid)
  rows.sort_by(row => row.short_if_paid_now)

  chase = make_chase(simulation, runs.size)
  expect chase.short_runs == runs.count(run => model_is_short(plan, run))
  expect chase.invoices == rows
}
