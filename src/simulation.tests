import ./payroll
import ./plan { Interim, OpenInvoice, Part, Promise }
import ./random_plans { any_interim, any_promise, random_plan }
import ./samples { certain_plan, date, example_plan, is_near }

test "a run, worked out by hand" {
  plan = certain_plan()
  simulation = Simulation(plan, 1)
  ledger = simulation.play(1).ledger
  pay = payroll.payslip(plan.pay.gross, plan.payroll_taxes)
  expect ledger.entries.map(entry => "{simulation.calendar.dates[entry.day]} {entry.change(pay)}")
    == [
      "2027-02-05 -248.00",
      "2027-02-08 620.00",  // Invoice 7, ten days late.
      "2027-02-20 -120.00",
      "2027-02-28 -800.00",
      "2027-03-05 -248.00",
      "2027-03-10 -500.00",
      "2027-03-20 -432.00",  // The audit's VAT less the desk's, before the audit is paid for.
      "2027-03-24 2480.00",
      "2027-03-31 -800.00",
      "2027-04-05 -248.00",
      "2027-04-10 -500.00",
      "2027-04-20 -192.00",  // The website was finished in March, and isn't paid for until May.
      "2027-04-30 -800.00",
    ]
  expect ledger.closing(pay) == 212
}

test "a run depends on its seed and its number" {
  first = Simulation(example_plan(), 7).play(3).receivables
  expect Simulation(example_plan(), 7).play(3).receivables == first
  expect Simulation(example_plan(), 7).play(4).receivables != first
  expect Simulation(example_plan(), 8).play(3).receivables != first
}

test "a promise changes no contract, no other invoice and nothing that goes out" (seed: Int) {
  plan = random_plan(seed)
  before = Simulation(plan, seed).play(1)
  var rng = random.new(seed)
  for at, open in plan.invoices {
    var changed = plan
    changed.invoices[at].promise = any_promise(open.total, plan.start, edit rng)
    after = Simulation(changed, seed).play(1)
    expect after.jobs == before.jobs and after.diary == before.diary
    expect after.receivables.filter(each => not each.is_portion_of(at))
      == before.receivables.filter(each => not each.is_portion_of(at))
    expect after.ledger.entries.filter(entry => not entry.is_receipt())
      == before.ledger.entries.filter(entry => not entry.is_receipt())
    expect after.ledger.still_owed == before.ledger.still_owed
  }
}

test "two promises and another invoice are paid independently of each other" {
  var plan = Plan { ..certain_plan(), months: 1, contracts: [] }
  plan.clients[0].never_paid = 1
  promise = Promise { chance_percent: 50, parts: [Part { date: plan.start, amount: 1 }] }

  // These are too late for their history to draw anything, so the run's stream stands still.
  late = OpenInvoice { number: "1", client: "Kask", total: 1, due: date("2020-01-01"), promise }
  plan.invoices = [
    late,
    OpenInvoice { ..late, number: "2" },
    OpenInvoice { ..late, number: "3", due: plan.start, promise: none },
  ]

  simulation = Simulation(plan, 1)
  var outcomes = Map<List<Bool>, Int>()
  for run in 1..=4000 {
    outcomes.increment(simulation.play(run).receivables.map(each => each.paid is none))
  }

  expect outcomes.size == 8 and outcomes.all((_, count) => is_near(count, 500))
}

test "an interim changes neither which contracts are won nor which days are worked" (seed: Int) {
  var plan = random_plan(seed), rng = random.new(seed)
  for edit contract in plan.contracts { contract.interim = none }
  before = Simulation(plan, seed).play(1)
  for at in 0..plan.contracts.size {
    if plan.contracts[at].price is :per_day(_) { continue }
    plan.contracts[at].interim = any_interim(plan.start, edit rng)
    after = Simulation(plan, seed).play(1)
    expect after.jobs.map(job => Job { ..job, interim: none }) == before.jobs
    expect after.diary == before.diary
  }
}

test "an interim and its final are paid independently of each other" {
  var plan = Plan { ..certain_plan(), invoices: [] }
  plan.contracts.remove(0)
  plan.contracts[0].interim = Interim { date: plan.start, percent: 25 }
  plan.clients[1].never_paid = 1

  simulation = Simulation(plan, 1)
  var outcomes = Map<List<Bool>, Int>()
  for run in 1..=4000 {
    outcomes.increment(simulation.play(run).receivables.map(each => each.paid is none))
  }

  expect outcomes.size == 4 and outcomes.all((_, count) => is_near(count, 1000))
}
