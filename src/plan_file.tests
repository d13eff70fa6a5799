import random
import ./money { Percent }
import ./plan { Client, Contract, Interim, OpenInvoice, Promise }
import ./random_plans { days_after, random_plan }
import ./samples { certain_plan, contract, date, example_text, invoice }

// The example with `from` replaced by `to`. The test fails if there's nothing to replace.
fn edited_example(from: Str, to: Str) -> Text {
  expect example_text.contains(from)
  example_text.replace(from, to)
}

// What's wrong with the example after that edit.
fn complaint(from: Str, to: Str) -> Text {
  _ = parse(edited_example(from, to)) catch e { return e.message }
  "accepted"
}

test "the example is read, to the cent" {
  plan = parse(example_text)
  expect plan.invoices[3].total == 2380.8
  expect plan.contracts[1].price == :fixed(15_000)
  expect plan.client("Idu OÜ").never_paid == 1
}

test complaint {
  `"2026-041"`, `"2026-038"`               => `invoice "2026-038" is listed twice`
  `"2026-041"`, `"2026-038 "`              => `invoice "2026-038 " is listed twice`
  `"name": "Tamm AS"`, `"name": "kask oü"` => `client "kask oü" is listed twice`
  `"Prototype"`, `"Support"`               => `contract "Support" is listed twice`
}

test "a client has to be listed" {
  expect complaint(`"name": "Idu OÜ"`, `"name": "Idu"`)
    == `invoice "2026-031": "Idu OÜ" isn't among the clients`
  expect complaint(`"name": "Koivu Oy"`, `"name": "Koivu"`)
    == `contract "Data migration": "Koivu Oy" isn't among the clients`
}

test "a plan is refused for its first offer that has no day left to start on" (seed: Int) {
  var plan = random_plan(seed), rng = random.new(seed)
  chances: List<Percent> = [0, 0.01, 50, 99.99, 100]
  var forgotten = List<Text>()
  for edit contract in plan.contracts {
    chance_percent = chances[rng.below(chances.size)]
    start = days_after(plan.start, rng.between(-3, 1))
    latest_start = if rng.chance(0.5) { days_after(start, rng.below(4)) } else { none }
    contract = Contract { ..contract, chance_percent, start, latest_start, until: none }

    is_decided = contract.chance_percent == 0 or contract.chance_percent == 100
    starts = contract.start.through(contract.latest_start else contract.start)
    if not is_decided and starts.all(date => date < plan.start) { forgotten.push(contract.name) }
  }

  _ = parse(json.encode(plan)) catch e {
    expect forgotten.first() is some(name) and e.message.starts_with("contract \"{name}\" had to")
    return
  }

  expect forgotten.is_empty()
}

// The example, with a promise on its invoice 2026-031 for 930.00. The plan starts on 2027-01-11.
fn promise_complaint(fields: Str) -> Text {
  complaint(`"2026-10-15"`, "\"2026-10-15\", \"promise\": \{{fields}}")
}

fn parts_complaint(most_days_late: Int, parts: [(Str, Str)]) -> Text {
  items = parts.map(((date, amount)) => "\{\"date\": \"{date}\", \"amount\": {amount}}")
  promise_complaint("\"most_days_late\": {most_days_late}, \"parts\": [{items.join(", ")}]")
}

test "the promise in the example's comments can be added to its first invoice" {
  lines = example_text.lines().filter_map(line => line.strip_prefix("  //   "))
  plan = parse(edited_example(`"2026-10-15"`, "\"2026-10-15\", {lines.join("")}"))
  expect plan.invoices[0].promise is some(promise) and promise.rest_of(930) == 130
}

test "a promise needs parts, and none may be for 0" {
  expect promise_complaint(each("", `"parts": []`))
    == `invoice "2026-031": its promise has no parts`
  expect parts_complaint(0, [("2027-02-01", "0.01"), ("2027-02-02", "0")])
    == `invoice "2026-031": part 2 of its promise is for 0.00`
}

test "each part is dated after the one before it" {
  expect parts_complaint(0, [("2027-02-02", "1"), ("2027-02-03", "1")]) == "accepted"
  expect parts_complaint(0, [("2027-02-02", "1"), (each("2027-02-01", "2027-02-02"), "1")])
    == `invoice "2026-031": part 2 of its promise isn't dated after part 1`
}

test "the parts may come to the total, and not a cent more" {
  expect parts_complaint(0, [("2027-02-01", "430"), ("2027-03-01", "500")]) == "accepted"
  expect parts_complaint(0, [("2027-02-01", "430"), ("2027-03-01", "500.01")])
    == `invoice "2026-031": its promise's parts come to 930.01,`
      + " which is more than its total of 930.00"
}

test "a part may be overdue, as long as it can still come on the first day" {
  expect parts_complaint(0, [("2027-01-11", "1")]) == "accepted"
  expect parts_complaint(7, [("2027-01-04", "1"), ("9999-12-31", "1")]) == "accepted"
  expect parts_complaint(6, [("2027-01-04", "1")])
    == `invoice "2026-031": part 1 of its promise had to come before the plan's start.`
      + " Update its date, or if it came, take it off the promise and the total"
}

// The example, with an interim after this text. The plan starts on 2027-01-11.
fn interim_complaint(after: Str, date: Str, percent: Str) -> Text {
  complaint(after, "{after} \"interim\": \{\"date\": \"{date}\", \"percent\": {percent}},")
}

// The example, with a good interim that also has this field.
fn interim_field_complaint(field: Str) -> Text {
  price = `"fixed": 15000 },`
  complaint(price, price + `"interim": {"date": "2027-02-28", "percent": 40, ` + field + "},")
}

test "the interim in the example's comments can be added to its first fixed price" {
  (_, some(rest)) = example_text.cut_text("one interim invoice: ") else panic("it's explained")
  price = `"fixed": 15000 },`
  plan = parse(edited_example(price, "{price} {rest.lines()[0]},"))
  expect plan.contracts[1].interim?.percent == 40
}

test "an interim is only for a fixed price" {
  expect interim_complaint(`"per_day": 480 },`, "2027-02-28", "40")
    == `contract "Support": an interim is only for work at a fixed price`
}

test "an interim is for some of the price, to a hundredth of a percent" {
  price = `"fixed": 15000 },`
  expect interim_complaint(price, "2027-02-28", each("0.01", "99.99")) == "accepted"
  expect interim_complaint(price, "2027-02-28", each("0", "100"))
    == `contract "Warehouse system": its interim's percent must be above 0 and below 100`
  expect interim_complaint(price, "2027-02-28", each("-1", "100.01", "33.333"))
    .contains(`"contracts[1].interim.percent": must `)
}

test "an interim may be dated on any day from the plan's start" {
  price = `"fixed": 7500 },`
  expect interim_complaint(price, each("2027-01-11", "9999-12-31"), "40") == "accepted"
  expect interim_complaint(price, "2027-01-10", "40")
    == `contract "Prototype": its interim is dated 2027-01-10, before the plan's start.`
      + " Update its date, or if the invoice was sent, remove the interim and take it off the price"
}

test "an interim may have 0 to 36,500 whole days done" {
  expect interim_field_complaint(`"days_done": ` + each("0", "36500")) == "accepted"
  expect interim_field_complaint(`"days_done": ` + each("-1", "36501", "1.5"))
    .contains(`"contracts[1].interim.days_done": must `)
}

// The example, with done_this_month after this text. The plan starts on 2027-01-11.
fn done_complaint(after: Str, days: Str) -> Text {
  complaint(after, "{after} \"done_this_month\": {days},")
}

test "the days done this month are whole, and no more than it has had before the start" {
  (limit, name) =
    each((`"days_per_month": 16,`, "work"), (`"days_per_month": 5,`, `contract "Support"`))
  expect done_complaint(limit, "0") == "accepted" and done_complaint(limit, "10") == "accepted"
  for days in ["11", "32", "9223372036854775807"] {
    expect done_complaint(limit, days)
      == "{name}: done_this_month is {days}, but the month has 10 days before the plan's start"
  }

  for days in ["-1", "1.5"] {
    expect done_complaint(limit, days).contains(`.done_this_month": must `)
  }
}

test "only a contract with a monthly limit has days done of it" {
  expect done_complaint(`"fixed": 7500 },`, each("0", "3"))
    == `contract "Prototype": done_this_month needs days_per_month`
}

test "the days done in the example's comments can be added where they say" {
  (_, some(of_month)) = example_text.cut_text("add beside it: ") else panic("it's explained")
  limit = each(`"days_per_month": 16,`, `"days_per_month": 5,`)
  expect complaint(limit, "{limit} {of_month.lines()[0]},") == "accepted"

  (_, some(of_job)) = example_text.cut_text("before the start: ") else panic("it's explained")
  expect interim_field_complaint(of_job.lines()[0]) == "accepted"
}

// The number of the example's first line that has this text.
fn line_of(text: Str) -> Int {
  1 + (example_text.lines().find_where(line => line.contains(text)) else panic("it's there"))
}

fn on_line(line: Int, reason: Str) -> Text { "line {line}: {reason}" }

test "a mistake in the JSON or in one value is refused with its line and its reason" {
  expect complaint(`never_paid"`, `never_payed"`)
    == `"clients[3]": `
      + on_line(line_of(`never_paid"`), "never_payed isn't allowed here. Did you mean never_paid?")
  expect complaint(`"months": 12,`, `"months": 12`)
    == "must be JSON, but has a syntax error at line {line_of(`"cash"`)}, column 3"
  expect complaint("2027-02-24", "2027-02-30")
    == on_line(line_of("2027-02-24"), `"work.days_off[0].from": must be a date, such as 2026-01-02`)
  expect complaint("930.00", "930.001")
    == on_line(line_of("930.00"), `"invoices[0].total": must have at most 2 digits after the point`)
  expect complaint("930.00", "-1")
    == on_line(line_of("930.00"), `"invoices[0].total": must be 0 to 1000000000`)
  expect complaint("Desk", `\u001b`)
    == on_line(line_of("Desk"), `"bills[0].name": can't have control characters`)
}

test "a mistake in a whole object is refused with the line where that opens" {
  plan_line = line_of(`{`)
  expect complaint(`"months": 12,`, "") == on_line(plan_line, `"months": is needed`)
  expect complaint("2027-01-11", "9999-12-01")
    == on_line(plan_line, "the forecast must end by the year 9999")

  expect complaint(`"test_step": 100`, `"test_step": 0`)
    == on_line(line_of(`"pay"`), `"pay": test_step must be above 0`)
  expect complaint(`"test_step": 100`, `"test_step": 0.01`)
    == on_line(line_of(`"pay"`), `"pay": test_step must reach test_up_to in 10,000 steps`)

  koivu_line = line_of(`"name": "Koivu Oy"`)
  expect complaint("[0, 2, 7, 15]", "[]")
    == on_line(koivu_line, `"clients[2]": past_delays is empty, so give a guess for a new client`)

  // A contract opens on the line above its name.
  support_line = line_of(`"Support"`) - 1
  expect complaint(`"per_day": 480`, `"fixed": 480`)
    == on_line(support_line, `"contracts[0]": until is only for work that's priced per day`)
  expect complaint(`"most_days": 20`, `"most_days": 2`)
    == on_line(line_of(`"Prototype"`) - 1, `"contracts[3]": most_days is less than days`)
}

fn is_refused_for(plan: Plan, mistake: Str) -> Bool {
  _ = parse(json.encode(plan)) catch e { return e.message.starts_with(mistake) }
  false
}

test "of several mistakes, the kind decides which is named, and not the place in the plan" {
  job = contract("Job", "Kask", :per_day(500), days: 4)
  open = invoice("1", "Kask", 100, "2027-02-10")
  var plan = certain_plan()
  plan.work.done_this_month = 1
  plan.clients.push(Client { ..plan.clients[0], name: "KASK" })
  plan.invoices = [
    OpenInvoice { ..open, promise: Promise { parts: [] } },
    OpenInvoice { ..open, number: "2", client: "Nobody" },
    open,
  ]
  plan.contracts = [
    Contract { ..job, done_this_month: 0 },
    Contract { ..job, name: "Split", interim: Interim { date: plan.start, percent: 40 } },
    Contract { ..job, name: "Old", chance_percent: 60, start: date("2027-01-15") },
    Contract { ..job, name: "Stray", client: "Nobody" },
    job,
  ]

  // Each mistake is taken out once it has been named.
  expect is_refused_for(plan, `invoice "1" is listed twice`)
  plan.invoices.remove(2)
  expect is_refused_for(plan, `client "KASK" is listed twice`)
  plan.clients.remove(2)
  expect is_refused_for(plan, `contract "Job" is listed twice`)
  plan.contracts.remove(4)
  expect is_refused_for(plan, `invoice "2": "Nobody" isn't among the clients`)
  plan.invoices.remove(1)
  expect is_refused_for(plan, `contract "Stray": "Nobody" isn't among the clients`)
  plan.contracts.remove(3)
  expect is_refused_for(plan, `contract "Old" had to start`)
  plan.contracts.remove(2)
  expect is_refused_for(plan, `contract "Split": an interim`)
  plan.contracts.remove(1)
  expect is_refused_for(plan, `invoice "1": its promise`)
  plan.invoices.remove(0)
  expect is_refused_for(plan, "work: done_this_month")
  plan.work.done_this_month = none
  expect is_refused_for(plan, `contract "Job": done_this_month`)
}
