// Reads a plan from JSON, which may have comments, and says what's wrong with a bad one.
import json
import scan
import time { Date, epoch_day }
import unicode
import ./money { Amount, show }
import ./plan { Contract, DaysPerMonth, DoneThisMonth, Plan, Promise }

pub data InvalidPlan { message: Text }

pub fn parse(text: Str) -> Plan {
  // No run can win an offer whose time has passed.
  claim if succeeds {
    every contract in result.contracts {
      if 0 < contract.chance_percent < 100 {
        (contract.latest_start else contract.start) >= result.start
      }
    }
  }

  claim if succeeds {
    every invoice in result.invoices {
      if invoice.promise is some(promise) { can_be_kept(promise, invoice.total, result.start) }
    }
  }

  claim if succeeds {
    every contract in result.contracts { suits_its_interim(contract, result.start) }
  }

  claim if succeeds {
    can_be_done(result.work.done_this_month, result.work.days_per_month, result.start)
      and every contract in result.contracts {
        can_be_done(contract.done_this_month, contract.days_per_month, result.start)
      }
  }

  // Comments become spaces, so an error's offset still fits the original text.
  plan = json.decode_strict<Plan>(json.make_strict(text, :text)) catch e {
    fail InvalidPlan { message: with_line_number(e, text) }
  }

  // An invoice that's entered twice would be paid twice.
  check_unique("invoice", plan.invoices.map(invoice => invoice.number))
  check_unique("client", plan.clients.map(client => client.name))
  check_unique("contract", plan.contracts.map(contract => contract.name))
  for invoice in plan.invoices {
    check_client(plan, invoice.client, "invoice", invoice.number)
  }

  for contract in plan.contracts {
    check_client(plan, contract.client, "contract", contract.name)
  }

  for at, contract in plan.contracts {
    invariant every checked in plan.contracts[..at] {
      if 0 < checked.chance_percent < 100 {
        (checked.latest_start else checked.start) >= plan.start
      }
    }

    check_not_expired(plan, contract)
  }

  for contract in plan.contracts {
    if interim_mistake(contract, plan.start) is some(mistake) {
      fail InvalidPlan { message: "contract \"{contract.name}\": {mistake}" }
    }
  }

  for invoice in plan.invoices {
    promise = invoice.promise else continue
    if promise_mistake(promise, invoice.total, plan.start) is some(mistake) {
      fail InvalidPlan { message: "invoice \"{invoice.number}\": {mistake}" }
    }
  }

  check_done("work", plan.work.done_this_month, plan.work.days_per_month, plan.start)
  for contract in plan.contracts {
    name = "contract \"{contract.name}\""
    check_done(name, contract.done_this_month, contract.days_per_month, plan.start)
  }

  plan
}

fn with_line_number(e: json.Error, text: Str) -> Text {
  message: Text = "{e}"
  offset = e.offset else return message
  line = "line {scan.position(text, offset).line}"

  // Some of the library's messages give the line already.
  if message.contains(line) { message } else { "{line}: {message}" }
}

fn check_unique(kind: Str, names: [Text]) {
  var seen = Set<Text>()
  for name in names {
    key = unicode.name_key(name)
    if seen.has(key) {
      fail InvalidPlan { message: "{kind} \"{name}\" is listed twice" }
    }

    seen.add(key)
  }
}

fn check_client(plan: Plan, client_name: Str, kind: Str, name: Str) {
  if not plan.clients.any(client => client.name == client_name) {
    fail InvalidPlan { message: "{kind} \"{name}\": \"{client_name}\" isn't among the clients" }
  }
}

// Signed work may have begun already, and a lost offer earns nothing, so either may have old dates.
fn check_not_expired(plan: Plan, contract: Contract) {
  latest = contract.latest_start else contract.start
  if 0 < contract.chance_percent < 100 and latest < plan.start {
    fail InvalidPlan {
      message: "contract \"{contract.name}\" had to start by {latest}, before the plan's start."
        + " Update its dates, or make its chance_percent 0 or 100",
    }
  }
}

spec fn suits_its_interim(contract: Contract, start: Date) -> Bool {
  if contract.interim is some(interim) {
    contract.price is :fixed(_) and 0 < interim.percent < 100 and interim.date >= start
  }
}

fn interim_mistake(contract: Contract, start: Date) -> Text? {
  claim (result is none) == suits_its_interim(contract, start)

  interim = try contract.interim
  if contract.price is :per_day(_) { return "an interim is only for work at a fixed price" }
  if not (0 < interim.percent < 100) {
    return "its interim's percent must be above 0 and below 100"
  }

  if interim.date >= start { return none }
  "its interim is dated {interim.date}, before the plan's start."
    + " Update its date, or if the invoice was sent, remove the interim and take it off the price"
}

spec fn can_be_kept(promise: Promise, total: Amount, start: Date) -> Bool {
  parts = promise.parts
  parts.size > 0
    and parts.sum(part => part.amount) <= total
    and (every at in 1..parts.size { parts[at - 1].date < parts[at].date })
    and every part in parts {
      part.amount > 0 and epoch_day(part.date) + promise.most_days_late >= epoch_day(start)
    }
}

fn promise_mistake(promise: Promise, total: Amount, start: Date) -> Text? {
  claim (result is none) == can_be_kept(promise, total, start)

  if promise.parts.is_empty() { return "its promise has no parts" }
  for at, part in promise.parts {
    name = "part {at + 1} of its promise"
    if part.amount == 0 { return "{name} is for 0.00" }
    if at > 0 and part.date <= promise.parts[at - 1].date {
      return "{name} isn't dated after part {at}"
    }

    if time.days_between(part.date, start) > promise.most_days_late {
      return "{name} had to come before the plan's start."
        + " Update its date, or if it came, take it off the promise and the total"
    }
  }

  promised = promise.parts.sum(part => part.amount)
  if promised <= total { return none }
  "its promise's parts come to {show(promised)}, which is more than its total of {show(total)}"
}

spec fn can_be_done(done: DoneThisMonth?, limit: DaysPerMonth?, start: Date) -> Bool {
  if done is some(days) { limit is not none and days < start.day }
}

fn check_done(name: Str, done: DoneThisMonth?, limit: DaysPerMonth?, start: Date) {
  claim succeeds == can_be_done(done, limit, start)

  days = done else return
  if limit is none {
    fail InvalidPlan { message: "{name}: done_this_month needs days_per_month" }
  }

  days_passed = Int(start.day) - 1
  if days > days_passed {
    fail InvalidPlan {
      message: "{name}: done_this_month is {days},"
        + " but the month has {days_passed.with_noun("day", "days")} before the plan's start",
    }
  }
}
