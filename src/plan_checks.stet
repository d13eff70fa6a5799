// Finds the mistakes that a plan's types can't rule out, and words them for the owner.
import time { Date, epoch_day }
import unicode
import ./money { Amount, show }
import ./plan { Contract, DaysPerMonth, DoneThisMonth, OpenInvoice, Plan, Promise }

// The rules that an accepted plan is proved to keep. Each is defined beside its check.
pub spec fn keeps_the_rules(plan: Plan) -> Bool {
  (every contract in plan.contracts { not is_expired_offer(contract, plan.start) })
    and (every contract in plan.contracts { suits_its_interim(contract, plan.start) })
    and (every invoice in plan.invoices {
      if invoice.promise is some(promise) { can_be_kept(promise, invoice.total, plan.start) }
    })
    and fits_the_month(plan.work.done_this_month, plan.work.days_per_month, plan.start)
    and every contract in plan.contracts {
      fits_the_month(contract.done_this_month, contract.days_per_month, plan.start)
    }
}

// The order here decides which of several mistakes the owner is told of.
pub fn first_mistake(plan: Plan) -> Text? {
  claim if result is none { keeps_the_rules(plan) }

  start = plan.start

  // An invoice that's entered twice would be paid twice.
  repeated_name("invoice", plan.invoices.map(invoice => invoice.number))
    else repeated_name("client", plan.clients.map(client => client.name))
    else repeated_name("contract", plan.contracts.map(contract => contract.name))
    else in_invoices(plan, invoice => client_mistake(invoice.client, plan))
    else in_contracts(plan, contract => client_mistake(contract.client, plan))
    else in_contracts(plan, contract => offer_mistake(contract, start))
    else in_contracts(plan, contract => interim_mistake(contract, start))
    else in_invoices(plan, invoice => promise_mistake(try invoice.promise, invoice.total, start))
    else limit_mistake(plan.work.done_this_month, plan.work.days_per_month, start)?.about("work")
    else in_contracts(plan, each => limit_mistake(each.done_this_month, each.days_per_month, start))
}

// What's wrong with one item of a plan, in words that follow its name.
type Mistake =
  | phrase(Text)    // This goes straight on from the name, as "is listed twice" does.
  | sentence(Text)  // This stands by itself, after a colon.

fn Mistake.about(self, subject: Str) -> Text {
  match self {
    :phrase(words) => "{subject} {words}"
    :sentence(words) => "{subject}: {words}"
  }
}

fn item_name(kind: Str, name: Str) -> Text { "{kind} \"{name}\"" }

// Words the first mistake that `check` finds. This and `in_invoices` use `map`, since with a loop
// that stops early, the proof of `first_mistake` can't tell that each item was checked.
fn in_contracts(plan: Plan, check: fn(Contract) -> Mistake?) -> Text? {
  mistakes = plan.contracts.map(check)
  at = try mistakes.find_where(mistake => mistake is not none)
  mistakes[at]?.about(item_name("contract", plan.contracts[at].name))
}

fn in_invoices(plan: Plan, check: fn(OpenInvoice) -> Mistake?) -> Text? {
  mistakes = plan.invoices.map(check)
  at = try mistakes.find_where(mistake => mistake is not none)
  mistakes[at]?.about(item_name("invoice", plan.invoices[at].number))
}

fn repeated_name(kind: Str, names: [Text]) -> Text? {
  var seen = Set<Text>()
  for name in names {
    key = unicode.name_key(name)
    if seen.has(key) {
      return Mistake.phrase("is listed twice").about(item_name(kind, name))
    }

    seen.add(key)
  }

  none
}

fn client_mistake(name: Str, plan: Plan) -> Mistake? {
  if plan.clients.any(client => client.name == name) { return none }
  :sentence("\"{name}\" isn't among the clients")
}

// Signed work may have begun already, and a lost offer earns nothing, so either may have old dates.
spec fn is_expired_offer(contract: Contract, start: Date) -> Bool {
  0 < contract.chance_percent < 100 and (contract.latest_start else contract.start) < start
}

fn offer_mistake(contract: Contract, start: Date) -> Mistake? {
  claim (result is not none) == is_expired_offer(contract, start)

  latest = contract.latest_start else contract.start
  is_decided = contract.chance_percent == 0 or contract.chance_percent == 100
  if is_decided or latest >= start { return none }
  :phrase(
    "had to start by {latest}, before the plan's start."
      + " Update its dates, or make its chance_percent 0 or 100"
  )
}

spec fn suits_its_interim(contract: Contract, start: Date) -> Bool {
  if contract.interim is some(interim) {
    contract.price is :fixed(_) and 0 < interim.percent < 100 and interim.date >= start
  }
}

fn interim_mistake(contract: Contract, start: Date) -> Mistake? {
  claim (result is none) == suits_its_interim(contract, start)

  interim = try contract.interim
  if contract.price is :per_day(_) {
    return :sentence("an interim is only for work at a fixed price")
  }

  if not (0 < interim.percent < 100) {
    return :sentence("its interim's percent must be above 0 and below 100")
  }

  if interim.date >= start { return none }
  :sentence(
    "its interim is dated {interim.date}, before the plan's start."
      + " Update its date, or if the invoice was sent, remove the interim and take it off the price"
  )
}

spec fn can_be_kept(promise: Promise, total: Amount, start: Date) -> Bool {
  parts = promise.parts
  parts.size > 0
    and parts.sum(part => part.amount) <= total
    and (every at in 1..parts.size { parts[at - 1].date < parts[at].date })
    and every part in parts {
      part.amount > 0 and epoch_day(part.date) + promise.most_days_late >= epoch_day(start)
    }
}

fn promise_mistake(promise: Promise, total: Amount, start: Date) -> Mistake? {
  claim (result is none) == can_be_kept(promise, total, start)

  if promise.parts.is_empty() { return :sentence("its promise has no parts") }
  for at, part in promise.parts {
    name = "part {at + 1} of its promise"
    if part.amount == 0 { return :sentence("{name} is for 0.00") }
    if at > 0 and part.date <= promise.parts[at - 1].date {
      return :sentence("{name} isn't dated after part {at}")
    }

    if time.days_between(part.date, start) > promise.most_days_late {
      return :sentence(
        "{name} had to come before the plan's start."
          + " Update its date, or if it came, take it off the promise and the total"
      )
    }
  }

  promised = promise.parts.sum(part => part.amount)
  if promised <= total { return none }
  :sentence(
    "its promise's parts come to {show(promised)}, which is more than its total of {show(total)}"
  )
}

// The days are part of a monthly limit, and the month has had that many before the start.
spec fn fits_the_month(done_this_month: DoneThisMonth?, limit: DaysPerMonth?, start: Date) -> Bool {
  if done_this_month is some(days) { limit is not none and days < start.day }
}

fn limit_mistake(done_this_month: DoneThisMonth?, limit: DaysPerMonth?, start: Date) -> Mistake? {
  claim (result is none) == fits_the_month(done_this_month, limit, start)

  days = try done_this_month
  if limit is none { return :sentence("done_this_month needs days_per_month") }

  days_passed = Int(start.day) - 1
  if days <= days_passed { return none }
  :sentence(
    "done_this_month is {days},"
      + " but the month has {days_passed.with_noun("day", "days")} before the plan's start"
  )
}
