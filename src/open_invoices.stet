// Lists the plan's open invoices for one run, split by their promises, and draws when each is paid.
import random { Rng }
import ./calendar { Calendar }
import ./lateness { draw_payment_day }
import ./plan { Client, OpenInvoice, Plan, Promise }
import ./promises { draw_part_days, is_outcome_of }
import ./receivable { Receivable, portions_of }

// The plan's open invoices come first, in order and once each, whole or as a promise splits them.
pub spec fn lists_open_once(
  receivables: [Receivable],
  open: [OpenInvoice],
  calendar: Calendar,
) -> Bool {
  lists_open_first(receivables, open.size) and every at in 0..open.size {
    are_portions_of(portions_of(receivables, at), at, open[at], calendar)
  }
}

pub spec fn lists_open_first(receivables: [Receivable], open_count: Int) -> Bool {
  every later, receivable in receivables {
    if receivable.origin is :open(position, _) {
      0 <= position < open_count and every earlier in 0..later {
        receivables[earlier].origin is :open(other, _) and other <= position
      }
    }
  }
}

pub fn draw_open_invoices(plan: Plan, calendar: Calendar, edit rng: Rng) -> List<Receivable> {
  claim lists_open_once(result, plan.invoices, calendar)
  claim every receivable in result { receivable.origin is :open(_, _) }

  var receivables = List<Receivable>()
  for position, open in plan.invoices {
    invariant lists_open_once(receivables, plan.invoices[..position], calendar)
    invariant every receivable in receivables { receivable.origin is :open(_, _) }

    portions = draw_portions(open, position, plan.client(open.client), calendar, edit rng)
    spec earlier = receivables
    receivables.extend(portions)
    prove portions_of(receivables, position) == portions
    prove every at in 0..position { portions_of(receivables, at) == portions_of(earlier, at) }
  }

  receivables
}

pub spec fn are_portions_of(
  portions: [Receivable],
  position: Int,
  open: OpenInvoice,
  calendar: Calendar,
) -> Bool {
  portions.sum(portion => portion.total) == open.total and match open.promise {
    none => portions is [whole]
      and whole.origin == :open(position, :whole)
      and if whole.paid is some(day) { day >= 0 }
    some(promise) => follow_promise(portions, position, promise, calendar)
  }
}

fn draw_portions(
  open: OpenInvoice,
  position: Int,
  client: Client,
  calendar: Calendar,
  edit rng: Rng,
) -> List<Receivable> {
  claim are_portions_of(result, position, open, calendar)
  claim every portion in result { portion.is_portion_of(position) }

  // This is drawn even if a promise replaces it, or the promise would shift every later draw.
  due = calendar.day_of(open.due)
  paid = draw_payment_day(client, due, edit rng)
  match open.promise {
    none => [Receivable { origin: :open(position, :whole), total: open.total, due, paid }]
    some(promise) => draw_promised_portions(open, position, promise, calendar, rng)
  }
}

// The parts come once each, in order. Any rest follows, and is never paid.
pub spec fn follow_promise(
  portions: [Receivable],
  position: Int,
  promise: Promise,
  calendar: Calendar,
) -> Bool {
  promise.parts.size <= portions.size <= promise.parts.size + 1 and every at, portion in portions {
    if at < promise.parts.size {
      portion.origin == :open(position, :part(at))
        and portion.total == promise.parts[at].amount
        and is_outcome_of(portions.map(each => each.paid), at, promise, calendar)
    } else {
      portion.origin == :open(position, :unpromised) and portion.total > 0 and portion.paid is none
    }
  }
}

// Each promise has its own random stream. That's seeded from a copy of the run's, so that however
// much a promise draws, the rest of the run stays as it was.
fn draw_promised_portions(
  open: OpenInvoice,
  position: Int,
  promise: Promise,
  calendar: Calendar,
  run_rng: Rng,
) -> List<Receivable> {
  claim follow_promise(result, position, promise, calendar)
  claim result.sum(portion => portion.total) == open.total

  var seeds = run_rng
  var rng = random.stream(seeds.next(), position)
  days = draw_part_days(promise, calendar, edit rng)
  var portions = List<Receivable>()
  for at, part in promise.parts {
    portions.push(Receivable {
      origin: :open(position, :part(at)),
      total: part.amount,
      due: calendar.day_of(part.date),
      paid: days[at],
    })
  }

  rest = promise.rest_of(open.total)
  if rest > 0 {
    due = calendar.day_of(open.due)
    portions.push(Receivable { origin: :open(position, :unpromised), total: rest, due, paid: none })
  }

  portions
}
