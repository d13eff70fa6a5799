// Sets out one run in full, so that the owner can see why it went as it did and check its sums.
import unicode
import ./calendar { Day }
import ./ledger { Movement }
import ./money { Euros, show }
import ./payroll { Payslip, payslip }
import ./plan { Part, Plan }
import ./receivable { Receivable }
import ./simulation { Run, Simulation }
import ./wording { outgoing_name }

type Statement { simulation: read Simulation, plan: read Plan, run: Run }

pub fn render(simulation: Simulation, number: Int) -> Text {
  statement = Statement { simulation, plan: simulation.plan, run: simulation.play(number) }
  title: Text = "Run {number} of seed {simulation.seed}, in euros\n"
  [title, statement.contracts(), statement.invoices(), statement.account()].join("\n")
}

fn Statement.contracts(self) -> Text {
  var rows: List<List<Text>> = [["Contract", "Outcome", "First worked", "Last worked"]]
  for position, contract in @plan.contracts {
    job = @run.jobs.find_where(won => won.contract == position) else {
      rows.push([contract.name, "not won"])
      continue
    }

    worked = @run.diary.count(sold => sold == job)
    var row: List<Text> = [
      contract.name,
      "did {worked} of {@run.jobs[job].days.with_noun("day", "days")}",
    ]
    if @run.diary.find_where(sold => sold == job) is some(day) { row.push(@date_of(day)) }
    if @run.diary.find_last_where(sold => sold == job) is some(day) { row.push(@date_of(day)) }
    rows.push(row)
  }

  unicode.format_table(rows, [])
}

fn Statement.invoices(self) -> Text {
  var rows: List<List<Text>> = [["Invoice", "Sent", "Due", "Paid", "Total"]]
  for receivable in @run.receivables {
    rows.push([
      @receivable_name(receivable),
      if receivable.origin is :work(_, charge) { @date_of(charge.issued) } else { "earlier" },
      @due_date(receivable),
      if receivable.paid is some(day) { @date_of(day) } else { "never" },
      show(receivable.total),
    ])
  }

  unicode.format_table(rows, [:left, :left, :left, :left, :right])
}

fn Statement.account(self) -> Text {
  ledger = @run.ledger
  pay = payslip(@plan.pay.gross, @plan.payroll_taxes)
  balances = ledger.balances(pay)
  var rows: List<List<Text>> = [["Date", "Entry", "Amount", "Balance"]]
  rows.push(@account_row(0, "Opening cash", "", ledger.opening))
  var money_in: Euros = 0, money_out: Euros = 0
  for at, entry in ledger.entries {
    change = entry.change(pay)
    if entry.is_receipt() { money_in += change } else { money_out -= change }
    rows.push(@account_row(entry.day, @entry_name(entry.movement), show(change), balances[at]))
  }

  unicode.format_table(rows, [:left, :left, :right, :right])
    + "\nOpening {show(ledger.opening)} + in {show(money_in)} - out {show(money_out)}"
    + " = closing {show(ledger.closing(pay))}\n"
    + @after_taxes(pay)
}

fn Statement.after_taxes(self, pay: Payslip) -> Text {
  closing = @run.ledger.closing(pay)
  owed = @run.ledger.still_owed.total(pay)
  left = closing - owed
  mark = if left < @plan.floor { "  short" } else { "" }
  "Closing {show(closing)} - taxes still owed {show(owed)} = {show(left)}{mark}\n"
}

fn Statement.account_row(self, day: Day, name: Str, amount: Str, balance: Euros) -> List<Text> {
  var row: List<Text> = [@date_of(day), name, amount, show(balance)]
  if balance < @plan.floor { row.push("short") }
  row
}

fn Statement.entry_name(self, movement: Movement) -> Text {
  if movement is :receipt(receivable, _) { return @receivable_name(@run.receivables[receivable]) }
  outgoing_name(@plan, movement)
}

fn Statement.receivable_name(self, receivable: Receivable) -> Text {
  match receivable.origin {
    :open(at, portion) => {
      name: Text = "{@plan.invoices[at].client}: invoice {@plan.invoices[at].number}"
      match portion {
        :whole => name
        :part(part) => "{name}, part {part + 1} of {@promised_parts(at).size}"
        :unpromised => "{name}, not promised"
      }
    }
    :work(job, charge) => {
      contract = @plan.contracts[@run.jobs[job].contract]
      name: Text = "{contract.client}: {contract.name}"
      match charge.stage {
        none => "{name}, {charge.days.with_noun("day", "days")}"
        some(:interim) => "{name}, interim"
        some(:final) => "{name}, final"
      }
    }
  }
}

fn Statement.due_date(self, receivable: Receivable) -> Text {
  match receivable.origin {
    :open(at, :part(part)) => "{@promised_parts(at)[part].date}"
    :open(at, :whole | :unpromised) => "{@plan.invoices[at].due}"
    :work(_, _) => @date_of(receivable.due)
  }
}

fn Statement.promised_parts(self, invoice: Int) -> [Part] {
  promise = @plan.invoices[invoice].promise else panic("only a promise is paid in parts")
  promise.parts
}

fn Statement.date_of(self, day: Day) -> Text {
  require day >= 0

  calendar = @simulation.calendar
  if calendar.covers(day) { "{calendar.dates[day]}" } else { "later" }
}
