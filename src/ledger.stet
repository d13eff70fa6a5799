// The bank account in one run, and the taxes that are still owed at its end. A ledger says when pay
// leaves, but not how much, so that every tested pay can be tried on the very same run.
//
// In every module, a "dip" is a balance below the floor. A "short" run either dips or can't cover
// its taxes still owed and keep the floor.
import ./calendar { Day }
import ./money { Euros }
import ./payroll { Payslip }

// Each Int is a position: in the run's receivables, the plan's bills or the plan's taxes owed.
pub type Movement =
  | receipt(receivable: Int, amount: Euros)
  | bill(bill: Int, amount: Euros)
  | earlier_tax(tax: Int, amount: Euros)
  | vat(amount: Euros)
  | net_pay
  | payroll_taxes

pub data Entry { day: Day, movement: Movement }

pub fn Entry.is_receipt(self) -> Bool { @movement is :receipt(_, _) }

// Pay isn't negative either, as `payslip` claims.
pub spec fn is_outgoing(entry: Entry) -> Bool {
  match entry.movement {
    :receipt(_, _) => false
    :bill(_, amount) | :earlier_tax(_, amount) | :vat(amount) => amount >= 0
    :net_pay | :payroll_taxes => true
  }
}

// What this adds to the balance.
pub fn Entry.change(self, pay: Payslip) -> Euros {
  claim result == exact_change(self, pay)

  match @movement {
    :receipt(_, amount) => amount
    :bill(_, amount) | :earlier_tax(_, amount) | :vat(amount) => -amount
    :net_pay => -pay.net
    :payroll_taxes => -pay.taxes
  }
}

pub spec fn exact_change(entry: Entry, pay: Payslip) -> Euros {
  match entry.movement {
    :receipt(_, amount) => amount
    :bill(_, amount) | :earlier_tax(_, amount) | :vat(amount) => -amount
    :net_pay => -pay.net
    :payroll_taxes => -pay.taxes
  }
}

// The taxes that are due after the forecast's last day. `earlier_taxes` are from the plan's list.
pub data StillOwed { earlier_taxes: Euros, vat: Euros, has_payroll_taxes: Bool }

pub fn StillOwed.total(self, pay: Payslip) -> Euros {
  claim result == @exact_total(pay)

  @earlier_taxes + @vat + if @has_payroll_taxes { pay.taxes } else { 0 }
}

pub spec fn StillOwed.exact_total(self, pay: Payslip) -> Euros {
  @earlier_taxes + @vat + if @has_payroll_taxes { pay.taxes } else { 0 }
}

pub type Ledger {
  pub readonly opening: Euros,
  pub readonly entries: List<Entry>,
  pub readonly still_owed: StillOwed,
}
  claim every later in 0..@entries.size {
    every earlier in 0..later { may_precede(@entries[earlier], @entries[later]) }
  }

// Within a day, money goes out before any comes in, so a receipt can't hide that day's dip.
pub spec fn may_precede(a: Entry, b: Entry) -> Bool {
  a.day < b.day
    or (a.day == b.day and (b.movement is :receipt(_, _) or a.movement is not :receipt(_, _)))
}

pub fn Ledger.new(opening: Euros, take entries: List<Entry>, still_owed: StillOwed) -> Ledger {
  claim result.opening == opening and is_permutation(result.entries, old entries)
  claim result.still_owed == still_owed

  entries.sort_by(entry => (entry.day, entry.is_receipt()))
  Ledger { opening, entries, still_owed }
}

// The balance once the first `count` entries have been posted.
pub spec fn Ledger.balance_after(self, count: Int, pay: Payslip) -> Euros {
  @opening + @entries[..count].sum(entry => exact_change(entry, pay))
}

// The balance after each entry.
pub fn Ledger.balances(self, pay: Payslip) -> List<Euros> {
  claim result.size == @entries.size
  claim every at in 0..result.size { result[at] == @balance_after(at + 1, pay) }

  var balances = List<Euros>(), balance = @opening
  for entry in @entries {
    balance += entry.change(pay)
    balances.push(balance)
  }

  balances
}

pub fn Ledger.closing(self, pay: Payslip) -> Euros {
  claim result == @balance_after(@entries.size, pay)

  @balances(pay).last() else @opening
}

// Any dip counts, whatever comes after it, and so does starting below the floor.
pub spec fn Ledger.dips_below(self, pay: Payslip, floor: Euros) -> Bool {
  any count in 0..=@entries.size { @balance_after(count, pay) < floor }
}

// A run is short if it dips, or if it can't cover its taxes still owed and keep the floor.
pub spec fn Ledger.is_short(self, pay: Payslip, floor: Euros) -> Bool {
  @dips_below(pay, floor)
    or @balance_after(@entries.size, pay) - @still_owed.exact_total(pay) < floor
}

pub fn Ledger.falls_short(self, pay: Payslip, floor: Euros) -> Bool {
  claim result == @is_short(pay, floor)

  var balance = @opening
  for at, entry in @entries {
    invariant balance == @balance_after(at, pay)
    invariant every count in 0..at { @balance_after(count, pay) >= floor }

    if balance < floor { return true }
    balance += entry.change(pay)
  }

  balance < floor or balance - @still_owed.total(pay) < floor
}

// `lowest` takes in the balance that the day began with.
pub data DayBalance { lowest: Euros, closing: Euros }

pub spec fn Ledger.count_before(self, day: Day) -> Int { @entries.count(entry => entry.day < day) }

pub spec fn Ledger.is_balance_on(self, day: Day, pay: Payslip, found: DayBalance) -> Bool {
  first = @count_before(day)
  last = @count_before(day + 1)
  found.closing == @balance_after(last, pay)
    and (every count in first..=last { found.lowest <= @balance_after(count, pay) })
    and (any count in first..=last { found.lowest == @balance_after(count, pay) })
}

// Whether cash is below the floor as the day begins, or after any of its entries.
pub spec fn Ledger.dips_on(self, day: Day, pay: Payslip, floor: Euros) -> Bool {
  any count in @count_before(day)..=@count_before(day + 1) { @balance_after(count, pay) < floor }
}

pub spec fn Ledger.first_dips_on(self, day: Day, pay: Payslip, floor: Euros) -> Bool {
  @dips_on(day, pay, floor) and every earlier in 0..day { not @dips_on(earlier, pay, floor) }
}

// No dip falls between two days, so the days' lows tell the same story as `dips_below`.
pub proof fn daily_lows_show_every_dip(
  ledger: Ledger,
  pay: Payslip,
  floor: Euros,
  days: [DayBalance],
) {
  require days.size > 0, every entry in ledger.entries { 0 <= entry.day < days.size }
  require every day in 0..days.size { ledger.is_balance_on(day, pay, days[day]) }
  claim every day in 0..days.size {
    ledger.dips_on(day, pay, floor) == (days[day].lowest < floor)
  }

  claim ledger.dips_below(pay, floor) == any day in 0..days.size { days[day].lowest < floor }

  each_balance_has_a_day(ledger, pay, floor, days.size)
}

proof fn each_balance_has_a_day(ledger: Ledger, pay: Payslip, floor: Euros, end: Int) {
  require end > 0
  claim if (any count in ledger.count_before(0)..=ledger.count_before(end) {
    ledger.balance_after(count, pay) < floor
  }) {
    any day in 0..end { ledger.dips_on(day, pay, floor) }
  }

  if end > 1 { each_balance_has_a_day(ledger, pay, floor, end - 1) }
}

pub fn Ledger.daily_balances(self, pay: Payslip, day_count: Size) -> List<DayBalance> {
  require @entries.all(entry => 0 <= entry.day < day_count)
  claim result.size == day_count
  claim every day in 0..day_count { @is_balance_on(day, pay, result[day]) }

  var days = List<DayBalance>(), balance = @opening, posted = 0
  for day in 0..day_count {
    invariant days.size == day and posted == @count_before(day)
    invariant balance == @balance_after(posted, pay)
    invariant every done in 0..day { @is_balance_on(done, pay, days[done]) }

    spec first = posted
    var lowest = balance
    while posted < @entries.size and @entries[posted].day <= day {
      invariant first <= posted <= @count_before(day + 1)
      invariant balance == @balance_after(posted, pay)
      invariant every count in first..=posted { lowest <= @balance_after(count, pay) }
      invariant any count in first..=posted { lowest == @balance_after(count, pay) }

      proof earlier_days_come_first(@entries, day + 1)
      balance += @entries[posted].change(pay)
      lowest = min(lowest, balance)
      posted += 1
    }

    proof earlier_days_come_first(@entries, day + 1)
    days.push(DayBalance { lowest, closing: balance })
  }

  days
}

proof fn earlier_days_come_first(entries: [Entry], day: Day) {
  require every later in 0..entries.size {
    every earlier in 0..later { entries[earlier].day <= entries[later].day }
  }

  claim every at in 0..entries.size {
    (entries[at].day < day) == (at < entries.count(entry => entry.day < day))
  }

  if entries.size > 0 { earlier_days_come_first(entries[..entries.size - 1], day) }
}
