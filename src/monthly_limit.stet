// How many days a monthly limit leaves to sell in each of the forecast's months.
import ./calendar { Month }
import ./plan { DaysPerMonth, DoneThisMonth }

// The owner's limit or a contract's, and what was used of it before the plan's start.
pub data MonthlyLimit { days: DaysPerMonth, done_this_month: DoneThisMonth? = none }

// The first month has what's left of the limit if that's known, and otherwise its share.
pub fn MonthlyLimit.days_in(self, month: Month) -> Int {
  claim result == @exact_days_in(month)

  if @done_this_month is some(done) and month.first_day == 0 { return max(@days - done, 0) }
  month.share_of(@days)
}

pub spec fn MonthlyLimit.exact_days_in(self, month: Month) -> Int {
  match @done_this_month {
    some(done) if month.first_day == 0 => @days - min(done, @days)
    else => month.exact_share_of(@days)
  }
}
