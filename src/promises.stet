// When a client pays the parts that it has promised.
import random { Rng }
import ./calendar { Calendar, Day }
import ./money { Percent }
import ./plan { Promise, Wait }

// Whether the part at this position may come on `days[at]`, given when the one before it came.
pub spec fn is_outcome_of(days: [Day?], at: Int, promise: Promise, calendar: Calendar) -> Bool {
  require 0 <= at < days.size, at < promise.parts.size

  due = calendar.day_of(promise.parts[at].date)
  previous: Day? = if at == 0 { 0 } else { days[at - 1] }
  if days[at] is some(day) {
    promise.chance_percent > 0
      and previous is some(earliest)
      and day >= 0
      and max(due, earliest) <= day <= max(due + promise.most_days_late, earliest)
  } else {
    promise.chance_percent < 100 or previous is none
  }
}

// Returns each part's day, or none for a part that's never paid.
pub fn draw_part_days(promise: Promise, calendar: Calendar, edit rng: Rng) -> List<Day?> {
  claim result.size == promise.parts.size
  claim every at in 0..result.size { is_outcome_of(result, at, promise, calendar) }

  var days = List<Day?>(), previous: Day = 0
  for at, part in promise.parts {
    invariant if at == 0 { previous == 0 } else { days[at - 1] == previous }

    // Only the first part's wait counts against the promise.
    due = calendar.day_of(part.date)
    days_passed = if at == 0 { max(-due, 0) } else { 0 }
    odds = odds_after(days_passed, promise.chance_percent, promise.most_days_late)
    if rng.below(odds.kept + odds.missed) >= odds.kept { break }
    previous = max(rng.between(max(due, 0), due + promise.most_days_late), previous)
    days.push(previous)
  }

  days.grow_to(promise.parts.size, none)
  days
}

// A part is paid `kept` times for every `missed` times that it isn't.
data Odds { kept: Int, missed: Int }

// A part's odds once this many of its possible days have passed. Each of those rules out one way to
// keep the promise, and no way to miss it.
fn odds_after(days_passed: Int, chance: Percent, most_days_late: Wait) -> Odds {
  require 0 <= days_passed <= most_days_late
  claim result.kept >= 0 and result.missed >= 0
  claim (result.kept == 0) == (chance == 0) and (result.missed == 0) == (chance == 100)

  // The odds are p × s to 1 − p, where s is the share of the days that's left.
  claim result.kept * (10_000 - chance.units) * (most_days_late + 1)
    == result.missed * chance.units * (most_days_late + 1 - days_passed)

  // Odds that don't change aren't scaled, so that a seed draws the same from them.
  promised = Odds { kept: chance.units, missed: 10_000 - chance.units }
  if days_passed == 0 or chance == 100 { return promised }
  days = most_days_late + 1
  Odds { kept: promised.kept * (days - days_passed), missed: promised.missed * days }
}

pub proof fn waiting_never_raises_the_chance(
  earlier: Int,
  later: Int,
  chance: Percent,
  most_days_late: Wait,
) {
  require 0 <= earlier <= later <= most_days_late

  spec before = odds_after(earlier, chance, most_days_late)
  spec after = odds_after(later, chance, most_days_late)
  claim after.kept * (before.kept + before.missed) <= before.kept * (after.kept + after.missed)
}
