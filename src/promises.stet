// When a client pays the parts that it has promised.
import random { Rng }
import ./calendar { Calendar, Day }
import ./plan { Promise }

// Whether the part at this position may come on `days[at]`, given when the one before it came.
pub spec fn is_outcome_of(days: [Day?], at: Int, promise: Promise, calendar: Calendar) -> Bool {
  require 0 <= at < days.size, at < promise.parts.size

  due = calendar.day_of(promise.parts[at].date)
  previous: Day? = if at == 0 { 0 } else { days[at - 1] }
  if days[at] is some(day) {
    promise.chance_percent > 0
      and previous is some(earliest)
      and day >= 0
      and max(due, earliest) <= day <= max(due + promise.most_days_late, earliest)
  } else {
    promise.chance_percent < 100 or previous is none
  }
}

// Returns each part's day, or none for a part that's never paid.
pub fn draw_part_days(promise: Promise, calendar: Calendar, edit rng: Rng) -> List<Day?> {
  claim result.size == promise.parts.size
  claim every at in 0..result.size { is_outcome_of(result, at, promise, calendar) }

  var days = List<Day?>(), previous: Day = 0
  for done, part in promise.parts {
    invariant if done == 0 { previous == 0 } else { days[done - 1] == previous }

    if rng.below(10_000) >= promise.chance_percent.units { break }
    due = calendar.day_of(part.date)
    previous = max(rng.between(max(due, 0), due + promise.most_days_late), previous)
    days.push(previous)
  }

  days.grow_to(promise.parts.size, none)
  days
}
