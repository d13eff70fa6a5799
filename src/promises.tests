import ./money { Percent }
import ./plan { Part, Wait }
import ./random_plans { days_after }
import ./samples { calendar_from, is_near }

// The parts' days in 4,000 draws, for a promise whose parts are due on these days.
fn draws(chance_percent: Percent, most_days_late: Wait, dues: [Day]) -> List<List<Day?>> {
  calendar = calendar_from("2027-02-01", 1)
  parts = dues.map(due => Part { date: days_after(calendar.first_date(), due), amount: 1 })
  promise = Promise { chance_percent, most_days_late, parts }
  var rng = random.new(1), runs = List<List<Day?>>()
  for _ in 0..4000 { runs.push(draw_part_days(promise, calendar, edit rng)) }
  runs
}

test "a certain promise is kept to the day, and one with no chance is never paid" {
  expect draws(100, 0, [0, 400]).all(days => days == [0, 400])
  expect draws(0, 5, [0, 400]).all(days => days == [none, none])
}

test "each part has its own chance, until one is missed" {
  runs = draws(50, 0, [1, 2, 3])
  expect runs.all(
    days => days is [none, none, none] | [some(1), none, none] | [some(1), some(2), _]
  )
  expect is_near(runs.count(days => days[0] == 1), 2000)
  expect is_near(runs.count(days => days[1] == 2), 1000)
  expect is_near(runs.count(days => days[2] == 3), 500)
}

test "a part's days are equally likely, up to and including the last" {
  runs = draws(100, 3, [10])
  expect runs.all(days => days[0] is some(10..=13))
  for day in 10..=13 { expect is_near(runs.count(days => days[0] == day), 1000) }
}

test "days before the start are left out, which doesn't favor the first day" {
  // With three of its eight days left, the chance is 9 in 17.
  runs = draws(75, 7, [-5])
  expect runs.all(days => days[0] is some(0..=2) | none)
  for day in 0..=2 { expect is_near(runs.count(days => days[0] == day), 706) }
}

test "a promise at 80% with one of its eight days left is kept in a third of runs" {
  expect is_near(draws(80, 7, [-7]).count(days => days[0] == 0), 1333)
}

test "a plan that starts later gives a promise the odds of the runs that were still waiting" {
  chance: Percent = each(0, 20, 55.55, 90, 100)
  most_days_late = each(1, 3, 7)
  days_passed = each(0..=most_days_late)
  gap = each(1, 20)
  waiting = draws(chance, most_days_late, [0, gap])
    .filter(days => not (days[0] is some(day) and day < days_passed))
  updated = draws(chance, most_days_late, [-days_passed, gap - days_passed])

  // Both are samples, so the margin is over four standard deviations of their difference.
  for part in 0..2 {
    expected = updated.count(days => days[part] is not none) * waiting.size / updated.size
    paid = waiting.count(days => days[part] is not none)
    expect (paid - expected).abs() < 3 * waiting.size.isqrt()
  }
}

test "a part that would overtake the one before it comes on that one's day" {
  // The first comes on day 3 in a quarter of runs, and then the second's days 1 and 2 become 3.
  runs = draws(100, 3, [0, 1])
  expect runs.all(days => days is [some(first), some(second)] and first <= second)
  expect is_near(runs.count(days => days == [3, 3]), 750)
  expect is_near(runs.count(days => days == [3, 4]), 250)
}
