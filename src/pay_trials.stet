// Which monthly pays are tried, and which of them the company can sustain.
import ./money { Amount, Euros, Percent }
import ./plan { Pay }

// Rises from 0 by the plan's step, and takes in the top of its range and the planned pay.
pub fn pays_to_test(pay: Pay) -> List<Amount> {
  var pays: List<Amount> = [pay.gross, pay.test_up_to]
  for steps in 0..=pay.test_up_to.units / pay.test_step.units { pays.push(pay.test_step * steps) }
  pays.sort()
  pays.dedup()
  pays
}

pub data PayTrial { gross: Euros, short_runs: Int, median_closing: Euros }

// The most runs that may fall short. This rounds down, so a risk just over the limit can't pass.
pub fn allowed_short_runs(runs: Size, limit: Percent) -> Int {
  claim every short_runs in 0..=runs {
    (short_runs <= result) == (short_runs * 10_000 <= runs * limit.units)
  }

  runs * limit.units / 10_000
}

pub fn highest_sustainable(trials: [PayTrial], allowed: Int) -> PayTrial? {
  claim (result is none) == trials.all(trial => trial.short_runs > allowed)
  claim if result is some(best) { trials.has(best) and best.short_runs <= allowed }
  claim if result is some(best) {
    every trial in trials { trial.gross <= best.gross or trial.short_runs > allowed }
  }

  trials.filter(trial => trial.short_runs <= allowed).max_by(trial => trial.gross)
}
