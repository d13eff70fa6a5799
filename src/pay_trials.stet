// Which monthly pays are tried, and which of them the company can sustain.
import ./money { Amount, Euros, Percent }
import ./plan { Pay }

// The plan asks for each step from 0, the top of its range and the planned pay.
pub spec fn is_asked_for(gross: Euros, pay: Pay) -> Bool {
  gross == pay.gross
    or gross == pay.test_up_to
    or (0 <= gross <= pay.test_up_to and gross.units % pay.test_step.units == 0)
}

// All those pays and no others, once each, from the lowest up.
pub spec fn are_pays_asked_for(pays: [Euros], pay: Pay) -> Bool {
  (every gross: Euros { pays.has(gross) == is_asked_for(gross, pay) })
    and (every at in 1..pays.size { pays[at - 1] < pays[at] })
}

pub fn pays_to_test(pay: Pay) -> List<Amount> {
  claim are_pays_asked_for(result, pay)

  var pays: List<Amount> = [pay.gross, pay.test_up_to]
  for steps in 0..=pay.test_up_to.units / pay.test_step.units {
    invariant every done in 0..steps { pays[done + 2] == pay.test_step * done }

    pays.push(pay.test_step * steps)
  }

  prove every gross: Euros {
    if 0 <= gross <= pay.test_up_to and gross.units % pay.test_step.units == 0 {
      pays[gross.units / pay.test_step.units + 2] == gross
    }
  }

  pays.sort()
  pays.dedup()
  pays
}

pub data PayTrial { gross: Euros, short_runs: Int, median_closing: Euros }

// The most runs that may fall short. This rounds down, so a risk just over the limit can't pass.
pub fn allowed_short_runs(runs: Size, limit: Percent) -> Int {
  claim every short_runs in 0..=runs {
    (short_runs <= result) == (short_runs * 10_000 <= runs * limit.units)
  }

  runs * limit.units / 10_000
}

pub fn highest_sustainable(trials: [PayTrial], allowed: Int) -> PayTrial? {
  claim (result is none) == trials.all(trial => trial.short_runs > allowed)
  claim if result is some(best) { trials.has(best) and best.short_runs <= allowed }
  claim if result is some(best) {
    every trial in trials { trial.gross <= best.gross or trial.short_runs > allowed }
  }

  trials.filter(trial => trial.short_runs <= allowed).max_by(trial => trial.gross)
}
