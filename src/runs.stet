// Shares a simulation's runs among threads, for both `forecast` and `chase`.
import parallel
import ./payroll { Payslip }
import ./simulation { Run, Simulation }

// A forecast keeps two balances for each month of each run, so this is limited for memory's sake.
pub type RunCount = Int where 1 <= it <= 1_000_000

// A claim can only count calls whose result is optional. To a proof, this is none for a run that
// doesn't finish, and then nothing is reported.
pub fn played_run(simulation: Simulation, number: Int) -> Run? { simulation.play(number) }

// How many of the runs numbered from `first` up to `end` are short at this pay. A run that's short
// in both ways counts once.
pub spec fn short_run_count(simulation: Simulation, first: Size, end: Size, pay: Payslip) -> Int {
  range_list(first, end).count(
    number => played_run(simulation, number) is some(run)
      and run.ledger.is_short(pay, simulation.plan.floor)
  )
}

// What a command asks of every run, and how it adds up the answers.
pub trait Survey {
  type Tally: Owned

  // Whether the tally has just the runs numbered from `first` up to `end`, once each.
  spec has_counted(self, tally: Self.Tally, first: Size, end: Size) -> Bool

  pure empty_tally(self) -> Self.Tally
    claim every first: Size { @has_counted(result, first, first) }

  // Plays the run, and counts it.
  pure add_run(self, edit tally: Self.Tally, number: RunCount)
    claim every first: Size {
      if first <= number and @has_counted(old tally, first, number) {
        @has_counted(tally, first, number + 1)
      }
    }

  pure merge(self, edit tally: Self.Tally, later: Self.Tally)
    claim every first: Size, middle: Size, end: Size {
      if first <= middle <= end
          and @has_counted(old tally, first, middle)
          and @has_counted(later, middle, end) {
        @has_counted(tally, first, end)
      }
    }
}

const batch_count = 16

fn first_run_of(batch: Size, runs: RunCount) -> Size { 1 + runs * batch / batch_count }

// This does what `parallel.fold` would, in a way that a proof can follow.
pub fn tally_in_parallel<S: Survey>(survey: S, runs: RunCount) -> S.Tally {
  claim survey.has_counted(result, 1, runs + 1)

  batches = parallel.filled_by(batch_count, batch => {
    tally_runs(survey, first_run_of(batch, runs), first_run_of(batch + 1, runs))
  })

  var tally = survey.empty_tally()
  for batch, later in take batches {
    invariant survey.has_counted(tally, 1, first_run_of(batch, runs))

    // Each batch takes up where the one before it ended, so no run is missed or counted twice.
    prove survey.has_counted(later, first_run_of(batch, runs), first_run_of(batch + 1, runs))
    survey.merge(edit tally, later)
  }

  tally
}

fn tally_runs<S: Survey>(survey: S, first: Size, end: Size) -> S.Tally {
  require first <= end
  claim survey.has_counted(result, first, end)

  var tally = survey.empty_tally()
  for number in first..end {
    invariant survey.has_counted(tally, first, number)

    survey.add_run(edit tally, number)
  }

  tally
}
