// The command line. No other module reads or writes anything.
import cli
import io
import system
import ./chase { make_chase }
import ./chase_report
import ./forecast { make_forecast }
import ./forecast_report
import ./money { Amount }
import ./plan_file { InvalidPlan }
import ./runs { RunCount }
import ./simulation { Simulation }
import ./statement

const example_plan_text: Str = embed "../example.jsonc"
const default_seed = 1

// Shows when a one-person company might run short of cash, and what pay it can sustain.
data Runway { command: Command }

type Command =
  | example                                    // print a commented plan to start from
  | forecast(plan: cli.File, ForecastOptions)  // report cash ranges, risky dates and pay
  | chase(plan: cli.File, ForecastOptions)     // show which open invoices are most worth a call
  | replay(plan: cli.File, ReplayOptions)      // show one run's work, invoices and cash

data ForecastOptions {
  runs: RunCount = 10_000,   // how many runs to play
  seed: Int = default_seed,  // the same seed plays the same runs
  pay: Amount?,              // a monthly gross pay to use in place of the plan's
}

data ReplayOptions {
  run: RunCount = 1,         // which run to show
  seed: Int = default_seed,  // the forecast's seed
  pay: Amount?,              // a monthly gross pay to use in place of the plan's
}

Runway is cli.Cli { command as "COMMAND" }

fn load(file: cli.File, seed: Int, pay: Amount?) -> Simulation {
  var plan = plan_file.parse(io.read_text(file.path()))
  if pay is some(gross) { plan.pay.gross = gross }
  Simulation(plan, seed)
}

fn output_of(command: Command) -> Text {
  match command {
    :example => example_plan_text
    :forecast(file, options) => {
      simulation = load(file, options.seed, options.pay)
      forecast_report.render(simulation, make_forecast(simulation, options.runs))
    }
    :chase(file, options) => {
      simulation = load(file, options.seed, options.pay)
      chase_report.render(simulation, make_chase(simulation, options.runs))
    }
    :replay(file, options) => statement.render(load(file, options.seed, options.pay), options.run)
  }
}

// Returns the exit code.
fn print_output(output: Str) -> u8 {
  io.with_stdout(print => print(output)) catch e {
    return io.report(3, "runway: the output is incomplete: {e}")
  }

  0
}

fn main() -> u8 {
  runway = cli.read<Runway>("runway", prints_help: false) catch e {
    if e.reason is not :help { return cli.report(e) }
    return print_output(e.help.map(line => "{line}\n").join(""))
  }

  output = output_of(runway.command) catch e {
    return match e {
      InvalidPlan(invalid) => io.report(1, "runway: {system.unquoted_line(invalid.message)}")
      io.Error(reason) => io.report(2, "runway: {reason}")
    }
  }

  print_output(output)
}
