// These tests run the real main on a simulated machine.
import server/scenarios { CommandResult, run_command, write_file }
import ./samples { certain_text }

const expected_forecast: Str = embed "../test/certain.forecast"
const expected_replay: Str = embed "../test/certain.replay"

fn with_tool(scene: fn()) {
  scenarios.run(main, autostart: false, files: [("certain", certain_text)], scene)
}

test "the whole report, for the plan that's worked out by hand" with scenarios {
  with_tool(() => {
    expect run_command("forecast certain --runs 20") == CommandResult { stdout: expected_forecast }
  })
}

test "the whole replay, for the same plan" with scenarios {
  with_tool(() => {
    expect run_command("replay certain --run 2 --seed 9")
      == CommandResult { stdout: expected_replay }
    expect run_command("replay certain --pay 750").stdout
      .ends_with("= closing 1,062.00\nClosing 1,062.00 - taxes still owed 375.00 = 687.00\n")
  })
}

test "the example's forecast repeats with its seed, and changes with another" with scenarios {
  with_tool(() => {
    write_file("plan", run_command("example").stdout)
    first = run_command("forecast plan --runs 20 --seed 5")
    expect first.exit_code == 0
    expect run_command("forecast plan --runs 20 --seed 5") == first
    expect run_command("forecast plan --runs 20 --seed 6").stdout.replace("seed 6", "seed 5")
      != first.stdout
  })
}

test "--pay takes the place of the planned pay, and is tested too" with scenarios {
  with_tool(() => {
    expect run_command("forecast certain --runs 1 --pay 790.50").stdout.lines()[2..7] == [
      "Your planned monthly pay is 790.50 gross (632.40 net).",
      "Cash dips below the floor of 500.00 in 0.00% of runs.",
      "Counting the taxes still owed at the end, 0.00% of runs are short.",
      "That's within your limit of 5.00%.",
      "The highest tested pay within the limit is 790.50 gross (632.40 net).",
    ]

    // This closes at 890.30, with 400.25 of payroll taxes to pay.
    expect run_command("forecast certain --runs 1 --pay 800.50").stdout.lines()[2..7] == [
      "Your planned monthly pay is 800.50 gross (640.40 net).",
      "Cash dips below the floor of 500.00 in 0.00% of runs.",
      "Counting the taxes still owed at the end, 100.00% of runs are short.",
      "Those taxes take the risk past your limit of 5.00%.",
      "The highest tested pay within the limit is 750.00 gross (600.00 net).",
    ]
  })
}

test "a bad plan exits with 1, and a missing file or a bad option with 2" with scenarios {
  with_tool(() => {
    write_file("twice", certain_text.replace(`"number": "3"`, `"number": "7"`))
    expect run_command("forecast twice")
      == CommandResult { exit_code: 1, stderr: "runway: invoice \"7\" is listed twice\n" }
    expect run_command("forecast x")
      == CommandResult { exit_code: 2, stderr: "runway: \"x\": no such file or folder\n" }
    expect run_command("forecast certain --runs 0").exit_code == 2
    expect run_command("forecast certain --pay -1").exit_code == 2
    expect run_command("--help").stdout.contains("usage")
  })
}
