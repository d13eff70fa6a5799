// These tests run the real main on a simulated machine.
import json
import server/scenarios { CommandResult, run_command, write_file }
import ./money { Percent }
import ./plan { Bill, Contract, DaysOff, Interim, OpenInvoice, Part, Plan, Promise, TaxOwed, Wait }
import ./samples { bill, certain_plan, certain_text, contract, date, example_plan, invoice, part }

// Plans.
const one_month_text: Str = embed "../test/one_month.jsonc"
const owing_text: Str = embed "../test/owing.jsonc"
const promises_text: Str = embed "../test/promises.jsonc"
const two_clients_text: Str = embed "../test/two_clients.jsonc"

// What the commands should print.
const expected_forecast: Str = embed "../test/certain.forecast"
const expected_replay: Str = embed "../test/certain.replay"
const one_month_forecast: Str = embed "../test/one_month.forecast"
const vat_credit_replay: Str = embed "../test/vat_credit.replay"
const owing_forecast: Str = embed "../test/owing.forecast"
const owing_replay: Str = embed "../test/owing.replay"
const old_dates_forecast: Str = embed "../test/old_dates.forecast"
const untested_gap_forecast: Str = embed "../test/untested_gap.forecast"
const promises_forecast: Str = embed "../test/promises.forecast"
const promises_replay: Str = embed "../test/promises.replay"
const promises_chase: Str = embed "../test/promises.chase"
const lower_pay_chase: Str = embed "../test/lower_pay.chase"
const first_day_chase: Str = embed "../test/first_day.chase"
const interim_forecast: Str = embed "../test/interim.forecast"
const interim_replay: Str = embed "../test/interim.replay"
const interim_chase: Str = embed "../test/interim.chase"
const finished_early_replay: Str = embed "../test/finished_early.replay"
const unfinished_replay: Str = embed "../test/unfinished.replay"
const late_promises_chase: Str = embed "../test/late_promises.chase"
const two_reminders_forecast: Str = embed "../test/two_reminders.forecast"
const no_reminder_forecast: Str = embed "../test/no_reminder.forecast"
const client_days_done_replay: Str = embed "../test/client_days_done.replay"
const own_days_done_replay: Str = embed "../test/own_days_done.replay"
const under_way_replay: Str = embed "../test/under_way.replay"
const tied_chase: Str = embed "../test/tied.chase"
const bills_replay: Str = embed "../test/bills.replay"
const same_day_replay: Str = embed "../test/same_day.replay"
const no_pay_day_forecast: Str = embed "../test/no_pay_day.forecast"
const below_floor_forecast: Str = embed "../test/below_floor.forecast"
const uncertain_chase: Str = embed "../test/uncertain.chase"

fn with_tool(scene: fn()) {
  scenarios.run(main, autostart: false, files: [("certain", certain_text)], scene)
}

fn one_month_plan() -> Plan { plan_file.parse(one_month_text) }
fn two_client_plan() -> Plan { plan_file.parse(two_clients_text) }

fn write_plan(plan: Plan) { write_file("plan", json.encode(plan)) }

// Expects each command to refuse the plan with the same message, and returns that.
fn refusal_of(plan: Plan) -> Text {
  write_plan(plan)
  stderr = run_command("forecast plan").stderr
  for command in ["forecast", "chase", "replay"] {
    expect run_command("{command} plan") == CommandResult { exit_code: 1, stderr }
  }

  stderr
}

// An overdue invoice of the two-client plan, whose total is all promised in these parts.
fn promised_invoice(
  number: Str,
  parts: [Part],
  chance_percent: Percent = 100,
  most_days_late: Wait = 0,
) -> OpenInvoice {
  OpenInvoice {
    ..invoice(number, "Koivu", parts.sum(each => each.amount), due: "2027-01-25"),
    promise: Promise { chance_percent, most_days_late, parts },
  }
}

test "the whole report, for the plan that's worked out by hand" with scenarios {
  with_tool(() => {
    expect run_command("forecast certain --runs 20") == CommandResult { stdout: expected_forecast }
  })
}

test "the whole replay, for the same plan" with scenarios {
  with_tool(() => {
    expect run_command("replay certain --run 2 --seed 9")
      == CommandResult { stdout: expected_replay }
    expect run_command("replay certain --pay 750").stdout
      .ends_with("= closing 1,062.00\nClosing 1,062.00 - taxes still owed 375.00 = 687.00\n")
  })
}

test "a pay that never dips is still too much if it spends its taxes" with scenarios {
  with_tool(() => {
    write_file("plan", one_month_text)
    expect run_command("forecast plan --runs 20") == CommandResult { stdout: one_month_forecast }
  })
}

test "a VAT credit that's left over doesn't lower the other taxes" with scenarios {
  with_tool(() => {
    desk = bill("Desk", 248, "2027-02-05", :monthly, vat: 48)
    write_plan(Plan { ..one_month_plan(), cash: 3348, bills: [desk] })
    expect run_command("replay plan") == CommandResult { stdout: vat_credit_replay }
  })
}

test "each kind of tax that's due after the end counts, and a later bill doesn't" with scenarios {
  with_tool(() => {
    write_file("plan", owing_text)
    expect run_command("forecast plan --runs 20") == CommandResult { stdout: owing_forecast }
    expect run_command("replay plan") == CommandResult { stdout: owing_replay }
  })
}

test "advice at test_up_to has a hint, though the planned pay is higher" with scenarios {
  with_tool(() => {
    var plan = Plan { ..one_month_plan(), invoices: [invoice("7", "Kask", 6200, "2027-02-22")] }
    plan.pay.gross = 3500
    plan.pay.day = 15
    plan.pay.test_up_to = 1000
    write_plan(plan)
    expect run_command("forecast plan --runs 20") == CommandResult { stdout: untested_gap_forecast }
  })
}

test "the example's forecast repeats with its seed, and changes with another" with scenarios {
  with_tool(() => {
    write_file("plan", run_command("example").stdout)
    first = run_command("forecast plan --runs 20 --seed 5")
    expect first.exit_code == 0
    expect run_command("forecast plan --runs 20 --seed 5") == first
    expect run_command("forecast plan --runs 20 --seed 6").stdout.replace("seed 6", "seed 5")
      != first.stdout
  })
}

test "--pay takes the place of the planned pay, and is tested too" with scenarios {
  with_tool(() => {
    expect run_command("forecast certain --runs 1 --pay 790.50").stdout.lines()[2..7] == [
      "Your planned monthly pay is 790.50 gross (632.40 net).",
      "Cash dips below the floor of 500.00 in 0.00% of runs.",
      "Counting the taxes still owed at the end, 0.00% of runs are short.",
      "That's within your limit of 5.00%.",
      "The highest tested pay within the limit is 790.50 gross (632.40 net).",
    ]

    // This closes at 890.30, with 400.25 of payroll taxes to pay.
    expect run_command("forecast certain --runs 1 --pay 800.50").stdout.lines()[2..7] == [
      "Your planned monthly pay is 800.50 gross (640.40 net).",
      "Cash dips below the floor of 500.00 in 0.00% of runs.",
      "Counting the taxes still owed at the end, 100.00% of runs are short.",
      "Those taxes take the risk past your limit of 5.00%.",
      "The highest tested pay within the limit is 750.00 gross (600.00 net).",
    ]
  })
}

test "a bad plan exits with 1, and a missing file or a bad option with 2" with scenarios {
  with_tool(() => {
    var plan = certain_plan()
    plan.invoices[1].number = "7"
    write_plan(plan)
    expect run_command("forecast plan")
      == CommandResult { exit_code: 1, stderr: "runway: invoice \"7\" is listed twice\n" }
    expect run_command("forecast x")
      == CommandResult { exit_code: 2, stderr: "runway: \"x\": no such file or folder\n" }
    expect run_command("forecast certain --runs 0").exit_code == 2
    expect run_command("forecast certain --pay -1").exit_code == 2
    expect run_command("chase x").exit_code == 2
    expect run_command("chase certain --runs 0").exit_code == 2
    expect run_command("--help").stdout.contains("usage")
  })
}

test "each command refuses an offer that should have started already" with scenarios {
  with_tool(() => {
    signed = contract("Signed", "Kask", :per_day(500), days: 4, start: "2027-01-04")
    yesterday = date("2027-01-31")
    ranged = Contract { ..signed, name: "Old offer", chance_percent: 70, latest_start: yesterday }
    dated = Contract { ..signed, name: "Workshop", chance_percent: 99.5, start: yesterday }

    reason = "had to start by 2027-01-31, before the plan's start."
    advice = "Update its dates, or make its chance_percent 0 or 100"
    expect refusal_of(Plan { ..one_month_plan(), contracts: [signed, ranged] })
      == "runway: contract \"Old offer\" {reason} {advice}\n"
    expect refusal_of(Plan { ..one_month_plan(), contracts: [dated] })
      == "runway: contract \"Workshop\" {reason} {advice}\n"
  })
}

test "signed work, a lost offer and one that can start today may have old dates" with scenarios {
  with_tool(() => {
    signed = contract("Signed", "Kask", :per_day(500), days: 4, start: "2027-01-04")
    lost = Contract { ..signed, name: "Lost", chance_percent: 0 }
    still_open = Contract {
      ..signed,
      name: "Still open",
      chance_percent: 70,
      latest_start: date("2027-02-01"),
      days_per_month: 0,
    }

    var plan = Plan { ..one_month_plan(), contracts: [signed, lost, still_open] }
    plan.pay.gross = 3500
    write_plan(plan)
    expect run_command("forecast plan --runs 20") == CommandResult { stdout: old_dates_forecast }
  })
}

test "a replay has a row and a receipt for each part of a promise" with scenarios {
  with_tool(() => {
    write_file("plan", promises_text)
    expect run_command("replay plan") == CommandResult { stdout: promises_replay }
  })
}

test "a forecast counts what's promised, however late, and names what isn't" with scenarios {
  with_tool(() => {
    write_file("plan", promises_text)
    expect run_command("forecast plan --runs 20") == CommandResult { stdout: promises_forecast }
  })
}

test "chase lists first what helps most if it's paid, then what hurts most if not" with scenarios {
  with_tool(() => {
    write_file("plan", promises_text)
    expect run_command("chase plan --runs 20") == CommandResult { stdout: promises_chase }
    expect run_command("chase plan --runs 1 --seed 7 --pay 2000")
      == CommandResult { stdout: lower_pay_chase }
  })
}

test "an invoice that's paid now doesn't cover a bill on the first day" with scenarios {
  with_tool(() => {
    write_plan(Plan {
      ..one_month_plan(),
      invoices: [invoice("21", "Kask", 9000, "2027-02-15")],
      bills: [bill("Laptop", 2600.01, "2027-02-01", :once)],
    })

    expect run_command("chase plan --runs 20") == CommandResult { stdout: first_day_chase }
  })
}

test "an invoice that's sometimes late has a later day when things go badly" with scenarios {
  with_tool(() => {
    var plan = Plan { ..one_month_plan(), invoices: [invoice("7", "Kask", 9000, "2027-02-15")] }
    plan.clients[0].past_delays = [0, 0, 0, 5]
    write_plan(plan)
    expect run_command("chase plan --runs 200").stdout
      .ends_with("9,000.00  2027-02-15  2027-02-20     0.00%     100.00%\n")
  })
}

test "chase says so if no invoice is open" with scenarios {
  with_tool(() => {
    write_file("plan", one_month_text)
    stdout = """
      Open invoices from 2027-02-01 to 2027-02-28, in euros (10,000 runs, seed 1)

      At a monthly pay of 2,500.00 gross, 100.00% of runs are short.

      No invoices are open.

      """
    expect run_command("chase plan") == CommandResult { stdout }
  })
}

test "each command refuses a promise that's too large or out of date" with scenarios {
  with_tool(() => {
    too_large = OpenInvoice {
      ..promised_invoice("2026-077", [part("2027-02-10", 430), part("2027-02-20", 500.01)]),
      total: 930,
    }

    expect refusal_of(Plan { ..two_client_plan(), invoices: [too_large] })
      .starts_with(`runway: invoice "2026-077": `)

    parts = [part("2027-01-25", 430), part("2027-02-20", 500)]
    out_of_date = promised_invoice("2026-078", parts, most_days_late: 6)
    expect refusal_of(Plan { ..two_client_plan(), invoices: [out_of_date] })
      .starts_with(`runway: invoice "2026-078": `)
  })
}

fn warehouse(interim_date: Str = "2027-03-14") -> Contract {
  Contract {
    ..contract("Warehouse", "Tamm", :fixed(12_000.05), days: 29),
    interim: Interim { date: date(interim_date), percent: 50 },
  }
}

test "each command refuses an interim on a day rate, in the past or for 100%" with scenarios {
  with_tool(() => {
    helpdesk = Contract {
      ..contract("Helpdesk", "Koivu", :per_day(400), days: 8),
      interim: Interim { date: date("2027-05-20"), percent: 25 },
    }

    expect refusal_of(Plan { ..two_client_plan(), contracts: [warehouse(), helpdesk] })
      .starts_with(`runway: contract "Helpdesk": `)

    catalogue = Contract {
      ..contract("Catalogue", "Tamm", :fixed(4000), days: 3, start: "2026-12-01"),
      interim: Interim { date: date("2027-01-31"), percent: 20 },
    }

    expect refusal_of(Plan { ..two_client_plan(), contracts: [warehouse(), catalogue] })
      .starts_with(`runway: contract "Catalogue": `)

    webshop = Contract {
      ..contract("Webshop", "Tamm", :fixed(4000), days: 3),
      interim: Interim { date: date("2027-03-15"), percent: 100 },
    }

    expect refusal_of(Plan { ..two_client_plan(), contracts: [webshop, warehouse()] })
      .starts_with(`runway: contract "Webshop": `)
  })
}

test "an interim and a final each have their own row, VAT and receipt" with scenarios {
  with_tool(() => {
    write_plan(Plan { ..two_client_plan(), contracts: [warehouse()] })
    expect run_command("replay plan") == CommandResult { stdout: interim_replay }
    expect run_command("forecast plan --runs 20") == CommandResult { stdout: interim_forecast }
  })
}

test "a job that's finished on or before its interim's date has one invoice" with scenarios {
  with_tool(() => {
    audit = Contract {
      ..contract("Audit", "Tamm", :fixed(3000), days: 5),
      interim: Interim { date: date("2027-02-09"), percent: 40 },
    }

    report = Contract {
      ..contract("Report", "Koivu", :fixed(2000), days: 4),
      interim: Interim { date: date("2027-06-15"), percent: 25 },
    }

    portal = Contract {
      ..contract("Portal", "Koivu", :fixed(1000), days: 6, start: "2027-03-01"),
      interim: Interim { date: date("2027-03-09"), percent: 33.33 },
    }

    write_plan(Plan { ..two_client_plan(), months: 2, contracts: [audit, report, portal] })
    expect run_command("replay plan") == CommandResult { stdout: finished_early_replay }
  })
}

test "an interim that's been sent counts, though its job isn't finished" with scenarios {
  with_tool(() => {
    migration = Contract {
      ..contract("Migration", "Koivu", :fixed(9000), days: 20),
      days_per_month: 6,
      interim: Interim { date: date("2027-03-01"), percent: 12.5 },
    }

    archive = Contract {
      ..contract("Archive", "Tamm", :fixed(5000), days: 10),
      days_per_month: 4,
      interim: Interim { date: date("2027-03-31"), percent: 60 },
    }

    manual = Contract {
      ..contract("Manual", "Tamm", :fixed(800), days: 6),
      days_per_month: 2,
      interim: Interim { date: date("2027-04-01"), percent: 10 },
    }

    write_plan(Plan { ..two_client_plan(), months: 2, contracts: [migration, archive, manual] })
    expect run_command("replay plan") == CommandResult { stdout: unfinished_replay }
  })
}

test "chase counts an interim's money, and lists only the open invoices" with scenarios {
  with_tool(() => {
    write_plan(Plan {
      ..two_client_plan(),
      cash: 4000,
      contracts: [warehouse()],
      invoices: [
        invoice("7", "Koivu", 1500, "2027-03-01"),
        invoice("8", "Koivu", 900, "2027-01-20"),
      ],
    })

    expect run_command("chase plan --runs 20") == CommandResult { stdout: interim_chase }
  })
}

test "an interim whose share isn't done by its date is sent once it is" with scenarios {
  with_tool(() => {
    // February has 12 of the 29 days, and the 15th is on 3 March.
    write_plan(Plan { ..two_client_plan(), contracts: [warehouse(interim_date: "2027-02-28")] })
    expect run_command("replay plan").stdout
      .contains("Tamm: Warehouse, interim  2027-03-03  2027-03-17  2027-03-22  7,440.04\n")
  })
}

test "on the last of eight days, a promise at 90% is likely, but not one at 88%" with scenarios {
  with_tool(() => {
    week_ago = "2027-01-25"
    two_parts = [part(week_ago, 200), part("2027-01-26", 200)]
    var plan = Plan { ..two_client_plan(), months: 1 }
    plan.invoices = [
      promised_invoice("31", [part(week_ago, 800)], chance_percent: 100, most_days_late: 7),
      promised_invoice("32", [part(week_ago, 700)], chance_percent: 99, most_days_late: 7),
      promised_invoice("33", [part(week_ago, 600)], chance_percent: 90, most_days_late: 7),
      promised_invoice("34", [part(week_ago, 500)], chance_percent: 88, most_days_late: 7),
      promised_invoice("35", two_parts, chance_percent: 92, most_days_late: 7),
      promised_invoice("36", [part("2027-02-01", 300)], chance_percent: 55, most_days_late: 1),
      promised_invoice("37", [part(week_ago, 200)], chance_percent: 0, most_days_late: 7),
    ]
    write_plan(plan)
    expect run_command("chase plan --runs 5000") == CommandResult { stdout: late_promises_chase }
  })
}

// Two months with pay on the 5th, whose taxes are due on the 10th of the next month.
fn paid_on_the_5th(start: Str) -> Plan {
  var plan = Plan { ..two_client_plan(), start: date(start), months: 2 }
  plan.pay.day = 5
  plan
}

test "a forecast names each earlier pay whose taxes aren't listed" with scenarios {
  with_tool(() => {
    write_plan(Plan {
      ..paid_on_the_5th(start: "2027-02-10"),
      taxes_owed: [TaxOwed { name: "January VAT", amount: 400, due: date("2027-02-20") }],
      invoices: [invoice("41", "Koivu", 900, "2027-01-15")],
    })

    expect run_command("forecast plan --runs 20")
      == CommandResult { stdout: two_reminders_forecast }
  })
}

test "there's no reminder of listed taxes, or of a pay on the first day" with scenarios {
  with_tool(() => {
    taxes = TaxOwed { name: "January payroll taxes", amount: 1000, due: date("2027-02-10") }
    write_plan(Plan { ..paid_on_the_5th(start: "2027-02-05"), cash: 9000, taxes_owed: [taxes] })
    expect run_command("forecast plan --runs 20") == CommandResult { stdout: no_reminder_forecast }
  })
}

// Two months of five-day weeks. The owner sells up to 16 days a month.
fn full_weeks_from(start: Str) -> Plan {
  var plan = Plan { ..two_client_plan(), start: date(start), months: 2 }
  plan.work.weekdays = [:mon, :tue, :wed, :thu, :fri]
  plan.work.days_per_month = 16
  plan
}

fn three_jobs(support_done: Int, audit_done: Int) -> List<Contract> {
  support = Contract {
    ..contract("Support", "Tamm", :per_day(480), days: 55, start: "2027-01-01"),
    days_per_month: 5,
    done_this_month: support_done,
  }

  audit = Contract {
    ..contract("Audit", "Koivu", :per_day(500), days: 20, start: "2027-01-01"),
    days_per_month: 4,
    done_this_month: audit_done,
  }

  [support, audit, contract("Webshop", "Tamm", :per_day(400), days: 30, start: "2027-01-01")]
}

test "each command refuses more days done than the month has had" with scenarios {
  with_tool(() => {
    var plan = full_weeks_from("2027-01-11")
    plan.work.done_this_month = 10
    plan.contracts = three_jobs(support_done: 0, audit_done: 11)
    expect refusal_of(plan).starts_with(`runway: contract "Audit": `)
  })
}

test "a contract's first month has the days that are left of its limit" with scenarios {
  with_tool(() => {
    contracts = three_jobs(support_done: 5, audit_done: 0)
    write_plan(Plan { ..full_weeks_from("2027-01-11"), contracts })
    expect run_command("replay plan") == CommandResult { stdout: client_days_done_replay }
  })
}

test "the owner sells what's left of her limit, and one that's overrun has none" with scenarios {
  with_tool(() => {
    support = Contract {
      ..contract("Support", "Tamm", :per_day(480), days: 45, start: "2027-01-01"),
      days_per_month: 5,
      done_this_month: 6,
    }

    training = Contract {
      ..contract("Training", "Koivu", :per_day(500), days: 3, start: "2027-03-29"),
      until: date("2027-03-31"),
    }

    var plan = Plan { ..full_weeks_from("2027-03-29"), contracts: [support, training] }
    plan.work.done_this_month = 14
    write_plan(plan)
    expect run_command("replay plan") == CommandResult { stdout: own_days_done_replay }
  })
}

test "an interim counts the days that were worked before the plan's start" with scenarios {
  with_tool(() => {
    nearly_done = Contract {
      ..contract("Warehouse", "Tamm", :fixed(15_000), days: 4, start: "2027-06-01"),
      interim: Interim { date: date("2027-06-30"), percent: 50, days_done: 16 },
    }

    just_begun = Contract {
      ..contract("Webshop", "Koivu", :fixed(6000), days: 10, start: "2027-05-03"),
      interim: Interim { date: date("2027-06-30"), percent: 40, days_done: 3 },
    }

    var plan = Plan { ..full_weeks_from("2027-06-23"), months: 3 }
    plan.contracts = [nearly_done, just_begun]
    plan.work.days_off = [DaysOff { from: date("2027-06-23"), to: date("2027-07-25") }]
    write_plan(plan)
    expect run_command("replay plan") == CommandResult { stdout: under_way_replay }
  })
}

test "where both counts tie, chase lists the larger total first" with scenarios {
  with_tool(() => {
    var plan = Plan { ..two_client_plan(), months: 1, cash: 400 }
    plan.invoices = [
      invoice("53", "Koivu", 930, "2027-01-15"),
      invoice("54", "Koivu", 2480, "2027-02-12"),
      invoice("51", "Tamm", 5208, "2027-02-15"),
      invoice("52", "Koivu", 2480, "2027-02-08"),
    ]
    write_plan(plan)
    expect run_command("chase plan --runs 20") == CommandResult { stdout: tied_chase }
  })
}

test "a replay has each bill on its dates, and an overdue one only if it's once" with scenarios {
  with_tool(() => {
    audit = contract("Audit", "Tamm", :per_day(500), days: 4)
    var plan = Plan { ..two_client_plan(), months: 3, cash: 9000 }
    plan.contracts = [Contract { ..audit, name: "Lost", chance_percent: 0 }, audit]
    plan.bills = [
      Bill { ..bill("Cleaner", 30, "2027-01-26", :weekly), until: date("2027-02-16") },
      bill("Desk", 248, "2026-12-31", :monthly, vat: 48),
      bill("Accountant", 300, "2026-12-15", :quarterly),
      bill("Insurance", 640, "2025-04-03", :yearly),
      bill("Domain", 20, "2027-01-30", :yearly),
      bill("Repair", 75, "2027-01-12", :once),
    ]
    write_plan(plan)
    expect run_command("replay plan") == CommandResult { stdout: bills_replay }
  })
}

test "one day's outgoings keep their order, and its receipt comes last" with scenarios {
  with_tool(() => {
    var plan = Plan { ..two_client_plan(), months: 2, cash: 4500 }
    plan.pay.day = 19
    plan.payroll_taxes.due_day = 19
    plan.vat.due_day = 19
    plan.taxes_owed = [TaxOwed { name: "Land tax", amount: 90, due: date("2027-03-19") }]
    plan.contracts = [contract("Audit", "Tamm", :per_day(500), days: 4)]
    plan.bills = [bill("Laptop", 900, "2027-03-19", :once)]
    write_plan(plan)
    expect run_command("replay plan") == CommandResult { stdout: same_day_replay }
  })
}

test "the whole report, for a single day that isn't a pay day" with scenarios {
  with_tool(() => {
    write_plan(Plan { ..two_client_plan(), start: date("2027-02-28"), months: 1 })
    expect run_command("forecast plan --runs 20") == CommandResult { stdout: no_pay_day_forecast }
  })
}

test "the whole report, for cash that opens a cent below the floor" with scenarios {
  with_tool(() => {
    var plan = Plan { ..two_client_plan(), months: 2, cash: 499.99 }
    plan.pay.test_step = 400
    plan.payroll_taxes = example_plan().payroll_taxes
    plan.invoices = [invoice("61", "Koivu", 9000, "2027-02-01")]
    write_plan(plan)
    expect run_command("forecast plan --runs 20") == CommandResult { stdout: below_floor_forecast }
  })
}

test "a seed's chase stays the same, with every kind of luck and uneven batches" with scenarios {
  with_tool(() => {
    signed = Contract {
      ..contract("Warehouse", "Tamm", :fixed(4000), days: 10),
      most_days: 20,
      interim: Interim { date: date("2027-02-10"), percent: 40, days_done: 2 },
    }

    offer = Contract {
      ..contract("Training", "Koivu", :per_day(500), days: 2),
      chance_percent: 50,
      latest_start: date("2027-04-01"),
      most_days: 6,
    }

    parts = [part("2027-01-28", 1000), part("2027-03-01", 2000)]
    promise = Promise { chance_percent: 90, most_days_late: 9, parts }
    var plan = Plan { ..two_client_plan(), cash: 5000, contracts: [signed, offer] }
    plan.clients[0].past_delays = [0, 5, 20, 45]
    plan.clients[0].never_paid = 1
    plan.clients[1].past_delays = [0, 10, 30]
    plan.invoices = [
      OpenInvoice { ..invoice("71", "Tamm", 3000, "2027-01-20"), promise },
      invoice("72", "Koivu", 1500, "2027-02-10"),
      invoice("73", "Tamm", 1240, "2027-01-29"),
    ]
    write_plan(plan)
    expect run_command("chase plan --runs 37 --seed 7") == CommandResult { stdout: uncertain_chase }
  })
}

test "each command names an old offer first, and a promise before done_this_month" with scenarios {
  with_tool(() => {
    helpdesk = contract("Helpdesk", "Tamm", :per_day(500), days: 4)
    tender = Contract { ..helpdesk, name: "Tender", chance_percent: 60, start: date("2027-02-15") }
    var plan = Plan { ..two_client_plan(), contracts: [helpdesk, tender] }
    plan.work.done_this_month = 1
    plan.invoices = [invoice("2027-081", "Tamm", 500, "2027-02-10")]
    plan.invoices[0].promise = Promise { parts: [] }
    expect refusal_of(plan).starts_with(`runway: invoice "2027-081": `)

    plan.contracts = [
      Contract { ..helpdesk, interim: Interim { date: date("2027-03-01"), percent: 40 } },
      Contract { ..tender, start: date("2027-01-15") },
    ]
    expect refusal_of(plan).starts_with(`runway: contract "Tender" had to start`)
  })
}

test "each command refuses done_this_month on a contract with no limit" with scenarios {
  with_tool(() => {
    var retainer = contract("Retainer", "Tamm", :per_day(500), days: 4)
    retainer.done_this_month = 0
    expect refusal_of(Plan { ..two_client_plan(), contracts: [retainer] })
      .starts_with(`runway: contract "Retainer": `)
  })
}
