// These tests run the real main on a simulated machine.
import server/scenarios { CommandResult, run_command, write_file }
import ./samples { certain_text }

const expected_forecast: Str = embed "../test/certain.forecast"
const expected_replay: Str = embed "../test/certain.replay"
const one_month_text: Str = embed "../test/one_month.jsonc"
const one_month_forecast: Str = embed "../test/one_month.forecast"
const vat_credit_replay: Str = embed "../test/vat_credit.replay"
const owing_text: Str = embed "../test/owing.jsonc"
const owing_forecast: Str = embed "../test/owing.forecast"
const owing_replay: Str = embed "../test/owing.replay"
const old_dates_forecast: Str = embed "../test/old_dates.forecast"
const untested_gap_forecast: Str = embed "../test/untested_gap.forecast"
const promises_text: Str = embed "../test/promises.jsonc"
const promises_forecast: Str = embed "../test/promises.forecast"
const promises_replay: Str = embed "../test/promises.replay"
const promises_chase: Str = embed "../test/promises.chase"
const lower_pay_chase: Str = embed "../test/lower_pay.chase"
const first_day_chase: Str = embed "../test/first_day.chase"
const interim_text: Str = embed "../test/interim.jsonc"
const interim_forecast: Str = embed "../test/interim.forecast"
const interim_replay: Str = embed "../test/interim.replay"
const interim_chase: Str = embed "../test/interim.chase"
const finished_early_replay: Str = embed "../test/finished_early.replay"
const unfinished_replay: Str = embed "../test/unfinished.replay"
const late_promises_chase: Str = embed "../test/late_promises.chase"
const two_reminders_forecast: Str = embed "../test/two_reminders.forecast"
const no_reminder_forecast: Str = embed "../test/no_reminder.forecast"
const client_days_done_replay: Str = embed "../test/client_days_done.replay"
const own_days_done_replay: Str = embed "../test/own_days_done.replay"
const under_way_replay: Str = embed "../test/under_way.replay"
const tied_chase: Str = embed "../test/tied.chase"

fn with_tool(scene: fn()) {
  scenarios.run(main, autostart: false, files: [("certain", certain_text)], scene)
}

// The one-month plan, with a list that it otherwise leaves out.
fn one_month_with(field: Str, items: [Str]) -> Text {
  one_month_text.replace(`"clients"`, "\"{field}\": [{items.join(", ")}], \"clients\"")
}

test "the whole report, for the plan that's worked out by hand" with scenarios {
  with_tool(() => {
    expect run_command("forecast certain --runs 20") == CommandResult { stdout: expected_forecast }
  })
}

test "the whole replay, for the same plan" with scenarios {
  with_tool(() => {
    expect run_command("replay certain --run 2 --seed 9")
      == CommandResult { stdout: expected_replay }
    expect run_command("replay certain --pay 750").stdout
      .ends_with("= closing 1,062.00\nClosing 1,062.00 - taxes still owed 375.00 = 687.00\n")
  })
}

test "a pay that never dips is still too much if it spends its taxes" with scenarios {
  with_tool(() => {
    write_file("plan", one_month_text)
    expect run_command("forecast plan --runs 20") == CommandResult { stdout: one_month_forecast }
  })
}

test "a VAT credit that's left over doesn't lower the other taxes" with scenarios {
  with_tool(() => {
    desk = `{"name": "Desk", "total": 248, "vat": 48, "due": "2027-02-05", "repeats": "monthly"}`
    write_file("plan", one_month_with("bills", [desk]).replace("3100", "3348"))
    expect run_command("replay plan") == CommandResult { stdout: vat_credit_replay }
  })
}

test "each kind of tax that's due after the end counts, and a later bill doesn't" with scenarios {
  with_tool(() => {
    write_file("plan", owing_text)
    expect run_command("forecast plan --runs 20") == CommandResult { stdout: owing_forecast }
    expect run_command("replay plan") == CommandResult { stdout: owing_replay }
  })
}

test "advice at test_up_to has a hint, though the planned pay is higher" with scenarios {
  with_tool(() => {
    invoice = `{"number": "7", "client": "Kask", "total": 6200, "due": "2027-02-22"}`
    plan = one_month_with("invoices", [invoice])
      .replace(`2500, "day": 31, "test_up_to": 4000`, `3500, "day": 15, "test_up_to": 1000`)
    write_file("plan", plan)
    expect run_command("forecast plan --runs 20") == CommandResult { stdout: untested_gap_forecast }
  })
}

test "the example's forecast repeats with its seed, and changes with another" with scenarios {
  with_tool(() => {
    write_file("plan", run_command("example").stdout)
    first = run_command("forecast plan --runs 20 --seed 5")
    expect first.exit_code == 0
    expect run_command("forecast plan --runs 20 --seed 5") == first
    expect run_command("forecast plan --runs 20 --seed 6").stdout.replace("seed 6", "seed 5")
      != first.stdout
  })
}

test "--pay takes the place of the planned pay, and is tested too" with scenarios {
  with_tool(() => {
    expect run_command("forecast certain --runs 1 --pay 790.50").stdout.lines()[2..7] == [
      "Your planned monthly pay is 790.50 gross (632.40 net).",
      "Cash dips below the floor of 500.00 in 0.00% of runs.",
      "Counting the taxes still owed at the end, 0.00% of runs are short.",
      "That's within your limit of 5.00%.",
      "The highest tested pay within the limit is 790.50 gross (632.40 net).",
    ]

    // This closes at 890.30, with 400.25 of payroll taxes to pay.
    expect run_command("forecast certain --runs 1 --pay 800.50").stdout.lines()[2..7] == [
      "Your planned monthly pay is 800.50 gross (640.40 net).",
      "Cash dips below the floor of 500.00 in 0.00% of runs.",
      "Counting the taxes still owed at the end, 100.00% of runs are short.",
      "Those taxes take the risk past your limit of 5.00%.",
      "The highest tested pay within the limit is 750.00 gross (600.00 net).",
    ]
  })
}

test "a bad plan exits with 1, and a missing file or a bad option with 2" with scenarios {
  with_tool(() => {
    write_file("twice", certain_text.replace(`"number": "3"`, `"number": "7"`))
    expect run_command("forecast twice")
      == CommandResult { exit_code: 1, stderr: "runway: invoice \"7\" is listed twice\n" }
    expect run_command("forecast x")
      == CommandResult { exit_code: 2, stderr: "runway: \"x\": no such file or folder\n" }
    expect run_command("forecast certain --runs 0").exit_code == 2
    expect run_command("forecast certain --pay -1").exit_code == 2
    expect run_command("chase x").exit_code == 2
    expect run_command("chase certain --runs 0").exit_code == 2
    expect run_command("--help").stdout.contains("usage")
  })
}

// Four days of work for the one-month plan's client. `dates` has the fields that say when.
fn contract(name: Str, chance: Str, dates: Str) -> Text {
  terms = `"client": "Kask", "price": {"per_day": 500}, "days": 4`
  "\{\"name\": \"{name}\", \"chance_percent\": {chance}, {terms}, {dates}}"
}

test "each command refuses an offer that should have started already" with scenarios {
  with_tool(() => {
    write_file("range", one_month_with("contracts", [
      contract("Signed", "100", `"start": "2027-01-04"`),
      contract("Old offer", "70", `"start": "2027-01-04", "latest_start": "2027-01-31"`),
    ]))
    write_file("day", one_month_with("contracts", [
      contract("Workshop", "99.5", `"start": "2027-01-31"`),
    ]))

    reason = "had to start by 2027-01-31, before the plan's start."
    advice = "Update its dates, or make its chance_percent 0 or 100"
    for command in ["forecast", "chase", "replay"] {
      for (file, name) in [("range", "Old offer"), ("day", "Workshop")] {
        expect run_command("{command} {file}") == CommandResult {
          exit_code: 1,
          stderr: "runway: contract \"{name}\" {reason} {advice}\n",
        }
      }
    }
  })
}

test "signed work, a lost offer and one that can start today may have old dates" with scenarios {
  with_tool(() => {
    last_chance = `"start": "2027-01-04", "latest_start": "2027-02-01", "days_per_month": 0`
    plan = one_month_with("contracts", [
      contract("Signed", "100", `"start": "2027-01-04"`),
      contract("Lost", "0", `"start": "2027-01-04"`),
      contract("Still open", "70", last_chance),
    ])
    write_file("plan", plan.replace(`"gross": 2500`, `"gross": 3500`))
    expect run_command("forecast plan --runs 20") == CommandResult { stdout: old_dates_forecast }
  })
}

test "a replay has a row and a receipt for each part of a promise" with scenarios {
  with_tool(() => {
    write_file("plan", promises_text)
    expect run_command("replay plan") == CommandResult { stdout: promises_replay }
  })
}

test "a forecast counts what's promised, however late, and names what isn't" with scenarios {
  with_tool(() => {
    write_file("plan", promises_text)
    expect run_command("forecast plan --runs 20") == CommandResult { stdout: promises_forecast }
  })
}

test "chase lists first what helps most if it's paid, then what hurts most if not" with scenarios {
  with_tool(() => {
    write_file("plan", promises_text)
    expect run_command("chase plan --runs 20") == CommandResult { stdout: promises_chase }
    expect run_command("chase plan --runs 1 --seed 7 --pay 2000")
      == CommandResult { stdout: lower_pay_chase }
  })
}

test "an invoice that's paid now doesn't cover a bill on the first day" with scenarios {
  with_tool(() => {
    invoice = `{"number": "21", "client": "Kask", "total": 9000, "due": "2027-02-15"}`
    bill = `{"name": "Laptop", "total": 2600.01, "due": "2027-02-01", "repeats": "once"}`
    plan = one_month_with("invoices", [invoice]).replace(`"work"`, "\"bills\": [{bill}], \"work\"")
    write_file("plan", plan)
    expect run_command("chase plan --runs 20") == CommandResult { stdout: first_day_chase }
  })
}

test "an invoice that's sometimes late has a later day when things go badly" with scenarios {
  with_tool(() => {
    invoice = `{"number": "7", "client": "Kask", "total": 9000, "due": "2027-02-15"}`
    write_file("plan", one_month_with("invoices", [invoice]).replace("[0]", "[0, 0, 0, 5]"))
    expect run_command("chase plan --runs 200").stdout
      .ends_with("9,000.00  2027-02-15  2027-02-20     0.00%     100.00%\n")
  })
}

test "chase says so if no invoice is open" with scenarios {
  with_tool(() => {
    write_file("plan", one_month_text)
    stdout = """
      Open invoices from 2027-02-01 to 2027-02-28, in euros (10,000 runs, seed 1)

      At a monthly pay of 2,500.00 gross, 100.00% of runs are short.

      No invoices are open.

      """
    expect run_command("chase plan") == CommandResult { stdout }
  })
}

// The one-month plan, with an overdue invoice for 930 that has this promise.
fn one_month_promising(number: Str, promise: Str) -> Text {
  terms = `"client": "Kask", "total": 930, "due": "2027-01-10"`
  one_month_with("invoices", ["\{\"number\": \"{number}\", {terms}, \"promise\": {promise}}"])
}

test "each command refuses a promise that's too large or out of date" with scenarios {
  with_tool(() => {
    too_large = `{"parts": [{"date": "2027-02-10", "amount": 430},`
      + ` {"date": "2027-02-20", "amount": 500.01}]}`
    out_of_date = `{"most_days_late": 6, "parts": [{"date": "2027-01-25", "amount": 430},`
      + ` {"date": "2027-02-20", "amount": 500}]}`
    for (number, promise) in [("2026-077", too_large), ("2026-078", out_of_date)] {
      write_file("plan", one_month_promising(number, promise))
      for command in ["forecast", "chase", "replay"] {
        refusal = run_command("{command} plan")
        expect refusal.exit_code == 1 and refusal.stdout == ""
        expect refusal.stderr.starts_with("runway: invoice \"{number}\": ")
      }
    }
  })
}

// A signed contract with an interim. `terms` has its price and its days.
fn with_interim(
  name: Str,
  client: Str,
  terms: Str,
  date: Str,
  percent: Str,
  start: Str = "2027-02-01",
) -> Text {
  "\{\"name\": \"{name}\", \"client\": \"{client}\", \"chance_percent\": 100, {terms},"
    + " \"start\": \"{start}\", \"interim\": \{\"date\": \"{date}\", \"percent\": {percent}}}"
}

fn interim_plan(months: Int, contracts: [Text]) -> Text {
  interim_text
    .replace(`"months": 4`, "\"months\": {months}")
    .replace(`"contracts": []`, "\"contracts\": [{contracts.join(", ")}]")
}

fn warehouse(date: Str = "2027-03-14") -> Text {
  with_interim("Warehouse", "Tamm", `"price": {"fixed": 12000.05}, "days": 29`, date, "50")
}

test "each command refuses an interim on a day rate, in the past or for 100%" with scenarios {
  with_tool(() => {
    day_rate = `"price": {"per_day": 400}, "days": 8`
    fixed = `"price": {"fixed": 4000}, "days": 3`
    helpdesk = with_interim("Helpdesk", "Koivu", day_rate, "2027-05-20", "25")
    catalogue = with_interim("Catalogue", "Tamm", fixed, "2027-01-31", "20", start: "2026-12-01")
    webshop = with_interim("Webshop", "Tamm", fixed, "2027-03-15", "100")
    write_file("Helpdesk", interim_plan(4, [warehouse(), helpdesk]))
    write_file("Catalogue", interim_plan(4, [warehouse(), catalogue]))
    write_file("Webshop", interim_plan(4, [webshop, warehouse()]))
    for name in ["Helpdesk", "Catalogue", "Webshop"] {
      for command in ["forecast", "chase", "replay"] {
        refusal = run_command("{command} {name}")
        expect refusal.exit_code == 1 and refusal.stdout == ""
        expect refusal.stderr.starts_with("runway: contract \"{name}\": ")
      }
    }
  })
}

test "an interim and a final each have their own row, VAT and receipt" with scenarios {
  with_tool(() => {
    write_file("plan", interim_plan(4, [warehouse()]))
    expect run_command("replay plan") == CommandResult { stdout: interim_replay }
    expect run_command("forecast plan --runs 20") == CommandResult { stdout: interim_forecast }
  })
}

test "a job that's finished on or before its interim's date has one invoice" with scenarios {
  with_tool(() => {
    write_file("plan", interim_plan(2, [
      with_interim("Audit", "Tamm", `"price": {"fixed": 3000}, "days": 5`, "2027-02-09", "40"),
      with_interim("Report", "Koivu", `"price": {"fixed": 2000}, "days": 4`, "2027-06-15", "25"),
      with_interim(
        "Portal",
        "Koivu",
        `"price": {"fixed": 1000}, "days": 6`,
        "2027-03-09",
        "33.33",
        start: "2027-03-01",
      ),
    ]))
    expect run_command("replay plan") == CommandResult { stdout: finished_early_replay }
  })
}

test "an interim that's been sent counts, though its job isn't finished" with scenarios {
  with_tool(() => {
    migration = `"price": {"fixed": 9000}, "days": 20, "days_per_month": 6`
    archive = `"price": {"fixed": 5000}, "days": 10, "days_per_month": 4`
    manual = `"price": {"fixed": 800}, "days": 6, "days_per_month": 2`
    write_file("plan", interim_plan(2, [
      with_interim("Migration", "Koivu", migration, "2027-03-01", "12.5"),
      with_interim("Archive", "Tamm", archive, "2027-03-31", "60"),
      with_interim("Manual", "Tamm", manual, "2027-04-01", "10"),
    ]))
    expect run_command("replay plan") == CommandResult { stdout: unfinished_replay }
  })
}

test "chase counts an interim's money, and lists only the open invoices" with scenarios {
  with_tool(() => {
    invoices = `"invoices": [`
      + `{"number": "7", "client": "Koivu", "total": 1500, "due": "2027-03-01"}, `
      + `{"number": "8", "client": "Koivu", "total": 900, "due": "2027-01-20"}]`
    plan = interim_plan(4, [warehouse()]).replace(`"cash": 7000`, "\"cash\": 4000, {invoices}")
    write_file("plan", plan)
    expect run_command("chase plan --runs 20") == CommandResult { stdout: interim_chase }
  })
}

test "an interim whose share isn't done by its date is sent once it is" with scenarios {
  with_tool(() => {
    // February has 12 of the 29 days, and the 15th is on 3 March.
    write_file("plan", interim_plan(4, [warehouse(date: "2027-02-28")]))
    expect run_command("replay plan").stdout
      .contains("Tamm: Warehouse, interim  2027-03-03  2027-03-17  2027-03-22  7,440.04\n")
  })
}

// The plan that the interims use, from another day, and with these items in its list `field`.
fn plan_from(start: Str, months: Int, field: Str, items: [Text]) -> Text {
  interim_plan(months, items)
    .replace(`"2027-02-01", "months"`, "\"{start}\", \"months\"")
    .replace(`"contracts"`, "\"{field}\"")
}

fn invoice_promising(number: Int, total: Int, chance: Int, late: Int, dates: [Str]) -> Text {
  parts = dates.map(date => "\{\"date\": \"{date}\", \"amount\": {total / dates.size}}")
  "\{\"number\": \"{number}\", \"client\": \"Koivu\", \"total\": {total}, \"due\": \"2027-01-25\","
    + " \"promise\": \{\"chance_percent\": {chance}, \"most_days_late\": {late},"
    + " \"parts\": [{parts.join(", ")}]}}"
}

test "on the last of eight days, a promise at 90% is likely, but not one at 88%" with scenarios {
  with_tool(() => {
    write_file("plan", plan_from("2027-02-01", 1, "invoices", [
      invoice_promising(31, 800, chance: 100, late: 7, dates: ["2027-01-25"]),
      invoice_promising(32, 700, chance: 99, late: 7, dates: ["2027-01-25"]),
      invoice_promising(33, 600, chance: 90, late: 7, dates: ["2027-01-25"]),
      invoice_promising(34, 500, chance: 88, late: 7, dates: ["2027-01-25"]),
      invoice_promising(35, 400, chance: 92, late: 7, dates: ["2027-01-25", "2027-01-26"]),
      invoice_promising(36, 300, chance: 55, late: 1, dates: ["2027-02-01"]),
      invoice_promising(37, 200, chance: 0, late: 7, dates: ["2027-01-25"]),
    ]))
    expect run_command("chase plan --runs 5000") == CommandResult { stdout: late_promises_chase }
  })
}

// Two months with pay on the 5th, whose taxes are due on the 10th of the next month.
fn paid_on_the_5th(start: Str, tax_owed: Str, invoices: [Text]) -> Text {
  plan_from(start, 2, "invoices", invoices)
    .replace(`"day": 27`, `"day": 5`)
    .replace(`"taxes_owed": []`, "\"taxes_owed\": [{tax_owed}]")
}

test "a forecast names each earlier pay whose taxes aren't listed" with scenarios {
  with_tool(() => {
    vat = `{"name": "January VAT", "amount": 400, "due": "2027-02-20"}`
    invoice = `{"number": "41", "client": "Koivu", "total": 900, "due": "2027-01-15"}`
    write_file("plan", paid_on_the_5th("2027-02-10", vat, [invoice]))
    expect run_command("forecast plan --runs 20")
      == CommandResult { stdout: two_reminders_forecast }
  })
}

test "there's no reminder of listed taxes, or of a pay on the first day" with scenarios {
  with_tool(() => {
    taxes = `{"name": "January payroll taxes", "amount": 1000, "due": "2027-02-10"}`
    write_file("plan", paid_on_the_5th("2027-02-05", taxes, []).replace("7000", "9000"))
    expect run_command("forecast plan --runs 20") == CommandResult { stdout: no_reminder_forecast }
  })
}

// Signed work at a day rate. `terms` has its days and its limits.
fn at_day_rate(name: Str, client: Str, rate: Int, terms: Str, start: Str = "2027-01-01") -> Text {
  "\{\"name\": \"{name}\", \"client\": \"{client}\", \"chance_percent\": 100,"
    + " \"price\": \{\"per_day\": {rate}}, \"start\": \"{start}\", {terms}}"
}

// Two months of five-day weeks. `limit` has the owner's own monthly limit.
fn full_weeks_from(start: Str, limit: Str, contracts: [Text]) -> Text {
  plan_from(start, 2, "contracts", contracts)
    .replace(`"wed"], "days_per_month": 12`, "\"wed\", \"thu\", \"fri\"], {limit}")
}

fn three_jobs(support_done: Int, audit_done: Int) -> List<Text> {
  support = "\"days\": 55, \"days_per_month\": 5, \"done_this_month\": {support_done}"
  audit = "\"days\": 20, \"days_per_month\": 4, \"done_this_month\": {audit_done}"
  [
    at_day_rate("Support", "Tamm", 480, support),
    at_day_rate("Audit", "Koivu", 500, audit),
    at_day_rate("Webshop", "Tamm", 400, `"days": 30`),
  ]
}

test "each command refuses more days done than the month has had" with scenarios {
  with_tool(() => {
    limit = `"days_per_month": 16, "done_this_month": 10`
    contracts = three_jobs(support_done: 0, audit_done: 11)
    write_file("plan", full_weeks_from("2027-01-11", limit, contracts))
    for command in ["forecast", "chase", "replay"] {
      refusal = run_command("{command} plan")
      expect refusal.exit_code == 1 and refusal.stdout == ""
      expect refusal.stderr.starts_with(`runway: contract "Audit": `)
    }
  })
}

test "a contract's first month has the days that are left of its limit" with scenarios {
  with_tool(() => {
    contracts = three_jobs(support_done: 5, audit_done: 0)
    write_file("plan", full_weeks_from("2027-01-11", `"days_per_month": 16`, contracts))
    expect run_command("replay plan") == CommandResult { stdout: client_days_done_replay }
  })
}

test "the owner sells what's left of her limit, and one that's overrun has none" with scenarios {
  with_tool(() => {
    limit = `"days_per_month": 16, "done_this_month": 14`
    write_file("plan", full_weeks_from("2027-03-29", limit, [
      at_day_rate("Support", "Tamm", 480, `"days": 45, "days_per_month": 5, "done_this_month": 6`),
      at_day_rate("Training", "Koivu", 500, `"days": 3, "until": "2027-03-31"`, "2027-03-29"),
    ]))
    expect run_command("replay plan") == CommandResult { stdout: own_days_done_replay }
  })
}

test "an interim counts the days that were worked before the plan's start" with scenarios {
  with_tool(() => {
    nearly_done = `"price": {"fixed": 15000}, "days": 4`
    just_begun = `"price": {"fixed": 6000}, "days": 10`
    holiday = `"days_off": [{"from": "2027-06-23", "to": "2027-07-25"}]`
    date = "2027-06-30"
    plan = full_weeks_from("2027-06-23", "\"days_per_month\": 16, {holiday}", [
      with_interim("Warehouse", "Tamm", nearly_done, date, `50, "days_done": 16`, "2027-06-01"),
      with_interim("Webshop", "Koivu", just_begun, date, `40, "days_done": 3`, "2027-05-03"),
    ])
    write_file("plan", plan.replace(`"months": 2`, `"months": 3`))
    expect run_command("replay plan") == CommandResult { stdout: under_way_replay }
  })
}

test "where both counts tie, chase lists the larger total first" with scenarios {
  with_tool(() => {
    plan = plan_from("2027-02-01", 1, "invoices", [
      `{"number": "53", "client": "Koivu", "total": 930, "due": "2027-01-15"}`,
      `{"number": "54", "client": "Koivu", "total": 2480, "due": "2027-02-12"}`,
      `{"number": "51", "client": "Tamm", "total": 5208, "due": "2027-02-15"}`,
      `{"number": "52", "client": "Koivu", "total": 2480, "due": "2027-02-08"}`,
    ])
    write_file("plan", plan.replace(`"cash": 7000`, `"cash": 400`))
    expect run_command("chase plan --runs 20") == CommandResult { stdout: tied_chase }
  })
}
