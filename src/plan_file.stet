// Reads a plan from JSON, which may have comments, and says what's wrong with a bad one.
import json
import scan
import unicode
import ./plan { Contract, Plan }

pub data InvalidPlan { message: Text }

pub fn parse(text: Str) -> Plan {
  // No run can win an offer whose time has passed.
  claim if succeeds {
    every contract in result.contracts {
      if 0 < contract.chance_percent < 100 {
        (contract.latest_start else contract.start) >= result.start
      }
    }
  }

  // Comments become spaces, so an error's offset still fits the original text.
  plan = json.decode_strict<Plan>(json.make_strict(text, :text)) catch e {
    fail InvalidPlan { message: with_line_number(e, text) }
  }

  // An invoice that's entered twice would be paid twice.
  check_unique("invoice", plan.invoices.map(invoice => invoice.number))
  check_unique("client", plan.clients.map(client => client.name))
  check_unique("contract", plan.contracts.map(contract => contract.name))
  for invoice in plan.invoices {
    check_client(plan, invoice.client, "invoice", invoice.number)
  }

  for contract in plan.contracts {
    check_client(plan, contract.client, "contract", contract.name)
  }

  for contract in plan.contracts { check_not_expired(plan, contract) }

  plan
}

fn with_line_number(e: json.Error, text: Str) -> Text {
  message: Text = "{e}"
  offset = e.offset else return message
  line = "line {scan.position(text, offset).line}"

  // Some of the library's messages give the line already.
  if message.contains(line) { message } else { "{line}: {message}" }
}

fn check_unique(kind: Str, names: [Text]) {
  var seen = Set<Text>()
  for name in names {
    key = unicode.name_key(name)
    if seen.has(key) {
      fail InvalidPlan { message: "{kind} \"{name}\" is listed twice" }
    }

    seen.add(key)
  }
}

fn check_client(plan: Plan, client_name: Str, kind: Str, name: Str) {
  if not plan.clients.any(client => client.name == client_name) {
    fail InvalidPlan { message: "{kind} \"{name}\": \"{client_name}\" isn't among the clients" }
  }
}

// Signed work may have begun already, and a lost offer earns nothing, so either may have old dates.
fn check_not_expired(plan: Plan, contract: Contract) {
  latest = contract.latest_start else contract.start
  if 0 < contract.chance_percent < 100 and latest < plan.start {
    fail InvalidPlan {
      message: "contract \"{contract.name}\" had to start by {latest}, before the plan's start."
        + " Update its dates, or make its chance_percent 0 or 100",
    }
  }
}
