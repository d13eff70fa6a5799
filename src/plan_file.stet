// Reads a plan from JSON, which may have comments, and says what's wrong with a bad one.
import json
import scan
import ./plan { Plan }
import ./plan_checks { first_mistake, keeps_the_rules }

pub data InvalidPlan { message: Text }

pub fn parse(text: Str) -> Plan {
  claim if succeeds { keeps_the_rules(result) }

  // Comments become spaces, so an error's offset still fits the original text.
  plan = json.decode_strict<Plan>(json.make_strict(text, :text)) catch e {
    fail InvalidPlan { message: with_line_number(e, text) }
  }

  if first_mistake(plan) is some(message) { fail InvalidPlan { message } }
  plan
}

fn with_line_number(e: json.Error, text: Str) -> Text {
  message: Text = "{e}"
  offset = e.offset else return message
  line = "line {scan.position(text, offset).line}"

  // Some of the library's messages give the line already.
  if message.contains(line) { message } else { "{line}: {message}" }
}
