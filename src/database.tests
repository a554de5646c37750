// A build skips any field of an event's rules that it doesn't know, and erases it when it saves the
// event. So each new field needs a migration that keeps older builds off the database.
import json
import keys
import server/scenarios
import server/test_db
import ./rules { Rules }
import ./scenes { test_keys, with_server }

const known_to_every_build: List<Text> = [
  "slots", "slots.all_of", "slots.any_of", "slots.min_level", "cost_limit", "loans",
  "loans.character", "loans.level",
]

table LaterField | migration: Str {
  max_level      | "rules_may_have_a_cap"
}

fn fields_in(node: json.Node) -> List<Text> {
  var fields = List<Text>()
  if node.as_list() is some(items) {
    for item in items { fields.append(fields_in(item)) }
  }

  if node.as_object() is some(entries) {
    for entry in entries {
      fields.push(entry.name)
      fields.append(fields_in(entry.value).map(inner => "{entry.name}.{inner}"))
    }
  }

  fields
}

test "each field of the saved rules is known to every build, or has a migration" (rules: Rules) {
  for field in fields_in(json.parse(json.encode(rules)).root()) {
    expect known_to_every_build.has(field) or LaterField.from_name(field) is not none
  }
}

test "a build that lacks one of those migrations can't start"
    with scenarios, Keys, keys.KeyChecks = test_keys() {
  with_server(() => {
    blocking = test_db.rows("select name from st_step where blocks_rollback")
    for field in LaterField.all { expect blocking.any(row => row[0] == field.migration) }
  })
}
