// These tests run the real main on a simulated machine.
import server/scenarios { run_command }

with scenarios

const valid = """
  \{
    "currency": "EUR",
    "suppliers": [
      \{"name": "a", "url": "https://a.example/", "quota": \{"searches": 5, "per_seconds": 60\}\},
      \{"name": "b", "url": "https://b.example/", "quota": \{"searches": 9, "per_seconds": 60\}\}
    ],
    "regions": [
      \{"name": "eu", "suppliers": ["a", "b"], "trips": [\{"from": "LHR", "to": "CDG", "days_ahead": 7\}]\}
    ]
  \}
  """

// Changes one part of a valid config, and expects it to be refused with this message.
fn expect_refusal(part: Str, replacement: Str, message: Str) {
  scenarios.run(main, autostart: false, files: [("c", valid.replace(part, replacement))], () => {
    result = run_command("check --config c")
    expect result.exit_code == 2
    expect result.stderr.contains(message)
  })
}

test "a valid config is accepted" {
  scenarios.run(main, autostart: false, files: [("c", valid)], () => {
    expect run_command("check --config c").exit_code == 0
  })
}

table Mistake      | part: Str       | replacement: Str                            | message: Str {
  unknown_supplier | `["a", "b"]`    | `["a", "x"]`                                | "isn't in suppliers"
  listed_twice     | `["a", "b"]`    | `["a", "a"]`                                | "lists a supplier twice"
  no_suppliers     | `["a", "b"]`    | `[]`                                        | "at least one supplier"
  same_name        | `"name": "b"`   | `"name": "a"`                               | "two suppliers have the same name"
  path_as_name     | `"eu"`          | `"../eu"`                                   | "lower-case letters"
  zero_quota       | `"searches": 5` | `"searches": 0`                             | "searches"
  misspelled       | `"currency"`    | `"patiense": {}, "currency"`                | "patiense"
  never_tuned      | `"currency"`    | `"sampling": {"max_rounds": 5}, "currency"` | "min_rounds is above"
}

test "a mistake in the config is refused, and named" {
  mistake = each(Mistake.all)
  expect_refusal(mistake.part, mistake.replacement, mistake.message)
}
