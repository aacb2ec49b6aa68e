// These tests give the real main a config to check.
import server/scenarios { run_command }
import ./config_file { ConfigFile, RegionEntry, example_supplier }
import ./main { with_files }

with scenarios

// A valid config, with one change.
fn changed(change: fn(edit ConfigFile)) -> ConfigFile {
  var file = ConfigFile {
    suppliers: [example_supplier("a"), example_supplier("b")],
    regions: [RegionEntry { name: "eu", suppliers: ["a", "b"] }],
  }

  change(edit file)
  file
}

fn expect_accepted(file: ConfigFile) {
  with_files([("c", file.to_json())], () => {
    expect run_command("check --config c").exit_code == 0
  })
}

fn expect_refused(file: ConfigFile, message: Str) {
  with_files([("c", file.to_json())], () => {
    for command in ["check --config c", "report --config c --data d", "run --config c --data d"] {
      result = run_command(command)
      expect result.exit_code == 2 and result.stdout == ""
      expect result.stderr.contains(message)
    }
  })
}

test "a valid config is accepted" {
  expect_accepted(changed(_ => {}))
}

table Mistake      | message: Str {
  unknown_supplier | "isn't in suppliers"
  listed_twice     | "lists a supplier twice"
  no_suppliers     | "at least one supplier"
  same_name        | "two suppliers have the same name"
  path_as_name     | "lower-case letters"
  not_http         | "the url of a"
  zero_quota       | "searches"
  misspelled       | "patiense"
  never_tuned      | "min_rounds is above"
}

fn with_mistake(mistake: Mistake) -> ConfigFile {
  changed(file => match mistake {
    :unknown_supplier => file.regions[0].suppliers = ["a", "x"]
    :listed_twice => file.regions[0].suppliers = ["a", "a"]
    :no_suppliers => file.regions[0].suppliers = []
    :same_name => file.suppliers[1].name = "a"
    :path_as_name => file.regions[0].name = "../eu"
    :not_http => file.suppliers[0].url = "ftp://a.example/"
    :zero_quota => file.suppliers[0].quota.searches = 0
    :misspelled => file.sections["patiense"] = `{}`
    :never_tuned => file.sections["sampling"] = `{"max_rounds": 5}`
  })
}

test "a mistake in the config is refused, and named" {
  mistake = each(Mistake.all)
  expect_refused(with_mistake(mistake), mistake.message)
}

// ## Terms

fn with_terms(terms: Str) -> ConfigFile { changed(file => file.regions[0].terms = terms) }

test "each part of the terms is optional" {
  terms = each(
    `{}`,
    `{"pinned": [], "watched": []}`,
    `{"pinned": ["a", "b"]}`,
    `{"wait_limit_ms": 1}`,
    `{"pinned": ["a"], "watched": ["b"], "wait_limit_ms": 10000}`,
  )
  expect_accepted(with_terms(terms))
}

table BadTerms     | terms: Str                            | message: Str {
  unknown_pinned   | `{"pinned": ["x"]}`                   | "pinned has a name that isn't"
  unknown_watched  | `{"watched": ["x"]}`                  | "watched has a name that isn't"
  not_a_name       | `{"pinned": ["A"]}`                   | "pinned: must be"
  pinned_twice     | `{"pinned": ["a", "a"]}`              | "pinned lists a supplier twice"
  watched_twice    | `{"watched": ["a", "a"]}`             | "watched lists a supplier twice"
  both             | `{"pinned": ["b"], "watched": ["b"]}` | "both pinned and watched"
  all_watched      | `{"watched": ["b", "a"]}`             | "watched has all"
  zero_limit       | `{"wait_limit_ms": 0}`                | "wait_limit_ms"
  high_limit       | `{"wait_limit_ms": 10001}`            | "wait_limit_ms is above max_wait_ms"
  fractional_limit | `{"wait_limit_ms": 1.5}`              | "wait_limit_ms"
  quoted_limit     | `{"wait_limit_ms": "500"}`            | "wait_limit_ms"
  null_limit       | `{"wait_limit_ms": null}`             | "wait_limit_ms"
  misspelled       | `{"pined": ["a"]}`                    | "pined"
}

test "every command refuses a mistake in the terms, and names the term" {
  mistake = each(BadTerms.all)
  expect_refused(with_terms(mistake.terms), mistake.message)
}

// ## Misprices

fn with_misprice_percent(percent: Str) -> ConfigFile {
  changed(file => file.sections["patience"] = "\{\"misprice_below_percent\": {percent}\}")
}

test "the percentage for a misprice may be from 0 to 99" {
  expect_accepted(with_misprice_percent(each("0", "50", "99")))
}

test "every command refuses a bad percentage for a misprice, and names the setting" {
  percent = each("100", "-1", "49.5", `"50"`, "null", "1e30")
  expect_refused(with_misprice_percent(percent), "misprice_below_percent")
}
