const limits = `{"bug_rate": 0.9, "miss_limit": 0.3, "budget_seconds": 60, "max_test_retries": 2}`

fn with_stages(stages: Str) -> Text {
  `{"limits": ` + limits + ",\n" + `"stages": [` + stages + "]}"
}

fn with_tests(tests: Str) -> Text { with_stages(`{"name": "unit", "tests": [` + tests + "]}") }

fn problem(source: [u8]) -> Text {
  _ = read(source) catch e { return e.message }
  "none"
}

test "what's left out takes its default" {
  build = read(with_tests(`{"name": "a", "seconds": 1.5e-3}`))
  expect build.limits.max_stage_retries == 0
  expect build.stages == [Stage { name: "unit", tests: [Test { name: "a", seconds: 0.0015 }] }]
}

test "a flake rate is the share of runs that failed" {
  flaky = Test { name: "a", seconds: 1, history: History { passes: 94, fails: 6 } }
  expect flaky.flake_rate().map(rate => rate.exact_text()) == "3/50"
  expect Test { ..flaky, history: History { passes: 0, fails: 0 } }.flake_rate() is none
  expect Test { ..flaky, history: none }.flake_rate() is none
}

test "a mistake is reported with its place" {
  expect problem(with_tests(`{"name": "a", "seconds": -1}`))
    == `"stages[0].tests[0].seconds": can't be negative`
  expect problem(with_tests(`{"name": " ", "seconds": 1}`))
    == `"stages[0].tests[0].name": can't be blank`
  expect problem(with_tests(`{"name": "a", "seconds": 1, "retry": 1}`))
    == `"stages[0].tests[0]": line 2: the name at column 67 isn't allowed here`
  expect problem(with_tests(`{"name": "a", "seconds": 1, "retries": -1}`))
    == `"stages[0].tests[0].retries": must be 0 to 100`
  expect problem(with_tests(`{"name": "a", "seconds": 1, "history": {"fails": 1}}`))
    == `"stages[0].tests[0].history.passes": is needed`
  expect problem(with_tests(`{"name": "a", "seconds": null}`))
    == `"stages[0].tests[0].seconds": is null`
  expect problem(with_tests(`{"name": "a", "seconds": ` + each("true", "[1]", `"soon"`) + "}"))
    == `"stages[0].tests[0].seconds": must be a number`
  expect problem(with_stages(`{"name": "unit", "setup_seconds": -1e-12, "tests": []}`))
    == `"stages[0].setup_seconds": can't be negative`
  expect problem(with_tests("").replace("0.9", "1.1")) == `"limits.bug_rate": must be from 0 to 1`
  expect problem("") == "must be JSON, but is empty"
  expect problem(with_tests(",")) == "must be JSON, but has a syntax error at line 2, column 39"
}

test "a limit with too many places is refused, and never rounded" {
  expect problem(with_tests("").replace("60", "60.0000000001"))
    == `"limits.budget_seconds": must have at most 9 digits after the point`
  expect problem(with_tests("").replace("0.9", "0.90000000000000001"))
    == `"limits.bug_rate": must have at most 16 digits after the point`
  expect problem(with_tests("").replace("0.3", "0.30000000000000004"))
    == `"limits.miss_limit": must have at most 16 digits after the point`
}

fn assuming(rate: Str) -> Text {
  with_tests("").replace(`"bug_rate"`, `"assumed_flake_rate": ` + rate + `, "bug_rate"`)
}

test "an assumed flake rate is from 0 to below 1, and 0 if it's left out" {
  expect read(with_tests("")).limits.assumed_flake_rate == 0
  expect read(assuming("0")) == read(with_tests(""))
  expect read(assuming("1e-16")).limits.assumed_flake_rate.units == 1
  expect read(assuming("0.9999999999999999")).limits.assumed_flake_rate.units == rate_units - 1

  field = `"limits.assumed_flake_rate"`
  expect problem(assuming(each("1", "1.0", "5", "-1e-16")))
    == "{field}: must be at least 0 and less than 1"
  expect problem(assuming(each("0.00000000000000001", "0.99999999999999999")))
    == "{field}: must have at most 16 digits after the point"
  expect problem(assuming(each("null", "true", "[]", `"5%"`, "1e30", "1e-17")))
    .starts_with("{field}: ")
}

test "each count of retries is capped at 100, and the message names its field and the cap" {
  source = `
    {"limits": {"bug_rate": 1, "miss_limit": 1, "budget_seconds": 1,
                "max_test_retries": 71, "max_stage_retries": 72},
     "stages": [{"name": "unit", "retries": 73, "max_retries": 74,
                 "tests": [{"name": "a", "seconds": 1, "retries": 75, "max_retries": 76}]}]}
    `
  (count, path) = each(
    ("71", "limits.max_test_retries"),
    ("72", "limits.max_stage_retries"),
    ("73", "stages[0].retries"),
    ("74", "stages[0].max_retries"),
    ("75", "stages[0].tests[0].retries"),
    ("76", "stages[0].tests[0].max_retries"),
  )
  expect problem(source.replace(count, "100")) == "none"
  expect problem(source.replace(count, each("101", "5000000000"))) == "\"{path}\": must be 0 to 100"
  expect problem(source.replace(count, "9".repeat(20)))
    == "\"{path}\": is out of range, and must be 0 to 100"
  expect problem(source.replace(count, "1e9"))
    == "\"{path}\": can't have an exponent, and must be 0 to 100"
}

test "keep_retries is true or false, and false if it's left out" {
  source = with_stages(`
    {"name": "unit", "keep_retries": true, "tests": [
      {"name": "a", "seconds": 1, "keep_retries": false},
      {"name": "b", "seconds": 1}]}
    `)
  stage = read(source).stages[0]
  expect stage.keep_retries and stage.tests.map(test => test.keep_retries) == [false, false]
  expect read(source.replace("false", "true")).stages[0].tests[0].keep_retries
  expect not read(with_tests("")).stages[0].keep_retries

  (mark, path) = each(("true", "stages[0]"), ("false", "stages[0].tests[0]"))
  expect problem(source.replace(mark, each("1", `"true"`, "[]")))
    == "\"{path}.keep_retries\": must be true or false"
  expect problem(source.replace(mark, "null")) == "\"{path}.keep_retries\": is null"
}

test "counts of passes and fails may be any that fit 32 bits" {
  entry = `{"name": "a", "seconds": 1, "history": {"passes": 4294967295, "fails": 4294967295}}`
  expect problem(with_tests(entry)) == "none"
  expect problem(with_tests(entry.replace("95}", "96}")))
    == `"stages[0].tests[0].history.fails": must be 0 to 4294967295`
}

test "names can't repeat, except for tests in different stages" {
  stage = `{"name": "unit", "tests": [{"name": "a", "seconds": 1}]}`
  expect problem(with_stages("{stage}, {stage}")) == `two stages are named "unit"`
  expect problem(with_stages("{stage}, {stage.replace("unit", "web")}")) == "none"
  expect problem(with_tests(`{"name": "a", "seconds": 1}, {"name": "a", "seconds": 2}`))
    == `two tests in stage "unit" are named "a"`
}

test "a damaged file is read or refused, and never crashes" (position: u16, new_byte: u8?) {
  test_entry = `{"name": "a", "seconds": 1.5, "retries": 1, "history": {"passes": 9, "fails": 1}}`
  var source = with_tests(test_entry).into_bytes()
  at = Int(position) % source.size
  if new_byte is some(byte) { source[at] = byte } else { source.truncate(at) }
  expect not problem(source).is_empty()
}
