// These tests run the real main on a simulated machine.
import unwind { Statement }
import server/scenarios { CommandResult, run_command, start_command }

const example: Str = embed "../examples/reduced.json"
const example_report: Str = embed "../examples/reduced.txt"

fn with_tool(scene: fn()) {
  scenarios.run(main, autostart: false, files: [("case.json", example)], scene)
}

// With or without --next, the command prints just this message, and exits with 1.
fn expect_refusal(case: Str, message: Str) {
  option = each("", "--next")
  with_tool(() => {
    expect run_command(option, input: case)
      == CommandResult { exit_code: 1, stderr: "unwind: {message}\n" }
  })
}

// 10,000 has been unpaid since 2021-04-15.
const unpaid_case = """
  \{
    "as_of": "2021-12-31",
    "assessments": [\{ "year": 2020, "due": "2021-04-15", "tax": 10000 }],
    "rates": [\{ "from": "2021-01-01", "on_debt": 5, "on_credit": 3 }]
  }
  """

fn with_fields(case: Str, fields: Str) -> Text { case.replace(`"as_of"`, "{fields}, \"as_of\"") }

test "a case is read from a file or from standard input" with scenarios {
  case = json.decode<Case>(example)
  expected = unwind(case.records.value, case.corrections)
  with_tool(() => {
    result = run_command("--json case.json")
    expect json.decode<Statement>(result.stdout) == expected
    expect run_command("--json", input: example) == CommandResult { stdout: result.stdout }
  })
}

test "the statement is printed as tables" with scenarios {
  with_tool(() => {
    expect run_command("case.json") == CommandResult { stdout: example_report }
  })
}

test "the next case is the same with or without --json, and is read back" with scenarios {
  case = json.decode<Case>(example)
  with_tool(() => {
    next = run_command("--next case.json").stdout
    expect json.decode_strict<Records>(next) == next_records(case.records.value, case.corrections)
    expect run_command("--next --json case.json") == CommandResult { stdout: next }
    expect run_command("", input: next).stdout.ends_with(
      "Schedule\nNone\n\nBalance on 2021-12-31\n"
        + "Before: the office owes 5,391.74\nAfter:  the office owes 5,391.74\n"
    )
  })
}

test "an empty case says that there's nothing to report" {
  expect render(`{"as_of": "2021-01-01", "assessments": [], "rates": []}`, as_json: false)
    == "Years\nNone\n\nOffsets\nNone\n\nSchedule\nNone\n\nBalance on 2021-01-01\n"
      + "Before: nothing is owed\nAfter:  nothing is owed\n"
}

// Each row makes one mistake in the example.
table Mistake | right: Str       | wrong: Str         | message: Str {
  fraction    | "12000"          | "12000.001"        | `"assessments[0].tax": must have at most 2 digits after the point`
  negative    | "12000"          | "-1"               | `"assessments[0].tax": must be 0 to 1000000000000000`
  misspelled  | "suspensions"    | "suspension"       | "line 17: suspension isn't allowed here. Did you mean suspensions?"
  backward    | "2020-07-15"     | "2020-01-01"       | `"suspensions[0]": a suspension can't end before it begins`
  twice       | `2020, "due"`    | `2019, "due"`      | "2019 has more than one assessment"
  unknown     | `2019, "change"` | `2018, "change"`   | "an entry names 2018, which has no assessment"
  not_due     | "2021-04-15"     | "2022-04-15"       | "the tax for 2020 is due after as_of"
  below_zero  | "-5000"          | "-12001"           | "the corrections take the tax for 2019 below zero"
  future      | "2021-06-30"     | "2201-06-30"       | "a payment or refund takes effect on 2201-06-30, which is after as_of"
  two_rates   | "2021-07-01"     | "2020-01-01"       | "more than one rate begins on 2020-01-01"
  no_rate     | "2020-01-01"     | "2020-05-01"       | "no rate covers the day after 2020-04-15, the first due date"
  too_large   | "-5000"          | "1000000000000000" | "a total is beyond 1,000,000,000,000,000.00, above or below zero"
}

test "a mistake in the case is explained, and exits with 1" with scenarios {
  mistake = each(Mistake.all)
  expect_refusal(example.replace(mistake.right, mistake.wrong), mistake.message)
}

const reversal = """
  "penalty": \{ "monthly": 0, "cap": 0 },
  "posted": [
    \{ "year": 2020, "item": "penalty", "through": "2021-04-16", "amount": -100 },
    \{ "year": 2020, "item": "penalty", "through": "2021-12-31", "amount": 100 }
  ]
  """

const posted_case: Text = with_fields(unpaid_case, reversal)

test "a reversal is printed with its sign" {
  expect render(posted_case, as_json: false)
    .contains("charge  penalty        -100.00    0.00  100.00")
}

// Each row makes one mistake in `posted_case`.
table PostedMistake | right: Str     | wrong: Str                                 | message: Str {
  unknown           | `2020, "item"` | `2018, "item"`                             | "an entry names 2018, which has no assessment"
  late              | "2021-04-16"   | "2022-01-01"                               | "an entry for 2020 is posted through 2022-01-01, which is after as_of"
  negative          | "-100"         | "-100.01"                                  | "the penalty posted for 2020 totals less than zero"
  offset            | `"posted"`     | `"offset_through": "2021-06-30", "posted"` | "posted and offset_through can't both be given"
  huge              | "-100"         | "1000000000000000.01"                      | `"posted[0].amount": must be -1000000000000000 to 1000000000000000`
  huge_reversal     | "-100"         | "-1000000000000000.01"                     | `"posted[0].amount": must be -1000000000000000 to 1000000000000000`
  huge_total        | "-100"         | "1000000000000000"                         | "a total is beyond 1,000,000,000,000,000.00, above or below zero"
}

test "a mistake in what was posted is explained, and exits with 1" with scenarios {
  mistake = each(PostedMistake.all)
  expect_refusal(posted_case.replace(mistake.right, mistake.wrong), mistake.message)
}

test "an entry for a year that's due on as_of is explained, and exits with 1" with scenarios {
  expect_refusal(
    posted_case.replace("2021-04-15", "2021-12-31"),
    "an entry for 2020 is posted through 2021-04-16, which isn't after its due date, "
      + "and that year is due on as_of, so it has no days to compare the entry with",
  )
}

// The books rightly hold a penalty of 0.5 monthly, with a cap of 25.
const posted_penalty = """
  "posted": [
    \{ "year": 2020, "item": "debt_interest", "through": "2021-12-31", "amount": 371.11 },
    \{ "year": 2020, "item": "penalty", "through": "2021-12-31", "amount": 450 }
  ]
  """

test "a posted penalty with no rule is refused, and exits with 1" with scenarios {
  expect_refusal(
    with_fields(unpaid_case, posted_penalty),
    "a penalty is posted for 2020, so the field penalty is needed",
  )
}

test "a field of null counts as not given" with scenarios {
  nulls = `"penalty": null, "posted": null, "least_line": null, "offset_through": null`
  option = each("", "--next")
  with_tool(() => {
    expect run_command(option, input: with_fields(unpaid_case, nulls))
      == CommandResult { stdout: run_command(option, input: unpaid_case).stdout }
  })
}

test "so a penalty of null is no rule for one that's posted" with scenarios {
  fields = """
    "penalty": null,
    "posted": [\{ "year": 2020, "item": "penalty", "through": "2021-12-31", "amount": 450 }]
    """
  expect_refusal(
    with_fields(unpaid_case, fields),
    "a penalty is posted for 2020, so the field penalty is needed",
  )
}

test "--next prints penalty only if the case has one, even of 0 and 0" {
  expect render(posted_case, as_json: false, next: true)
    .contains("\"penalty\": \{\n    \"monthly\": 0.0000,\n    \"cap\": 0.0000\n  }")

  no_rule = posted_case.replace(`"penalty": { "monthly": 0, "cap": 0 },`, "")
  expect not render(no_rule, as_json: false, next: true).contains(`"penalty":`)
}

test "a balance beyond the limit is refused in words that fit either sign" with scenarios {
  (tax, paid) = each((0, 1_000_000_000_000_000), (1_000_000_000_000_000, 0))
  payments = """
    "payments": [\{ "year": 2020, "effective": "2021-04-15", "amount": {paid} }]
    """
  expect_refusal(
    with_fields(unpaid_case.replace("10000", "{tax}"), payments),
    "a total is beyond 1,000,000,000,000,000.00, above or below zero",
  )
}

fn with_least_line(amount: Str) -> Text { with_fields(example, "\"least_line\": {amount}") }

test "least_line joins the printed lines, and --next prints it only if the case has one" {
  expect render(with_least_line("0"), as_json: false) == example_report
  expect render(with_least_line("100"), as_json: false)
    .contains("2020-04-16  2020-10-01  2019  cancel  penalty          360.00  210.00  150.00")
  expect render(with_least_line("4"), as_json: false, next: true).contains(`"least_line": 4.00`)
  expect not render(example, as_json: false, next: true).contains("least_line")
}

table WrongLeast | amount: Str        | message: Str {
  negative       | "-1"               | "must be 0 to 1000000000000000"
  fraction       | "0.001"            | "must have at most 2 digits after the point"
  huge           | "1000000000000001" | "must be 0 to 1000000000000000"
}

test "a least_line that isn't an amount is explained, and exits with 1" with scenarios {
  wrong = each(WrongLeast.all)
  expect_refusal(with_least_line(wrong.amount), "\"least_line\": {wrong.message}")
}

test "a missing file or a wrong option exits with 2" with scenarios {
  with_tool(() => {
    expect run_command("x")
      == CommandResult { exit_code: 2, stderr: "unwind: \"x\": no such file or folder\n" }
    expect run_command("--nonsense").exit_code == 2
  })
}

test "lost output exits with 3" with scenarios {
  with_tool(() => {
    process = start_command("case.json")
    process.close_output()
    expect process.wait_for_exit(1m) == 3
  })
}
