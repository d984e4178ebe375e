// These tests run the real main on a simulated machine.
import condo { Budget, Category, Corrections, Entry, Schedule, Unit }
import server/scenarios { CommandResult, run_command }
import /src/helpers { payment, returned_payment }
import /tests/linden_court { example, example_json, g1_sold, revision, revision_refused, surveyed }

const expected_corrections: [u8] = embed "../../examples/corrections.txt"
const expected_schedule: [u8] = embed "../../examples/schedule.txt"

// Runs the command where the file `case` holds this text.
fn run_on(arguments: Str, text: Str) -> CommandResult {
  var outcome = CommandResult {}
  scenarios.run(
    main,
    autostart: false,
    files: [("case", text)],
    () => outcome = run_command(arguments),
  )
  outcome
}

fn run(arguments: Str) -> CommandResult { run_on(arguments, example_json.utf8_lossy()) }

// Runs it on the example, with one piece of text replaced.
fn run_edited(arguments: Str, original: Str, replacement: Str) -> CommandResult {
  run_on(arguments, example_json.utf8_lossy().replace(original, replacement))
}

// Runs it on the example, with more entries at the end of its journal.
fn run_with(arguments: Str, entries: [Entry]) -> CommandResult {
  run_on(arguments, json.encode(example(entries)))
}

fn refusal(message: Str) -> CommandResult {
  CommandResult { exit_code: 1, stderr: "condo: {message}\n" }
}

test "the example's reports" with scenarios {
  expect run("corrections case") == CommandResult { stdout: expected_corrections.utf8_lossy() }
  expect run("schedule case --on 2026-08-15")
    == CommandResult { stdout: expected_schedule.utf8_lossy() }
}

// In the example, two of the totals are zero, so they could change places unnoticed.
test "each total is printed under its own name" with scenarios {
  write_off = `"write_off", "date": "2026-08-12", "owner": "Eva Lind", "amount": 200.00`
  release = `"release", "date": "2026-08-12", "amount": 1000.00`
  outcome = run_edited("schedule case --on 2026-08-15", write_off, release)
  expect outcome.stdout.cut_text("Totals on 2026-08-15\n").1 == """
    Collected                                 800.00
    Released from the reserve                1300.00
    Refunded                                 1100.00
    Cash in hand                             1000.00
    Unfunded after the forecast                 0.00
    Left for the reserve after the forecast  1058.19

    """
}

test "missed installments show in the unfunded total" with scenarios {
  outcome = run("schedule case --on 2026-09-02")
  expect outcome.stdout.contains("Ana Ruiz    1473.81    528.13    491.27    454.41\n")
  expect outcome.stdout.contains("Unfunded after the forecast               946.45\n")
}

test "a table with no rows is left out" with scenarios {
  outcome = run_edited("schedule case --on 2026-08-15", `"refund_run"`, `"release", "amount": 0`)
  expect outcome.stdout.contains("Refunds forecast") and not outcome.stdout.contains("Refunds paid")
}

test "an empty look-back is reported" with scenarios {
  expect run_edited("corrections case", `months": 24`, `months": 0`).stdout
    == "No cost is inside the look-back limit.\n"
}

test "a name can't send control codes to the terminal" with scenarios {
  name = each("elevator", "Ana")
  outcome = run_edited("corrections case", name, `x\u001b[2J`)
  expect outcome.exit_code == 0 and not outcome.stdout.contains("\u{1b}")
}

test "both commands write JSON" with scenarios {
  corrections = json.parse(run("corrections case --json").stdout)
  expect corrections.at("assessments").items().count() == 7
  schedule = json.parse(run("schedule case --on 2026-08-15 --json").stdout)
  expect schedule.at("paid_runs").item(0).at("date").text() == "2026-08-10"
}

test "the JSON reads back as just what the library returned" with scenarios {
  case = example()
  expect json.decode_strict<Corrections>(run("corrections case --json").stdout)
    == case.corrections()
  expect json.decode_strict<Schedule>(run("schedule case --on 2026-08-15 --json").stdout)
    == case.schedule(Date { year: 2026, month: 8, day: 15 })
}

test "a revision's changes are printed as a table, and as JSON" with scenarios {
  sold = revision(units: [g1_sold()])
  expect run_with("schedule case --on 2026-08-15", [sold]).stdout.contains("""
    Revisions
    Date        Owner       Before     After
    2026-08-14  Ana Ruiz  -1473.81      0.00
    2026-08-14  Gus Hale      0.00  -1473.81

    """)

  printed = run_with("schedule case --on 2026-08-15 --json", [sold]).stdout
  summary = json.parse(printed).at("revisions").item(0).tree()
  expect json.encode(summary)
    == `{"date":"2026-08-14","changes":[`
      + `{"owner":"Ana Ruiz","before":-1473.81,"after":0.00},`
      + `{"owner":"Gus Hale","before":0.00,"after":-1473.81}]}`
}

test "without a change there's no table, and the JSON has empty lists" with scenarios {
  expect run_with("schedule case --on 2026-08-15", [revision()]).stdout
    == expected_schedule.utf8_lossy()
  expect run_with("schedule case --on 2026-08-15 --json", [revision()]).stdout
    .contains(`"changes": []`)
  expect run("schedule case --on 2026-08-15 --json").stdout.contains(`"revisions": []`)
}

test "a schedule that was saved before there were revisions still reads" with scenarios {
  printed = run("schedule case --on 2026-08-15 --json").stdout
  saved = printed.replace(",\n  \"revisions\": []", "")
  expect saved != printed
  expect json.decode_strict<Schedule>(saved) == json.decode_strict<Schedule>(printed)
}

test "both commands explain why a revision is refused" with scenarios {
  arguments = each("corrections case", "schedule case --on 2026-08-15")
  (entry, reason) = each(
    (
      revision(look_back_months: 48),
      "there's no budget for 2022, which has days inside the look-back limit",
    ),
    (
      revision(units: [Unit { ..surveyed("1A", 70), name: "1A ", deeds: [] }]),
      `units "1A" and "1A " differ only in spaces or capitals`,
    ),
    (
      revision(budgets: [Budget { year: 2052, costs: [] }]),
      "it adds a budget for 2052, which has no day inside the look-back limit",
    ),
    (
      revision(categories: [("Elevator", Category {})]),
      `it adds category "Elevator", which no cost of a reopened year names`,
    ),
  )
  expect run_with(arguments, [entry]) == refusal("{revision_refused}: {reason}")
}

test "a returned payment leaves no trace in the report, and a bad one is explained" with scenarios {
  paid = payment("2026-08-14", "Dev Shah", 50)
  in_full = [paid, returned_payment("2026-08-14", "Dev Shah", 50)]
  empty = [paid, returned_payment("2026-08-14", "Dev Shah", 0)]
  arguments = each("schedule case --on 2026-08-15", "schedule case --on 2026-08-15 --json")
  expect run_with(arguments, in_full) == run(arguments)
  expect run_with(arguments, empty)
    == refusal("the returned payment for Dev Shah on 2026-08-14 has an amount of zero")
  expect run_with("corrections case", empty) == run("corrections case")
}

test "a mistake in the case is explained" with scenarios {
  expect run_edited("corrections case", `["G1"`, `["G9"`)
    == refusal("category elevator names G9, which isn't a unit")
  expect run("schedule case --on 2026-08-11")
    == refusal("the schedule is for 2026-08-11, but the journal has an entry for 2026-08-12")
  expect run_edited("corrections case", "exempt", "exmpt") == refusal(
    `"records.categories.*.corrected_rule": line 19: exmpt isn't allowed here. Did you mean exempt?`
  )
  expect run_edited("corrections case", "900.00", "-900.00")
    == refusal(`"records.budgets[2].costs[2].amount": can't be negative`)
  expect run_edited("corrections case", "900.00", "900.001")
    == refusal(`"records.budgets[2].costs[2].amount": must have at most 2 digits after the point`)
}

test "a refusal names what the board has to mend" with scenarios {
  (original, replacement, message) = each(
    (`"name": "1A"`, `"name": "G1"`, "unit G1 is listed twice"),
    (`"year": 2023`, `"year": 2024`, "there are two budgets for 2024"),
    (
      `"billed_as": "general"`,
      `"billed_as": "roof"`,
      "a budget names roof, which isn't a category",
    ),
    (`"G2"]`, `"G2", "1A", "2A"]`, "no unit has a share in category elevator"),
    (
      `"G2"]`,
      `"G2"], "shares": {"1A": 1}`,
      "category elevator has shares of its own, but none for unit 2A",
    ),
    (
      `"Dev Shah", "from"`,
      `"Ana  Ruiz ", "from"`,
      `the deeds name "Ana Ruiz" and "Ana  Ruiz ", which differ only in spaces or capitals`,
    ),
    ("2019-02-01", "2024-07-02", "unit 1A has no owner on 2024-07-01"),
    ("2010-06-01", "2025-03-15", "unit 2A has two deeds from 2025-03-15"),
    (
      `"first_due": "2026-08`,
      `"first_due": "9999-11`,
      "a budget year, the look-back or an installment is outside the years 0 to 9999",
    ),
    (
      `"first_due": "2026`,
      `"first_due": "2025`,
      "first_due, 2025-08-01, is before as_of, 2026-07-01",
    ),
    ("11000.00", "92233720368547758.07", "the amounts are too large to add up"),
    (
      `"Femi Cole", "amount"`,
      `"Ana Ruiz", "amount"`,
      "the journal names Ana Ruiz, who has no catch-up to pay",
    ),
    (
      ": 500.00",
      ": 1491.66",
      "the payment by Femi Cole on 2026-08-03 is more than is left to pay, which is 1491.65",
    ),
    (
      ": 200.00",
      ": 725.42",
      "the write-off for Eva Lind on 2026-08-12 is more than is outstanding",
    ),
    ("2026-08-10", "2026-08-02", "the refund run on 2026-08-02 is dated before an entry above it"),
  )
  expect run_edited("schedule case --on 2026-08-15", original, replacement) == refusal(message)
}

test "a second entry for a category can't hide its exemptions" with scenarios {
  expect run_edited("corrections case", `"G2"]}}`, `"G2"]}}, "elevator": {}`)
    == refusal(`"records.categories.*, line 20": appears twice`)
}

test "a missing file or date is a mistake in the command line" with scenarios {
  expect run("corrections x")
    == CommandResult { exit_code: 2, stderr: "condo: \"x\": no such file or folder\n" }
  expect run("schedule case").exit_code == 2
}

test "a damaged case is answered or refused, and never panics" (position: u16, new_byte: u8) {
  var damaged = copy example_json
  damaged[Int(position) % damaged.size] = new_byte
  case = Case.from_json(damaged) catch _ { return }
  _ = case.schedule(Date { year: 2026, month: 8, day: 15 }) catch _ { return }
}
