// How a case, and each kind of entry in its journal, is written in JSON.
import json
import time { Date }
import ../condo { Budget, Case, Cost, Money }
import ../src/helpers { listed_run, payment, returned_payment }
import ./linden_court { example, example_json, g1_sold, no_exemption, revision }

// Reads the example with this text at the end of its journal.
fn example_ending_with(entry: Str) -> Case {
  last = `"amount": 200.00}`
  Case.from_json(example_json.utf8_lossy().replace(last, "{last}, {entry}"))
}

fn revision_json(members: Str) -> Text {
  start = `{"type": "revision", "date": "2026-08-14"`
  terms = `"installments": {"first_due": "2026-10-01", "count": 2, "minimum": 50.00}`
  "{start}, {members} {terms}}"
}

// The limit leaves January to June 2024 of a budget year that began in July: 182 of its 366 days.
test "a case may use every optional field" {
  case = Case.from_json("""
    \{
      "records": \{
        "as_of": "2026-01-01", "look_back_months": 24, "year_starts_in_month": 7,
        "units": [
          \{"name": "A", "old_share": 1, "corrected_share": 1, "deeds": [
            \{"owner": "Bo", "from": "2025-01-01", "takes_over_past": true},
            \{"owner": "Ann", "from": "2010-01-01"}]},
          \{"name": "B", "old_share": 1, "corrected_share": 1, "deeds": [
            \{"owner": "Cy", "from": "2010-01-01"}, \{"owner": "Di", "from": "2024-04-01"}]},
          \{"name": "C", "old_share": 1, "corrected_share": 1, "deeds": [
            \{"owner": "Ed", "from": "2024-01-01"}]}
        ],
        "categories": \{
          "heat": \{"old_rule": \{"shares": \{"A": 0.25, "B": 0.25, "C": 0.5}}},
          "stairs": \{"corrected_rule": \{"exempt": ["C"], "shares": \{"A": 1, "B": 3}}}
        },
        "budgets": [
          \{"year": 2023, "costs": [\{"category": "stairs", "amount": 732, "billed_as": "heat"}]},
          \{"year": 2024, "costs": [\{"category": "heat", "amount": 100}]},
          \{"year": 2025, "costs": []},
          \{"year": 2022, "costs": [\{"category": "long gone", "amount": 1}]}
        ]
      },
      "installments": \{"first_due": "2026-02-01", "count": 12, "minimum": 45}
    }
    """)

  expect case.corrections().balances
    == Map.of_pairs([("Bo", 0), ("Cy", 91), ("Di", 91), ("Ed", -182)])
  schedule = case.schedule(Date { year: 2026, month: 1, day: 1 })
  expect schedule.catch_ups.map(one => (one.owner, Int(one.installments.size)))
    == [("Cy", 2), ("Di", 2)]
  expect schedule.credits.map(one => (one.owner, one.forecast)) == [("Ed", 182)]
}

test "a payment and its return are written alike" {
  posting = `"date": "2026-09-01", "owner": "Dev Shah", "amount": 268.40`
  expect example_ending_with("\{\"type\": \"payment\", {posting}}")
    == example([payment("2026-09-01", "Dev Shah", 268.40)])
  expect example_ending_with("\{\"type\": \"returned_payment\", {posting}}")
    == example([returned_payment("2026-09-01", "Dev Shah", 268.40)])
}

// The ledger refuses the last two, and gives the reason.
test "a run's list is read as it's written, even if it can't have been paid" {
  lists: List<(Text, List<(Text, Money)>)> = [
    (
      `[{"owner": "Ana Ruiz", "amount": 528.13}, {"owner": "Chloe Park", "amount": 571.87}]`,
      [("Ana Ruiz", 528.13), ("Chloe Park", 571.87)],
    ),
    (
      `[{"owner": "Ana Ruiz", "amount": 0.00}, {"owner": "Ana Ruiz", "amount": -1.00}]`,
      [("Ana Ruiz", 0), ("Ana Ruiz", -1)],
    ),
    ("[]", []),
  ]
  (text, checks) = lists[each(0..lists.size)]
  start = `{"type": "refund_run", "date": "2026-08-14", "refunds":`
  expect example_ending_with("{start} {text}}") == example([listed_run("2026-08-14", checks)])
}

test "a revision may give nothing but its date and terms" {
  expect example_ending_with(revision_json("")) == example([revision()])
}

test "what else it gives is written as in the records" {
  text = revision_json(`
    "units": [{"name": "G1", "old_share": 62.0, "corrected_share": 62.0,
               "deeds": [{"owner": "Ana Ruiz", "from": "2015-04-01"},
                         {"owner": "Gus Hale", "from": "2026-01-01", "takes_over_past": true}]}],
    "categories": {"elevator": {}},
    "budgets": [{"year": 2025, "costs": []},
                {"year": 2026, "costs": [{"category": "general", "amount": 1000.00,
                                          "billed_as": "roof"}]}],
    "look_back_months": 12,
    `)
  misfiled = Cost { category: "general", amount: 1000, billed_as: "roof" }
  entry = revision(
    units: [g1_sold()],
    categories: no_exemption,
    budgets: [Budget { year: 2025, costs: [] }, Budget { year: 2026, costs: [misfiled] }],
    look_back_months: 12,
  )
  expect example_ending_with(text) == example([entry])
}

test "a revision can't move as_of or the budget year" {
  gives = each(`"as_of": "2026-08-01",`, `"year_starts_in_month": 7,`)
  expect example_ending_with(revision_json(gives)) fails json.Error(mistake)
    and "{mistake}".contains("isn't allowed here")
}
