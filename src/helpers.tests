// Helpers that the tests share.
import json
import time { Date }
import ./credits { Refund }
import ./installments { Terms }
import ./journal { Entry, Posting, Release, Run }
import ./money { Amount, Money }
import ./names { Name }
import ./ownership { Deed }
import ./period { Period }
import ./records { Budget, Category, Cost, Records, Unit }
import ./refund_runs { RefundRun }
import ./revision { Revision }
import ./shares { Share }

pub fn day(text: Str) -> Date { Date.parse(text) else panic("a test's date is valid") }

pub fn span(from: Str, until: Str) -> Period { Period { from: day(from), until: day(until) } }

pub fn payment(date: Str, owner: Name, amount: Amount) -> Entry {
  :payment(Posting { date: day(date), owner, amount })
}

pub fn returned_payment(date: Str, owner: Name, amount: Amount) -> Entry {
  :returned_payment(Posting { date: day(date), owner, amount })
}

pub fn write_off(date: Str, owner: Name, amount: Amount) -> Entry {
  :write_off(Posting { date: day(date), owner, amount })
}

pub fn release(date: Str, amount: Amount) -> Entry { :release(Release { date: day(date), amount }) }

pub fn refund_run(date: Str) -> Entry { :refund_run(Run { date: day(date) }) }

pub fn listed_run(date: Str, checks: [(Text, Money)]) -> Entry {
  refunds = checks.map(((owner, amount)) => Refund { owner, amount })
  :refund_run(Run { date: day(date), refunds })
}

// A line for each refund, with the date of its run.
pub fn refund_rows(runs: [RefundRun]) -> List<Text> {
  runs.flat_map(run => run.refunds.map(refund => "{run.date} {refund.owner} {refund.amount}"))
}

// A revision that gives only its date and terms.
pub fn bare_revision(date: Str) -> Revision {
  Revision { date: day(date), installments: Terms { first_due: day("2026-10-01"), count: 2 } }
}

pub fn flat(name: Name, owner: Name, old_share: Share, corrected_share: Share) -> Unit {
  Unit { name, old_share, corrected_share, deeds: [Deed { owner, from: day("2000-01-01") }] }
}

// Records in which 2025 had this one cost, and no other year is reopened.
pub fn one_cost_records(units: List<Unit>, cost: Amount) -> Records {
  Records {
    as_of: day("2026-01-01"),
    look_back_months: 12,
    units,
    categories: Map.of_pairs([("general", Category {})]),
    budgets: [Budget { year: 2025, costs: [Cost { category: "general", amount: cost }] }],
  }
}

// Hands out the odd cents one at a time, each to whoever is furthest below their exact share. A tie
// goes to the name with the lowest code points, or without names to the earliest.
pub fn shared_out(cents: Int, weights: [Int], names: [Text] = []) -> List<Int> {
  whole = weights.sum()
  var parts = weights.map(weight => cents.abs() * weight / whole)
  while parts.sum() < cents.abs() {
    gaps = List.filled_by(parts.size, at => cents.abs() * weights[at] - parts[at] * whole)
    var tied = List.filled_by(parts.size, at => Int(at)).filter(at => gaps[at] == gaps.max())
    if not names.is_empty() {
      tied.sort_by(at => names[at].char_list().map(char => Int(char)))
    }

    parts[tied[0]] += 1
  }

  parts.map(part => part * cents.sign())
}

// A building whose unit 2 was measured too small, and whose ground floor paid for the elevator.
// Bo sold unit 2 to Cy during 2025.
pub fn sample_records() -> Records {
  json.decode_strict<Records>("""
    \{
      "as_of": "2026-01-01",
      "look_back_months": 24,
      "units": [
        \{"name": "G", "old_share": 50, "corrected_share": 50,
          "deeds": [\{"owner": "Ann", "from": "2010-01-01"}]},
        \{"name": "1", "old_share": 100, "corrected_share": 100,
          "deeds": [\{"owner": "Di", "from": "2010-01-01"}]},
        \{"name": "2", "old_share": 50, "corrected_share": 100,
          "deeds": [\{"owner": "Bo", "from": "2010-01-01"}, \{"owner": "Cy", "from": "2025-03-15"}]}
      ],
      "categories": \{"general": \{}, "elevator": \{"corrected_rule": \{"exempt": ["G"]}}},
      "budgets": [
        \{"year": 2025, "costs": [
          \{"category": "general", "amount": 1000}, \{"category": "elevator", "amount": 400}
        ]},
        \{"year": 2024, "costs": [\{"category": "general", "amount": 2000}]},
        \{"year": 2023, "costs": [\{"category": "general", "amount": 3650}]}
      ]
    }
    """) catch e {
    panic("the sample is valid: {e}")
  }
}
