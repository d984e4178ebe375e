#!/usr/bin/env python3
"""Runs a large association through the built program, $PROGRAM, and checks what it prints.

There are 1,000 units, 20 categories, 10 years and 36 installments.
"""
import json
import os
import random
import subprocess
import tempfile
from collections import Counter
from decimal import Decimal

rng = random.Random(1)
units = []
for number in range(1000):
    area = rng.randint(30, 150)
    deeds = [{"owner": f"first owner {number}", "from": "2000-01-01"}]
    for year in rng.sample(range(2016, 2026), rng.randint(0, 2)):
        deeds.append({
            "owner": f"buyer {rng.randrange(1500)}",
            "from": f"{year}-{rng.randint(1, 12):02}-15",
            "takes_over_past": rng.random() < 0.3,
        })
    units.append({
        "name": f"U{number}",
        "old_share": area,
        "corrected_share": area + rng.randint(-5, 5),
        "deeds": deeds,
    })

exempt = {f"C{at}": {unit["name"] for unit in rng.sample(units, at * 5)} for at in range(20)}
case = {
    "records": {
        "as_of": "2026-01-01",
        "look_back_months": 120,
        "units": units,
        "categories": {
            name: {"corrected_rule": {"exempt": sorted(names)}} for name, names in exempt.items()
        },
        "budgets": [
            {
                "year": year,
                "costs": [
                    {"category": name, "amount": rng.randrange(10**8) / 100} for name in exempt
                ],
            }
            for year in range(2016, 2026)
        ],
    },
    "installments": {"first_due": "2026-02-01", "count": 36},
}


def run(*arguments):
    with tempfile.NamedTemporaryFile("w", suffix=".json") as file:
        json.dump(case, file)
        file.flush()
        command = [os.environ["PROGRAM"], *arguments, file.name]
        assert subprocess.run(command, check=True, capture_output=True).stdout
        output = subprocess.run(command + ["--json"], check=True, capture_output=True).stdout
    return json.loads(output, parse_float=Decimal)


def total(rows, field="amount"):
    return sum(row[field] for row in rows)


corrections = run("corrections")
assert len(corrections["assessments"]) == 200
balances = Counter()
for assessment in corrections["assessments"]:
    assert sum(total(unit["portions"]) for unit in assessment["units"]) == 0
    assert total(assessment["units"], "corrected") == assessment["pool"]["budgeted"]
    for unit in assessment["units"]:
        if unit["unit"] in exempt[assessment["pool"]["category"]]:
            assert unit["corrected"] == 0
        for portion in unit["portions"]:
            balances[portion["owner"]] += portion["amount"]
assert corrections["balances"] == dict(balances)

plan = run("schedule", "--on", "2026-01-01")
assert all(credit["forecast"] == -balances[credit["owner"]] for credit in plan["credits"])

# Nine installments in ten are paid, and each month's run refunds just what came in that month.
payments = {}
for catch_up in plan["catch_ups"]:
    for bill in catch_up["installments"]:
        if rng.random() < 0.9:
            payments.setdefault(bill["due"], []).append({**bill, "owner": catch_up["owner"]})

case["journal"] = []
for date, bills in sorted(payments.items()):
    for bill in bills:
        amount = float(bill["amount"])
        case["journal"].append(
            {"type": "payment", "date": date, "owner": bill["owner"], "amount": amount}
        )
    case["journal"].append({"type": "refund_run", "date": date})

final = run("schedule", "--on", "2029-06-01")
refunded = {paid["date"]: total(paid["refunds"]) for paid in final["paid_runs"]}
assert refunded == {date: total(bills) for date, bills in payments.items()}
assert total(final["credits"], "unfunded") == total(final["catch_ups"], "overdue") > 0

# With each run listed and the units shuffled, only the order of the owners' rows changes.
final_runs = {paid["date"]: paid["refunds"] for paid in final["paid_runs"]}
for entry in case["journal"]:
    if entry["type"] == "refund_run":
        entry["refunds"] = [
            {**refund, "amount": float(refund["amount"])} for refund in final_runs[entry["date"]]
        ]
rng.shuffle(units)

listed = run("schedule", "--on", "2029-06-01")
for schedule in final, listed:
    for table in "catch_ups", "credits":
        schedule[table].sort(key=lambda row: row["owner"])
assert listed == final
