#!/usr/bin/env python3
"""Runs a large association through the built program, $PROGRAM, and checks what it prints.

There are 1,000 units, 20 categories, 10 years, 36 installments and at the end 12 revisions and a
return of every payment.
"""
import json
import os
import random
import subprocess
import tempfile
from collections import Counter
from decimal import Decimal

rng = random.Random(1)
units = []
for number in range(1000):
    area = rng.randint(30, 150)
    deeds = [{"owner": f"first owner {number}", "from": "2000-01-01"}]
    for year in rng.sample(range(2016, 2026), rng.randint(0, 2)):
        deeds.append({
            "owner": f"buyer {rng.randrange(1500)}",
            "from": f"{year}-{rng.randint(1, 12):02}-15",
            "takes_over_past": rng.random() < 0.3,
        })
    units.append({
        "name": f"U{number}",
        "old_share": area,
        "corrected_share": area + rng.randint(-5, 5),
        "deeds": deeds,
    })

exempt = {f"C{at}": {unit["name"] for unit in rng.sample(units, at * 5)} for at in range(20)}
case = {
    "records": {
        "as_of": "2026-01-01",
        "look_back_months": 120,
        "units": units,
        "categories": {
            name: {"corrected_rule": {"exempt": sorted(names)}} for name, names in exempt.items()
        },
        "budgets": [
            {
                "year": year,
                "costs": [
                    {"category": name, "amount": rng.randrange(10**8) / 100} for name in exempt
                ],
            }
            for year in range(2016, 2026)
        ],
    },
    "installments": {"first_due": "2026-02-01", "count": 36},
}


def run(*arguments):
    with tempfile.NamedTemporaryFile("w", suffix=".json") as file:
        json.dump(case, file)
        file.flush()
        command = [os.environ["PROGRAM"], *arguments, file.name]
        assert subprocess.run(command, check=True, capture_output=True).stdout
        output = subprocess.run(command + ["--json"], check=True, capture_output=True).stdout
    return json.loads(output, parse_float=Decimal)


def total(rows, field="amount"):
    return sum(row[field] for row in rows)


corrections = run("corrections")
assert len(corrections["assessments"]) == 200
balances = Counter()
for assessment in corrections["assessments"]:
    assert sum(total(unit["portions"]) for unit in assessment["units"]) == 0
    assert total(assessment["units"], "corrected") == assessment["pool"]["budgeted"]
    for unit in assessment["units"]:
        if unit["unit"] in exempt[assessment["pool"]["category"]]:
            assert unit["corrected"] == 0
        for portion in unit["portions"]:
            balances[portion["owner"]] += portion["amount"]
assert corrections["balances"] == dict(balances)

plan = run("schedule", "--on", "2026-01-01")
assert all(credit["forecast"] == -balances[credit["owner"]] for credit in plan["credits"])

# Nine installments in ten are paid, and each month's run refunds just what came in that month.
payments = {}
for catch_up in plan["catch_ups"]:
    for bill in catch_up["installments"]:
        if rng.random() < 0.9:
            payments.setdefault(bill["due"], []).append({**bill, "owner": catch_up["owner"]})

case["journal"] = []
for date, bills in sorted(payments.items()):
    for bill in bills:
        amount = float(bill["amount"])
        case["journal"].append(
            {"type": "payment", "date": date, "owner": bill["owner"], "amount": amount}
        )
    case["journal"].append({"type": "refund_run", "date": date})

final = run("schedule", "--on", "2029-06-01")
refunded = {paid["date"]: total(paid["refunds"]) for paid in final["paid_runs"]}
assert refunded == {date: total(bills) for date, bills in payments.items()}
assert total(final["credits"], "unfunded") == total(final["catch_ups"], "overdue") > 0

# With each run listed and the units shuffled, only the order of the owners' rows changes.
final_runs = {paid["date"]: paid["refunds"] for paid in final["paid_runs"]}
for entry in case["journal"]:
    if entry["type"] == "refund_run":
        entry["refunds"] = [
            {**refund, "amount": float(refund["amount"])} for refund in final_runs[entry["date"]]
        ]
rng.shuffle(units)

listed = run("schedule", "--on", "2029-06-01")
for schedule in final, listed:
    for table in "catch_ups", "credits":
        schedule[table].sort(key=lambda row: row["owner"])
assert listed == final

# Each revision measures a hundred units again, and finds a forgotten deed for ten of them.
revised_units = {unit["name"]: unit for unit in units}
for month in range(1, 13):
    found = [
        {**unit, "corrected_share": unit["old_share"] + rng.randint(-5, 5)}
        for unit in rng.sample(list(revised_units.values()), 100)
    ]
    for unit in found[:10]:
        deed = {"owner": f"heir {unit['name']}", "from": f"2025-{month:02}-20"}
        unit["deeds"] = unit["deeds"] + [{**deed, "takes_over_past": True}]
    revised_units.update((unit["name"], unit) for unit in found)
    date = f"2029-{month:02}-28"
    terms = {"first_due": "2030-01-01", "count": 36}
    case["journal"] += [
        {"type": "revision", "date": date, "installments": terms, "units": found},
        {"type": "release", "date": date, "amount": 1000},
        {"type": "refund_run", "date": date},
    ]

revised = run("schedule", "--on", "2029-12-31")
latest = run("corrections")
assert revised["paid_runs"][:36] == listed["paid_runs"] and len(revised["paid_runs"]) == 48

# The changes lead from the first balances to the latest, and so do the catch-ups and credits.
for revision in revised["revisions"]:
    for change in revision["changes"]:
        assert balances[change["owner"]] == change["before"] != change["after"]
        balances[change["owner"]] = change["after"]
assert balances == Counter(latest["balances"])

asked_to_pay = set()
for catch_up in revised["catch_ups"]:
    assert total(catch_up["installments"]) == catch_up["owed"]
    balances[catch_up["owner"]] -= catch_up["owed"]
    if catch_up["paid"] < catch_up["owed"]:
        asked_to_pay.add(catch_up["owner"])
for credit in revised["credits"]:
    balances[credit["owner"]] += credit["owed"]
    assert credit["refunded"] == credit["owed"] or credit["owner"] not in asked_to_pay
assert not any(balances.values())

# Every payment is returned, and the reserve covers the refunds that they paid for.
collected = total(revised["catch_ups"], "paid")
case["journal"] += [{"type": "release", "date": "2029-12-31", "amount": float(collected)}] + [
    {**entry, "type": "returned_payment", "date": "2029-12-31"}
    for entry in case["journal"]
    if entry["type"] == "payment"
]

returned = run("schedule", "--on", "2029-12-31")
assert returned["paid_runs"] == revised["paid_runs"] and returned["cash"] == revised["cash"]
assert not any(catch_up["paid"] for catch_up in returned["catch_ups"])

still_owes = Counter(latest["balances"])
still_owes.update({credit["owner"]: credit["refunded"] for credit in revised["credits"]})
assert +still_owes == {one["owner"]: total(one["installments"]) for one in returned["catch_ups"]}
assert -still_owes == +Counter(
    {credit["owner"]: credit["owed"] - credit["refunded"] for credit in returned["credits"]}
)

case["journal"] = []
case["records"]["units"] = list(revised_units.values())
assert run("corrections") == latest

# One revision may add half of the years and categories, since it reopens them all.
records = case["records"]
added = {name: records["categories"].pop(name) for name in list(exempt)[10:]}
case["journal"] = [{
    "type": "revision",
    "date": date,
    "installments": terms,
    "look_back_months": 120,
    "categories": added,
    "budgets": records["budgets"],
}]
records["look_back_months"] = 60
records["budgets"] = [{**budget, "costs": budget["costs"][:10]} for budget in records["budgets"][5:]]
assert run("corrections") == latest
