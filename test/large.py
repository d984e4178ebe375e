#!/usr/bin/env python3
"""Runs a large association through the built program, $PROGRAM, and checks what it prints.

There are 1,000 units, 20 categories, 10 years and 36 installments. main has the stages in order.
Each one that needs another case makes a new one, and leaves the one that it was given as it is.
"""
import json
import os
import random
import subprocess
import tempfile
from collections import Counter
from decimal import Decimal

rng = random.Random(1)


def main():
    first = first_case()
    balances = check_corrections(first)
    plan = check_plan(first, balances)

    payments = most_installments(plan)
    paid = with_monthly_runs(first, payments)
    paid_schedule = check_monthly_runs(paid, payments)

    listed = with_runs_listed_and_units_shuffled(paid, paid_schedule)
    check_same_schedule(listed, paid_schedule)

    revised, latest_units = with_revisions(listed)
    latest = run(revised, "corrections")
    revised_schedule = check_revisions(revised, paid_schedule, balances, latest["balances"])

    returned = with_every_payment_returned(revised, revised_schedule)
    check_returns(returned, revised_schedule, latest["balances"])

    # Editing the records gives the same corrections as revising them, however much a revision adds.
    edited = with_records(first, units=latest_units)
    assert run(edited, "corrections") == latest
    assert run(with_half_added_by_a_revision(edited), "corrections") == latest


def run(case, *arguments):
    """Runs the command for its tables and then for its JSON, which it returns."""
    with tempfile.NamedTemporaryFile("w", suffix=".json") as file:
        json.dump(case, file)
        file.flush()
        command = [os.environ["PROGRAM"], *arguments, file.name]
        assert subprocess.run(command, check=True, capture_output=True).stdout
        output = subprocess.run(command + ["--json"], check=True, capture_output=True).stdout
    return json.loads(output, parse_float=Decimal)


def total(rows, field="amount"):
    return sum(row[field] for row in rows)


def with_records(case, **fields):
    return {**case, "records": {**case["records"], **fields}}


def with_entries(case, entries):
    return {**case, "journal": case.get("journal", []) + entries}


def revision(date, **gives):
    terms = {"first_due": "2030-01-01", "count": 36}
    return {"type": "revision", "date": date, "installments": terms, **gives}


def random_unit(number):
    area = rng.randint(30, 150)
    deeds = [{"owner": f"first owner {number}", "from": "2000-01-01"}]
    for year in rng.sample(range(2016, 2026), rng.randint(0, 2)):
        deeds.append({
            "owner": f"buyer {rng.randrange(1500)}",
            "from": f"{year}-{rng.randint(1, 12):02}-15",
            "takes_over_past": rng.random() < 0.3,
        })
    return {
        "name": f"U{number}",
        "old_share": area,
        "corrected_share": area + rng.randint(-5, 5),
        "deeds": deeds,
    }


def first_case():
    units = [random_unit(number) for number in range(1000)]
    exempt = {f"C{at}": [unit["name"] for unit in rng.sample(units, at * 5)] for at in range(20)}
    categories = {
        name: {"corrected_rule": {"exempt": sorted(names)}} for name, names in exempt.items()
    }
    budgets = [
        {
            "year": year,
            "costs": [{"category": name, "amount": rng.randrange(10**8) / 100} for name in exempt],
        }
        for year in range(2016, 2026)
    ]
    return {
        "records": {
            "as_of": "2026-01-01",
            "look_back_months": 120,
            "units": units,
            "categories": categories,
            "budgets": budgets,
        },
        "installments": {"first_due": "2026-02-01", "count": 36},
    }


def check_corrections(case):
    """Returns the balances."""
    corrections = run(case, "corrections")
    assert len(corrections["assessments"]) == 200

    balances = Counter()
    for assessment in corrections["assessments"]:
        category = case["records"]["categories"][assessment["pool"]["category"]]
        exempt = set(category["corrected_rule"]["exempt"])
        assert sum(total(unit["portions"]) for unit in assessment["units"]) == 0
        assert total(assessment["units"], "corrected") == assessment["pool"]["budgeted"]
        for unit in assessment["units"]:
            if unit["unit"] in exempt:
                assert unit["corrected"] == 0
            for portion in unit["portions"]:
                balances[portion["owner"]] += portion["amount"]
    assert corrections["balances"] == dict(balances)
    return balances


def check_plan(case, balances):
    """Before any money moves, every refund is forecast in full. Returns the schedule."""
    plan = run(case, "schedule", "--on", "2026-01-01")
    assert all(credit["forecast"] == -balances[credit["owner"]] for credit in plan["credits"])
    return plan


def most_installments(plan):
    """Returns nine installments in ten, by due date."""
    payments = {}
    for catch_up in plan["catch_ups"]:
        for bill in catch_up["installments"]:
            if rng.random() < 0.9:
                payments.setdefault(bill["due"], []).append({**bill, "owner": catch_up["owner"]})
    return payments


def with_monthly_runs(case, payments):
    entries = []
    for date, bills in sorted(payments.items()):
        for bill in bills:
            amount = float(bill["amount"])
            entries.append(
                {"type": "payment", "date": date, "owner": bill["owner"], "amount": amount}
            )
        entries.append({"type": "refund_run", "date": date})
    return with_entries(case, entries)


def check_monthly_runs(case, payments):
    """Each month's run refunds just what came in that month. Returns the schedule."""
    schedule = run(case, "schedule", "--on", "2029-06-01")
    refunded = {paid["date"]: total(paid["refunds"]) for paid in schedule["paid_runs"]}
    assert refunded == {date: total(bills) for date, bills in payments.items()}
    assert total(schedule["credits"], "unfunded") == total(schedule["catch_ups"], "overdue") > 0
    return schedule


def with_runs_listed_and_units_shuffled(case, schedule):
    checks = {
        paid["date"]: [{**refund, "amount": float(refund["amount"])} for refund in paid["refunds"]]
        for paid in schedule["paid_runs"]
    }
    journal = [
        {**entry, "refunds": checks[entry["date"]]} if entry["type"] == "refund_run" else entry
        for entry in case["journal"]
    ]
    units = list(case["records"]["units"])
    rng.shuffle(units)
    return {**with_records(case, units=units), "journal": journal}


def sorted_by_owner(schedule):
    return {
        **schedule,
        "catch_ups": sorted(schedule["catch_ups"], key=lambda row: row["owner"]),
        "credits": sorted(schedule["credits"], key=lambda row: row["owner"]),
    }


def check_same_schedule(case, expected):
    """Only the order of the owners' rows may differ."""
    assert sorted_by_owner(run(case, "schedule", "--on", "2029-06-01")) == sorted_by_owner(expected)


def with_revisions(case):
    """Adds 12 revisions, each with a release and a run. Also returns the units as last revised.

    Each revision measures a hundred units again, and finds a forgotten deed for ten of them.
    """
    units = {unit["name"]: unit for unit in case["records"]["units"]}
    entries = []
    for month in range(1, 13):
        found = [
            {**unit, "corrected_share": unit["old_share"] + rng.randint(-5, 5)}
            for unit in rng.sample(list(units.values()), 100)
        ]
        for unit in found[:10]:
            deed = {"owner": f"heir {unit['name']}", "from": f"2025-{month:02}-20"}
            unit["deeds"] = unit["deeds"] + [{**deed, "takes_over_past": True}]
        units.update((unit["name"], unit) for unit in found)
        date = f"2029-{month:02}-28"
        entries += [
            revision(date, units=found),
            {"type": "release", "date": date, "amount": 1000},
            {"type": "refund_run", "date": date},
        ]
    return with_entries(case, entries), list(units.values())


def check_revisions(case, earlier, first_balances, latest_balances):
    """The earlier runs stand, and the figures lead to the latest balances. Returns the schedule."""
    schedule = run(case, "schedule", "--on", "2029-12-31")
    assert schedule["paid_runs"][:36] == earlier["paid_runs"] and len(schedule["paid_runs"]) == 48

    balances = Counter(first_balances)
    for summary in schedule["revisions"]:
        for change in summary["changes"]:
            assert balances[change["owner"]] == change["before"] != change["after"]
            balances[change["owner"]] = change["after"]
    assert balances == Counter(latest_balances)

    asked_to_pay = set()
    for catch_up in schedule["catch_ups"]:
        assert total(catch_up["installments"]) == catch_up["owed"]
        balances[catch_up["owner"]] -= catch_up["owed"]
        if catch_up["paid"] < catch_up["owed"]:
            asked_to_pay.add(catch_up["owner"])
    for credit in schedule["credits"]:
        balances[credit["owner"]] += credit["owed"]
        assert credit["refunded"] == credit["owed"] or credit["owner"] not in asked_to_pay
    assert not any(balances.values())
    return schedule


def with_every_payment_returned(case, schedule):
    """The reserve covers the refunds that those payments paid for."""
    collected = total(schedule["catch_ups"], "paid")
    release = {"type": "release", "date": "2029-12-31", "amount": float(collected)}
    returns = [
        {**entry, "type": "returned_payment", "date": "2029-12-31"}
        for entry in case["journal"]
        if entry["type"] == "payment"
    ]
    return with_entries(case, [release] + returns)


def check_returns(case, earlier, balances):
    """Nobody has paid anything, so each owner is left with their balance plus their refunds."""
    schedule = run(case, "schedule", "--on", "2029-12-31")
    assert schedule["paid_runs"] == earlier["paid_runs"] and schedule["cash"] == earlier["cash"]
    assert not any(catch_up["paid"] for catch_up in schedule["catch_ups"])

    still_owes = Counter(balances)
    still_owes.update({credit["owner"]: credit["refunded"] for credit in earlier["credits"]})
    billed = {one["owner"]: total(one["installments"]) for one in schedule["catch_ups"]}
    waiting = Counter({one["owner"]: one["owed"] - one["refunded"] for one in schedule["credits"]})
    assert +still_owes == billed
    assert -still_owes == +waiting


def with_half_added_by_a_revision(case):
    """Leaves half of the years and categories out of the records, for a revision to reopen."""
    categories = list(case["records"]["categories"].items())
    budgets = case["records"]["budgets"]
    half = with_records(
        case,
        look_back_months=60,
        categories=dict(categories[:10]),
        budgets=[{**budget, "costs": budget["costs"][:10]} for budget in budgets[5:]],
    )
    rest = revision(
        "2029-12-28", look_back_months=120, categories=dict(categories[10:]), budgets=budgets
    )
    return with_entries(half, [rest])


main()
