#!/usr/bin/env python3
"""Runs the built program on cases far larger and longer than a real taxpayer's."""
import json
import os
import random
import subprocess
from datetime import date, timedelta
from decimal import Decimal

rng = random.Random(1)


def run(option, text):
    return subprocess.run(
        [os.environ["PROGRAM"], option],
        input=text,
        stdout=subprocess.PIPE,
        check=True,
        timeout=120,
    ).stdout


def encode(case):
    return json.dumps(case, default=str).encode()


def unwind(case):
    return json.loads(run("--json", encode(case)), parse_float=Decimal)


def check_schedule_adds_up(case, statement):
    posted = statement["balance_before"] + sum(each["change"] for each in case["corrections"])
    for line in statement["schedule"]:
        posted += line["amount"] if line["action"] == "charge" else -line["amount"]
    assert posted == statement["balance_after"], (posted, statement["balance_after"])


def check_next_case(case, first):
    second = json.loads(run("--json", run("--next", encode(case))), parse_float=Decimal)
    assert second["schedule"] == []
    for was, now in zip(first["years"], second["years"], strict=True):
        assert now["before"] == was["after"]


def check_least_line(case, plain, least):
    case = {**case, "least_line": least}
    joined = unwind(case)
    assert {**joined, "schedule": plain["schedule"]} == plain
    assert len(joined["schedule"]) < len(plain["schedule"])
    for line in joined["schedule"]:
        assert line["amount"] >= least or line["through"] == case["as_of"], line
    check_schedule_adds_up(case, joined)


def with_entries(case, count):
    as_of = date.fromisoformat(case["as_of"])
    posted = [
        {
            "year": each["year"],
            "item": rng.choice(["debt_interest", "credit_interest", "penalty"]),
            "through": as_of - timedelta(rng.randrange((as_of - each["due"]).days + 365)),
            "amount": rng.randrange(1000),
        }
        for each in rng.choices(case["assessments"], k=count)
    ]
    return {**case, "posted": posted}


def busy_century():
    years = range(1926, 2026)

    def day_after(year):
        return date(year + 1, 1, 1) + timedelta(rng.randrange(365 * min(10, 2026 - year)))

    def movements(count):
        return [
            {"year": year, "effective": day_after(year), "amount": rng.randrange(2000)}
            for year in rng.choices(years, k=count)
        ]

    def suspension(year):
        start = day_after(year)
        return {"year": year, "from": start, "through": start + timedelta(rng.randrange(90))}

    return {
        "as_of": "2026-12-31",
        "assessments": [
            {"year": year, "due": date(year + 1, 4, 15), "tax": 780_000} for year in years
        ],
        "corrections": [
            {"year": year, "change": rng.randrange(-1000, 900)}
            for year in rng.choices(years, k=10_000)
        ],
        "payments": movements(90_000),
        "refunds": movements(10_000),
        "rates": [
            {"from": date(year, month, 1), "on_debt": rng.randrange(9), "on_credit": rng.randrange(7)}
            for year in range(1927, 2027)
            for month in (1, 4, 7, 10)
        ],
        "suspensions": [suspension(year) for year in rng.choices(years, k=1000)],
        "penalty": {"monthly": 0.5, "cap": 25},
    }


case = busy_century()
statement = unwind(case)
assert statement["overlaps"] and statement["schedule"]
check_schedule_adds_up(case, statement)
check_least_line(case, statement, 100)

for entries in case.values():
    if isinstance(entries, list):
        rng.shuffle(entries)
assert unwind(case) == statement, "the order of entry changed the statement"

# The same century, with 100,000 posted entries. Some are dated up to a year before the due date.
case = with_entries(case, 100_000)
posted = unwind(case)
assert posted["overlaps"] == statement["overlaps"]
assert posted["balance_after"] == statement["balance_after"]
check_schedule_adds_up(case, posted)
check_next_case(case, posted)
check_least_line(case, posted, 5000)

# An equal debt and credit stay level from the calendar's first day to its last.
case = {
    "as_of": "9999-12-31",
    "assessments": [{"year": year, "due": "0000-01-01", "tax": 1000} for year in (0, 1)],
    "corrections": [{"year": 0, "change": -1000}],
    "payments": [{"year": 0, "effective": "0000-01-01", "amount": 1000}],
    "rates": [{"from": "0000-01-01", "on_debt": 0.1, "on_credit": 0.05}],
}
statement = unwind(case)
assert statement["balance_after"] == 0 and len(statement["overlaps"]) == 1
check_schedule_adds_up(case, statement)
check_least_line(case, statement, 10**15)
