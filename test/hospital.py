#!/usr/bin/env python3
# Runs the built program on a large hospital, and on one person's very long roster. The right totals
# are simple to work out for both, in the whole statement and in the last of 26 pay runs.
import json
import os
import resource
import subprocess
from datetime import datetime, timedelta
from decimal import Decimal
from functools import cache

TRIES = 5
FIRST_DAY = datetime(2027, 1, 4)
AGREEMENT = {
    "time_zone": "America/Regina",
    "move_within": "24h",
    "correction_window": "30m",
    "notice_bands": [{"under": "24h", "moved": 25, "canceled": 50, "added": 50}],
    "rest": {"minimum": "11h", "percent": 100},
    "night": {"from": "23:00", "to": "07:00", "percent": 20},
    "guarantee": {"period_start": "2027-01-04", "period_days": 7, "percent": 100},
}


@cache
def at(day, hour):
    return (FIRST_DAY + timedelta(days=day, hours=hour)).isoformat(timespec="minutes")


def shift(person, day, hour):
    return {"person": person, "start": at(day, hour), "end": at(day, hour + 8)}


def change(day, rate, entered_on=None):
    entered = {} if entered_on is None else {"entered": at(entered_on, 9)}
    return {"from": at(day, 0)[:10], "hourly_rate": rate, **entered}


def write(name, people, versions, last_cutoff, changes=()):
    staff = [
        {"id": id, "hourly_rate": 40, "guaranteed_hours": "24h", "rate_changes": changes}
        for id in people
    ]
    runs = [{"id": str(run), "cutoff": at(last_cutoff - 26 + run, 0)} for run in range(1, 27)]
    given = {"agreement": AGREEMENT, "staff": staff, "versions": versions, "pay_runs": runs}
    with open(name, "w") as file:
        file.write(json.dumps(given))


# Returns the processor time that it took.
def expect_total(name, expected, *options):
    started = resource.getrusage(resource.RUSAGE_CHILDREN).ru_utime
    printed = subprocess.run(
        [os.environ["PROGRAM"], name, "--json", *options], stdout=subprocess.PIPE, check=True
    ).stdout
    total = json.loads(printed, parse_float=Decimal)["total"]
    assert total == expected, f"{name} {options}: expected {expected}, but got {total}"
    return resource.getrusage(resource.RUSAGE_CHILDREN).ru_utime - started


# The best of a fixed number of tries is compared, since a busy machine can double any one of them.
def expect_totals(name, whole, last_run):
    tries = [
        (expect_total(name, whole), expect_total(name, last_run, "--run", "26"))
        for _ in range(TRIES)
    ]
    statement, run = map(min, zip(*tries))
    print(f"{name}: {statement:.2f}s for the statement, and {run:.2f}s for the last run")
    assert run <= 3 * statement + 0.1, f"{name}: the last run is too slow"


# 1,000 nurses work every other day for six weeks, and each version moves the next day's shifts.
nurses = [f"nurse{number}" for number in range(1000)]
versions = [
    {
        "id": str(version),
        "published": at(version - 2, 12),
        "shifts": [
            shift(nurse, day, 15 if day < version else 7)
            for number, nurse in enumerate(nurses)
            for day in range(number % 2, 42, 2)
        ],
    }
    for version in range(43)
]
write("hospital.json", nurses, versions, last_cutoff=42)
expect_totals("hospital.json", 1000 * 21 * 8 * 10, 500 * 8 * 10)

# Every run learns of a change. The last raises 16 days that were paid at 44, and pays one new day.
raises = [change(day, 44, entered_on=16 + day) for day in range(25)] + [change(25, 48, 41)]
write("settled.json", nurses, versions, last_cutoff=42, changes=raises)
expect_totals("settled.json", 500 * 8 * (25 * 11 + 17 * 12), 500 * 8 * (16 * 1 + 12))

# Their six weeks are all put two months late by mistake, and then on evenings, with no notice.
versions = [
    {
        "id": str(version),
        "published": f"{at(120, 12)[:-2]}{version}0",
        "shifts": [
            shift(nurse, day + late_by, hour)
            for number, nurse in enumerate(nurses)
            for day in range(number % 2, 42, 2)
        ],
    }
    for version, (late_by, hour) in enumerate([(0, 7), (63, 7), (0, 15)])
]
write("corrected.json", nurses, versions, last_cutoff=121)
expect_totals("corrected.json", 1000 * 21 * 8 * 10, 1000 * 21 * 8 * 10)

# Ten years of daily shifts all move at once, with no notice.
days = 3650
versions = [
    {
        "id": str(hour),
        "published": at(days, hour),
        "shifts": [shift("ann", day, hour) for day in range(days)],
    }
    for hour in (7, 15)
]
write("decade.json", ["ann"], versions, last_cutoff=days + 1)
expect_totals("decade.json", days * 8 * 10, days * 8 * 10)

# The rate is doubled on every other day, and the run before the last has paid it all.
raises = [change(day, 80 if day % 2 else 40) for day in range(days)]
write("raises.json", ["ann"], versions, last_cutoff=days + 2, changes=raises)
expect_totals("raises.json", days * 8 * 15, 0)

# Each day has a rate of its own, and the last run is the first to know of any.
raises = [change(day, 41 + day, entered_on=days + 1) for day in range(days)]
write("back_pay.json", ["ann"], versions, last_cutoff=days + 2, changes=raises)
back_pay = 2 * sum(1 + day for day in range(days))
expect_totals("back_pay.json", days * 8 * 10 + back_pay, back_pay)
