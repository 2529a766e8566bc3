#!/usr/bin/env python3
# Runs the built program on a large hospital, and on one person's very long roster. The right totals
# are simple to work out for both.
import json
import os
import subprocess
from datetime import datetime, timedelta
from decimal import Decimal

FIRST_DAY = datetime(2027, 1, 4)
AGREEMENT = {
    "time_zone": "America/Regina",
    "move_within": "24h",
    "correction_window": "30m",
    "notice_bands": [{"under": "24h", "moved": 25, "canceled": 50, "added": 50}],
    "rest": {"minimum": "11h", "percent": 100},
    "night": {"from": "23:00", "to": "07:00", "percent": 20},
    "guarantee": {"period_start": "2027-01-04", "period_days": 7, "percent": 100},
}


def at(day, hour):
    return (FIRST_DAY + timedelta(days=day, hours=hour)).isoformat(timespec="minutes")


def shift(person, day, hour):
    return {"person": person, "start": at(day, hour), "end": at(day, hour + 8)}


def expect_total(name, people, versions, expected):
    staff = [{"id": id, "hourly_rate": 40, "guaranteed_hours": "24h"} for id in people]
    with open(name, "w") as file:
        file.write(json.dumps({"agreement": AGREEMENT, "staff": staff, "versions": versions}))
    printed = subprocess.run(
        [os.environ["PROGRAM"], name, "--json"], stdout=subprocess.PIPE, check=True
    ).stdout
    total = json.loads(printed, parse_float=Decimal)["total"]
    assert total == expected, f"{name}: expected {expected}, but got {total}"


# 1,000 nurses work every other day for six weeks, and each version moves the next day's shifts.
nurses = [f"nurse{number}" for number in range(1000)]
versions = [
    {
        "id": str(version),
        "published": at(version - 2, 12),
        "shifts": [
            shift(nurse, day, 15 if day < version else 7)
            for number, nurse in enumerate(nurses)
            for day in range(number % 2, 42, 2)
        ],
    }
    for version in range(43)
]
expect_total("hospital.json", nurses, versions, 1000 * 21 * 8 * 10)

# Ten years of daily shifts all move at once, with no notice.
days = 3650
versions = [
    {
        "id": str(hour),
        "published": at(days, hour),
        "shifts": [shift("ann", day, hour) for day in range(days)],
    }
    for hour in (7, 15)
]
expect_total("decade.json", ["ann"], versions, days * 8 * 10)
