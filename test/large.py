#!/usr/bin/env python3
"""Plans and replans ten years of a train of 40 units, and checks the rules in the files written."""
import csv
import json
import os
import subprocess
from datetime import date, timedelta

CREWS = 2
SHUTDOWNS = [("2030-05-01", "2030-05-28"), ("2034-05-01", "2034-05-28")]

names = [f"E{number}" for number in range(40)]
units = [
    {
        "name": name,
        "area_m2": 250,
        "crude_film_w_m2k": 1500,
        "hot_film_w_m2k": 1000,
        "crude_speed_m_s": 1.2 + at % 5 / 5,
        "fouling": {"deposition_m2k_w_day": 1.5, "activation_kj_mol": 48},
        "has_bypass": at % 6 != 0,
        "cleaning_days": 3 + at % 4,
        "cleaning_cost": 30000,
    }
    for at, name in enumerate(names)
]


def stream(flow, inlet, route):
    return {"flow_kg_s": flow, "heat_capacity_kj_kg_k": 2.4, "inlet_c": inlet, "route": route}


branches = [{"share": 0.5, "route": names[8:20]}, {"share": 0.5, "route": names[20:32]}]
plant = {
    "period": {"first": "2027-01-01", "last": "2036-12-31"},
    "crews": CREWS,
    "shutdowns": [{"first": first, "last": last} for first, last in SHUTDOWNS],
    "furnace": {"outlet_c": 360, "capacity_mw": 66, "efficiency": 0.88, "fuel_price_per_mwh": 32},
    "margin_per_tonne": 28,
    "crude": stream(250, 30, names[:8] + [{"split": branches}] + names[32:]),
    "hot_streams": [stream(45, 240 + 15 * at, names[at::8][::-1]) for at in range(8)],
    "units": units,
}
with open("plant.json", "w") as file:
    json.dump(plant, file)

outputs = ["--save", "calendar.csv", "--daily", "daily.csv"]
subprocess.run([os.environ["PROGRAM"], "plan", "plant.json", "--trials", "200", *outputs], check=True)

out_on = {}
with open("calendar.csv") as file:
    for row in csv.DictReader(file):
        unit = units[names.index(row["unit"])]
        first = date.fromisoformat(row["first_day"])
        days = [str(first + timedelta(n)) for n in range(unit["cleaning_days"])]
        assert days[-1] == row["last_day"], row
        for day in days:
            assert unit["has_bypass"] or any(a <= day <= b for a, b in SHUTDOWNS), row
            out_on.setdefault(day, []).append(unit["name"])

assert max(len(out) for out in out_on.values()) == CREWS

with open("daily.csv") as file:
    rows = list(csv.DictReader(file))
assert len(rows) == 3653
for row in rows:
    assert row["cleaning"] == " + ".join(sorted(out_on.get(row["date"], []), key=names.index)), row
    assert abs(float(row["heat_given_mw"]) - float(row["heat_gained_mw"])) < 1e-4, row
    assert float(row["furnace_mw"]) <= 66, row

# A replan from the middle of one cleaning, with every other row booked and each August blacked out.
with open("calendar.csv") as file:
    booked = [row for row in list(csv.reader(file))[1::2] if "-08-" not in row[1] + row[2]]
today = date.fromisoformat(booked[20][1]) + timedelta(1)
plant["period"]["first"] = str(today)
plant["notice_days"] = 90
plant["blackouts"] = [{"first": f"{year}-08-01", "last": f"{year}-08-31"} for year in range(2027, 2037)]
with open("plant.json", "w") as file:
    json.dump(plant, file)
with open("booked.csv", "w") as file:
    csv.writer(file).writerows([["unit", "first_day", "last_day"], *booked])

options = ["--booked", "booked.csv", "--trials", "200", *outputs]
subprocess.run([os.environ["PROGRAM"], "plan", "plant.json", *options], check=True)

with open("calendar.csv") as file:
    rows = list(csv.reader(file))[1:]
assert [row for row in rows if row in booked] == [row for row in booked if row[2] >= str(today)]
new_starts = [row[1] for row in rows if row not in booked]
assert min(new_starts) >= str(today + timedelta(90))

with open("daily.csv") as file:
    rows = list(csv.DictReader(file))
assert booked[20][0] in rows[0]["cleaning"].split(" + ")
for row in rows:
    assert row["cleaning"].count("+") < CREWS, row
    assert not row["cleaning"] or "-08-" not in row["date"], row

# The same replan, with a budget that leaves room for ten new cleanings.
kept = sum(row[2] >= str(today) for row in booked)
budget = ["--budget", str((kept + 11) * 30000 - 1)]
subprocess.run([os.environ["PROGRAM"], "plan", "plant.json", *options, *budget], check=True)

with open("calendar.csv") as file:
    rows = list(csv.reader(file))[1:]
assert sum(row in booked for row in rows) == kept and len(rows) == kept + 10
