#!/usr/bin/env python3
# Measures 12 samples at 10,000 settings with the built program, and checks every row against
# limits that are worked out here, exactly. Then it measures them again with a `park`, and resumes
# the table, as it is and with narrower brackets.
import csv
import json
import os
import subprocess
from fractions import Fraction

samples = {
    f"s{n}": {"critical_current_a": 60 + 40 * n, "critical_temperature_k": 20 + 6 * n, "upper_field_t": 8 + 5 * n}
    for n in range(12)
}
experiment = {
    "temperatures_k": [round(2 + 0.5 * n, 1) for n in range(100)],
    "fields_t": [round(0.1 * n, 1) for n in range(100)],
    "chamber": {
        "start_temperature_k": 300, "min_temperature_k": 2, "max_temperature_k": 300, "max_field_t": 10,
        "temperature_k_per_min": 1, "field_t_per_min": 1, "tolerance_k": 0,
        "simulated": {
            "overshoot_k": 0.3,
            "disturbances": [
                {"during": {"from_s": 20011 * n, "until_s": 20011 * n + 5}, "offset_k": -0.2} for n in range(20)
            ],
        },
    },
    "samples": [
        {
            "name": name, "max_current_a": 400, "resolution_a": 0.25, "criterion_uv": 1,
            "safety_limit_uv": 100, "reading_s": round(1 + 0.1 * n, 1), "simulated": model,
        }
        for n, (name, model) in enumerate(samples.items())
    ],
}


def limit(model, temperature, field):
    strength = 1 - (temperature / model["critical_temperature_k"]) ** 2
    if field >= model["upper_field_t"] * strength:
        return 0
    return model["critical_current_a"] * strength * (1 - field / (model["upper_field_t"] * strength)) ** 2


def measure(*options):
    with open("large.json", "w") as file:
        json.dump(experiment, file)
    command = [os.environ["PROGRAM"], "measure", "large.json", *options]
    return subprocess.run(command, capture_output=True, text=True, timeout=60, check=True)


def checked_rows(output, resolution):
    rows = list(csv.DictReader(output.splitlines()))
    assert len({(row["sample"], row["temperature_k"], row["field_t"]) for row in rows}) == len(rows) == 120_000
    assert any(row["discarded"] != "0" for row in rows)
    for row in rows:
        real = limit(samples[row["sample"]], Fraction(row["temperature_k"]), Fraction(row["field_t"]))
        if row["reason"] == "above_max":
            assert real >= 400, row
        elif row["status"] == "skipped":
            # A disturbance spoiled its one reading, and the smallest current was already unsafe.
            assert (row["reason"], row["readings"], row["discarded"]) == ("safety_stop", "1", "1"), row
            assert real < 0.25, row
        else:
            low, high = Fraction(row["low_a"]), Fraction(row["high_a"])
            assert low <= real < high and high - low <= (0.25 if row["reason"] else resolution), row
    return rows


first = measure().stdout
rows = checked_rows(first, 0.25)

experiment["chamber"]["park"] = {"temperature_k": 40, "field_t": 0}
parked = measure()
del experiment["chamber"]["park"]
assert parked.stdout == first
assert "; 10,001 chamber changes" in parked.stderr and parked.stderr.endswith("; parked at 40 K and 0 T\n")

header, *lines = first.splitlines()
with open("old.csv", "w", newline="\r\n") as file:
    file.write("\n".join([header, *reversed(lines), ""]))
again = measure("--resume", "old.csv")
assert again.stdout == first
assert "; 0 chamber changes" in again.stderr and again.stderr.endswith("; 120000 kept, 0 left out\n")

for sample in experiment["samples"]:
    sample["resolution_a"] = 0.125
for old, new in zip(rows, checked_rows(measure("--resume", "old.csv").stdout, 0.125)):
    assert (old == new) == (old["reason"] != ""), (old, new)
