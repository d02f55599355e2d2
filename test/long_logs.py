#!/usr/bin/env python3
# Gives the built program ten hours of a cooler's log as its disturbances.
import copy
import json
import os
import random
import subprocess

with open(os.path.join(os.path.dirname(__file__), "../examples/three-samples.json")) as file:
    example = json.load(file)


def period(start, end):
    return {"from_s": start, "until_s": end}


def disturbance(start, end, millikelvin):
    return {"during": period(start, end), "offset_k": millikelvin / 1000}


def with_log(experiment, disturbances):
    changed = copy.deepcopy(experiment)
    changed["chamber"]["simulated"]["disturbances"] = disturbances
    return changed


# Each run should take well under a second. The limit leaves room for a slow and busy machine.
def measure(experiment):
    with open("log.json", "w") as file:
        json.dump(experiment, file)
    command = [os.environ["PROGRAM"], "measure", "log.json"]
    done = subprocess.run(command, capture_output=True, text=True, timeout=10, check=True)
    return done.stdout, done.stderr


wide = copy.deepcopy(example)
wide["temperatures_k"], wide["fields_t"] = [4.2, 6, 8, 10, 12, 15, 20, 30], list(range(9))
wide["chamber"]["stable_s"] = 60
random.seed(1)
scatter = [round(random.gauss(0, 25)) for _ in range(36_000)]
log = [disturbance(second, second + 1, size) for second, size in enumerate(scatter)]
table, summary = measure(with_log(wide, log))
assert len(table.splitlines()) == 217 and "72 chamber changes in 42323 s" in summary, summary

flicker = [disturbance(second, second + 1, 60) for second in range(0, 36_000, 2)]
table, summary = measure(with_log(example, flicker))
assert table.count(",unstable,") == 36, summary
