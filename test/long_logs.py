#!/usr/bin/env python3
# Gives the built program ten hours of a log, as each of the lists of periods that a file can have.
# However a list is cut up or ordered, the run has to be quick, and to give the same results.
import copy
import json
import os
import random
import subprocess

with open(os.path.join(os.path.dirname(__file__), "../examples/three-samples.json")) as file:
    example = json.load(file)


def period(start, end):
    return {"from_s": start, "until_s": end}


def disturbance(start, end, millikelvin):
    return {"during": period(start, end), "offset_k": millikelvin / 1000}


def shuffled(items):
    return random.sample(items, len(items))


def with_log(experiment, disturbances):
    changed = copy.deepcopy(experiment)
    changed["chamber"]["simulated"]["disturbances"] = disturbances
    return changed


# Each run should take well under a second. The limit leaves room for a slow and busy machine.
def measure(experiment):
    with open("log.json", "w") as file:
        json.dump(experiment, file)
    command = [os.environ["PROGRAM"], "measure", "log.json"]
    done = subprocess.run(command, capture_output=True, text=True, timeout=10, check=True)
    return done.stdout, done.stderr


wide = copy.deepcopy(example)
wide["temperatures_k"], wide["fields_t"] = [4.2, 6, 8, 10, 12, 15, 20, 30], list(range(9))
wide["chamber"]["stable_s"] = 60
random.seed(1)
scatter = [round(random.gauss(0, 25)) for _ in range(36_000)]
log = [disturbance(second, second + 1, size) for second, size in enumerate(scatter)]
table, summary = measure(with_log(wide, log))
assert len(table.splitlines()) == 217 and "72 chamber changes in 42323 s" in summary, summary

# The same temperatures, from disturbances that all overlap: each is a change that lasts to the end.
changes = [
    disturbance(second, len(scatter), size - before)
    for second, (before, size) in enumerate(zip([0, *scatter], scatter))
]
for disturbances in [log, changes]:
    assert measure(with_log(wide, shuffled(disturbances))) == (table, summary)

# Each look covers up to an hour of the log, while the cooler may be slowly coming back.
for stable_s in [1, 600, 3600]:
    for overshoot_k, recovery_s in [(0.4, 60), (0.04, 3000), (10, 36_000)]:
        slow = copy.deepcopy(wide)
        slow["chamber"].update(stable_s=stable_s, settle_timeout_s=40_000)
        slow["chamber"]["simulated"].update(overshoot_k=overshoot_k, recovery_s=recovery_s)
        assert measure(with_log(slow, log)) == measure(with_log(slow, shuffled(changes)))

# A fault that's logged ten times a second is the same as one that lasts for those ten hours.
for fault in ["stuck", "silent"]:
    faulty = copy.deepcopy(wide)
    faulty["chamber"]["zero_timeout_s"] = 600
    model = faulty["samples"][0]["simulated"]
    model[fault] = [period(1400, 37_400)]
    whole = measure(faulty)
    assert ",blocked," in whole[0]
    model[fault] = shuffled([period(n / 10, min(n + 2, 374_000) / 10) for n in range(14_000, 374_000)])
    assert measure(faulty) == whole

flicker = [disturbance(second, second + 1, 60) for second in range(0, 36_000, 2)]
table, summary = measure(with_log(example, flicker))
assert table.count(",unstable,") == 36, summary
