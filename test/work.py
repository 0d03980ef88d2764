#!/usr/bin/env python3
# Checks that the work limit really limits the work. `stet eval --cost` counts what a call does,
# without a clock or the package's own count, so a loop that nobody pays for shows up here.
import json
import subprocess
import sys

LIMITS = [0, 100_000, 1_000_000, 8_000_000]

# The workloads take up to about 90 of stet's units of work for each step.
MAX_UNITS_FOR_EACH_STEP = 130


def cases_of(line):
    command = ["stet", "eval", "tests/workloads.stet", "--cost", "--json", "--for", "5m", line]
    report = json.loads(subprocess.run(command, check=True, stdout=subprocess.PIPE).stdout)
    [result] = report["lines"]
    assert result["outcome"] == "ran" and result["is_complete"], result
    assert result["cases"] and all(case["ending"] == "finished" for case in result["cases"]), result
    return result["cases"]


runs = {}
for case in cases_of(f"steps(each(Workload.all), each({LIMITS}))"):
    workload, limit = case["choices"]
    runs.setdefault(workload, {})[int(limit)] = (int(case["results"][0]), case["work"])

is_bounded = True
for workload, by_limit in runs.items():
    # With no steps allowed, a call only builds and encodes the graph.
    _, setup = by_limit[0]
    rates = [(by_limit[limit][1] - setup) // by_limit[limit][0] for limit in LIMITS[1:]]
    is_within = max(rates) <= MAX_UNITS_FOR_EACH_STEP
    print(f"{workload:28} units for each step: {rates}{'' if is_within else '  TOO MANY'}")
    is_bounded &= is_within

sys.exit(0 if is_bounded else 1)
