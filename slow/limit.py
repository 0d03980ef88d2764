#!/usr/bin/env python3
# Checks that the default work limit takes no longer than README.md says. It runs for minutes, so
# the gate leaves it out. Run it from the project's top, on a machine that's otherwise idle.
import re
import subprocess
import sys

with open("README.md", encoding="utf-8") as readme:
    [promise] = re.findall(r"billion\s+takes\s+about\s+\d+\s+to\s+(\d+)\s+seconds", readme.read())

subprocess.run(["stet", "build", "slow/limit.stet", "-o", "tmp/limit"], check=True)
lines = subprocess.run(["tmp/limit"], check=True, stdout=subprocess.PIPE, text=True).stdout.splitlines()
assert lines

is_kept = True
for line in lines:
    seconds, name = line.split(" ", 1)
    is_within = int(seconds) <= int(promise)
    print(f"{name}: {seconds} s{'' if is_within else f', but README.md says {promise}'}")
    is_kept &= is_within

sys.exit(0 if is_kept else 1)
