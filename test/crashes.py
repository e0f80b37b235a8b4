#!/usr/bin/env python3
"""Kills the built daemon at random moments, and checks the rules from what the captures noted."""
import random, time
from harness import Daemon, run_client, write_capture_command

BUDGET, PAUSE = 60, 0.2
SITES = ["a", "b", "c"]

write_capture_command("""
for _ in 1 2 3 4; do echo "$1 $$ $(date +%s.%N)" >> seen; sleep 0.02; done
echo hello
""")

with Daemon(f"--budget {BUDGET} --pause {PAUSE}s --shortest 1s --longest 1s") as daemon:
    for site in SITES:
        # Closing sites aren't paced, so only the budget itself stops them.
        run_client("closing", site)
        run_client("add", *[f"http://{site}/{n}" for n in range(5)])

    deadline, kills = time.monotonic() + 50, 0
    while f"{BUDGET} of {BUDGET}" not in run_client("report"):
        assert time.monotonic() < deadline, "the budget wasn't spent"
        time.sleep(random.uniform(0, 0.9))
        daemon.kill_and_restart()
        kills += 1
    time.sleep(2)

runs = {}
for line in open("seen"):
    url, process, moment = line.split()
    runs.setdefault((url.split("/")[2], process), []).append(float(moment))

assert BUDGET - kills * len(SITES) <= len(runs) <= BUDGET, len(runs)
for site in SITES:
    spans = sorted((moments[0], moments[-1]) for (name, _), moments in runs.items() if name == site)
    assert len(spans) > 1, site
    for (_, end), (next_start, _) in zip(spans, spans[1:]):
        assert next_start - end >= PAUSE, (site, end, next_start)
print(f"{len(runs)} captures through {kills} kills")
