#!/usr/bin/env python3
"""Kills the built daemon at random moments, and checks the rules from what the captures noted."""
import os, random, subprocess, time

PROGRAM = os.environ["PROGRAM"]
BUDGET, PAUSE = 60, 0.2
SITES = ["a", "b", "c"]

with open("fetch", "w") as script:
    script.write("""#!/bin/sh
for _ in 1 2 3 4; do echo "$1 $$ $(date +%s.%N)" >> seen; sleep 0.02; done
echo hello
""")
os.chmod("fetch", 0o755)


def ask(*words):
    return subprocess.run([PROGRAM, *words], capture_output=True, text=True)


def start():
    daemon = subprocess.Popen(
        [PROGRAM, "serve", "--state", "state", "--capture", "./fetch", "--budget", str(BUDGET),
         "--pause", f"{PAUSE}s", "--shortest", "1s", "--longest", "1s"],
        stderr=subprocess.DEVNULL)
    while ask("overdue").returncode != 0:
        assert daemon.poll() is None, "the daemon didn't start"
    return daemon


daemon = start()
try:
    for site in SITES:
        # Closing sites aren't paced, so only the budget itself stops them.
        assert ask("closing", site).returncode == 0
        assert ask("add", *[f"http://{site}/{n}" for n in range(5)]).returncode == 0

    deadline, kills = time.monotonic() + 50, 0
    while f"{BUDGET} of {BUDGET}" not in ask("report").stdout:
        assert time.monotonic() < deadline, "the budget wasn't spent"
        time.sleep(random.uniform(0, 0.9))
        daemon.kill()
        daemon.wait()
        kills += 1
        daemon = start()
    time.sleep(2)
finally:
    daemon.terminate()
    daemon.wait()

runs = {}
for line in open("seen"):
    url, process, moment = line.split()
    runs.setdefault((url.split("/")[2], process), []).append(float(moment))

assert BUDGET - kills * len(SITES) <= len(runs) <= BUDGET, len(runs)
for site in SITES:
    spans = sorted((moments[0], moments[-1]) for (name, _), moments in runs.items() if name == site)
    assert len(spans) > 1, site
    for (_, end), (next_start, _) in zip(spans, spans[1:]):
        assert next_start - end >= PAUSE, (site, end, next_start)
print(f"{len(runs)} captures through {kills} kills")
