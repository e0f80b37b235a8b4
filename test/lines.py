#!/usr/bin/env python3
"""Checks that the built daemon keeps answering while it compares the largest capture."""
import os, subprocess, time

PROGRAM = os.environ["PROGRAM"]
PATTERNS = [f"--ignore=*<div id=counter{n}*" for n in range(20)]

# Prints 64 MiB of the line that's the URL's path.
with open("fetch", "w") as script:
    script.write("""#!/bin/sh
yes "${1##*/}" | head -c 67108863
printf .
""")
os.chmod("fetch", 0o755)


def ask(*words):
    return subprocess.run([PROGRAM, *words], capture_output=True, text=True, timeout=30)


daemon = subprocess.Popen(
    [PROGRAM, "serve", "--state", "state", "--capture", "./fetch", "--budget", "100"],
    stderr=subprocess.DEVNULL)
try:
    while ask("overdue").returncode != 0:
        assert daemon.poll() is None, "the daemon didn't start"

    for length in [0, 1, 4, 17, 80]:
        url, began = f"http://site{length}/{'x' * length}", time.monotonic()
        assert ask("add", url, *PATTERNS).returncode == 0
        while "due in" not in (report := ask("report", url).stdout):
            assert "being captured" in report, report
            time.sleep(0.1)
        print(f"lines of {length} bytes: {time.monotonic() - began:.2f} s")
finally:
    daemon.kill()
    daemon.wait()
