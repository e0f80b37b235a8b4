#!/usr/bin/env python3
"""Checks that the built daemon keeps answering while it compares the largest capture."""
import time
from harness import Daemon, run_client, write_capture_command

PATTERNS = [f"--ignore=*<div id=counter{n}*" for n in range(20)]

# Prints 64 MiB of the line that's the URL's path.
write_capture_command("""
yes "${1##*/}" | head -c 67108863
printf .
""")

with Daemon("--budget 100"):
    for length in [0, 1, 4, 17, 80]:
        url, began = f"http://site{length}/{'x' * length}", time.monotonic()
        run_client("add", url, *PATTERNS, timeout=30)
        while "due in" not in (report := run_client("report", url, timeout=30)):
            assert "being captured" in report, report
            time.sleep(0.1)
        print(f"lines of {length} bytes: {time.monotonic() - began:.2f} s")
