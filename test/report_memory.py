#!/usr/bin/env python3
"""Checks that a site's patterns don't swell a full report, or the built daemon's memory."""
from harness import MAX_MEMORY, Daemon, ask, timed_ask, write_capture_command

PAGES = 100_000


def counters(count):
    return [f"<p id=counter{n}>*" for n in range(count)]


write_capture_command("echo hello")

with Daemon("--budget 1000 --pause 1h") as daemon:
    urls = [f"https://choir.example/forum/thread/{n}" for n in range(PAGES)]
    ask("add", urls=urls, patterns=["Visitors: *"])
    for patterns in [counters(2), [pattern.ljust(50, "x") for pattern in counters(16)], ["x" * 30_000],
                     counters(10_000)]:
        timed_ask("ignore-site", site="choir.example", patterns=patterns)
        report = timed_ask("report")
        assert report.count(" (whole site)\n") == len(patterns)
        assert report.count("  ignoring  the whole site's patterns, as above\n") == PAGES - 1
        assert daemon.note_peak_memory() < MAX_MEMORY
