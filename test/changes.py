#!/usr/bin/env python3
"""Gives the built daemon the largest captures that it keeps, and a site with many pages."""
import os
from harness import MAX_MEMORY, Daemon, ask, run_client, timed_ask, wait_for, write_capture_command

PAGES = 100_000
URL = "https://choir.example/news"

# Prints the file `next` just once, so that only the captures below succeed.
write_capture_command("mv next printing && cat printing")


def capture(daemon, content):
    def successes():
        return sum(f"captured {URL}" in line for line in daemon.log)

    before = successes()
    with open("written", "wb") as file:
        file.write(content)
    os.rename("written", "next")
    wait_for(lambda: successes() > before, lambda: ask("report", urls=[URL]))


with Daemon("--budget 1000 --pause 0s --shortest 1s --longest 1s") as daemon:
    ask("add", urls=[URL])
    capture(daemon, b"a\nc\nd\n")
    capture(daemon, b"a\nc\nd\n  x\x1by\xff\r\n")
    assert run_client("changes", URL) == "+ x�y�\n"

    # Each of these has exactly 1 MiB.
    lines = 1 << 17
    for first in [0, lines]:
        capture(daemon, b"".join(b"%07d\n" % n for n in range(first, first + lines)))
    assert timed_ask("changes", url=URL) == "".join(
        f"{'-' if n < lines else '+'} {n:07}\n" for n in range(2 * lines))
    for filler in [b"\n", b"\xff"]:
        capture(daemon, b"x" + filler * ((1 << 20) - 1))
    assert timed_ask("changes", url=URL) == "- x\n- \n+ x" + "�" * ((1 << 20) - 1) + "\n"

    ask("pause", site="choir.example", seconds=3600)
    urls = [f"https://choir.example/forum/thread/{n}" for n in range(PAGES - 1)]
    ask("add", urls=urls, patterns=["Visitors: *"])
    assert timed_ask("noisy") == f"{URL}  every 1s\n"
    for count in [10_000, 2]:
        patterns = [f"<p id=counter{n}>*" for n in range(count)]
        answer = timed_ask("ignore-site", site="choir.example", patterns=patterns)
        assert answer == f"choir.example (100,000 pages) has {count:,} patterns\n"
    assert timed_ask("noisy") == ""
    assert daemon.note_peak_memory() < MAX_MEMORY
    timed_ask("remove", urls=urls + [URL])
    assert os.listdir("state/kept") == []
