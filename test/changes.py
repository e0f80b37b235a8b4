#!/usr/bin/env python3
"""Gives the built daemon the largest captures that it keeps, and a site with many pages."""
import json, os, socket, subprocess, time

PROGRAM = os.environ["PROGRAM"]
PAGES = 100_000
URL = "https://choir.example/news"

# Prints the file `next` just once, so that only the captures below succeed.
with open("fetch", "w") as script:
    script.write("#!/bin/sh\nmv next printing && cat printing\n")
os.chmod("fetch", 0o755)


def ask(command, **fields):
    with socket.socket(socket.AF_UNIX) as connection:
        connection.connect("lookagain.sock")
        connection.sendall(json.dumps({"command": command, **fields}).encode() + b"\n")
        reply = json.loads(connection.makefile(encoding="utf-8").readline())
    assert reply["ok"], reply
    return reply["text"]


def timed(command, **fields):
    began = time.monotonic()
    text = ask(command, **fields)
    print(f"{command}: {time.monotonic() - began:.2f} s")
    return text


def capture(content):
    def successes():
        return open("log").read().count(f"captured {URL}")

    before, deadline = successes(), time.monotonic() + 30
    with open("written", "wb") as file:
        file.write(content)
    os.rename("written", "next")
    while successes() == before:
        assert time.monotonic() < deadline, ask("report", urls=[URL])
        time.sleep(0.05)


daemon = subprocess.Popen(
    [PROGRAM, "serve", "--state", "state", "--capture", "./fetch", "--budget", "1000",
     "--pause", "0s", "--shortest", "1s", "--longest", "1s"],
    stderr=open("log", "w"))
try:
    while subprocess.run([PROGRAM, "overdue"], capture_output=True).returncode != 0:
        assert daemon.poll() is None, "the daemon didn't start"

    ask("add", urls=[URL])
    capture(b"a\nc\nd\n")
    capture(b"a\nc\nd\n  x\x1by\xff\r\n")
    assert subprocess.check_output([PROGRAM, "changes", URL]).decode() == "+ x�y�\n"

    # Each of these has exactly 1 MiB.
    lines = 1 << 17
    for first in [0, lines]:
        capture(b"".join(b"%07d\n" % n for n in range(first, first + lines)))
    assert timed("changes", url=URL) == "".join(
        f"{'-' if n < lines else '+'} {n:07}\n" for n in range(2 * lines))
    for filler in [b"\n", b"\xff"]:
        capture(b"x" + filler * ((1 << 20) - 1))
    assert timed("changes", url=URL) == "- x\n- \n+ x" + "�" * ((1 << 20) - 1) + "\n"

    ask("pause", site="choir.example", seconds=3600)
    urls = [f"https://choir.example/forum/thread/{n}" for n in range(PAGES - 1)]
    ask("add", urls=urls, patterns=["Visitors: *"])
    assert timed("noisy") == f"{URL}  every 1s\n"
    for count in [10_000, 2]:
        patterns = [f"<p id=counter{n}>*" for n in range(count)]
        answer = timed("ignore-site", site="choir.example", patterns=patterns)
        assert answer == f"choir.example (100,000 pages) has {count:,} patterns\n"
    assert timed("noisy") == ""
    for patterns in [patterns, [f"<p id=counter{n}>*".ljust(50, "x") for n in range(16)], ["x" * 30_000]]:
        timed("ignore-site", site="choir.example", patterns=patterns)
        report = timed("report")
        assert report.count(" (whole site)\n") == len(patterns)
        assert report.count("  ignoring  the whole site's patterns, as above\n") == PAGES - 1
        peak = next(line for line in open(f"/proc/{daemon.pid}/status") if line.startswith("VmHWM"))
        print(peak, end="")
        assert int(peak.split()[1]) * 1024 < 200_000_000, peak
    timed("remove", urls=urls + [URL])
    assert os.listdir("state/kept") == []
finally:
    daemon.terminate()
    daemon.wait()
