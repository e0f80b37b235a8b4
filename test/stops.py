#!/usr/bin/env python3
"""Stops the built daemon while it's busy, and checks that no page loses a try that never ran.

The end of each `with` block stops the daemon with SIGTERM, and checks that it exits with 0.
"""
import os, random, time
from harness import Daemon, ask, wait_for, write_capture_command

write_capture_command("""
echo "$1" >> ran
case $1 in
  http://b/)
    while ! test -e go; do sleep 0.02; done
    yes 'some ordinary line of a page here' | head -n 600000
    touch printed ;;
  *) echo hello ;;
esac
""")


def ran():
    return open("ran").read().split()


def stop_while_comparing():
    options = "--budget 100 --jobs 1 --pause 0s"
    with Daemon(options, state="comparing"):
        ask("add", urls=["http://a/"])
        wait_for(lambda: "due in" in ask("report"))
        ask("add", urls=["http://b/"], patterns=[f"*Visit {n}*" for n in range(20)])
        wait_for(lambda: "http://b/" in ran())
        ask("now", urls=["http://a/"])
        open("go", "w").close()
        wait_for(lambda: os.path.exists("printed"))
        time.sleep(0.1)

    with Daemon(options, state="comparing"):
        wait_for(lambda: "0 running" in ask("report"))
        report = ask("report", urls=["http://a/"])
        assert "failures" not in report and "changed in 0 of 1" in report, report
        assert report.startswith("Budget: 3 of 100"), report


def stop_while_starting():
    # Under a budget of 1, the first capture leaves all the other pages waiting.
    urls = [f"http://site{n}/" for n in range(100_000)]
    with Daemon("--budget 1", state="starting"):
        ask("add", urls=urls)
        wait_for(lambda: "due in" in ask("report", urls=urls[:1]))
        ask("now", urls=urls[-4:])

    with Daemon("--budget 100", state="starting"):
        pass  # It's stopped as soon as it has started.

    with Daemon("--budget 1", state="starting"):
        for url in urls[-4:]:
            report = ask("report", urls=[url])
            assert url in ran() or ("\n  asked  " in report and "failures" not in report), report


def stop_at_random():
    urls = [f"http://busy{n}/" for n in range(3000)]
    with Daemon("--budget 1", state="random"):
        ask("add", urls=urls)
        ask("now", urls=urls[1:])
        wait_for(lambda: "due in" in ask("report", urls=urls[:1]))

    for _ in range(100):
        with Daemon("--budget 10000", state="random"):
            time.sleep(random.uniform(0, 0.05))

    with Daemon("--budget 1", state="random"):
        report, have_run = ask("report"), set(ran())
        entries = report.split("\n\n")[1:]
        lost = [entry for entry in entries if entry.split()[0] not in have_run
                and ("\n  asked  " not in entry or "failures" in entry)]
        assert not lost, f"{len(lost)} pages lost their tries, such as {lost[0]}"
        assert report.startswith(f"Budget: {len(have_run.intersection(urls))} of"), report[:100]


stop_while_comparing()
stop_while_starting()
stop_at_random()
