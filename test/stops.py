#!/usr/bin/env python3
"""Stops the built daemon while it's busy, and checks that no page loses a try that never ran."""
import json, os, random, socket, subprocess, time

PROGRAM = os.environ["PROGRAM"]

with open("fetch", "w") as script:
    script.write("""#!/bin/sh
echo "$1" >> ran
case $1 in
  http://b/)
    while ! test -e go; do sleep 0.02; done
    yes 'some ordinary line of a page here' | head -n 600000
    touch printed ;;
  *) echo hello ;;
esac
""")
os.chmod("fetch", 0o755)
daemon = None


def ask(command, **fields):
    with socket.socket(socket.AF_UNIX) as connection:
        connection.connect("lookagain.sock")
        connection.sendall(json.dumps({"command": command, **fields}).encode() + b"\n")
        reply = json.loads(connection.makefile().readline())
    assert reply["ok"], reply
    return reply["text"]


def wait_for(is_done):
    deadline = time.monotonic() + 30
    while not is_done():
        assert time.monotonic() < deadline, "it didn't happen"
        time.sleep(0.01)


def start(state, options):
    """Returns as soon as the daemon logs that it's watching."""
    global daemon
    daemon = subprocess.Popen(
        [PROGRAM, "serve", "--state", state, "--capture", "./fetch", *options.split()],
        stderr=subprocess.PIPE)
    while b"watching" not in (line := daemon.stderr.readline()):
        assert line, "the daemon didn't start"


def stop():
    daemon.terminate()
    daemon.communicate()
    assert daemon.returncode == 0


def ran():
    return open("ran").read().split()


def stop_while_comparing():
    options = "--budget 100 --jobs 1 --pause 0s"
    start("comparing", options)
    ask("add", urls=["http://a/"])
    wait_for(lambda: "due in" in ask("report"))
    ask("add", urls=["http://b/"], patterns=[f"*Visit {n}*" for n in range(20)])
    wait_for(lambda: "http://b/" in ran())
    ask("now", urls=["http://a/"])
    open("go", "w").close()
    wait_for(lambda: os.path.exists("printed"))
    time.sleep(0.1)
    stop()

    start("comparing", options)
    wait_for(lambda: "0 running" in ask("report"))
    report = ask("report", urls=["http://a/"])
    assert "failures" not in report and "changed in 0 of 1" in report, report
    assert report.startswith("Budget: 3 of 100"), report
    stop()


def stop_while_starting():
    # Under a budget of 1, the first capture leaves all the other pages waiting.
    urls = [f"http://site{n}/" for n in range(100_000)]
    start("starting", "--budget 1")
    ask("add", urls=urls)
    wait_for(lambda: "due in" in ask("report", urls=urls[:1]))
    ask("now", urls=urls[-4:])
    stop()

    start("starting", "--budget 100")
    stop()

    start("starting", "--budget 1")
    for url in urls[-4:]:
        report = ask("report", urls=[url])
        assert url in ran() or ("\n  asked  " in report and "failures" not in report), report
    stop()


def stop_at_random():
    urls = [f"http://busy{n}/" for n in range(3000)]
    start("random", "--budget 1")
    ask("add", urls=urls)
    ask("now", urls=urls[1:])
    wait_for(lambda: "due in" in ask("report", urls=urls[:1]))
    stop()

    for _ in range(100):
        start("random", "--budget 10000")
        time.sleep(random.uniform(0, 0.05))
        stop()

    start("random", "--budget 1")
    report, have_run = ask("report"), set(ran())
    entries = report.split("\n\n")[1:]
    lost = [entry for entry in entries if entry.split()[0] not in have_run
            and ("\n  asked  " not in entry or "failures" in entry)]
    assert not lost, f"{len(lost)} pages lost their tries, such as {lost[0]}"
    assert report.startswith(f"Budget: {len(have_run.intersection(urls))} of"), report[:100]
    stop()


try:
    stop_while_comparing()
    stop_while_starting()
    stop_at_random()
finally:
    daemon.kill()
    daemon.wait()
