#!/usr/bin/env python3
"""Gives the built daemon many pages, the largest capture and request, and clients that misbehave."""
import json, os, socket, subprocess, time

PROGRAM = os.environ["PROGRAM"]
PAGES = 100_000

with open("fetch", "w") as script:
    script.write("""#!/bin/sh
case $1 in
  http://largest/) yes 'a line of the page' | head -c 67108864 ;;
  http://endless/) yes ;;
  *) echo hello ;;
esac
""")
os.chmod("fetch", 0o755)


def connect():
    connection = socket.socket(socket.AF_UNIX)
    connection.connect("lookagain.sock")
    return connection


def send(raw):
    with connect() as connection:
        connection.sendall(raw)
        connection.shutdown(socket.SHUT_WR)
        return json.loads(connection.makefile().readline())


def ask(command, **fields):
    reply = send(json.dumps({"command": command, **fields}).encode() + b"\n")
    assert reply["ok"], reply
    return reply["text"]


def wait_for(url, words):
    deadline = time.monotonic() + 60
    while words not in ask("report", urls=[url]):
        assert time.monotonic() < deadline, ask("report", urls=[url])
        time.sleep(0.1)


def start():
    daemon = subprocess.Popen(
        [PROGRAM, "serve", "--state", "state", "--capture", "./fetch", "--budget", "200"],
        stderr=subprocess.DEVNULL)
    while subprocess.run([PROGRAM, "pause", "any"], capture_output=True).returncode != 0:
        assert daemon.poll() is None, "the daemon didn't start"
    return daemon


def timed(name, work):
    began = time.monotonic()
    result = work()
    print(f"{name}: {time.monotonic() - began:.2f} s")
    return result


daemon = start()
try:
    silent = connect()
    silent.sendall(b'{"command":')
    for raw in [b"\n", b"\xff\n", b'{"command":"nothing"}\n', b'{"command":"overdue"}',
                b'{"command":"add","urls":[],"typo":1}\n', b"[" * 100_000 + b"\n"]:
        assert not send(raw)["ok"], raw[:50]
    largest = b'{"command":"overdue"}'.ljust(16 << 20)
    assert send(largest + b"\n")["ok"]
    assert "16 MiB" in send(largest + b" \n")["text"]

    ask("add", urls=["http://largest/", "http://endless/"], patterns=["Visitors: *", "*<time*"])
    timed("the largest capture", lambda: wait_for("http://largest/", "due in"))
    wait_for("http://endless/", "printed more than --max-bytes")

    urls = [f"https://site{n % 1000}.example/forum/thread/{n}" for n in range(PAGES)]
    timed("add", lambda: ask("add", urls=urls, patterns=["Visitors: *"]))
    timed("100 captures", lambda: wait_for(urls[-1], "the budget is running low"))

    # This client never reads its reply.
    deaf = connect()
    deaf.sendall(b'{"command":"report"}\n')
    assert timed("report", lambda: ask("report")).count("\nhttps://") == PAGES
    assert PAGES - 200 < timed("overdue", lambda: ask("overdue")).count("\n") < PAGES
    huge = "https://site0.example/" + "x" * (1 << 20)
    ask("add", urls=[huge])
    assert len(timed("overdue with a huge URL", lambda: ask("overdue"))) < 200 * PAGES + len(huge)
    ask("remove", urls=[huge])
    print(next(line for line in open(f"/proc/{daemon.pid}/status") if line.startswith("VmHWM")), end="")

    daemon.kill()
    daemon.wait()
    daemon = timed("restart", start)
    printed = subprocess.run([PROGRAM, "report"], capture_output=True, text=True, check=True).stdout
    assert printed.count("\nhttps://") == PAGES

    # The last page is asked for first. The requests take what's left of the budget, and the rest wait.
    backward = urls[::-1]
    assert timed("now", lambda: ask("now", urls=backward)) == "".join(f"asked for {url}\n" for url in backward)
    wait_for(backward[0], "due in")
    timed("the rest of the budget", lambda: wait_for(backward[200], "the budget is spent"))
    waiting = ask("report").count("\n  asked  ")
    assert PAGES - 200 < waiting < PAGES
    daemon.kill()
    daemon.wait()
    daemon = start()
    assert ask("report").count("\n  asked  ") == waiting

    timed("remove", lambda: ask("remove", urls=urls))
    assert "Pages: 2," in ask("report")
    patterns = [f"<p id=counter{n}>*".ljust(50, "x") for n in range(16)]
    timed("add with the most patterns", lambda: ask("add", urls=urls, patterns=patterns))
finally:
    daemon.terminate()
    daemon.wait()
