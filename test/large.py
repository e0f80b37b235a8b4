#!/usr/bin/env python3
"""Gives the built daemon many pages, the largest capture and request, and clients that misbehave."""
import socket
from harness import (
    Daemon, ask, connect, read_reply, run_client, timed, timed_ask, wait_for, write_capture_command)

PAGES = 100_000

write_capture_command("""
case $1 in
  http://largest/) yes 'a line of the page' | head -c 67108864 ;;
  http://endless/) yes ;;
  *) echo hello ;;
esac
""")


def send_bytes(raw):
    with connect() as connection:
        connection.sendall(raw)
        connection.shutdown(socket.SHUT_WR)
        return read_reply(connection)


def wait_for_report(url, words):
    def report():
        return ask("report", urls=[url])

    wait_for(lambda: words in report(), report, seconds=60, poll=0.1)


with Daemon("--budget 200") as daemon:
    silent = connect()
    silent.sendall(b'{"command":')
    for raw in [b"\n", b"\xff\n", b'{"command":"nothing"}\n', b'{"command":"overdue"}',
                b'{"command":"add","urls":[],"typo":1}\n', b"[" * 100_000 + b"\n"]:
        assert not send_bytes(raw)["ok"], raw[:50]
    largest = b'{"command":"overdue"}'.ljust(16 << 20)
    assert send_bytes(largest + b"\n")["ok"]
    assert "16 MiB" in send_bytes(largest + b" \n")["text"]

    ask("add", urls=["http://largest/", "http://endless/"], patterns=["Visitors: *", "*<time*"])
    timed("the largest capture", lambda: wait_for_report("http://largest/", "due in"))
    wait_for_report("http://endless/", "printed more than --max-bytes")

    urls = [f"https://site{n % 1000}.example/forum/thread/{n}" for n in range(PAGES)]
    timed_ask("add", urls=urls, patterns=["Visitors: *"])
    timed("100 captures", lambda: wait_for_report(urls[-1], "the budget is running low"))

    # This client never reads its reply.
    deaf = connect()
    deaf.sendall(b'{"command":"report"}\n')
    assert timed_ask("report").count("\nhttps://") == PAGES
    assert PAGES - 200 < timed_ask("overdue").count("\n") < PAGES
    huge = "https://site0.example/" + "x" * (1 << 20)
    ask("add", urls=[huge])
    assert len(timed("overdue with a huge URL", lambda: ask("overdue"))) < 200 * PAGES + len(huge)
    ask("remove", urls=[huge])
    daemon.note_peak_memory()

    timed("restart", daemon.kill_and_restart)
    run_client("pause", "any")  # It takes changes again.
    assert run_client("report").count("\nhttps://") == PAGES

    # The last page is asked for first. The requests take what's left of the budget, and the rest wait.
    backward = urls[::-1]
    assert timed_ask("now", urls=backward) == "".join(f"asked for {url}\n" for url in backward)
    wait_for_report(backward[0], "due in")
    timed("the rest of the budget", lambda: wait_for_report(backward[200], "the budget is spent"))
    waiting = ask("report").count("\n  asked  ")
    assert PAGES - 200 < waiting < PAGES
    daemon.kill_and_restart()
    assert ask("report").count("\n  asked  ") == waiting

    timed_ask("remove", urls=urls)
    assert "Pages: 2," in ask("report")
    patterns = [f"<p id=counter{n}>*".ljust(50, "x") for n in range(16)]
    timed("add with the most patterns", lambda: ask("add", urls=urls, patterns=patterns))
