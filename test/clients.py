#!/usr/bin/env python3
"""Has 64 clients talk to the built daemon at once, and checks that a silent one is dropped."""
import json, os, socket, subprocess, time

PROGRAM = os.environ["PROGRAM"]
CLIENTS = 64


def connect():
    connection = socket.socket(socket.AF_UNIX)
    connection.settimeout(45)
    connection.connect("lookagain.sock")
    return connection


def overdue():
    return subprocess.run([PROGRAM, "overdue"], capture_output=True, text=True)


# Every capture fails, so every page stays overdue.
daemon = subprocess.Popen(
    [PROGRAM, "serve", "--state", "state", "--capture", "false", "--budget", "1"],
    stderr=subprocess.DEVNULL)
try:
    while overdue().returncode != 0:
        assert daemon.poll() is None, "the daemon didn't start"

    # Each sends half of its request, and the last to connect is the first to finish.
    pages = [[f"http://site{n}/{page}" for page in range(100)] for n in range(CLIENTS)]
    clients = [connect() for _ in pages]
    for client, urls in zip(clients, pages):
        client.sendall(b'{"command":"add","urls":' + json.dumps(urls).encode())
    for client, urls in reversed(list(zip(clients, pages))):
        client.sendall(b"}\n")
        reply = json.loads(client.makefile().readline())
        assert reply == {"ok": True, "text": "".join(f"watching {url}\n" for url in urls)}, reply
        client.close()

    listed = [line.split()[0] for line in overdue().stdout.splitlines()]
    assert sorted(listed) == sorted(url for urls in pages for url in urls)

    began = time.monotonic()
    assert connect().recv(1) == b""
    assert time.monotonic() - began > 29
finally:
    daemon.terminate()
    daemon.wait()
