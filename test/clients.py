#!/usr/bin/env python3
"""Has 64 clients talk to the built daemon at once, and checks that a silent one is dropped."""
import json, time
from harness import Daemon, connect, read_reply, run_client, write_capture_command

CLIENTS = 64

# Every capture fails, so every page stays overdue.
write_capture_command("exit 1")

with Daemon("--budget 1"):
    # Each sends half of its request, and the last to connect is the first to finish.
    pages = [[f"http://site{n}/{page}" for page in range(100)] for n in range(CLIENTS)]
    clients = [connect(timeout=45) for _ in pages]
    for client, urls in zip(clients, pages):
        client.sendall(b'{"command":"add","urls":' + json.dumps(urls).encode())
    for client, urls in reversed(list(zip(clients, pages))):
        client.sendall(b"}\n")
        reply = read_reply(client)
        assert reply == {"ok": True, "text": "".join(f"watching {url}\n" for url in urls)}, reply
        client.close()

    listed = [line.split()[0] for line in run_client("overdue").splitlines()]
    assert sorted(listed) == sorted(url for urls in pages for url in urls)

    began = time.monotonic()
    assert connect(timeout=45).recv(1) == b""
    assert time.monotonic() - began > 29
