"""How the scripts beside this file start the built daemon, and talk to it."""
import json, os, socket, subprocess, threading, time

PROGRAM = os.environ["PROGRAM"]
MAX_MEMORY = 200_000_000  # README.md gives this limit, for 100,000 pages.


def write_capture_command(shell_lines):
    with open("fetch", "w") as script:
        script.write(f"#!/bin/sh\n{shell_lines}\n")
    os.chmod("fetch", 0o755)


class Daemon:
    """Runs `serve` with these options for the length of a `with` block."""

    def __init__(self, options, state="state"):
        self.command = [PROGRAM, "serve", "--state", state, "--capture", "./fetch", *options.split()]
        self.log = []

    def __enter__(self):
        self.start()
        return self

    def __exit__(self, failure, *_):
        self.process.terminate()
        exit_code = self.process.wait()
        assert failure or exit_code == 0, self.log[-5:]

    def start(self):
        """Returns as soon as the daemon logs that it's watching, by when it's listening too."""
        self.process = subprocess.Popen(self.command, stderr=subprocess.PIPE, encoding="utf-8")
        while "watching" not in (line := self.process.stderr.readline()):
            assert line, f"the daemon didn't start: {self.log[-5:]}"
            self.log.append(line)
        threading.Thread(target=self.follow_log, args=[self.process.stderr], daemon=True).start()

    def follow_log(self, pipe):
        for line in pipe:
            self.log.append(line)

    def kill_and_restart(self):
        self.process.kill()
        self.process.wait()
        self.start()

    def note_peak_memory(self):
        """Prints the most bytes that the daemon has had in memory, and returns that."""
        status = open(f"/proc/{self.process.pid}/status")
        peak = 1024 * next(int(line.split()[1]) for line in status if line.startswith("VmHWM"))
        print(f"peak memory: {peak // 1_000_000} MB")
        return peak


def connect(timeout=None):
    connection = socket.socket(socket.AF_UNIX)
    connection.settimeout(timeout)
    connection.connect("lookagain.sock")
    return connection


def read_reply(connection):
    return json.loads(connection.makefile(encoding="utf-8").readline())


def ask(command, **fields):
    """Sends a request as JSON. It has to be accepted, and this returns the reply's text."""
    with connect() as connection:
        connection.sendall(json.dumps({"command": command, **fields}).encode() + b"\n")
        reply = read_reply(connection)
    assert reply["ok"], reply
    return reply["text"]


def run_client(*words, timeout=None):
    """Runs a volunteer's command. It has to succeed, and this returns what it printed."""
    return subprocess.check_output([PROGRAM, *words], timeout=timeout).decode()


def wait_for(is_done, explain=lambda: "it didn't happen", seconds=30, poll=0.01):
    deadline = time.monotonic() + seconds
    while not is_done():
        assert time.monotonic() < deadline, explain()
        time.sleep(poll)


def timed(name, work):
    began = time.monotonic()
    result = work()
    print(f"{name}: {time.monotonic() - began:.2f} s")
    return result


def timed_ask(command, **fields):
    return timed(command, lambda: ask(command, **fields))
