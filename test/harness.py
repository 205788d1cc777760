"""Runs the checks in a script against the built server, on real sockets and a real disk.

PROGRAM and PORT say what to run. SCANS is the size of the large backlogs and nestings. A script
leaves out its slow checks unless it's given --slow.
"""
import os
import socket
import subprocess
import sys
import tempfile
import threading
import time
from concurrent.futures import ThreadPoolExecutor
from contextlib import contextmanager

PORT = int(os.environ["PORT"])
SCANS = int(os.environ.get("SCANS", 40_000))
PAGE = 1_000
MAX_HELD = 1_000_000
PROMPT = 5  # seconds, which leaves room for a slow machine


class Server:
    def __init__(self, data, memory):
        self.data = data
        self.memory = memory

    def __enter__(self):
        self.start()
        return self

    def __exit__(self, *_):
        self.kill()

    def start(self):
        command = [os.environ["PROGRAM"], "--listen", f"127.0.0.1:{PORT}", "--data", self.data]
        environment = os.environ | ({"STET_MEMORY": self.memory} if self.memory else {})
        self.process = subprocess.Popen(command, env=environment, stdout=subprocess.PIPE, text=True)
        assert self.process.stdout.readline().startswith("listening")

    def kill(self):
        self.process.kill()
        self.process.wait()

    def restart(self, memory=None):
        self.kill()
        self.memory = memory or self.memory
        self.start()


class Client:
    def __init__(self):
        self.socket = socket.create_connection(("127.0.0.1", PORT), timeout=180)
        self.replies = self.socket.makefile(encoding="utf-8")

    def line(self):
        return self.replies.readline().rstrip("\n")

    def ask_all(self, requests):
        replies = []
        for start in range(0, len(requests), PAGE):
            batch = requests[start:start + PAGE]
            self.socket.sendall("".join(request + "\n" for request in batch).encode())
            replies += [self.line() for _ in batch]
        return replies

    def ask(self, request):
        return self.ask_all([request])[0]

    def listing(self, request):
        head = self.ask(request)
        assert head.startswith("OK "), head
        return [self.line() for _ in range(int(head[3:]))]

    def all_awaited(self):
        found = page = self.listing(f"AWAITED {PAGE}")
        while len(page) == PAGE:
            page = self.listing(f"AWAITED {PAGE} {page[-1]}")
            found += page
        return found

    def consume(self, count, page_size=PAGE):
        """Reads and acknowledges exactly `count` events, and returns them without positions."""
        events = []
        while len(events) < count:
            page = self.listing(f"READ web {page_size} 60")
            position = page[-1].split()[0]
            assert self.ask(f"ACK web {position}") == f"OK {position}"
            events += [line.split(" ", 1)[1] for line in page]
        assert len(events) == count and self.listing("READ web 1") == []
        return events


@contextmanager
def timed(what):
    began = time.monotonic()
    yield
    print(f"{time.monotonic() - began:6.1f} s  {what}", flush=True)


@contextmanager
def consumer_is_served():
    """Whatever the server is doing, a consumer's writes get their turn."""
    done = threading.Event()

    def acknowledge():
        client = Client()
        while not done.wait(0.1):
            began = time.monotonic()
            assert client.ask("ACK bystander 0") == "OK 0"
            waited = time.monotonic() - began
            assert waited < PROMPT, f"an ACK waited {waited:.0f} s"

    with ThreadPoolExecutor(1) as pool:
        bystander = pool.submit(acknowledge)
        try:
            yield
        finally:
            done.set()
            bystander.result()


checks = []


def check(memory=None, cases=((),), slow=False):
    """Marks a function for `run_checks`, which calls it with a server and each case's arguments.

    Each call gets a new server with an empty queue, and `memory` as its STET_MEMORY.
    """
    def mark(function):
        if not slow or "--slow" in sys.argv:
            checks.extend((function, memory, case) for case in cases)
        return function

    return mark


def run_checks():
    for function, memory, case in checks:
        arguments = ", ".join(getattr(it, "__name__", str(it)) for it in case)
        title = f"{function.__name__}({arguments})" + (f" in {memory}" if memory else "")
        with tempfile.TemporaryDirectory(dir=".") as folder:
            with Server(f"{folder}/data", memory) as server, timed(title):
                function(server, *case)
