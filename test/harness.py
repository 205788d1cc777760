"""Runs the built server for the scripts, on real sockets and a real disk.

PROGRAM and PORT say what to run, in the current folder. SCANS is the size of each backlog.
"""
import os
import socket
import subprocess
import time
from contextlib import contextmanager

PORT = int(os.environ["PORT"])
SCANS = int(os.environ.get("SCANS", 40_000))
PAGE = 1_000
MAX_HELD = 1_000_000


class Server:
    def __init__(self, data, **settings):
        self.data = data
        self.environment = os.environ | settings

    def __enter__(self):
        self.start()
        return self

    def __exit__(self, *_):
        self.kill()

    def start(self):
        command = [os.environ["PROGRAM"], "--listen", f"127.0.0.1:{PORT}", "--data", self.data]
        self.process = subprocess.Popen(
            command, env=self.environment, stdout=subprocess.PIPE, text=True
        )
        assert self.process.stdout.readline().startswith("listening")

    def kill(self):
        self.process.kill()
        self.process.wait()

    def restart(self, **settings):
        self.kill()
        self.environment |= settings
        self.start()


class Client:
    def __init__(self):
        self.socket = socket.create_connection(("127.0.0.1", PORT), timeout=180)
        self.replies = self.socket.makefile(encoding="utf-8")

    def line(self):
        return self.replies.readline().rstrip("\n")

    def ask_all(self, requests):
        replies = []
        for start in range(0, len(requests), PAGE):
            batch = requests[start:start + PAGE]
            self.socket.sendall("".join(request + "\n" for request in batch).encode())
            replies += [self.line() for _ in batch]
        return replies

    def ask(self, request):
        return self.ask_all([request])[0]

    def listing(self, request):
        head = self.ask(request)
        assert head.startswith("OK "), head
        return [self.line() for _ in range(int(head[3:]))]

    def all_awaited(self):
        found = page = self.listing(f"AWAITED {PAGE}")
        while len(page) == PAGE:
            page = self.listing(f"AWAITED {PAGE} {page[-1]}")
            found += page
        return found

    def consume(self, count, page_size=PAGE):
        """Reads and acknowledges exactly `count` events, and returns them without positions."""
        events = []
        while len(events) < count:
            page = self.listing(f"READ web {page_size} 60")
            position = page[-1].split()[0]
            assert self.ask(f"ACK web {position}") == f"OK {position}"
            events += [line.split(" ", 1)[1] for line in page]
        assert len(events) == count and self.listing("READ web 1") == []
        return events


@contextmanager
def timed(what):
    began = time.monotonic()
    yield
    print(f"{time.monotonic() - began:6.1f} s  {what}", flush=True)
