#!/usr/bin/env python3
"""Runs the built server at size, on real sockets and a real disk.

PROGRAM and PORT say what to run, in the current folder. SCANS is the size of each backlog.
"""
import os
import random
import socket
import subprocess
import threading
import time
from collections import Counter
from concurrent.futures import ThreadPoolExecutor
from contextlib import contextmanager

PORT = int(os.environ["PORT"])
SCANS = int(os.environ.get("SCANS", 40_000))
MAX_HELD = 1_000_000
PAGE = 1_000
PROMPT = 5  # seconds, which leaves room for a slow machine


class Server:
    def __init__(self, data, **settings):
        self.data = data
        self.environment = os.environ | settings

    def __enter__(self):
        self.start()
        return self

    def __exit__(self, *_):
        self.kill()

    def start(self):
        command = [os.environ["PROGRAM"], "--listen", f"127.0.0.1:{PORT}", "--data", self.data]
        self.process = subprocess.Popen(
            command, env=self.environment, stdout=subprocess.PIPE, text=True
        )
        assert self.process.stdout.readline().startswith("listening")

    def kill(self):
        self.process.kill()
        self.process.wait()


class Client:
    def __init__(self):
        self.socket = socket.create_connection(("127.0.0.1", PORT), timeout=180)
        self.replies = self.socket.makefile(encoding="utf-8")

    def line(self):
        return self.replies.readline().rstrip("\n")

    def ask_all(self, requests):
        replies = []
        for start in range(0, len(requests), PAGE):
            batch = requests[start:start + PAGE]
            self.socket.sendall("".join(request + "\n" for request in batch).encode())
            replies += [self.line() for _ in batch]
        return replies

    def ask(self, request):
        return self.ask_all([request])[0]

    def listing(self, request):
        head = self.ask(request)
        assert head.startswith("OK "), head
        return [self.line() for _ in range(int(head[3:]))]

    def consume(self, count):
        """Reads and acknowledges exactly `count` events, and returns them without positions."""
        events = []
        while len(events) < count:
            page = self.listing(f"READ web {PAGE} 60")
            position = page[-1].split()[0]
            assert self.ask(f"ACK web {position}") == f"OK {position}"
            events += [line.split(" ", 1)[1] for line in page]
        assert len(events) == count and self.listing("READ web 1") == []
        return events


@contextmanager
def timed(what):
    began = time.monotonic()
    yield
    print(f"{time.monotonic() - began:6.1f} s  {what}", flush=True)


@contextmanager
def consumer_is_served():
    """Whatever the server is doing, a consumer's writes get their turn."""
    done = threading.Event()

    def acknowledge():
        client = Client()
        while not done.wait(0.1):
            began = time.monotonic()
            assert client.ask("ACK bystander 0") == "OK 0"
            waited = time.monotonic() - began
            assert waited < PROMPT, f"an ACK waited {waited:.0f} s"

    with ThreadPoolExecutor(1) as pool:
        bystander = pool.submit(acknowledge)
        try:
            yield
        finally:
            done.set()
            bystander.result()


def upload_from_depots(scans, depots):
    with ThreadPoolExecutor(depots) as pool:
        parts = pool.map(lambda n: Client().ask_all(scans[n::depots]), range(depots))
        return [reply for part in parts for reply in part]


def late_depot(server):
    """Every parcel's first scan is missing, and its bag is on one ship."""
    bags = SCANS // 50
    parcels = range(bags * 49)
    scans = [
        f"PACK in{n} p:{n}@first{n} c:{n // 49}@{f'in{n - 1}' if n % 49 else '-'}" for n in parcels
    ] + [
        f"PACK load{n} c:{n}@in{n * 49 + 48} c:ship@{f'load{n - 1}' if n else '-'}"
        for n in range(bags)
    ]
    with timed(f"hold {len(scans):,} scans from 50 depots"):
        assert all(reply.startswith("OK held") for reply in upload_from_depots(scans, 50))
    if len(scans) == MAX_HELD:
        assert Client().ask("MOVE extra p:extra@unknown") == "ERR full"

    with timed("restart after a kill"):
        server.kill()
        server.start()

    # A bag's first parcel holds back its 49, and each of the others holds back fewer.
    with timed(f"rank {len(parcels):,} missing scans"):
        counts = [int(line.split()[1]) for line in Client().listing(f"MISSING {PAGE}")]
        assert counts == sorted((49 - n % 49 for n in parcels), reverse=True)[:PAGE]

    with timed("upload the missing scans"):
        firsts = [f"MOVE first{n} p:{n}@-" for n in reversed(parcels)]
        assert set(upload_from_depots(firsts, 4)) == {"OK delivered"}
    with timed("consume them"):
        events = Client().consume(len(firsts) + len(scans))
    order = {event.split()[0]: position for position, event in enumerate(events)}
    for scan in scans:
        _, name, *links = scan.split()
        assert all(order[link.split("@")[1]] < order[name] for link in links if link[-1] != "-")

    with timed(f"move the ship, be killed, and consume its {len(parcels):,} parcels' events"):
        assert Client().ask(f"MOVE sail c:ship@load{bags - 1}") == "OK delivered"
        server.kill()
        server.start()
        events = Client().consume(1 + len(parcels))
    assert sorted(events[1:]) == sorted(f"sail CARRY p:{n} c:ship" for n in parcels)


def long_chain(_server):
    """Each scan waits for the one before, and for a missing scan of its own."""
    numbers = range(SCANS)
    scans = [f"MOVE k{n} p:k{n}@gap{n} c:k@{f'k{n - 1}' if n else '-'}" for n in numbers]
    client = Client()
    assert all(reply.startswith("OK held") for reply in client.ask_all(scans))
    with timed(f"rank {SCANS:,} missing scans along one chain"):
        expected = [f"gap{n} {SCANS - n} missing" for n in range(PAGE)]
        assert client.listing(f"MISSING {PAGE}") == expected
    with timed("release the chain"):
        client.ask_all([f"MOVE gap{n} p:k{n}@-" for n in reversed(numbers)])
        events = client.consume(2 * SCANS)
    assert events[SCANS:] == [f"k{n} MOVE p:k{n}" for n in numbers]


def deep_nesting(_server):
    """One parcel is inside as many containers as there are scans."""
    client = Client()
    scans = ["PACK d0 p:deep@- c:d0@-"]
    scans += [f"PACK d{n} c:d{n - 1}@d{n - 1} c:d{n}@-" for n in range(1, SCANS)]
    top = f"c:d{SCANS - 1}@d{SCANS - 1}"
    with timed(f"nest {SCANS:,} containers, and move them"):
        assert set(client.ask_all(scans)) == {"OK delivered"}
        assert client.ask(f"PACK loop {top} c:d0@d1") == "OK aside into_own_contents"
        assert client.ask(f"MOVE lift {top}") == "OK delivered"
        assert client.consume(SCANS + 2)[-1] == f"lift CARRY p:deep c:d{SCANS - 1}"


def parcels_into_deep_bag(_server):
    """A late scan releases many parcels into the innermost of those containers."""
    client = Client()
    scans = [f"PACK fill{n} p:fill{n}@late c:d0@-" for n in range(2 * PAGE)]
    assert set(client.ask_all(scans)) == {"OK held late"}
    began = time.monotonic()
    with timed(f"pack {len(scans):,} parcels at that depth"):
        assert client.ask("MOVE late p:late@-") == "OK delivered"
        client.consume(1 + len(scans))
    assert time.monotonic() - began < PROMPT


def slowest_steps(server):
    """The server shuts down amid scans that each have to climb through all of those containers."""
    client = Client()
    bags = range(5 * PAGE)
    fills = [f"PACK put{n} p:put{n}@- c:put{n}@-" for n in bags]
    assert set(client.ask_all(fills)) == {"OK delivered"}
    scans = [f"PACK sink{n} c:put{n}@later c:d0@-" for n in bags]
    assert set(client.ask_all(scans)) == {"OK held later"}
    with timed(f"begin to pack {len(scans):,} full bags at that depth"), consumer_is_served():
        assert client.ask("MOVE later p:later@-") == "OK delivered"
        time.sleep(1)
    server.process.terminate()
    assert server.process.wait(10) == 0


def longest_lines(_server):
    """A page of scans that reach every limit."""
    def name(prefix, n):
        return f"{prefix}{n}".ljust(64, "x")

    links = " ".join(f"c:{name('box', n)}@{name('root', 0)}" for n in range(16))
    scans = [f"MOVE {name('wide', n)} {links} -- {'é' * 128}" for n in range(PAGE)]
    client = Client()
    assert set(client.ask_all(scans)) == {f"OK held {name('root', 0)}"}
    assert client.ask(f"MOVE {name('root', 0)} p:root@-") == "OK delivered"
    assert all(event.endswith("é" * 128) for event in client.consume(PAGE + 1)[1:])


def full_trailers():
    """A hundred trailers are being unloaded, and each parcel waits for a scan of its own."""
    client = Client()
    numbers = range(SCANS // 2)
    loads = [f"PACK in{n} p:{n}@- c:{n % 100}@-" for n in numbers]
    assert set(client.ask_all(loads)) == {"OK delivered"}
    scans = [f"UNPACK out{n} p:{n}@gap{n} c:{n % 100}@-" for n in numbers]
    assert all(reply.startswith("OK held") for reply in client.ask_all(scans))
    with timed(f"rank {len(scans):,} missing scans in full trailers"):
        counts = [int(line.split()[1]) for line in client.listing(f"MISSING {PAGE}")]
        assert counts == [len(numbers) // 100] * PAGE


def drawn_contents():
    """However the containers are filled and nested, it adds little to the time for a ranking."""
    draw, client = random.Random(1), Client()
    containers, numbers = 200, range(150_000)
    named = [draw.randrange(containers) for _ in numbers]
    scans = [
        f"{draw.choice(['PACK', 'UNPACK', 'MOVE'])} s{n} p:{n}@gap{n} c:{named[n]}@-"
        for n in numbers
    ]
    assert all(reply.startswith("OK held") for reply in client.ask_all(scans))

    def rank():
        began = time.monotonic()
        lines = [line.split() for line in client.listing(f"MISSING {PAGE}")]
        return time.monotonic() - began, [(int(gap[3:]), int(count)) for gap, count, _ in lines]

    when_empty, _ = rank()

    around = [{0}]  # each container, and those that it's inside
    packs = []
    for inner in range(1, containers):
        outer = draw.randrange(max(inner - 20, 0), inner)
        around.append(around[outer] | {inner})
        packs.append(f"PACK nest{inner} c:{inner}@- c:{outer}@-")
    places = [draw.randrange(containers) for _ in numbers]
    packs += [f"PACK in{n} p:{n}@- c:{places[n]}@-" for n in numbers]
    assert set(client.ask_all(packs)) == {"OK delivered"}
    with timed(f"rank {len(scans):,} missing scans in drawn containers"):
        when_full, listed = rank()
    assert when_full < 4 * when_empty + 1, f"{when_full:.1f} s, and {when_empty:.1f} s when empty"

    inside = Counter(outer for place in places for outer in around[place])
    counts = [inside[named[n]] + (named[n] not in around[places[n]]) for n in numbers]
    assert [count for _, count in listed] == sorted(counts, reverse=True)[:PAGE]
    assert all(count == counts[n] for n, count in listed)


def loading_one_ship():
    """Each parcel's first scan is missing. It's scanned once more, and then put on the ship."""
    client = Client()
    numbers = range(SCANS // 2)
    scans = [f"MOVE sort{n} p:{n}@gap{n}" for n in numbers]
    scans += [f"PACK in{n} p:{n}@sort{n} c:ship@{f'in{n - 1}' if n else '-'}" for n in numbers]
    assert all(reply.startswith("OK held") for reply in client.ask_all(scans))
    with timed(f"rank {len(numbers):,} missing scans that each lead to one chain"):
        expected = [f"gap{n} {len(numbers) - n} missing" for n in range(PAGE)]
        assert client.listing(f"MISSING {PAGE}") == expected


def drawn_histories(order):
    """However the parcels' scans lead to the ship, ranking them is about as quick as uploading."""
    draw, client = random.Random(2), Client()
    count = 80_000
    names = sorted((f"{n:06}" for n in range(count)), reverse=order == "backward")
    if order == "shuffled":
        draw.shuffle(names)
    scans, loaded = [], "-"
    for name in names:
        previous = f"gap{name}"
        for hop in range(draw.randint(0, 3)):
            scans.append(f"MOVE s{name}.{hop} p:{name}@{previous}")
            previous = f"s{name}.{hop}"
        scans.append(f"PACK s{name} p:{name}@{previous} c:ship@{loaded}")
        loaded = f"s{name}"

    began = time.monotonic()
    assert all(reply.startswith("OK held") for reply in client.ask_all(scans))
    uploaded = time.monotonic()
    with timed(f"rank {count:,} missing scans with drawn histories, and ids {order}"):
        expected = [f"gap{names[n]} {count - n} missing" for n in range(PAGE)]
        assert client.listing(f"MISSING {PAGE}") == expected
    uploading, ranking = uploaded - began, time.monotonic() - uploaded
    assert ranking < uploading + 1, f"{ranking:.1f} s, and {uploading:.1f} s to upload"


def check_every_question():
    """Each is answered on one connection. Returns the commands that there was no memory for."""
    client, refused = Client(), []
    for command, is_right in [
        ("MISSING", lambda n, line: line.endswith(" 1 missing")),
        ("ASIDE", lambda n, line: line.startswith(f"loop{n:03} into_itself ")),
        ("READ web", lambda n, line: line.startswith(f"{n + 1} done{n} MOVE ")),
    ]:
        head = client.ask(f"{command} {PAGE}")
        if head == "ERR busy":
            refused.append(command)
            lines = [] if command == "MISSING" else client.listing(f"{command} 10")
        else:
            assert head == f"OK {PAGE}", head
            lines = [client.line() for _ in range(PAGE)]
        assert all(is_right(n, line) for n, line in enumerate(lines))
        assert client.ask("STATUS s0") == "OK held gap0"
    return refused


def memory_runs_out():
    """The backlog grows until the server has no memory for more."""
    depot, note = Client(), "n" * 200
    links = " ".join(f"p:{n:064}@-" for n in range(16))
    depot.ask_all([f"PACK loop{n:03} c:1@- c:1@- -- {note}" for n in range(PAGE)])
    depot.ask_all([f"MOVE done{n} {links} -- {note}" for n in range(PAGE)])
    refusals = []
    for first in range(0, MAX_HELD, 50):
        scans = [f"MOVE s{n} p:{n}@gap{n} -- {note}" for n in range(first, first + 50)]
        if "ERR down" in depot.ask_all(scans):
            break
        if first % 10_000 == PAGE:
            refusals.append(check_every_question())
    assert refusals[0] == [] and "MISSING" in check_every_question()


def connections_run_out():
    """A client that there's no room for is told so, and the others carry on."""
    clients = []
    for _ in range(64):
        client = Client()
        reply = client.ask("STATUS s0")
        if reply != "ERR absent":
            break
        clients.append(client)
    assert reply == "ERR busy" and len(clients) >= 16
    assert all(client.ask("MOVE s0 p:0@-") == "OK delivered" for client in clients)


def main():
    with Server("backlogs") as server:
        late_depot(server)
        with consumer_is_served():
            for check in [long_chain, longest_lines, deep_nesting, parcels_into_deep_bag]:
                check(server)
        slowest_steps(server)
    with Server("trailers"):
        full_trailers()
    with Server("drawn"):
        drawn_contents()
    with Server("loading"):
        loading_one_ship()
    for order in ["backward", "shuffled"]:
        with Server(order):
            drawn_histories(order)
    with Server("small", STET_MEMORY="64M"):
        memory_runs_out()
    with Server("crowded", STET_MEMORY="64M"):
        connections_run_out()


main()
