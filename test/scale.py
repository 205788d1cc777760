#!/usr/bin/env -S python3 -B
"""Runs the built server with large backlogs, many depots and kills."""
import threading
import time
from concurrent.futures import ThreadPoolExecutor
from contextlib import contextmanager

from harness import MAX_HELD, PAGE, SCANS, Client, check, run_checks, timed

PROMPT = 5  # seconds, which leaves room for a slow machine


@contextmanager
def consumer_is_served():
    """Whatever the server is doing, a consumer's writes get their turn."""
    done = threading.Event()

    def acknowledge():
        client = Client()
        while not done.wait(0.1):
            began = time.monotonic()
            assert client.ask("ACK bystander 0") == "OK 0"
            waited = time.monotonic() - began
            assert waited < PROMPT, f"an ACK waited {waited:.0f} s"

    with ThreadPoolExecutor(1) as pool:
        bystander = pool.submit(acknowledge)
        try:
            yield
        finally:
            done.set()
            bystander.result()


def upload_from_depots(scans, depots):
    with ThreadPoolExecutor(depots) as pool:
        parts = pool.map(lambda n: Client().ask_all(scans[n::depots]), range(depots))
        return [reply for part in parts for reply in part]


@check()
def late_depot(server):
    """Every parcel's first scan is missing, and its bag is on one ship."""
    bags = SCANS // 50
    parcels = range(bags * 49)
    scans = [
        f"PACK in{n} p:{n}@first{n} c:{n // 49}@{f'in{n - 1}' if n % 49 else '-'}" for n in parcels
    ] + [
        f"PACK load{n} c:{n}@in{n * 49 + 48} c:ship@{f'load{n - 1}' if n else '-'}"
        for n in range(bags)
    ]
    with timed(f"hold {len(scans):,} scans from 50 depots"):
        assert all(reply.startswith("OK held") for reply in upload_from_depots(scans, 50))
    if len(scans) == MAX_HELD:
        assert Client().ask("MOVE extra p:extra@unknown") == "ERR full"

    with timed("restart after a kill"):
        server.restart()

    # A bag's first parcel holds back its 49, and each of the others holds back fewer.
    with timed(f"rank {len(parcels):,} missing scans"):
        counts = [int(line.split()[1]) for line in Client().listing(f"MISSING {PAGE}")]
        assert counts == sorted((49 - n % 49 for n in parcels), reverse=True)[:PAGE]

    with timed("list them all"):
        assert Client().all_awaited() == sorted(f"first{n}" for n in parcels)

    with timed("upload the missing scans"):
        firsts = [f"MOVE first{n} p:{n}@-" for n in reversed(parcels)]
        assert set(upload_from_depots(firsts, 4)) == {"OK delivered"}
    with timed("consume them"):
        events = Client().consume(len(firsts) + len(scans))
    order = {event.split()[0]: position for position, event in enumerate(events)}
    for scan in scans:
        _, name, *links = scan.split()
        assert all(order[link.split("@")[1]] < order[name] for link in links if link[-1] != "-")

    with timed(f"move the ship, be killed, and consume its {len(parcels):,} parcels' events"):
        assert Client().ask(f"MOVE sail c:ship@load{bags - 1}") == "OK delivered"
        server.restart()
        events = Client().consume(1 + len(parcels))
    assert sorted(events[1:]) == sorted(f"sail CARRY p:{n} c:ship" for n in parcels)


@check()
@consumer_is_served()
def long_chain(_server):
    """Each scan waits for the one before, and for a missing scan of its own."""
    numbers = range(SCANS)
    scans = [f"MOVE k{n} p:k{n}@gap{n} c:k@{f'k{n - 1}' if n else '-'}" for n in numbers]
    client = Client()
    assert all(reply.startswith("OK held") for reply in client.ask_all(scans))
    with timed(f"rank {SCANS:,} missing scans along one chain"):
        expected = [f"gap{n} {SCANS - n} missing" for n in range(PAGE)]
        assert client.listing(f"MISSING {PAGE}") == expected
    with timed("list them all, and none of the chain"):
        assert client.all_awaited() == sorted(f"gap{n}" for n in numbers)
    with timed("release the chain"):
        client.ask_all([f"MOVE gap{n} p:k{n}@-" for n in reversed(numbers)])
        events = client.consume(2 * SCANS)
    assert events[SCANS:] == [f"k{n} MOVE p:k{n}" for n in numbers]


@check()
@consumer_is_served()
def longest_lines(_server):
    """A page of scans that reach every limit."""
    def name(prefix, n):
        return f"{prefix}{n}".ljust(64, "x")

    links = " ".join(f"c:{name('box', n)}@{name('root', 0)}" for n in range(16))
    scans = [f"MOVE {name('wide', n)} {links} -- {'é' * 128}" for n in range(PAGE)]
    client = Client()
    assert set(client.ask_all(scans)) == {f"OK held {name('root', 0)}"}
    assert client.ask(f"MOVE {name('root', 0)} p:root@-") == "OK delivered"
    assert all(event.endswith("é" * 128) for event in client.consume(PAGE + 1)[1:])


def nest_deeply(client):
    """Packs p:deep into c:d0, that into c:d1 and so on, SCANS deep, and consumes the events."""
    scans = ["PACK d0 p:deep@- c:d0@-"]
    scans += [f"PACK d{n} c:d{n - 1}@d{n - 1} c:d{n}@-" for n in range(1, SCANS)]
    assert set(client.ask_all(scans)) == {"OK delivered"}
    client.consume(SCANS)


@check()
@consumer_is_served()
def deep_nesting(_server):
    """One parcel is inside as many containers as there are scans."""
    client = Client()
    top = f"c:d{SCANS - 1}@d{SCANS - 1}"
    with timed(f"nest {SCANS:,} containers, and move them"):
        nest_deeply(client)
        assert client.ask(f"PACK loop {top} c:d0@d1") == "OK aside into_own_contents"
        assert client.ask(f"MOVE lift {top}") == "OK delivered"
        assert client.consume(2)[-1] == f"lift CARRY p:deep c:d{SCANS - 1}"


@check()
@consumer_is_served()
def parcels_into_deep_bag(_server):
    """A late scan releases many parcels into the innermost of those containers."""
    client = Client()
    nest_deeply(client)
    scans = [f"PACK fill{n} p:fill{n}@late c:d0@-" for n in range(2 * PAGE)]
    assert set(client.ask_all(scans)) == {"OK held late"}
    began = time.monotonic()
    with timed(f"pack {len(scans):,} parcels at that depth"):
        assert client.ask("MOVE late p:late@-") == "OK delivered"
        client.consume(1 + len(scans))
    assert time.monotonic() - began < PROMPT


@check()
def slowest_steps(server):
    """The server shuts down amid scans that each have to climb through all of those containers."""
    client = Client()
    nest_deeply(client)
    bags = range(5 * PAGE)
    fills = [f"PACK put{n} p:put{n}@- c:put{n}@-" for n in bags]
    assert set(client.ask_all(fills)) == {"OK delivered"}
    scans = [f"PACK sink{n} c:put{n}@later c:d0@-" for n in bags]
    assert set(client.ask_all(scans)) == {"OK held later"}
    with timed(f"begin to pack {len(scans):,} full bags at that depth"), consumer_is_served():
        assert client.ask("MOVE later p:later@-") == "OK delivered"
        time.sleep(1)
    server.process.terminate()
    assert server.process.wait(10) == 0


run_checks()
