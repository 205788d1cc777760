#!/usr/bin/env -S python3 -B
"""Large backlogs and movements, with memory to spare, many depots and kills."""
import time
from concurrent.futures import ThreadPoolExecutor

from harness import Client, MAX_HELD, PAGE, SCANS, check, consumer_is_served, run_checks, timed
from traffic import expect_written_off, name


def upload_from_depots(scans, depots):
    with ThreadPoolExecutor(depots) as pool:
        parts = pool.map(lambda n: Client().ask_all(scans[n::depots]), range(depots))
        return [reply for part in parts for reply in part]


@check()
def late_depot(server):
    """Every parcel's first scan is missing, and its bag is on one ship."""
    bags = SCANS // 50
    parcels = range(bags * 49)
    scans = [
        f"PACK in{n} p:{n}@first{n} c:{n // 49}@{f'in{n - 1}' if n % 49 else '-'}" for n in parcels
    ] + [
        f"PACK load{n} c:{n}@in{n * 49 + 48} c:ship@{f'load{n - 1}' if n else '-'}"
        for n in range(bags)
    ]
    with timed(f"hold {len(scans):,} scans from 50 depots"):
        assert all(reply.startswith("OK held") for reply in upload_from_depots(scans, 50))
    if len(scans) == MAX_HELD:
        assert Client().ask("MOVE extra p:extra@unknown") == "ERR full"

    with timed("restart after a kill"):
        server.restart()

    # A bag's first parcel holds back its 49, and each of the others holds back fewer.
    with timed(f"rank {len(parcels):,} missing scans"):
        counts = [int(line.split()[1]) for line in Client().listing(f"MISSING {PAGE}")]
        assert counts == sorted((49 - n % 49 for n in parcels), reverse=True)[:PAGE]

    with timed("list them all"):
        assert Client().all_awaited() == sorted(f"first{n}" for n in parcels)

    with timed("upload the missing scans"):
        firsts = [f"MOVE first{n} p:{n}@-" for n in reversed(parcels)]
        assert set(upload_from_depots(firsts, 4)) == {"OK delivered"}
    with timed("consume them"):
        events = Client().consume(len(firsts) + len(scans))
    order = {event.split()[0]: position for position, event in enumerate(events)}
    for scan in scans:
        _, scan_id, *links = scan.split()
        assert all(order[link.split("@")[1]] < order[scan_id] for link in links if link[-1] != "-")

    with timed(f"move the ship, be killed, and consume its {len(parcels):,} parcels' events"):
        assert Client().ask(f"MOVE sail c:ship@load{bags - 1}") == "OK delivered"
        server.restart()
        events = Client().consume(1 + len(parcels))
    assert sorted(events[1:]) == sorted(f"sail CARRY p:{n} c:ship" for n in parcels)


@check()
@consumer_is_served()
def long_chain(_server):
    """Each scan waits for the one before, and for a missing scan of its own."""
    numbers = range(SCANS)
    scans = [f"MOVE k{n} p:k{n}@gap{n} c:k@{f'k{n - 1}' if n else '-'}" for n in numbers]
    client = Client()
    assert all(reply.startswith("OK held") for reply in client.ask_all(scans))
    with timed(f"rank {SCANS:,} missing scans along one chain"):
        expected = [f"gap{n} {SCANS - n} missing" for n in range(PAGE)]
        assert client.listing(f"MISSING {PAGE}") == expected
    with timed("list them all, and none of the chain"):
        assert client.all_awaited() == sorted(f"gap{n}" for n in numbers)
    with timed("release the chain"):
        client.ask_all([f"MOVE gap{n} p:k{n}@-" for n in reversed(numbers)])
        events = client.consume(2 * SCANS)
    assert events[SCANS:] == [f"k{n} MOVE p:k{n}" for n in numbers]


@check()
@consumer_is_served()
def longest_lines(_server):
    """A page of scans that reach every limit is held, released and read."""
    links = " ".join(f"c:{name('box', n)}@{name('root', 0)}" for n in range(16))
    scans = [f"MOVE {name('wide', n)} {links} -- {'é' * 128}" for n in range(PAGE)]
    client = Client()
    assert set(client.ask_all(scans)) == {f"OK held {name('root', 0)}"}
    assert client.ask(f"MOVE {name('root', 0)} p:root@-") == "OK delivered"
    assert all(event.endswith("é" * 128) for event in client.consume(PAGE + 1)[1:])


@check()
def split_bag(server):
    """Loading a bag on a truck releases a lift for each of its parcels, despite a kill."""
    client, parcels = Client(), range(SCANS)
    assert set(client.ask_all([f"PACK in{n} p:{n}@- c:bag@-" for n in parcels])) == {"OK delivered"}
    lifts = [f"LIFT out{n} p:{n}@in{n} c:bag@load" for n in parcels]
    assert set(client.ask_all(lifts)) == {"OK held load"}
    assert client.listing("MISSING 10") == [f"load {SCANS} missing"]

    with timed(f"release {SCANS:,} lifts, be killed, and consume them"):
        assert client.ask("PACK load c:bag@- c:truck@-") == "OK delivered"
        server.restart()
        client = Client()
        events = client.consume(2 * SCANS + 1)
    assert sorted(events[SCANS + 1:]) == sorted(f"out{n} LIFT p:{n} c:bag" for n in parcels)

    scans = ["UNPACK off c:bag@load c:truck@load", "MOVE bin c:bag@off", "MOVE go c:truck@off"]
    assert set(client.ask_all(scans)) == {"OK delivered"}
    events = client.consume(SCANS + 3)
    assert events[:3] == ["off UNPACK c:bag c:truck", "bin MOVE c:bag", "go MOVE c:truck"]
    assert sorted(events[3:]) == sorted(f"go CARRY p:{n} c:truck" for n in parcels)


@check(memory="4G")
def many_waiting(_server):
    """A page of the scans that await one id is quick however many do, and all are released."""
    client = Client()
    held = [f"MOVE s{n} p:{n}@root" for n in range(SCANS)]
    assert set(client.ask_all(held)) == {"OK held root"}
    began = time.monotonic()
    page = client.listing(f"WAITING root {PAGE} s5")
    assert time.monotonic() - began < 1
    assert page == sorted(scan for scan in held if scan >= "MOVE s50 ")[:PAGE]
    assert client.ask("WRITEOFF root") == "OK lost"
    expect_written_off(client, "root", held)


@check(memory="4G")
def write_off_during_a_movement(_server):
    """A write-off's event isn't among those of a movement that takes many writes."""
    depot, desk, count = Client(), Client(), 50_000
    packs = [f"PACK in{n} p:{n}@- c:ship@-" for n in range(count)]
    assert set(depot.ask_all(packs)) == {"OK delivered"}
    assert depot.ask("MOVE h p:h@x") == "OK held x"
    assert depot.ask("MOVE go c:ship@-") == "OK delivered"
    assert desk.ask("WRITEOFF x") == "OK lost"
    events = desk.consume(2 * count + 4)
    assert sorted(events[count + 1:-3]) == sorted(f"go CARRY p:{n} c:ship" for n in range(count))
    assert events[-3:] == ["x LOST", "h GAP p:h x", "h MOVE p:h"]


run_checks()
