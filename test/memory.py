#!/usr/bin/env -S python3 -B
"""Runs the built server with little memory."""
import random
import time
from concurrent.futures import ThreadPoolExecutor

from backlogs import Shape, fill_backlog, name, noted_scan, widest_scan
from harness import MAX_HELD, PAGE, Client, check, run_checks


def ids(scans):
    return sorted(scan.split()[1] for scan in scans)


def event_ids(events):
    return sorted(event.split()[0] for event in events)


@check(memory="64M")
def one_late_depot(_server):
    """A backlog that has no more room still takes the scan that it awaits."""
    client = Client()
    held = fill_backlog(client, noted_scan)
    assert len(held) >= 10_000
    assert client.ask(noted_scan(0)) == "OK held root"
    assert client.listing("MISSING 1") == [f"root {len(held)} missing"]
    assert client.ask("PACK root p:0@- c:b@-") == "OK delivered"
    events = client.consume(len(held) + 1)
    assert events[0] == "root PACK p:0 c:b" and event_ids(events[1:]) == ids(held)
    assert client.ask("MOVE t p:t@other") == "OK held other"


@check(memory="64M")
def widest_scans(server):
    """So does one whose scans reach every limit, after a restart."""
    held = fill_backlog(Client(), widest_scan)
    server.restart()
    client = Client()
    assert client.ask(widest_scan(len(held))) == "ERR full"
    assert client.ask(f"PACK {name('root', 0)} p:0@- c:b@-") == "OK delivered"
    assert event_ids(client.consume(len(held) + 1)[1:]) == ids(held)


@check(memory="64M")
def endless_corrections(_server):
    """Withdrawn scans take none of the backlog's room, and many under one id don't slow it down."""
    client, count = Client(), 3_000
    for n in range(count):
        scan = widest_scan(n).replace(name("s", n), "a", 1)
        assert client.ask_all([scan, f"WITHDRAW a {n + 1}"]) == [f"OK held {name('root', 0)}", "OK"]
    retries = [widest_scan(n).replace(name("s", n), "a", 1) for n in range(count)]
    began = time.monotonic()
    assert set(client.ask_all(retries)) == {"ERR withdrawn"}
    assert time.monotonic() - began < 10
    assert len(fill_backlog(client, noted_scan)) >= 10_000


def four_item_scan(n):
    return Shape(4, 64, 64).scan("A", n)


@check(memory="1G", cases=[(noted_scan, 150_000), (four_item_scan, 31_000)])
def saved_over_limit(server, scan, count):
    """A backlog that was saved with more room opens, and is released without losing a scan."""
    held = [scan(n) for n in range(count)]

    # The late scans repeat this packing, so they add nothing to the containers.
    assert Client().ask("PACK first p:late@- c:late@-") == "OK delivered"
    assert all(reply.startswith("OK held ") for reply in Client().ask_all(held))
    server.restart(memory="64M")
    client = Client()
    assert client.ask(scan(count)) == "ERR full"
    assert client.ask(held[0]).startswith("OK held ")
    assert client.ask(f"WITHDRAW {held.pop().split()[1]}") == "OK"

    awaited = dict.fromkeys(word.split("@")[1] for it in held for word in it.split() if "@" in word)
    late = [f"PACK {it} p:late@- c:late@-" for it in awaited]
    assert set(client.ask_all(late)) == {"OK delivered"}
    assert event_ids(client.consume(1 + len(late + held))[1:]) == ids(late + held)
    assert client.ask(scan(count)).startswith("OK ")


@check(memory="4G", slow=True)
def a_million_fit(_server):
    """With memory to spare, it's the count that limits the backlog."""
    assert len(fill_backlog(Client(), noted_scan)) == MAX_HELD
    assert Client().listing("MISSING 1") == [f"root {MAX_HELD} missing"]

    last = MAX_HELD // 20
    chain = ["MOVE root p:0@r1"] + [f"MOVE r{n} p:0@r{n + 1}" for n in range(1, last + 1)]
    assert Client().ask_all(chain) == [f"OK held r{n + 1}" for n in range(last)] + ["ERR full"]
    assert Client().listing("MISSING 1") == [f"r{last} {MAX_HELD} missing"]
    assert Client().all_awaited() == [f"r{last}"]


@check(memory="4G", slow=True)
def awaited_without_memory(server):
    """A saved backlog that leaves no memory for other uploads still takes the one it awaits."""
    count = MAX_HELD // 2
    assert Client().ask_all(["MOVE first p:late@-", "ACK web 1"]) == ["OK delivered", "OK 1"]
    assert set(Client().ask_all([noted_scan(n) for n in range(count)])) == {"OK held root"}
    for megabytes in range(180, 0, -3):
        server.restart(memory=f"{megabytes}M")
        reply = Client().ask(noted_scan(count))
        if reply != "ERR full":
            break
    assert reply == "ERR down"
    assert Client().ask("MOVE root p:late@first") == "OK delivered"
    Client().consume(count + 1)
    assert Client().ask("MOVE t p:t@other") == "OK held other"


@check(memory="64M")
@check(memory="32M")
def drawn_backlogs(_server):
    """Whatever its scans are like, a full backlog can be ranked, listed, corrected and released."""
    draw, client = random.Random(3), Client()
    shapes = [Shape(), Shape(1, 64), Shape(16), Shape(16, 64), Shape(16, 64, 64, 256)]
    shapes += [
        Shape(*(draw.randint(1, most) for most in [16, 64, 64, 256]), draw.random() < 0.5)
        for _ in range(6)
    ]

    # The shortest come again at the end, when the feed's caches have taken their share of memory.
    for tag, shape in zip("ABCDEFGHIJKL", shapes + [Shape()], strict=True):
        held = fill_backlog(client, lambda n: shape.scan(tag, n))
        awaited = sorted({it for n in range(len(held)) for it in shape.awaited(tag, n)})
        assert len(client.listing(f"MISSING {PAGE}")) == min(len(awaited), PAGE), shape
        assert client.all_awaited() == awaited, shape

        # This scan is no larger than the last one, so it fits in that one's room.
        extra, last = shape.scan(tag.lower(), len(held) - 1), held.pop()
        assert client.ask(extra) == "ERR full"
        assert client.ask(f"WITHDRAW {last.split()[1]}") == "OK"
        assert client.ask(extra).startswith("OK held ")
        assert client.ask(last) == "ERR withdrawn"

        awaited += sorted(set(shape.awaited(tag.lower(), len(held))))
        late = [f"MOVE {it} p:late@-" for it in awaited]
        assert set(client.ask_all(late)) == {"OK delivered"}, shape
        scans = late + held + [extra]
        assert event_ids(client.consume(len(scans))) == ids(scans), shape


run_checks()
