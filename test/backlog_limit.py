#!/usr/bin/env -S python3 -B
"""The limit on undelivered scans, and its margin for the scans that they await."""
import random
import time
from concurrent.futures import ThreadPoolExecutor

from harness import Client, MAX_HELD, PAGE, check, run_checks
from traffic import (
    Shape, event_ids, expect_written_off, fill_backlog, ids, name, noted_scan, widest_scan,
)


@check(memory="64M")
def one_late_depot(_server):
    """A backlog that has no more room still takes the scan that it awaits."""
    client = Client()
    held = fill_backlog(client, noted_scan)
    assert len(held) >= 10_000
    assert client.ask(noted_scan(0)) == "OK held root"
    assert client.listing("MISSING 1") == [f"root {len(held)} missing"]
    assert client.ask("PACK root p:0@- c:b@-") == "OK delivered"
    events = client.consume(len(held) + 1)
    assert events[0] == "root PACK p:0 c:b" and event_ids(events[1:]) == ids(held)
    assert client.ask("MOVE t p:t@other") == "OK held other"


@check(memory="64M")
def widest_scans(server):
    """A full backlog of scans that reach every limit takes what it awaits, after a restart."""
    held = fill_backlog(Client(), widest_scan)
    server.restart()
    client = Client()
    assert client.ask(widest_scan(len(held))) == "ERR full"
    assert client.ask(f"PACK {name('root', 0)} p:0@- c:b@-") == "OK delivered"
    assert event_ids(client.consume(len(held) + 1)[1:]) == ids(held)


@check(memory="64M")
def widest_scans_written_off(server):
    """A write-off releases a full backlog of scans with the most gaps, despite a kill."""
    client, root = Client(), name("root", 0)
    held = fill_backlog(client, widest_scan)
    assert len(held) == 574
    assert client.listing(f"WAITING {root} {PAGE}") == sorted(held)
    assert client.ask(f"WRITEOFF {root}") == "OK lost"
    server.restart()
    expect_written_off(Client(), root, held)


@check(memory="64M")
@check(memory="32M")
def drawn_backlogs(_server):
    """Whatever its scans are like, a full backlog can be ranked, listed, corrected and released."""
    draw, client = random.Random(3), Client()
    shapes = [Shape(), Shape(1, 64), Shape(16), Shape(16, 64), Shape(16, 64, 64, 256)]
    shapes += [
        Shape(*(draw.randint(1, most) for most in [16, 64, 64, 256]), draw.random() < 0.5)
        for _ in range(6)
    ]

    # The shortest come again at the end, when the feed's caches have taken their share of memory.
    for tag, shape in zip("ABCDEFGHIJKL", shapes + [Shape()], strict=True):
        held = fill_backlog(client, lambda n: shape.scan(tag, n))
        awaited = sorted({it for n in range(len(held)) for it in shape.awaited(tag, n)})
        assert len(client.listing(f"MISSING {PAGE}")) == min(len(awaited), PAGE), shape
        assert client.all_awaited() == awaited, shape

        # This scan is no larger than the last one, so it fits in that one's room.
        extra, last = shape.scan(tag.lower(), len(held) - 1), held.pop()
        assert client.ask(extra) == "ERR full"
        assert client.ask(f"WITHDRAW {last.split()[1]}") == "OK"
        assert client.ask(extra).startswith("OK held ")
        assert client.ask(last) == "ERR withdrawn"

        awaited += sorted(set(shape.awaited(tag.lower(), len(held))))
        late = [f"MOVE {it} p:late@-" for it in awaited]
        assert set(client.ask_all(late)) == {"OK delivered"}, shape
        scans = late + held + [extra]
        assert event_ids(client.consume(len(scans))) == ids(scans), shape


@check(memory="64M")
def endless_corrections(_server):
    """Withdrawn scans take none of the backlog's room, and many under one id don't slow it down."""
    client, count = Client(), 3_000
    for n in range(count):
        scan = widest_scan(n).replace(name("s", n), "a", 1)
        assert client.ask_all([scan, f"WITHDRAW a {n + 1}"]) == [f"OK held {name('root', 0)}", "OK"]
    retries = [widest_scan(n).replace(name("s", n), "a", 1) for n in range(count)]
    began = time.monotonic()
    assert set(client.ask_all(retries)) == {"ERR withdrawn"}
    assert time.monotonic() - began < 10
    assert len(fill_backlog(client, noted_scan)) >= 10_000


@check(memory="64M")
def many_late_scans(_server):
    """Late scans take none of the backlog's room, and a page of the longest can be listed."""
    client = Client()
    late = sorted(widest_scan(n) for n in range(3 * PAGE))
    ids = [scan.split()[1] for scan in late]
    client.ask_all([f"MOVE w{n} p:1@{it}" for n, it in enumerate(ids)])
    assert set(client.ask_all([f"WRITEOFF {it}" for it in ids])) == {"OK lost"}
    room = len(fill_backlog(client, noted_scan))
    assert set(client.ask_all(late)) == {"OK late"}
    assert client.ask_all([f"WITHDRAW s{room - 1}", noted_scan(room)]) == ["OK", "OK held root"]
    assert client.listing(f"LATE {PAGE} {ids[PAGE - 1]}") == late[PAGE:2 * PAGE]

    # These pages can't all fit at once, but each gets a reply.
    def list_late(other):
        head = other.ask(f"LATE {PAGE}")
        if head != "ERR busy":
            assert head == f"OK {PAGE}", head
            assert [other.line() for _ in range(PAGE)] == late[:PAGE]

    others = [Client() for _ in range(24)]
    for _ in range(5):
        with ThreadPoolExecutor(len(others)) as pool:
            list(pool.map(list_late, others))


def use_up_margin(client, count):
    """Sends a chain of awaited scans, root, r1, r2 and so on. Exactly `count` have to fit."""
    chain = ["MOVE root p:0@r1"] + [f"MOVE r{n} p:0@r{n + 1}" for n in range(1, count + 1)]
    assert client.ask_all(chain) == [f"OK held r{n + 1}" for n in range(count)] + ["ERR full"]


def all_await_root():
    client = Client()
    assert len(fill_backlog(client, lambda n: f"MOVE s{n} p:{n}@root")) == 19_703
    return client


@check(memory="64M")
def lost_behind_root(_server):
    """A full backlog holds the scan that it awaits, so that what's really lost can be found."""
    client = all_await_root()
    assert client.ask("MOVE root p:0@older") == "OK held older"
    assert client.ask("MOVE t p:t@other") == "ERR full"
    assert client.listing("MISSING 10") == ["older 19703 missing"]
    assert client.listing("AWAITED 10") == ["older"]
    assert client.ask("WRITEOFF older") == "OK lost"
    assert client.consume(19_706)[:3] == ["older LOST", "root GAP p:0 older", "root MOVE p:0"]


@check(memory="64M")
def margin_used_up(server):
    """Awaited scans have a limit too, and the one that can be delivered is still taken."""
    client = all_await_root()
    use_up_margin(client, 1_019)
    server.restart()
    client = Client()
    assert client.listing("MISSING 1") == ["r1019 19703 missing"]
    assert client.ask("MOVE r1019 p:0@-") == "OK delivered"
    client.consume(20_723)


@check(memory="4G", slow=True)
def a_million_fit(_server):
    """With memory to spare, it's the count that limits the backlog."""
    assert len(fill_backlog(Client(), noted_scan)) == MAX_HELD
    assert Client().listing("MISSING 1") == [f"root {MAX_HELD} missing"]

    last = MAX_HELD // 20
    use_up_margin(Client(), last)
    assert Client().listing("MISSING 1") == [f"r{last} {MAX_HELD} missing"]
    assert Client().all_awaited() == [f"r{last}"]


run_checks()
