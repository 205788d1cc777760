#!/usr/bin/env -S python3 -B
"""Containers that are nested SCANS deep."""
import time

from harness import Client, PAGE, PROMPT, SCANS, check, consumer_is_served, run_checks, timed


def nest_deeply(client):
    """Packs p:deep into c:d0, that into c:d1 and so on, SCANS deep, and consumes the events."""
    scans = ["PACK d0 p:deep@- c:d0@-"]
    scans += [f"PACK d{n} c:d{n - 1}@d{n - 1} c:d{n}@-" for n in range(1, SCANS)]
    assert set(client.ask_all(scans)) == {"OK delivered"}
    client.consume(SCANS)


@check()
@consumer_is_served()
def moved_at_depth(_server):
    """The outermost container carries the innermost parcel, and can't go in beside it."""
    client = Client()
    top = f"c:d{SCANS - 1}@d{SCANS - 1}"
    with timed(f"nest {SCANS:,} containers, and move them"):
        nest_deeply(client)
        assert client.ask(f"PACK loop {top} c:d0@d1") == "OK aside into_own_contents"
        assert client.ask(f"MOVE lift {top}") == "OK delivered"
        assert client.consume(2)[-1] == f"lift CARRY p:deep c:d{SCANS - 1}"


@check()
def lifted_from_depth(_server):
    """A parcel is lifted through as many containers as there are scans, a level at a time."""
    client, top = Client(), SCANS - 1
    nest_deeply(client)
    with timed(f"lift full containers at a depth of {SCANS:,}"):
        assert client.ask(f"LIFT loop c:d{top}@- c:d0@-") == "OK aside into_own_contents"
        assert client.ask("LIFT stay c:d0@- c:d0@-") == "OK delivered"

    with timed("lift a parcel out to the last of them"):
        lifts = [f"LIFT up{n} p:deep@- c:d{n}@-" for n in range(top)]
        assert set(client.ask_all(lifts)) == {"OK delivered"}
    moves = [f"MOVE inner c:d{top - 1}@-", f"MOVE outer c:d{top}@-"]
    assert set(client.ask_all(moves)) == {"OK delivered"}
    assert client.consume(SCANS + 3)[-3:] == [
        f"inner MOVE c:d{top - 1}",
        f"outer MOVE c:d{top}",
        f"outer CARRY p:deep c:d{top}",
    ]


@check()
@consumer_is_served()
def parcels_into_deep_bag(_server):
    """A release that packs many parcels into the innermost container is quick."""
    client = Client()
    nest_deeply(client)
    scans = [f"PACK fill{n} p:fill{n}@late c:d0@-" for n in range(2 * PAGE)]
    assert set(client.ask_all(scans)) == {"OK held late"}
    began = time.monotonic()
    with timed(f"pack {len(scans):,} parcels at that depth"):
        assert client.ask("MOVE late p:late@-") == "OK delivered"
        client.consume(1 + len(scans))
    assert time.monotonic() - began < PROMPT


@check()
def slowest_steps(server):
    """The server shuts down amid scans that each have to climb through every container."""
    client = Client()
    nest_deeply(client)
    bags = range(5 * PAGE)
    fills = [f"PACK put{n} p:put{n}@- c:put{n}@-" for n in bags]
    assert set(client.ask_all(fills)) == {"OK delivered"}
    scans = [f"PACK sink{n} c:put{n}@later c:d0@-" for n in bags]
    assert set(client.ask_all(scans)) == {"OK held later"}
    with timed(f"begin to pack {len(scans):,} full bags at that depth"), consumer_is_served():
        assert client.ask("MOVE later p:later@-") == "OK delivered"
        time.sleep(1)
    server.process.terminate()
    assert server.process.wait(10) == 0


run_checks()
