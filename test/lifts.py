#!/usr/bin/env -S python3 -B
"""Runs the built server with a large backlog of lifts, and with lifts at a great depth."""
from harness import SCANS, Client, check, run_checks, timed


@check()
def split_bag(server):
    """Loading a bag on a truck releases a lift for each of its parcels, despite a kill."""
    client, parcels = Client(), range(SCANS)
    assert set(client.ask_all([f"PACK in{n} p:{n}@- c:bag@-" for n in parcels])) == {"OK delivered"}
    lifts = [f"LIFT out{n} p:{n}@in{n} c:bag@load" for n in parcels]
    assert set(client.ask_all(lifts)) == {"OK held load"}
    assert client.listing("MISSING 10") == [f"load {SCANS} missing"]

    with timed(f"release {SCANS:,} lifts, be killed, and consume them"):
        assert client.ask("PACK load c:bag@- c:truck@-") == "OK delivered"
        server.restart()
        client = Client()
        events = client.consume(2 * SCANS + 1)
    assert sorted(events[SCANS + 1:]) == sorted(f"out{n} LIFT p:{n} c:bag" for n in parcels)

    scans = ["UNPACK off c:bag@load c:truck@load", "MOVE bin c:bag@off", "MOVE go c:truck@off"]
    assert set(client.ask_all(scans)) == {"OK delivered"}
    events = client.consume(SCANS + 3)
    assert events[:3] == ["off UNPACK c:bag c:truck", "bin MOVE c:bag", "go MOVE c:truck"]
    assert sorted(events[3:]) == sorted(f"go CARRY p:{n} c:truck" for n in parcels)


@check()
def deep_nesting(_server):
    """A parcel is lifted through as many containers as there are scans, a level at a time."""
    client, top = Client(), SCANS - 1
    scans = ["PACK d0 p:deep@- c:d0@-"]
    scans += [f"PACK d{n} c:d{n - 1}@d{n - 1} c:d{n}@-" for n in range(1, SCANS)]
    assert set(client.ask_all(scans)) == {"OK delivered"}
    with timed(f"lift full containers at a depth of {SCANS:,}"):
        assert client.ask(f"LIFT loop c:d{top}@- c:d0@-") == "OK aside into_own_contents"
        assert client.ask("LIFT stay c:d0@- c:d0@-") == "OK delivered"

    with timed("lift a parcel out to the last of them"):
        lifts = [f"LIFT up{n} p:deep@- c:d{n}@-" for n in range(top)]
        assert set(client.ask_all(lifts)) == {"OK delivered"}
    moves = [f"MOVE inner c:d{top - 1}@-", f"MOVE outer c:d{top}@-"]
    assert set(client.ask_all(moves)) == {"OK delivered"}
    assert client.consume(2 * SCANS + 3)[-3:] == [
        f"inner MOVE c:d{top - 1}",
        f"outer MOVE c:d{top}",
        f"outer CARRY p:deep c:d{top}",
    ]


run_checks()
