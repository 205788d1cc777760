#!/usr/bin/env -S python3 -B
"""Runs the built server with write-offs that release large backlogs, and with many late scans."""
import time
from concurrent.futures import ThreadPoolExecutor

from backlogs import Shape, fill_backlog, name, noted_scan, widest_scan
from harness import PAGE, SCANS, Client, check, run_checks


def events_of(moves):
    """The events of these movements, once all of their predecessors have been written off."""
    events = []
    for move in sorted(moves):
        head, dashes, note = move.partition(" -- ")
        _, scan, *links = head.split()
        events += [f"{scan} GAP {link.replace('@', ' ')}{dashes}{note}" for link in links]
        events.append(f"{scan} MOVE {links[0].split('@')[0]}{dashes}{note}")
    return events


def check_release(client, lost, held):
    expected = [f"{lost} LOST"] + events_of(held)
    assert client.consume(len(expected)) == expected


@check(memory="4G")
def during_a_movement(_server):
    """A write-off's event isn't among those of a movement that takes many writes."""
    depot, desk, count = Client(), Client(), 50_000
    packs = [f"PACK in{n} p:{n}@- c:ship@-" for n in range(count)]
    assert set(depot.ask_all(packs)) == {"OK delivered"}
    assert depot.ask("MOVE h p:h@x") == "OK held x"
    assert depot.ask("MOVE go c:ship@-") == "OK delivered"
    assert desk.ask("WRITEOFF x") == "OK lost"
    events = desk.consume(2 * count + 4)
    assert sorted(events[count + 1:-3]) == sorted(f"go CARRY p:{n} c:ship" for n in range(count))
    assert events[-3:] == ["x LOST", "h GAP p:h x", "h MOVE p:h"]


@check(memory="4G")
def many_waiting(_server):
    """A page of the scans that await one id is quick however many do, and all are released."""
    client = Client()
    held = [f"MOVE s{n} p:{n}@root" for n in range(SCANS)]
    assert set(client.ask_all(held)) == {"OK held root"}
    began = time.monotonic()
    page = client.listing(f"WAITING root {PAGE} s5")
    assert time.monotonic() - began < 1
    assert page == sorted(scan for scan in held if scan >= "MOVE s50 ")[:PAGE]
    assert client.ask("WRITEOFF root") == "OK lost"
    check_release(client, "root", held)


@check(memory="64M")
def widest_scans(server):
    """A full backlog of scans with the most gaps is released, despite a kill."""
    client, root = Client(), name("root", 0)
    held = fill_backlog(client, widest_scan)
    assert len(held) == 574
    assert client.listing(f"WAITING {root} {PAGE}") == sorted(held)
    assert client.ask(f"WRITEOFF {root}") == "OK lost"
    server.restart()
    check_release(Client(), root, held)


def save_and_shrink(server, held):
    """Holds the scans, and restarts the server in 64M. Returns the id that they all await."""
    assert Client().ask_all(["MOVE first p:1@-", "ACK web 1"]) == ["OK delivered", "OK 1"]
    [reply] = set(Client().ask_all(held))
    server.restart(memory="64M")
    return reply.removeprefix("OK held ")


@check(memory="4G")
def saved_over_limit(server):
    """So is one that was saved with more room."""
    held = [noted_scan(n) for n in range(150_000)]
    lost, client = save_and_shrink(server, held), Client()
    assert client.ask(noted_scan(len(held))) == "ERR full"
    assert client.ask_all([f"WRITEOFF {lost}"] * 2) == ["OK lost"] * 2
    assert client.ask(f"MOVE {lost} p:1@never") == "OK late"
    check_release(client, lost, held)


@check(memory="4G")
def saved_without_memory(server):
    """This one takes about 84% of memory, so an upload may get ERR down until it's released."""
    held = [Shape(16, 64, 64, 256, shares_predecessor=True).scan("A", n) for n in range(15_000)]
    lost, client = save_and_shrink(server, held), Client()
    assert client.ask_all([f"WRITEOFF {lost}"] * 2) == ["OK lost"] * 2
    check_release(client, lost, held)
    assert client.ask(f"MOVE {lost} p:1@never") == "OK late"


@check(memory="64M")
def many_late_scans(_server):
    """Late scans take none of the backlog's room, and a page of the longest can be listed."""
    client = Client()
    late = sorted(widest_scan(n) for n in range(3 * PAGE))
    ids = [scan.split()[1] for scan in late]
    client.ask_all([f"MOVE w{n} p:1@{it}" for n, it in enumerate(ids)])
    assert set(client.ask_all([f"WRITEOFF {it}" for it in ids])) == {"OK lost"}
    room = len(fill_backlog(client, noted_scan))
    assert set(client.ask_all(late)) == {"OK late"}
    assert client.ask_all([f"WITHDRAW s{room - 1}", noted_scan(room)]) == ["OK", "OK held root"]
    assert client.listing(f"LATE {PAGE} {ids[PAGE - 1]}") == late[PAGE:2 * PAGE]

    # These pages can't all fit at once, but each gets a reply.
    def list_late(other):
        head = other.ask(f"LATE {PAGE}")
        if head != "ERR busy":
            assert head == f"OK {PAGE}", head
            assert [other.line() for _ in range(PAGE)] == late[:PAGE]

    others = [Client() for _ in range(24)]
    for _ in range(5):
        with ThreadPoolExecutor(len(others)) as pool:
            list(pool.map(list_late, others))


run_checks()
