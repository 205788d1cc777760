#!/usr/bin/env -S python3 -B
"""Runs the built server with little memory."""
from harness import MAX_HELD, PAGE, Client, Server


def check_every_question():
    """Each is answered on one connection. Returns the commands that there was no memory for."""
    client, refused = Client(), []
    for command, is_right in [
        ("MISSING", lambda n, line: line.endswith(" 1 missing")),
        ("ASIDE", lambda n, line: line.startswith(f"loop{n:03} into_itself ")),
        ("READ web", lambda n, line: line.startswith(f"{n + 1} done{n} MOVE ")),
    ]:
        head = client.ask(f"{command} {PAGE}")
        if head == "ERR busy":
            refused.append(command)
            lines = [] if command == "MISSING" else client.listing(f"{command} 10")
        else:
            assert head == f"OK {PAGE}", head
            lines = [client.line() for _ in range(PAGE)]
        assert all(is_right(n, line) for n, line in enumerate(lines))
        assert client.ask("STATUS s0") == "OK held gap0"
    return refused


def memory_runs_out():
    """The backlog grows until the server has no memory for more."""
    depot, note = Client(), "n" * 200
    links = " ".join(f"p:{n:064}@-" for n in range(16))
    depot.ask_all([f"PACK loop{n:03} c:1@- c:1@- -- {note}" for n in range(PAGE)])
    depot.ask_all([f"MOVE done{n} {links} -- {note}" for n in range(PAGE)])
    refusals = []
    for first in range(0, MAX_HELD, 50):
        scans = [f"MOVE s{n} p:{n}@gap{n} -- {note}" for n in range(first, first + 50)]
        if "ERR down" in depot.ask_all(scans):
            break
        if first % 10_000 == PAGE:
            refusals.append(check_every_question())
    assert refusals[0] == [] and "MISSING" in check_every_question()


def connections_run_out():
    """A client that there's no room for is told so, and the others carry on."""
    clients = []
    for _ in range(64):
        client = Client()
        reply = client.ask("STATUS s0")
        if reply != "ERR absent":
            break
        clients.append(client)
    assert reply == "ERR busy" and len(clients) >= 16
    assert all(client.ask("MOVE s0 p:0@-") == "OK delivered" for client in clients)


def main():
    with Server("small", STET_MEMORY="64M"):
        memory_runs_out()
    with Server("crowded", STET_MEMORY="64M"):
        connections_run_out()


main()
