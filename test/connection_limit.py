#!/usr/bin/env -S python3 -B
"""The limit on connections."""
from harness import Client, check, run_checks


@check(memory="64M")
def connections_run_out(_server):
    """A client that there's no room for is told so, and the others carry on."""
    clients = []
    for _ in range(64):
        client = Client()
        reply = client.ask("STATUS s0")
        if reply != "ERR absent":
            break
        clients.append(client)
    assert reply == "ERR busy" and len(clients) >= 16
    assert all(client.ask("MOVE s0 p:0@-") == "OK delivered" for client in clients)


run_checks()
