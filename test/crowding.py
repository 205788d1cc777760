#!/usr/bin/env -S python3 -B
"""Runs the built server in 64M, with its containers or its backlog at their limits."""
from backlogs import fill_containers
from harness import Client, Server, timed


def boxed(n):
    return f"PACK k{n} p:{n:060}@- c:box@-"


def one_full_box(server):
    """Full containers refuse another parcel unless it's awaited, and all else goes on."""
    client = Client()
    count = len(fill_containers(client, boxed))
    scans = [boxed(0)] + [f"MOVE m{n} c:box@-" for n in range(5)] + ["MOVE v p:new@-"]
    assert set(client.ask_all(scans)) == {"OK delivered"}
    client.consume(6 * count + 6, page_size=500)

    server.restart()
    client = Client()
    assert client.ask(boxed(count)) == "ERR full"
    assert client.ask_all([f"UNPACK u p:{0:060}@- c:box@-", boxed(count)]) == ["OK delivered"] * 2

    root = f"PACK root p:{count + 1:060}@- c:box@-"
    assert client.ask_all([root, "STATUS root"]) == ["ERR full", "ERR absent"]
    assert client.ask("MOVE w p:w@root") == "OK held root"
    assert client.ask_all([root, "STATUS w"]) == ["OK delivered"] * 2


def main():
    for check in [one_full_box]:
        with Server(f"crowding.{check.__name__}", STET_MEMORY="64M") as server:
            with timed(check.__name__):
                check(server)


main()
