#!/usr/bin/env -S python3 -B
"""Data that's over a limit, because the server was restarted with less memory."""
from harness import Client, MAX_HELD, check, run_checks
from traffic import Shape, boxed, event_ids, expect_written_off, fill_containers, ids, noted_scan


def hold_and_restart(server, held, memory):
    """Holds the scans, and restarts with less memory. Returns the ids that they await."""
    # Later scans can repeat this packing, and so add nothing to the containers.
    assert Client().ask("PACK first p:late@- c:late@-") == "OK delivered"
    Client().consume(1)
    replies = [f"OK held {' '.join(predecessors([scan]))}" for scan in held]
    assert Client().ask_all(held) == replies
    server.restart(memory=memory)
    return predecessors(held)


def predecessors(scans):
    links = (word for scan in scans for word in scan.split() if "@" in word)
    return list(dict.fromkeys(link.split("@")[1] for link in links))


def four_item_scan(n):
    return Shape(4, 64, 64).scan("A", n)


@check(memory="1G", cases=[(noted_scan, 150_000), (four_item_scan, 31_000)])
def backlog_released(server, scan, count):
    """A backlog that was saved with more room opens, and is released without losing a scan."""
    held = [scan(n) for n in range(count)]
    hold_and_restart(server, held, "64M")
    client = Client()
    assert client.ask(scan(count)) == "ERR full"
    assert client.ask(held[0]).startswith("OK held ")
    assert client.ask(f"WITHDRAW {held.pop().split()[1]}") == "OK"

    late = [f"PACK {it} p:late@- c:late@-" for it in predecessors(held)]
    assert set(client.ask_all(late)) == {"OK delivered"}
    assert event_ids(client.consume(len(late + held))) == ids(late + held)
    assert client.ask(scan(count)).startswith("OK ")


@check(memory="4G")
def backlog_written_off(server):
    """A write-off releases a backlog that was saved with more room."""
    held = [noted_scan(n) for n in range(150_000)]
    [root] = hold_and_restart(server, held, "64M")
    client = Client()
    assert client.ask(noted_scan(len(held))) == "ERR full"
    assert client.ask_all([f"WRITEOFF {root}"] * 2) == ["OK lost"] * 2
    assert client.ask(f"MOVE {root} p:1@never") == "OK late"
    expect_written_off(client, root, held)


@check(memory="4G")
def written_off_without_memory(server):
    """A write-off releases a backlog that takes 84% of memory, where uploads may get ERR down."""
    held = [Shape(16, 64, 64, 256, shares_predecessor=True).scan("A", n) for n in range(15_000)]
    [root] = hold_and_restart(server, held, "64M")
    client = Client()
    assert client.ask_all([f"WRITEOFF {root}"] * 2) == ["OK lost"] * 2
    expect_written_off(client, root, held)
    assert client.ask(f"MOVE {root} p:1@never") == "OK late"


@check(memory="4G", slow=True)
def awaited_without_memory(server):
    """A saved backlog that leaves no memory for other uploads still takes the one it awaits."""
    count = MAX_HELD // 2
    hold_and_restart(server, [noted_scan(n) for n in range(count)], "180M")
    for megabytes in range(177, 0, -3):
        reply = Client().ask(noted_scan(count))
        if reply != "ERR full":
            break
        server.restart(memory=f"{megabytes}M")
    assert reply == "ERR down"
    assert Client().ask("MOVE root p:late@first") == "OK delivered"
    Client().consume(count + 1)
    assert Client().ask("MOVE t p:t@other") == "OK held other"


@check(memory="128M")
def contents_unpacked(server):
    """Contents that are over their limit open, and can be counted, moved and unpacked."""
    count = len(fill_containers(Client(), boxed))
    server.restart(memory="64M")
    client = Client()
    assert client.ask_all([boxed(count), "MOVE h c:box@gap"]) == ["ERR full", "OK held gap"]
    assert client.listing("MISSING 5") == [f"gap {count} missing"]
    unpacks = [f"UNPACK u{n} p:{n:060}@- c:box@-" for n in range(count - 62_600)]
    assert set(client.ask_all(["MOVE gap p:gap@-"] + unpacks)) == {"OK delivered"}
    assert client.ask_all([boxed(count), boxed(count + 1)]) == ["OK delivered", "ERR full"]
    client.consume(2 * count + len(unpacks) + 3)


run_checks()
