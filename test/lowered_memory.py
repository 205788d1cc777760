#!/usr/bin/env -S python3 -B
"""Data that's over a limit, because the server was restarted with less memory."""
from harness import Client, MAX_HELD, check, run_checks
from traffic import Shape, boxed, check_release, event_ids, fill_containers, ids, noted_scan


def save_and_shrink(server, held):
    """Holds the scans, and restarts the server in 64M. Returns the id that they all await."""
    assert Client().ask_all(["MOVE first p:1@-", "ACK web 1"]) == ["OK delivered", "OK 1"]
    [reply] = set(Client().ask_all(held))
    server.restart(memory="64M")
    return reply.removeprefix("OK held ")


def four_item_scan(n):
    return Shape(4, 64, 64).scan("A", n)


@check(memory="1G", cases=[(noted_scan, 150_000), (four_item_scan, 31_000)])
def backlog_released(server, scan, count):
    """A backlog that was saved with more room opens, and is released without losing a scan."""
    held = [scan(n) for n in range(count)]

    # The late scans repeat this packing, so they add nothing to the containers.
    assert Client().ask("PACK first p:late@- c:late@-") == "OK delivered"
    assert all(reply.startswith("OK held ") for reply in Client().ask_all(held))
    server.restart(memory="64M")
    client = Client()
    assert client.ask(scan(count)) == "ERR full"
    assert client.ask(held[0]).startswith("OK held ")
    assert client.ask(f"WITHDRAW {held.pop().split()[1]}") == "OK"

    awaited = dict.fromkeys(word.split("@")[1] for it in held for word in it.split() if "@" in word)
    late = [f"PACK {it} p:late@- c:late@-" for it in awaited]
    assert set(client.ask_all(late)) == {"OK delivered"}
    assert event_ids(client.consume(1 + len(late + held))[1:]) == ids(late + held)
    assert client.ask(scan(count)).startswith("OK ")


@check(memory="4G")
def backlog_written_off(server):
    """So is one that was saved with more room."""
    held = [noted_scan(n) for n in range(150_000)]
    lost, client = save_and_shrink(server, held), Client()
    assert client.ask(noted_scan(len(held))) == "ERR full"
    assert client.ask_all([f"WRITEOFF {lost}"] * 2) == ["OK lost"] * 2
    assert client.ask(f"MOVE {lost} p:1@never") == "OK late"
    check_release(client, lost, held)


@check(memory="4G")
def written_off_without_memory(server):
    """This one takes about 84% of memory, so an upload may get ERR down until it's released."""
    held = [Shape(16, 64, 64, 256, shares_predecessor=True).scan("A", n) for n in range(15_000)]
    lost, client = save_and_shrink(server, held), Client()
    assert client.ask_all([f"WRITEOFF {lost}"] * 2) == ["OK lost"] * 2
    check_release(client, lost, held)
    assert client.ask(f"MOVE {lost} p:1@never") == "OK late"


@check(memory="4G", slow=True)
def awaited_without_memory(server):
    """A saved backlog that leaves no memory for other uploads still takes the one it awaits."""
    count = MAX_HELD // 2
    assert Client().ask_all(["MOVE first p:late@-", "ACK web 1"]) == ["OK delivered", "OK 1"]
    assert set(Client().ask_all([noted_scan(n) for n in range(count)])) == {"OK held root"}
    for megabytes in range(180, 0, -3):
        server.restart(memory=f"{megabytes}M")
        reply = Client().ask(noted_scan(count))
        if reply != "ERR full":
            break
    assert reply == "ERR down"
    assert Client().ask("MOVE root p:late@first") == "OK delivered"
    Client().consume(count + 1)
    assert Client().ask("MOVE t p:t@other") == "OK held other"


@check(memory="128M")
def contents_unpacked(server):
    """Contents that are over their limit open, and can be counted, moved and unpacked."""
    count = len(fill_containers(Client(), boxed))
    server.restart(memory="64M")
    client = Client()
    assert client.ask_all([boxed(count), "MOVE h c:box@gap"]) == ["ERR full", "OK held gap"]
    assert client.listing("MISSING 5") == [f"gap {count} missing"]
    unpacks = [f"UNPACK u{n} p:{n:060}@- c:box@-" for n in range(count - 62_600)]
    assert set(client.ask_all(["MOVE gap p:gap@-"] + unpacks)) == {"OK delivered"}
    assert client.ask_all([boxed(count), boxed(count + 1)]) == ["OK delivered", "ERR full"]
    client.consume(2 * count + len(unpacks) + 3)


run_checks()
