#!/usr/bin/env -S python3 -B
"""Runs the built server in 64M, with its containers or its backlog at their limits."""
from concurrent.futures import ThreadPoolExecutor

from backlogs import fill_backlog, fill_containers
from harness import Client, check, run_checks


def boxed(n):
    return f"PACK k{n} p:{n:060}@- c:box@-"


@check(memory="64M")
def one_full_box(server):
    """Full containers refuse another parcel unless it's awaited, and all else goes on."""
    client = Client()
    count = len(fill_containers(client, boxed))
    scans = [boxed(0)] + [f"MOVE m{n} c:box@-" for n in range(5)] + ["MOVE v p:new@-"]
    assert set(client.ask_all(scans)) == {"OK delivered"}
    client.consume(6 * count + 6, page_size=500)

    server.restart()
    client = Client()
    assert client.ask(boxed(count)) == "ERR full"
    assert client.ask_all([f"UNPACK u p:{0:060}@- c:box@-", boxed(count)]) == ["OK delivered"] * 2

    root = f"PACK root p:{count + 1:060}@- c:box@-"
    assert client.ask_all([root, "STATUS root"]) == ["ERR full", "ERR absent"]
    assert client.ask("MOVE w p:w@root") == "OK held root"
    assert client.ask_all([root, "STATUS w"]) == ["OK delivered"] * 2


@check(memory="64M")
def depots_race(_server):
    """Depots that pack at once get exactly the room that README.md gives, between them."""
    def depot(first):
        return len(fill_containers(Client(), lambda n: boxed(first + 6 * n)))

    with ThreadPoolExecutor(6) as pool:
        assert sum(pool.map(depot, range(6))) == 62_601


@check(memory="128M")
def packed_with_more_memory(server):
    """Contents that are over their limit open, and can be counted, moved and unpacked."""
    count = len(fill_containers(Client(), boxed))
    server.restart(memory="64M")
    client = Client()
    assert client.ask_all([boxed(count), "MOVE h c:box@gap"]) == ["ERR full", "OK held gap"]
    assert client.listing("MISSING 5") == [f"gap {count} missing"]
    unpacks = [f"UNPACK u{n} p:{n:060}@- c:box@-" for n in range(count - 62_600)]
    assert set(client.ask_all(["MOVE gap p:gap@-"] + unpacks)) == {"OK delivered"}
    assert client.ask_all([boxed(count), boxed(count + 1)]) == ["OK delivered", "ERR full"]
    client.consume(2 * count + len(unpacks) + 3)


@check(memory="64M")
def one_held_ship(server):
    """The parcels behind one held movement are counted, though they nearly fill the containers."""
    client = Client()
    packs = [f"PACK k{n} p:{n}@- c:ship@-" for n in range(300_000)]
    assert set(client.ask_all(packs)) == {"OK delivered"}
    assert client.ask("MOVE h c:ship@gap") == "OK held gap"
    assert client.listing("MISSING 5") == ["gap 300000 missing"]
    server.restart()
    assert Client().listing("MISSING 5") == ["gap 300000 missing"]


@check(memory="64M")
def bags_of_ten(_server):
    """A parcel counts once, even if both it and its bag are named."""
    client = Client()
    packs = [f"PACK k{n} p:{n}@- c:b{n // 10}@-" for n in range(200_000)]
    packs += [f"PACK b{n} c:b{n}@- c:ship@-" for n in range(20_000)]
    assert set(client.ask_all(packs)) == {"OK delivered"}
    held = ["MOVE h c:ship@gap", "MOVE i p:7@other p:31@other c:b3@other"]
    assert client.ask_all(held) == ["OK held gap", "OK held other"]
    assert client.listing("MISSING 5") == ["gap 200000 missing", "other 11 missing"]


def all_await_root():
    client = Client()
    assert len(fill_backlog(client, lambda n: f"MOVE s{n} p:{n}@root")) == 19_703
    return client


@check(memory="64M")
def lost_behind_root(_server):
    """A full backlog holds the scan that it awaits, so that what's really lost can be found."""
    client = all_await_root()
    assert client.ask("MOVE root p:0@older") == "OK held older"
    assert client.ask("MOVE t p:t@other") == "ERR full"
    assert client.listing("MISSING 10") == ["older 19703 missing"]
    assert client.listing("AWAITED 10") == ["older"]
    assert client.ask("WRITEOFF older") == "OK lost"
    assert client.consume(19_706)[:3] == ["older LOST", "root GAP p:0 older", "root MOVE p:0"]


@check(memory="64M")
def margin_used_up(server):
    """Awaited scans have a limit too, and the one that can be delivered is still taken."""
    client = all_await_root()
    chain = ["MOVE root p:0@r1"] + [f"MOVE r{n} p:0@r{n + 1}" for n in range(1, 1_020)]
    assert client.ask_all(chain) == [f"OK held r{n}" for n in range(1, 1_020)] + ["ERR full"]
    server.restart()
    client = Client()
    assert client.listing("MISSING 1") == ["r1019 19703 missing"]
    assert client.ask("MOVE r1019 p:0@-") == "OK delivered"
    client.consume(20_723)


run_checks()
