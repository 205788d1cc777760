#!/usr/bin/env -S python3 -B
"""The limit on the contents of containers, and that there's memory to work with them."""
import random
import string
from concurrent.futures import ThreadPoolExecutor

from harness import Client, check, run_checks
from traffic import boxed, fill_backlog, fill_containers


@check(memory="64M")
def one_full_box(server):
    """Full containers refuse another parcel unless it's awaited, and all else goes on."""
    client = Client()
    count = len(fill_containers(client, boxed))
    scans = [boxed(0)] + [f"MOVE m{n} c:box@-" for n in range(5)] + ["MOVE v p:new@-"]
    assert set(client.ask_all(scans)) == {"OK delivered"}
    client.consume(6 * count + 6, page_size=500)

    server.restart()
    client = Client()
    assert client.ask(boxed(count)) == "ERR full"
    assert client.ask_all([f"UNPACK u p:{0:060}@- c:box@-", boxed(count)]) == ["OK delivered"] * 2

    root = f"PACK root p:{count + 1:060}@- c:box@-"
    assert client.ask_all([root, "STATUS root"]) == ["ERR full", "ERR absent"]
    assert client.ask("MOVE w p:w@root") == "OK held root"
    assert client.ask_all([root, "STATUS w"]) == ["OK delivered"] * 2


@check(memory="64M")
def depots_race(_server):
    """Depots that pack at once get exactly the room that README.md gives, between them."""
    def depot(first):
        return len(fill_containers(Client(), lambda n: boxed(first + 6 * n)))

    with ThreadPoolExecutor(6) as pool:
        assert sum(pool.map(depot, range(6))) == 62_601


@check(memory="64M")
def lifted_into_a_longer_name(_server):
    """A LIFT needs room for the container that it names, though its item may then count as more."""
    client, count = Client(), 62_599
    packs = [f"PACK t c:b@- c:{'L' * 64}@-"] + [boxed(n) for n in range(count)]
    assert set(client.ask_all(packs)) == {"OK delivered"}

    # That leaves 408 bytes of room, and this parcel will count as 512.
    assert client.ask(f"LIFT l p:{count:060}@- c:b@-") == "OK delivered"
    assert client.ask("PACK z p:1@- c:box@-") == "ERR full"
    assert client.ask(f"UNPACK u p:{count:060}@- c:b@-") == "OK delivered"
    assert client.ask("PACK z p:1@- c:box@-") == "OK delivered"


draw = random.Random(5)

# The size of a parcel's name, the size of a bag's, and the number of bags.
SHIPS = [(5, 4, 1_000), (64, 64, 10_000)]
SHIPS += [(draw.randint(4, 64), draw.randint(1, 64), draw.choice([1, 10_000])) for _ in range(2)]


def letters(count):
    """The store can't compress these. They have no dot, so they can't be a name that does."""
    return "".join(draw.choices(string.ascii_letters + string.digits, k=count))


@check(memory="64M", cases=[(*ship, 100_000) for ship in SHIPS])
@check(memory="64M", cases=[(*ship, 5_000_000) for ship in SHIPS], slow=True)
def full_ship(_server, parcel_size, bag_size, bag_count, feed_size):
    """Beside a full backlog, full containers can be moved, counted and unpacked, with any names.

    A feed of five million events is enough for the store's caches to take all that they can.
    """
    client = Client()
    bags = [f"c:{letters(bag_size)}" for _ in range(bag_count)]
    loads = [f"PACK load{n} {bag}@- c:ship.@-" for n, bag in enumerate(bags)]
    assert set(client.ask_all(loads)) == {"OK delivered"}
    packs = fill_containers(
        client, lambda n: f"PACK in{n} p:{letters(parcel_size)}@- {draw.choice(bags)}@-"
    )
    parcels = sorted({pack.split()[2].removesuffix("@-") for pack in packs})

    # These take the most memory for what they count as, and the second lot use up the margin.
    assert client.ask("MOVE h c:ship.@gap") == "OK held gap"
    held = fill_backlog(client, lambda n: f"MOVE {letters(64)} p:{n}.@a{n} -- {letters(256)}")
    margin = fill_backlog(client, lambda n: f"MOVE a{n} p:{n}.@b{n} -- {letters(256)}")

    end = len(loads) + len(packs)
    for n in range(feed_size // len(parcels)):
        assert client.ask(f"MOVE sail{n} c:ship.@-") == "OK delivered"
        end += 1 + len(parcels)
    note = letters(256)
    assert client.ask(f"MOVE dock c:ship.@- -- {note}") == "OK delivered"
    assert client.ask(f"ACK web {end}") == f"OK {end}"
    events = client.consume(1 + len(parcels))
    assert sorted(events[1:]) == [f"dock CARRY {it} c:ship. -- {note}" for it in parcels]

    assert client.listing("MISSING 1") == [f"gap {len(parcels)} missing"]
    missing = [f"b{n}" if n < len(margin) else f"a{n}" for n in range(len(held))]
    assert client.all_awaited() == sorted(missing) + ["gap"]

    unpacks = [f"UNPACK out{n} {it}@- c:ship.@-" for n, it in enumerate(parcels[::10])]
    assert set(client.ask_all(unpacks)) == {"OK delivered"}
    again = [f"PACK again{n} {it}@- {bags[0]}@-" for n, it in enumerate(parcels[::10])]
    assert set(client.ask_all(again)) == {"OK delivered"}
    assert client.ask(f"PACK extra {parcels[0]}@- {bags[0]}@-") == "ERR full"

    assert set(client.ask_all([f"MOVE {it} p:late.@-" for it in missing])) == {"OK delivered"}
    client.consume(len(unpacks + again + missing + margin + held))


run_checks()
