#!/usr/bin/env -S python3 -B
"""Runs the built server in 64M with its containers full, of drawn names and drawn nesting."""
import random
import string

from backlogs import fill_backlog, fill_containers
from harness import MAX_HELD, SCANS, Client, Server, timed

# Enough for the store's caches to take all that they can, when there's time for that.
EVENTS = 5_000_000 if SCANS == MAX_HELD else 100_000

draw = random.Random(5)


def letters(count):
    """The store can't compress these. They have no dot, so they can't be a name that does."""
    return "".join(draw.choices(string.ascii_letters + string.digits, k=count))


def full_ship(parcel_size, bag_size, bag_count):
    """Whatever the names are like, the contents can be moved, read about and unpacked."""
    client = Client()
    bags = [f"c:{letters(bag_size)}" for _ in range(bag_count)]
    loads = [f"PACK load{n} {bag}@- c:ship.@-" for n, bag in enumerate(bags)]
    assert set(client.ask_all(loads)) == {"OK delivered"}
    packs = fill_containers(
        client, lambda n: f"PACK in{n} p:{letters(parcel_size)}@- {draw.choice(bags)}@-"
    )
    parcels = sorted({pack.split()[2].removesuffix("@-") for pack in packs})
    fill_backlog(client, lambda n: f"MOVE {letters(64)} p:{n:05}.@gap -- {letters(256)}")

    end = len(loads) + len(packs)
    for n in range(EVENTS // len(parcels)):
        assert client.ask(f"MOVE sail{n} c:ship.@-") == "OK delivered"
        end += 1 + len(parcels)
    note = letters(256)
    assert client.ask(f"MOVE dock c:ship.@- -- {note}") == "OK delivered"
    assert client.ask(f"ACK web {end}") == f"OK {end}"
    events = client.consume(1 + len(parcels))
    assert sorted(events[1:]) == [f"dock CARRY {it} c:ship. -- {note}" for it in parcels]

    unpacks = [f"UNPACK out{n} {it}@- c:ship.@-" for n, it in enumerate(parcels[::10])]
    assert set(client.ask_all(unpacks)) == {"OK delivered"}
    again = [f"PACK again{n} {it}@- {bags[0]}@-" for n, it in enumerate(parcels[::10])]
    assert set(client.ask_all(again)) == {"OK delivered"}
    assert client.ask(f"PACK extra {parcels[0]}@- {bags[0]}@-") == "ERR full"


def drawn_nesting(share, spread):
    """However full containers are nested, MISSING counts their parcels.

    This share of the items are containers, and each item goes into one of the `spread` newest.
    """
    client, containers = Client(), ["c:ship"]

    def pack(n):
        outer = containers[-draw.randint(1, min(spread, len(containers)))]
        if draw.random() >= share:
            return f"PACK in{n} p:{n}@- {outer}@-"
        containers.append(f"c:{n}")
        return f"PACK in{n} c:{n}@- {outer}@-"

    places = [line.replace("@-", "").split()[2:] for line in fill_containers(client, pack)]
    groups = [["c:ship"]] + [[item for item, _ in draw.sample(places, k)] for k in [1, 4, 16, 16]]
    expected = []
    for n, named in enumerate(groups):
        links = " ".join(f"{item}@gap{n}" for item in named)
        assert client.ask(f"MOVE h{n} {links}") == f"OK held gap{n}"
        stuck = set(named)
        for item, outer in places:
            if outer in stuck:
                stuck.add(item)
        expected.append(f"gap{n} {sum(item.startswith('p:') for item in stuck)} missing")
    assert sorted(client.listing("MISSING 10")) == expected


def main():
    shapes = [(5, 4, 1_000), (64, 64, 10_000)]
    shapes += [(draw.randint(4, 64), draw.randint(1, 64), draw.choice([1, 10_000])) for _ in "ab"]
    for n, shape in enumerate(shapes):
        with Server(f"contents{n}", STET_MEMORY="64M"), timed(f"full_ship{shape}"):
            full_ship(*shape)
    for n, shape in enumerate([(0.999, 1), (0.5, 1), (0.5, 10), (0.9, MAX_HELD), (0.001, 1_000)]):
        with Server(f"nesting{n}", STET_MEMORY="64M"), timed(f"drawn_nesting{shape}"):
            drawn_nesting(*shape)


main()
