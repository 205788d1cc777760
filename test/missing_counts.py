#!/usr/bin/env -S python3 -B
"""That MISSING counts the parcels in full containers, with little memory."""
import random

from harness import Client, check, run_checks
from traffic import fill_containers


@check(memory="64M")
def one_held_ship(server):
    """The parcels behind one held movement are counted, though they nearly fill the containers."""
    client = Client()
    packs = [f"PACK k{n} p:{n}@- c:ship@-" for n in range(300_000)]
    assert set(client.ask_all(packs)) == {"OK delivered"}
    assert client.ask("MOVE h c:ship@gap") == "OK held gap"
    assert client.listing("MISSING 5") == ["gap 300000 missing"]
    server.restart()
    assert Client().listing("MISSING 5") == ["gap 300000 missing"]


@check(memory="64M")
def bags_of_ten(_server):
    """A parcel counts once, even if both it and its bag are named."""
    client = Client()
    packs = [f"PACK k{n} p:{n}@- c:b{n // 10}@-" for n in range(200_000)]
    packs += [f"PACK b{n} c:b{n}@- c:ship@-" for n in range(20_000)]
    assert set(client.ask_all(packs)) == {"OK delivered"}
    held = ["MOVE h c:ship@gap", "MOVE i p:7@other p:31@other c:b3@other"]
    assert client.ask_all(held) == ["OK held gap", "OK held other"]
    assert client.listing("MISSING 5") == ["gap 200000 missing", "other 11 missing"]


draw = random.Random(6)


@check(memory="64M", cases=[(0.999, 1), (0.5, 1), (0.5, 10), (0.9, 1_000_000), (0.001, 1_000)])
def drawn_nesting(_server, share, spread):
    """However full containers are nested, MISSING counts their parcels.

    This share of the items are containers, and each item goes into one of the `spread` newest.
    """
    client, containers = Client(), ["c:ship"]

    def pack(n):
        outer = containers[-draw.randint(1, min(spread, len(containers)))]
        if draw.random() >= share:
            return f"PACK in{n} p:{n}@- {outer}@-"
        containers.append(f"c:{n}")
        return f"PACK in{n} c:{n}@- {outer}@-"

    places = [line.replace("@-", "").split()[2:] for line in fill_containers(client, pack)]
    groups = [["c:ship"]] + [[item for item, _ in draw.sample(places, k)] for k in [1, 4, 16, 16]]
    expected = []
    for n, named in enumerate(groups):
        links = " ".join(f"{item}@gap{n}" for item in named)
        assert client.ask(f"MOVE h{n} {links}") == f"OK held gap{n}"
        stuck = set(named)
        for item, outer in places:
            if outer in stuck:
                stuck.add(item)
        expected.append(f"gap{n} {sum(item.startswith('p:') for item in stuck)} missing")
    assert sorted(client.listing("MISSING 10")) == expected


run_checks()
