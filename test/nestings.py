#!/usr/bin/env -S python3 -B
"""Runs MISSING in 64M, with the containers full and nested in drawn ways."""
import random

from backlogs import fill_containers
from harness import Client, check, run_checks

draw = random.Random(6)


@check(memory="64M", cases=[(0.999, 1), (0.5, 1), (0.5, 10), (0.9, 1_000_000), (0.001, 1_000)])
def drawn_nesting(_server, share, spread):
    """However full containers are nested, MISSING counts their parcels.

    This share of the items are containers, and each item goes into one of the `spread` newest.
    """
    client, containers = Client(), ["c:ship"]

    def pack(n):
        outer = containers[-draw.randint(1, min(spread, len(containers)))]
        if draw.random() >= share:
            return f"PACK in{n} p:{n}@- {outer}@-"
        containers.append(f"c:{n}")
        return f"PACK in{n} c:{n}@- {outer}@-"

    places = [line.replace("@-", "").split()[2:] for line in fill_containers(client, pack)]
    groups = [["c:ship"]] + [[item for item, _ in draw.sample(places, k)] for k in [1, 4, 16, 16]]
    expected = []
    for n, named in enumerate(groups):
        links = " ".join(f"{item}@gap{n}" for item in named)
        assert client.ask(f"MOVE h{n} {links}") == f"OK held gap{n}"
        stuck = set(named)
        for item, outer in places:
            if outer in stuck:
                stuck.add(item)
        expected.append(f"gap{n} {sum(item.startswith('p:') for item in stuck)} missing")
    assert sorted(client.listing("MISSING 10")) == expected


run_checks()
