#!/usr/bin/env -S python3 -B
"""That MISSING is right and quick, on large backlogs of several shapes."""
import random
import time
from collections import Counter

from harness import Client, PAGE, SCANS, check, run_checks, timed


@check()
def full_trailers(_server):
    """A hundred trailers are being unloaded, and each parcel waits for a scan of its own."""
    client = Client()
    numbers = range(SCANS // 2)
    loads = [f"PACK in{n} p:{n}@- c:{n % 100}@-" for n in numbers]
    assert set(client.ask_all(loads)) == {"OK delivered"}
    scans = [f"UNPACK out{n} p:{n}@gap{n} c:{n % 100}@-" for n in numbers]
    assert all(reply.startswith("OK held") for reply in client.ask_all(scans))
    with timed(f"rank {len(scans):,} missing scans in full trailers"):
        counts = [int(line.split()[1]) for line in client.listing(f"MISSING {PAGE}")]
        assert counts == [len(numbers) // 100] * PAGE


@check()
def drawn_contents(_server):
    """However the containers are filled and nested, it adds little to the time for a ranking."""
    draw, client = random.Random(1), Client()
    containers, numbers = 200, range(150_000)
    named = [draw.randrange(containers) for _ in numbers]
    scans = [
        f"{draw.choice(['PACK', 'UNPACK', 'MOVE'])} s{n} p:{n}@gap{n} c:{named[n]}@-"
        for n in numbers
    ]
    assert all(reply.startswith("OK held") for reply in client.ask_all(scans))

    def rank():
        began = time.monotonic()
        lines = [line.split() for line in client.listing(f"MISSING {PAGE}")]
        return time.monotonic() - began, [(int(gap[3:]), int(count)) for gap, count, _ in lines]

    when_empty, _ = rank()

    around = [{0}]  # each container, and those that it's inside
    packs = []
    for inner in range(1, containers):
        outer = draw.randrange(max(inner - 20, 0), inner)
        around.append(around[outer] | {inner})
        packs.append(f"PACK nest{inner} c:{inner}@- c:{outer}@-")
    places = [draw.randrange(containers) for _ in numbers]
    packs += [f"PACK in{n} p:{n}@- c:{places[n]}@-" for n in numbers]
    assert set(client.ask_all(packs)) == {"OK delivered"}
    with timed(f"rank {len(scans):,} missing scans in drawn containers"):
        when_full, listed = rank()
    assert when_full < 4 * when_empty + 1, f"{when_full:.1f} s, and {when_empty:.1f} s when empty"

    inside = Counter(outer for place in places for outer in around[place])
    counts = [inside[named[n]] + (named[n] not in around[places[n]]) for n in numbers]
    assert [count for _, count in listed] == sorted(counts, reverse=True)[:PAGE]
    assert all(count == counts[n] for n, count in listed)


@check()
def loading_one_ship(_server):
    """Each parcel's first scan is missing. It's scanned once more, and then put on the ship."""
    client = Client()
    numbers = range(SCANS // 2)
    scans = [f"MOVE sort{n} p:{n}@gap{n}" for n in numbers]
    scans += [f"PACK in{n} p:{n}@sort{n} c:ship@{f'in{n - 1}' if n else '-'}" for n in numbers]
    assert all(reply.startswith("OK held") for reply in client.ask_all(scans))
    with timed(f"rank {len(numbers):,} missing scans that each lead to one chain"):
        expected = [f"gap{n} {len(numbers) - n} missing" for n in range(PAGE)]
        assert client.listing(f"MISSING {PAGE}") == expected


@check(cases=[("backward",), ("shuffled",)])
def drawn_histories(_server, order):
    """However the parcels' scans lead to the ship, ranking them is about as quick as uploading."""
    draw, client = random.Random(2), Client()
    count = 80_000
    names = sorted((f"{n:06}" for n in range(count)), reverse=order == "backward")
    if order == "shuffled":
        draw.shuffle(names)
    scans, loaded = [], "-"
    for name in names:
        previous = f"gap{name}"
        for hop in range(draw.randint(0, 3)):
            scans.append(f"MOVE s{name}.{hop} p:{name}@{previous}")
            previous = f"s{name}.{hop}"
        scans.append(f"PACK s{name} p:{name}@{previous} c:ship@{loaded}")
        loaded = f"s{name}"

    began = time.monotonic()
    assert all(reply.startswith("OK held") for reply in client.ask_all(scans))
    uploaded = time.monotonic()
    with timed(f"rank {count:,} missing scans with drawn histories, and ids {order}"):
        expected = [f"gap{names[n]} {count - n} missing" for n in range(PAGE)]
        assert client.listing(f"MISSING {PAGE}") == expected
    uploading, ranking = uploaded - began, time.monotonic() - uploaded
    assert ranking < uploading + 1, f"{ranking:.1f} s, and {uploading:.1f} s to upload"


run_checks()
