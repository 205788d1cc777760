#!/usr/bin/env -S python3 -B
"""Runs the built server with little memory."""
import random
import time
from concurrent.futures import ThreadPoolExecutor

from backlogs import Shape, fill_backlog, name, noted_scan, widest_scan
from harness import MAX_HELD, PAGE, SCANS, Client, Server, timed


def ids(scans):
    return sorted(scan.split()[1] for scan in scans)


def event_ids(events):
    return sorted(event.split()[0] for event in events)


def one_late_depot(_server):
    """A backlog that has no more room still takes the scan that it awaits."""
    client = Client()
    held = fill_backlog(client, noted_scan)
    assert len(held) >= 10_000
    assert client.ask(noted_scan(0)) == "OK held root"
    assert client.listing("MISSING 1") == [f"root {len(held)} missing"]
    assert client.ask("PACK root p:0@- c:b@-") == "OK delivered"
    events = client.consume(len(held) + 1)
    assert events[0] == "root PACK p:0 c:b" and event_ids(events[1:]) == ids(held)
    assert client.ask("MOVE t p:t@other") == "OK held other"


def widest_scans(server):
    """So does one whose scans reach every limit, after a restart."""
    held = fill_backlog(Client(), widest_scan)
    server.restart()
    client = Client()
    assert client.ask(widest_scan(len(held))) == "ERR full"
    assert client.ask(f"PACK {name('root', 0)} p:0@- c:b@-") == "OK delivered"
    assert event_ids(client.consume(len(held) + 1)[1:]) == ids(held)


def endless_corrections(_server):
    """Withdrawn scans take none of the backlog's room, and many under one id don't slow it down."""
    client, count = Client(), 3_000
    for n in range(count):
        scan = widest_scan(n).replace(name("s", n), "a", 1)
        assert client.ask_all([scan, f"WITHDRAW a {n + 1}"]) == [f"OK held {name('root', 0)}", "OK"]
    retries = [widest_scan(n).replace(name("s", n), "a", 1) for n in range(count)]
    began = time.monotonic()
    assert set(client.ask_all(retries)) == {"ERR withdrawn"}
    assert time.monotonic() - began < 10
    assert len(fill_backlog(client, noted_scan)) >= 10_000


def saved_over_limit(server, scan, count):
    """A backlog that was saved with more room opens, and is released without losing a scan."""
    held = [scan(n) for n in range(count)]

    # The late scans repeat this packing, so they add nothing to the containers.
    assert Client().ask("PACK first p:late@- c:late@-") == "OK delivered"
    assert all(reply.startswith("OK held ") for reply in Client().ask_all(held))
    server.restart(STET_MEMORY="64M")
    client = Client()
    assert client.ask(scan(count)) == "ERR full"
    assert client.ask(held[0]).startswith("OK held ")
    assert client.ask(f"WITHDRAW {held.pop().split()[1]}") == "OK"

    awaited = dict.fromkeys(word.split("@")[1] for it in held for word in it.split() if "@" in word)
    late = [f"PACK {it} p:late@- c:late@-" for it in awaited]
    assert set(client.ask_all(late)) == {"OK delivered"}
    assert event_ids(client.consume(1 + len(late + held))[1:]) == ids(late + held)
    assert client.ask(scan(count)).startswith("OK ")


def a_million_fit():
    """With memory to spare, it's the count that limits the backlog."""
    assert len(fill_backlog(Client(), noted_scan)) == MAX_HELD
    assert Client().listing("MISSING 1") == [f"root {MAX_HELD} missing"]

    last = MAX_HELD // 20
    chain = ["MOVE root p:0@r1"] + [f"MOVE r{n} p:0@r{n + 1}" for n in range(1, last + 1)]
    assert Client().ask_all(chain) == [f"OK held r{n + 1}" for n in range(last)] + ["ERR full"]
    assert Client().listing("MISSING 1") == [f"r{last} {MAX_HELD} missing"]
    assert Client().all_awaited() == [f"r{last}"]


def awaited_without_memory(server):
    """A saved backlog that leaves no memory for other uploads still takes the one it awaits."""
    count = MAX_HELD // 2
    assert Client().ask_all(["MOVE first p:late@-", "ACK web 1"]) == ["OK delivered", "OK 1"]
    assert set(Client().ask_all([noted_scan(n) for n in range(count)])) == {"OK held root"}
    for megabytes in range(180, 0, -3):
        server.restart(STET_MEMORY=f"{megabytes}M")
        reply = Client().ask(noted_scan(count))
        if reply != "ERR full":
            break
    assert reply == "ERR down"
    assert Client().ask("MOVE root p:late@first") == "OK delivered"
    Client().consume(count + 1)
    assert Client().ask("MOVE t p:t@other") == "OK held other"


def drawn_backlogs(_server):
    """Whatever its scans are like, a full backlog can be ranked, listed, corrected and released."""
    draw, client = random.Random(3), Client()
    shapes = [Shape(), Shape(1, 64), Shape(16), Shape(16, 64), Shape(16, 64, 64, 256)]
    shapes += [
        Shape(*(draw.randint(1, most) for most in [16, 64, 64, 256]), draw.random() < 0.5)
        for _ in range(6)
    ]

    # The shortest come again at the end, when the feed's caches have taken their share of memory.
    for tag, shape in zip("ABCDEFGHIJKL", shapes + [Shape()], strict=True):
        held = fill_backlog(client, lambda n: shape.scan(tag, n))
        awaited = sorted({it for n in range(len(held)) for it in shape.awaited(tag, n)})
        assert len(client.listing(f"MISSING {PAGE}")) == min(len(awaited), PAGE), shape
        assert client.all_awaited() == awaited, shape

        # This scan is no larger than the last one, so it fits in that one's room.
        extra, last = shape.scan(tag.lower(), len(held) - 1), held.pop()
        assert client.ask(extra) == "ERR full"
        assert client.ask(f"WITHDRAW {last.split()[1]}") == "OK"
        assert client.ask(extra).startswith("OK held ")
        assert client.ask(last) == "ERR withdrawn"

        awaited += sorted(set(shape.awaited(tag.lower(), len(held))))
        late = [f"MOVE {it} p:late@-" for it in awaited]
        assert set(client.ask_all(late)) == {"OK delivered"}, shape
        scans = late + held + [extra]
        assert event_ids(client.consume(len(scans))) == ids(scans), shape


def check_every_question():
    """Each is answered on one connection. Returns the commands that there was no memory for."""
    client, refused = Client(), []
    for command, is_right in [
        ("MISSING", lambda n, line: line.endswith(" 1 missing")),
        ("ASIDE", lambda n, line: line.startswith(f"loop{n:03} into_itself ")),
        ("READ web", lambda n, line: line.startswith(f"{n + 1} done{n} MOVE ")),
    ]:
        head = client.ask(f"{command} {PAGE}")
        if head == "ERR busy":
            refused.append(command)
            lines = [] if command == "MISSING" else client.listing(f"{command} 10")
        else:
            assert head == f"OK {PAGE}", head
            lines = [client.line() for _ in range(PAGE)]
        assert all(is_right(n, line) for n, line in enumerate(lines))
        assert client.ask("STATUS s0") == "OK held gap0"
    return refused


def awaited_packs(labels):
    """Scans that fill the containers past their limit, since a held scan awaits each PACK."""
    scans = []
    for first in range(0, len(labels), 10):
        group = labels[first:first + 10]
        scans.append(f"MOVE _{group[0].rstrip('x')} {' '.join(f'p:w@{it}' for it in group)}")
        scans += [f"PACK {it} p:{it}@- c:{it}@-" for it in group]
    return scans


def memory_runs_out():
    """The containers fill up until the server has no memory for more."""
    depot, note = Client(), "n" * 200
    links = " ".join(f"p:{n:064}@-" for n in range(16))
    depot.ask_all([f"PACK loop{n:03} c:1@- c:1@- -- {note}" for n in range(PAGE)])
    depot.ask_all([f"MOVE done{n} {links} -- {note}" for n in range(PAGE)])
    depot.ask_all([f"MOVE s{n} p:{n}@gap{n} -- {note}" for n in range(10 * PAGE)])
    refusals = []
    for first in range(0, MAX_HELD, 50):
        labels = [name("", n) for n in range(first, first + 50)]
        if "ERR down" in depot.ask_all(awaited_packs(labels)):
            break
        if first % 10_000 == PAGE:
            refusals.append(check_every_question())
    assert refusals[0] == [] and "MISSING" in check_every_question()


def answers_or_down(requests):
    """Each request gets a reply, until one gets ERR down. Returns whether one did."""
    replies = Client().ask_all(requests)
    answered = replies[:replies.index("ERR down")] if "ERR down" in replies else replies
    for reply in answered:
        assert reply.startswith(("OK", "ERR full", "ERR absent")), reply
    return answered != replies


def pack_more(tag):
    """Returns whether the server ran out of memory for these containers' contents."""
    labels = [name(f"{tag}.", n) for n in range(PAGE)]
    return answers_or_down(awaited_packs(labels))


def batch_without_memory(server):
    """The containers have more than filled memory, and ten depots send scans with many items."""
    assert any(pack_more(tag) for tag in range(PAGE))
    links = " p:1@-" * 16
    for megabytes in [52, 53, 54, 55]:
        server.restart(STET_MEMORY=f"{megabytes}M")
        batches = [
            [f"MOVE m{megabytes}.{tag}.{n}{links}" for n in range(PAGE)] for tag in range(100)
        ]
        with ThreadPoolExecutor(10) as pool:
            list(pool.map(answers_or_down, batches))


def uploads_never_stop():
    """After the containers have filled memory, the feed's caches mustn't take the last of it."""
    held = fill_backlog(Client(), noted_scan)
    assert set(Client().ask_all([f"WITHDRAW {it}" for it in ids(held[-15:])])) == {"OK"}
    for tag in range(PAGE):
        pack_more(tag)
        answers_or_down([f"MOVE v{tag}.{n}{' p:1@-' * 16}" for n in range(PAGE)])
        answers_or_down([f"MOVE w{tag}.{n} p:1@-" for n in range(PAGE)])
        assert Client().ask("STATUS nothing") == "ERR absent"
    assert any(pack_more(tag) for tag in range(PAGE, 2 * PAGE))


def drawn_writes(server):
    """However little memory is left, each kind of write gets its reply or ERR down."""
    draw = random.Random(4)
    waiting = [Shape(16, 64, 64, 256, True).scan(f"W{n // 20}W", n) for n in range(400)]
    assert not answers_or_down(waiting)
    assert any(pack_more(tag) for tag in range(PAGE))
    assert Client().ask(f"WITHDRAW {waiting[0].split()[1]}") == "OK"

    def drawn_batch(tag):
        numbers = range(draw.choice([1, 30, 300]))
        shape = Shape(*(draw.choice([1, most]) for most in [16, 64, 64, 256]))
        links = f" p:{'1' * shape.name_size}@-" * shape.items
        return draw.choice([
            [shape.scan(tag, n) for n in numbers],
            [f"MOVE {tag}{n}{links}" for n in numbers],
            [f"PACK {tag}{n} p:{tag}{n}@- c:{tag}@-" for n in numbers],
            [f"ACK {tag}{n} 1" for n in numbers[:30]],
            [f"MOVE {tag} p:1@gap", f"WITHDRAW {tag}"],
            [f"MOVE {f'W{draw.randrange(20)}W_'.ljust(64, 'x')} p:1@-"],
        ])

    for megabytes in [64, 56, 53, 52]:
        server.restart(STET_MEMORY=f"{megabytes}M")
        with ThreadPoolExecutor(10) as pool:
            list(pool.map(answers_or_down, [drawn_batch(f"T{megabytes}.{n}T") for n in range(150)]))
        assert Client().ask("STATUS nothing") == "ERR absent"


def connections_run_out():
    """A client that there's no room for is told so, and the others carry on."""
    clients = []
    for _ in range(64):
        client = Client()
        reply = client.ask("STATUS s0")
        if reply != "ERR absent":
            break
        clients.append(client)
    assert reply == "ERR busy" and len(clients) >= 16
    assert all(client.ask("MOVE s0 p:0@-") == "OK delivered" for client in clients)


def main():
    for check in [
        one_late_depot, widest_scans, endless_corrections, batch_without_memory, drawn_writes
    ]:
        with Server(check.__name__, STET_MEMORY="64M") as server, timed(check.__name__):
            check(server)
    for limit in ["32M", "64M"]:
        with Server(limit, STET_MEMORY=limit) as server, timed(f"drawn_backlogs in {limit}"):
            drawn_backlogs(server)
    for scan, count in [(noted_scan, 150_000), (lambda n: Shape(4, 64, 64).scan("A", n), 31_000)]:
        with Server(f"over{count}", STET_MEMORY="1G") as server, timed("saved_over_limit"):
            saved_over_limit(server, scan, count)
    with Server("small", STET_MEMORY="64M"):
        memory_runs_out()
    with Server("crowded", STET_MEMORY="64M"):
        connections_run_out()
    if SCANS == MAX_HELD:
        with Server("million", STET_MEMORY="4G"), timed("a_million_fit"):
            a_million_fit()
        with Server("awaited", STET_MEMORY="4G") as server, timed("awaited_without_memory"):
            awaited_without_memory(server)
        with Server("exhausted", STET_MEMORY="64M"), timed("uploads_never_stop"):
            uploads_never_stop()


main()
