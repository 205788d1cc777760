#!/usr/bin/env -S python3 -B
"""The answers once memory runs out, since awaited scans took the contents past their limit."""
import random
from concurrent.futures import ThreadPoolExecutor

from harness import Client, MAX_HELD, PAGE, check, run_checks
from traffic import Shape, fill_backlog, name, noted_scan


def check_every_question():
    """Asks for each listing on one connection. Returns those that there was no memory for."""
    client, refused = Client(), []
    for command, is_right in [
        ("MISSING", lambda n, line: line.endswith(" 1 missing")),
        ("ASIDE", lambda n, line: line.startswith(f"loop{n:03} into_itself ")),
        ("READ web", lambda n, line: line.startswith(f"{n + 1} done{n} MOVE ")),
    ]:
        head = client.ask(f"{command} {PAGE}")
        if head == "ERR busy":
            refused.append(command)
            lines = [] if command == "MISSING" else client.listing(f"{command} 10")
        else:
            assert head == f"OK {PAGE}", head
            lines = [client.line() for _ in range(PAGE)]
        assert all(is_right(n, line) for n, line in enumerate(lines))
        assert client.ask("STATUS s0") == "OK held gap0"
    return refused


def awaited_packs(labels):
    """Scans that fill the containers past their limit, since a held scan awaits each PACK."""
    scans = []
    for first in range(0, len(labels), 10):
        group = labels[first:first + 10]
        scans.append(f"MOVE _{group[0].rstrip('x')} {' '.join(f'p:w@{it}' for it in group)}")
        scans += [f"PACK {it} p:{it}@- c:{it}@-" for it in group]
    return scans


@check(memory="64M")
def memory_runs_out(_server):
    """The containers fill up until the server has no memory for more."""
    depot, note = Client(), "n" * 200
    links = " ".join(f"p:{n:064}@-" for n in range(16))
    depot.ask_all([f"PACK loop{n:03} c:1@- c:1@- -- {note}" for n in range(PAGE)])
    depot.ask_all([f"MOVE done{n} {links} -- {note}" for n in range(PAGE)])
    depot.ask_all([f"MOVE s{n} p:{n}@gap{n} -- {note}" for n in range(10 * PAGE)])
    refusals = []
    for first in range(0, MAX_HELD, 50):
        labels = [name("", n) for n in range(first, first + 50)]
        if "ERR down" in depot.ask_all(awaited_packs(labels)):
            break
        if first % 10_000 == PAGE:
            refusals.append(check_every_question())
    assert refusals[0] == [] and "MISSING" in check_every_question()


def answers_or_down(requests):
    """Each request gets a reply, until one gets ERR down. Returns whether one did."""
    replies = Client().ask_all(requests)
    answered = replies[:replies.index("ERR down")] if "ERR down" in replies else replies
    for reply in answered:
        assert reply.startswith(("OK", "ERR full", "ERR absent")), reply
    return answered != replies


def pack_more(tag):
    """Sends a page of awaited PACKs, and returns whether the server ran out of memory for them."""
    labels = [name(f"{tag}.", n) for n in range(PAGE)]
    return answers_or_down(awaited_packs(labels))


@check(memory="64M")
def batch_without_memory(server):
    """The containers have more than filled memory, and ten depots send scans with many items."""
    assert any(pack_more(tag) for tag in range(PAGE))
    links = " p:1@-" * 16
    for megabytes in [52, 53, 54, 55]:
        server.restart(memory=f"{megabytes}M")
        batches = [
            [f"MOVE m{megabytes}.{tag}.{n}{links}" for n in range(PAGE)] for tag in range(100)
        ]
        with ThreadPoolExecutor(10) as pool:
            list(pool.map(answers_or_down, batches))


@check(memory="64M", slow=True)
def uploads_never_stop(_server):
    """After the containers have filled memory, the feed's caches mustn't take the last of it."""
    held = fill_backlog(Client(), noted_scan)
    assert set(Client().ask_all([f"WITHDRAW {it.split()[1]}" for it in held[-15:]])) == {"OK"}
    for tag in range(PAGE):
        pack_more(tag)
        answers_or_down([f"MOVE v{tag}.{n}{' p:1@-' * 16}" for n in range(PAGE)])
        answers_or_down([f"MOVE w{tag}.{n} p:1@-" for n in range(PAGE)])
        assert Client().ask("STATUS nothing") == "ERR absent"
    assert any(pack_more(tag) for tag in range(PAGE, 2 * PAGE))


@check(memory="64M")
def drawn_writes(server):
    """However little memory is left, each kind of write gets its reply or ERR down."""
    draw = random.Random(4)
    waiting = [Shape(16, 64, 64, 256, True).scan(f"W{n // 20}W", n) for n in range(400)]
    assert not answers_or_down(waiting)
    assert any(pack_more(tag) for tag in range(PAGE))
    assert Client().ask(f"WITHDRAW {waiting[0].split()[1]}") == "OK"

    def drawn_batch(tag):
        numbers = range(draw.choice([1, 30, 300]))
        shape = Shape(*(draw.choice([1, most]) for most in [16, 64, 64, 256]))
        links = f" p:{'1' * shape.name_size}@-" * shape.items
        return draw.choice([
            [shape.scan(tag, n) for n in numbers],
            [f"MOVE {tag}{n}{links}" for n in numbers],
            [f"PACK {tag}{n} p:{tag}{n}@- c:{tag}@-" for n in numbers],
            [f"ACK {tag}{n} 1" for n in numbers[:30]],
            [f"MOVE {tag} p:1@gap", f"WITHDRAW {tag}"],
            [f"MOVE {f'W{draw.randrange(20)}W_'.ljust(64, 'x')} p:1@-"],
        ])

    for megabytes in [64, 56, 53, 52]:
        server.restart(memory=f"{megabytes}M")
        with ThreadPoolExecutor(10) as pool:
            list(pool.map(answers_or_down, [drawn_batch(f"T{megabytes}.{n}T") for n in range(150)]))
        assert Client().ask("STATUS nothing") == "ERR absent"


run_checks()
