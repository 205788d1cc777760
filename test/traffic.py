"""What several scripts send to the server, and the events that they expect of it."""
from typing import NamedTuple


def name(prefix, n):
    """A name that's as long as it may be."""
    return f"{prefix}{n}".ljust(64, "x")


def noted_scan(n):
    return f"MOVE s{n} p:{n}@root -- {'n' * 200}"


def widest_scan(n):
    links = " ".join(f"p:{name(f'{link}.', n)}@{name('root', 0)}" for link in range(16))
    return f"MOVE {name('s', n)} {links} -- {'n' * 256}"


def boxed(n):
    return f"PACK k{n} p:{n:060}@- c:box@-"


def fill(client, scan, accepted):
    """Sends scan(0), scan(1) and so on until one gets ERR full. Returns those that were taken."""
    kept = []
    while True:
        scans = [scan(n) for n in range(len(kept), len(kept) + 100)]
        replies = client.ask_all(scans)
        taken = [line for line, reply in zip(scans, replies) if reply.startswith(accepted)]
        kept += taken
        if taken != scans:
            refusals = {reply for reply in replies if not reply.startswith(accepted)}
            assert refusals == {"ERR full"}, f"{refusals} after {len(kept):,} scans"
            return kept


def fill_backlog(client, scan):
    return fill(client, scan, "OK held ")


def fill_containers(client, scan):
    return fill(client, scan, "OK delivered")


class Shape(NamedTuple):
    """The form of each scan in a backlog. A name is as short as it can be, or padded to a size."""
    items: int = 1
    id_size: int = 0
    name_size: int = 0
    note_size: int = 0
    shares_predecessor: bool = False

    def awaited(self, tag, n):
        names = [f"{tag}_{n:x}.{link:x}" for link in range(self.items)]
        if self.shares_predecessor:
            names = [f"{tag}_"] * self.items
        return [it.ljust(self.name_size, "x") for it in names]

    def scan(self, tag, n):
        links = [
            f"p:{f'{n:x}.{link:x}'.ljust(self.name_size, 'x')}@{previous}"
            for link, previous in enumerate(self.awaited(tag, n))
        ]
        note = f" -- {'n' * self.note_size}" if self.note_size else ""
        return f"MOVE {f'{tag}{n:x}'.ljust(self.id_size, 'x')} {' '.join(links)}{note}"


def ids(scans):
    return sorted(scan.split()[1] for scan in scans)


def event_ids(events):
    return sorted(event.split()[0] for event in events)


def events_of(moves):
    """The events of these movements, once all of their predecessors have been written off."""
    events = []
    for move in sorted(moves):
        head, dashes, note = move.partition(" -- ")
        _, scan, *links = head.split()
        events += [f"{scan} GAP {link.replace('@', ' ')}{dashes}{note}" for link in links]
        events.append(f"{scan} MOVE {links[0].split('@')[0]}{dashes}{note}")
    return events


def expect_written_off(client, root, held):
    """Consumes the write-off of `root`, and then the held movements that awaited only it."""
    expected = [f"{root} LOST"] + events_of(held)
    assert client.consume(len(expected)) == expected
