# Causal parcel event queue

Depots upload scans late and out of order. This TCP server holds each scan until the scans that it
names have been delivered, turns a container's movement into an event for every parcel inside it,
and keeps one ordered feed for tracking consumers. It also lists the missing scans that hold back
the most parcels.

    stet build
    tmp/main --listen 127.0.0.1:7000 --data data

There's no sign-in or encryption, so listen only where every client is trusted.

## An example

York reports a bag before Leeds has reported packing it. Send the lines marked `>` with any TCP
client.

    > MOVE york-1 c:bag@leeds-2 -- arrived in York
    OK held leeds-2
    > PACK leeds-2 p:200@- c:bag@leeds-1
    OK held leeds-1
    > MISSING 10
    OK 1
    leeds-1 1 missing
    > PACK leeds-1 p:100@- c:bag@-
    OK delivered
    > READ web 100
    OK 5
    1 leeds-1 PACK p:100 c:bag
    2 leeds-2 PACK p:200 c:bag
    3 york-1 MOVE c:bag -- arrived in York
    4 york-1 CARRY p:100 c:bag -- arrived in York
    5 york-1 CARRY p:200 c:bag -- arrived in York
    > ACK web 5
    OK 5
    > PACK york-2 c:bag@york-1 c:bag@york-1
    OK aside into_itself

## The protocol

A request is one line, and replies come in the same order. A listing is `OK n` and then n lines.
Sending many scans without waiting is much faster, but keep reading the replies as you send.

### Depots

    PACK   id item@previous container@previous [other@previous ...] [-- note]
    UNPACK id item@previous container@previous [other@previous ...] [-- note]
    MOVE   id item@previous                    [other@previous ...] [-- note]

- The depot chooses `id`. An item is a parcel, `p:NAME`, or a container, `c:NAME`.
- `previous` is the id of the scan behind that item's previous event, or `-` if this is its first.
  For a parcel in a bag, that can be its own last scan or the bag's last movement.
- Other items only add predecessors. Name the truck around a bag, say, to fix the scan's place
  among the truck's movements.
- The note, such as a place and a time, is passed on with each of the scan's events.

The reply comes once the scan is on disk. Sending the same scan again is always safe.

| Reply | Meaning |
|-|-|
| `OK delivered` | It's in the feed. A large movement's last events may follow shortly. |
| `OK held ID ...` | It's waiting for these predecessors. |
| `OK aside into_itself` | It's set aside, since it packs a container into that same container. |
| `OK aside into_own_contents` | It's set aside, since it packs a container into one that's inside it. |

### Consumers

| Request | Reply |
|-|-|
| `READ consumer limit [seconds]` | Lists the first events that this consumer hasn't acknowledged. If there are none, it waits up to that long for one. |
| `ACK consumer position` | Acknowledges every event up to this one, and gives the consumer's position. |

An event is `position id ACTION item [container] [-- note]`. Each delivered scan has one of its own.
A container's `MOVE` is followed by a `CARRY parcel container` for each parcel inside it.

### Operators

| Request | Reply |
|-|-|
| `MISSING limit` | Lists `id parcels cause` for what holds back the most parcels. The cause is `missing`, `aside`, or `circular` for scans that wait for each other. |
| `ASIDE limit [after-id]` | Lists `id reason PACK item container [-- note]` for the scans set aside, by id. |
| `STATUS id` | One of the depots' replies above. |
| `WITHDRAW id` | Drops an undelivered scan, so that a correction can take its id. |

If a scan is lost for good, upload a substitute under its id.

### Errors

| `ERR` | Meaning |
|-|-|
| `bad` | An argument is missing, malformed or out of range. |
| `conflict` | A different scan has that id. |
| `absent`, `delivered` | There's no such scan, or it's too late to withdraw it. |
| `ahead` | That position is past the end of the feed. |
| `full` | There's no room for another held scan or consumer. A scan that can be delivered is still taken. |
| `busy` | `MISSING` took over a minute, or there's no room for this connection. |
| `unknown`, `long` | The line isn't a command, or is over 4,096 bytes. The connection closes. |
| `down` | The store failed, or the disk or memory is full. The connection closes. Send again whatever wasn't answered. |

### Limits

Ids, item names and consumer names have 1 to 64 letters, digits, `.`, `_` or `-`, and don't begin
with `-`. A scan names up to 16 items, and its note has up to 256 bytes of printable UTF-8. A
listing has up to 1,000 lines, and a read waits up to 60 seconds. There's room for 10,000 consumers
and a million undelivered scans.

Undelivered scans and the contents of containers are kept in memory, which takes about 700 MB at a
million of each. The feed and the delivered scans are on disk, and are never removed.

## How sure is it?

**Proved,** of the stored data after any sequence of requests, taking the store's word for how its
tables work:

- An event comes after every event of each predecessor that its scan names, and no event is repeated.
- By the time the next scan is delivered, a container's movement has exactly one event for each
  parcel inside it, at any depth, and none for anything else.
- No container is inside itself. A scan whose predecessors are delivered is set aside exactly when
  it would cause that.
- An accepted scan stays held or delivered unless it's withdrawn, and a valid one is rejected only
  for a clash of ids or a full backlog.
- Whenever the queue has no work left, no scan is waiting whose predecessors have all been delivered.
- No event is changed or removed. This is also checked at every write.
- An acknowledgment never moves a consumer back or past the end of the feed, and moves no other.

**Only tested:** parsing and the text of replies, that `READ` gives the right part of the feed, the
`MISSING` and `ASIDE` lists, that unfinished work gets finished, and recovery from crashes, power
failures and a full disk. The tests compare the queue with a plain model on random scans, and run
the server with simulated faults and races. test/scale.py runs the built program with large
backlogs, and slow/largest.sh does so at the limit of a million.
