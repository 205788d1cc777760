# Causal parcel event queue

This is a TCP server that puts parcel scans in order, for the services that track parcels.

Depots upload their scans late, so a bag can seem to arrive before anything was packed into it. To mend
that, each scan names its *predecessors*: the previous scan of each parcel or container that it touches.
The server holds a scan until its predecessors have been delivered, and then *delivers* it, which means
adding it to one ordered *feed* of events. When a container moves, every parcel inside it gets an event
too. The tracking services, or *consumers*, read the feed and acknowledge what they've read. An operator
can list the missing scans that hold back the most parcels, and write off one that never comes.

## Running it

Build the server and start it. It keeps the queue in the folder that `--data` names, which is `data` by
default, and creates that folder if it has to.

    stet build
    tmp/main --listen 127.0.0.1:7000 --data data

There's no sign-in or encryption, and anyone who can reach the port may do anything. So listen only
where every client is trusted.

### An example

Any TCP client will do. Paste this into Bash in a second terminal, while the queue is still empty. In
it, York reports a bag before Leeds has reported packing two parcels into it. `c:bag@leeds-2` means the
container `bag`, whose previous scan was `leeds-2`, and `p:100@-` means the parcel `100`, which has no
previous scan.

```bash
exec 3<>/dev/tcp/127.0.0.1/7000
cat >&3 <<'END'
MOVE york-1 c:bag@leeds-2 -- arrived in York
PACK leeds-2 p:200@- c:bag@leeds-1
MISSING 10
PACK leeds-1 p:100@- c:bag@-
READ web 100
ACK web 5
END
head -n 12 <&3
```

It prints these replies.

```text
OK held leeds-2
OK held leeds-1
OK 1
leeds-1 1 missing
OK delivered
OK 5
1 leeds-1 PACK p:100 c:bag
2 leeds-2 PACK p:200 c:bag
3 york-1 MOVE c:bag -- arrived in York
4 york-1 CARRY p:100 c:bag -- arrived in York
5 york-1 CARRY p:200 c:bag -- arrived in York
OK 5
```

The first two scans are held, and `MISSING` shows that they're both behind `leeds-1`. When that arrives,
all three are delivered in their true order, and the bag's movement carries both parcels. The consumer
`web` reads those five events, and acknowledges them so that it won't be given them again.

### Exit codes

| Code | Meaning |
|-|-|
| 0 | The server was asked to stop, by SIGTERM or Ctrl-C, and did. |
| 1 | It failed for a reason that isn't below, such as an address that's in use. |
| 2 | An option is missing or wrong. |
| 3 | Another server is using the data. |
| 4 | The data is damaged. |

## What's proved and what's only tested

The three main promises are proved: no event is delivered before its named predecessors, a container's
movement has exactly one event for each parcel inside it, and no container is ever inside itself. Reading
requests, wording replies, counting parcels for `MISSING`, recovering from a crash and fitting in memory
are only tested. The rest of this section gives the details, in terms that The protocol explains below.

### Proved

These rules are proved of the stored data after any sequence of requests, starting from an empty queue.
Here, a written-off id counts as a delivered predecessor.

None of these rules promises that there's enough memory or disk. If there isn't, a write can get
`ERR down`, even if it's a repeat or could be delivered, and a listing can get `ERR busy`.

- An event comes after every event of each predecessor that its scan names, and no event is repeated.
  For a predecessor that was written off, that's its one `LOST` event.
- Nothing comes between one scan's events. Its gaps come first, and then its own.
- A delivered scan has exactly one `GAP` for each pair of item and written-off predecessor that it
  names. There are no other gaps.
- An id is written off exactly when a `WRITEOFF` names it while it has no scan and a held scan names
  it, and each refusal has the right reason. A write-off is final, and itself changes no held or
  delivered scan, and nothing about what's inside what.
- A late scan is kept for good and never gets an event. Taking one changes nothing else.
- Every movement in the feed, apart from one that's still being written, has exactly one `CARRY` for
  each parcel that was inside its container, at any depth, and none for anything else. What was
  inside is what the `PACK`, `UNPACK` and `LIFT` events before it say.
- A delivered `LIFT` leaves its item directly inside what directly held its container just before, or
  in no container if nothing did. So the item is inside everything that its container was in. It
  changes what directly holds no other item.
- No container is inside itself. A scan is set aside only if its predecessors have been delivered
  and it would cause that, and it's given the right one of the two reasons.
- A well-formed upload is refused in just four cases: it has been withdrawn, another scan has its id,
  it's a new `PACK` or `LIFT` that isn't late or awaited and the containers have no room, or it would be
  newly held or set aside and the backlog has no room.
- A scan that a held scan awaits gets `ERR full` only if it can't be delivered, and would take the
  backlog more than a twentieth past a limit.
- An accepted scan is kept until a `WITHDRAW` names its id and version, which only works on one that's
  held or aside.
- A withdrawn scan is never held, delivered or kept as late.
- Once an upload, a withdrawal or a write-off has taken effect, sending it again changes nothing,
  whatever came between.
- No upload or release takes the backlog past its limits and their margin, or further past them than
  it was. Only an awaited scan uses the margin.
- Only an awaited scan or a release takes the contents past their limit, or further past it. The one
  exception is a `LIFT` that leaves its item in a container with a longer name, by 252 bytes at most.
- The answer to each upload or write-off, even a repeat, was true when the server took it. A scan
  that's answered with `held` may have been released by the time that the reply arrives.
- `STATUS` is true, and names every undelivered predecessor. While a large movement or release is
  being written, it may also name one that has been delivered.
- A movement or a release finishes if the server keeps working on it. After that, no scan is waiting
  whose predecessors have all been delivered.
- No event is changed or removed.
- `READ` gives the events that follow the consumer's position, in order and with none skipped, up
  to its limit or the end of the feed.
- Only an `ACK` that names a consumer moves it, and then to that position unless it's further on
  already. It never moves back or past the end of the feed. An `ACK` is refused only for being
  `ahead`, or when there's no room for another consumer.
- `MISSING` lists no id twice, and is sorted by the counts that it shows. What it calls `missing` or
  `aside` really is, and it leaves none of those out unless the list is at its limit. That it finds
  what holds back the most parcels is only tested.

The proofs take the store's word for how its tables work, and say nothing of a request that panics, or
of data that an earlier release saved. They're about the functions in src/state.stet that make each
change and work out each answer, in the terms that src/state_terms.stet defines. The compiler checks
that the store is written in just three places: for uploads, write-offs and unfinished work, for `ACK`
and for `WITHDRAW`. The proofs take as given the few lines of src/scan.stet that say which links are a
scan's item and its container, and which labels are parcels.

The server also checks at every write that no event is changed or removed, and that no consumer moves
back or past the end of the feed.

### Only tested

Nothing in this list is proved.

- Parsing, passing each request to its function, the text and order of replies, and the sizes of
  the limits.
- The parcel counts in `MISSING`, which blockers make a list that's cut short, and which scans are
  `circular`.
- The `AWAITED`, `ASIDE`, `WAITING` and `LATE` lists, and the order of one scan's gaps.
- The exit codes, apart from 4, which has no test.
- That the server goes on writing until its work is finished, and wakes a `READ` that's waiting.
- How many bytes a scan or an item counts as. That the limits leave enough memory to rank and release
  the backlog, and to move, unpack, read about and count the contents.
- Recovery from crashes, power failures and a full disk.
- That a write which runs out of memory gets `ERR down`.
- That a long piece of work lets other writers and a shutdown have their turn, how long `MISSING`
  takes, and the answers when memory or connections run out.

The tests compare the queue with a plain model on random scans and write-offs, asking and withdrawing
between any two steps of its work, and run the server with simulated faults and races. The scripts in
test/ run the built program with large backlogs and with little memory, and slow/largest.sh does so at
the limit of a million. To check the proofs and run the tests and scripts, use these two commands.

    stet prove --thorough
    stet test --thorough --scripts

## The protocol

A request is one line, and replies come in the same order. A listing is `OK n` and then n lines.
Sending many scans without waiting is much faster, but keep reading the replies as you send.

### Depots

    PACK   id item@previous container@previous [other@previous ...] [-- note]
    UNPACK id item@previous container@previous [other@previous ...] [-- note]
    LIFT   id item@previous container@previous [other@previous ...] [-- note]
    MOVE   id item@previous                    [other@previous ...] [-- note]

- The depot chooses `id`. An item is a parcel, `p:NAME`, or a container, `c:NAME`.
- `previous` is the id of the scan behind that item's previous event, or `-` if this is its first.
  For a parcel in a bag, name the last movement that carried it. Its own last scan is accepted too,
  but then the parcel may leave the bag before a late movement is delivered, and get no event for it.
- Other items only add predecessors. Name the truck around a bag, say, to fix the scan's place
  among the truck's movements.
- The note, such as a place and a time, is passed on with each of the scan's events.

**All depots share one set of ids.** If two choose the same one, the first scan to arrive takes it, and
the other gets `ERR conflict`. The server can't tell which was meant by a scan that names that id, so
**that scan can be delivered before its real predecessor,** with no `GAP` or other warning. To avoid
that, give each depot a prefix of its own, as in `york-7` and `leeds-7`, and never reuse an id, even
after a scanner is reset. After a clash, the refused scan can be sent under a new id, but what has been
delivered stays in its order.

The reply comes once the scan is on disk. Sending the same scan again is always safe.

| Reply | Meaning |
|-|-|
| `OK delivered` | It's in the feed. A large movement's last events may follow shortly. |
| `OK held ID ...` | It's waiting for these predecessors. |
| `OK aside into_itself` | It's set aside, since it would put a container directly into itself. |
| `OK aside into_own_contents` | It's set aside, since it would put a container into one that's inside it. |
| `OK late` | Its id has been written off. It's kept, but it will never be delivered. |

`UNPACK` and `LIFT` both take an item out of a container, wherever it was recorded before, and a
container that's taken out keeps its own contents.

- **Use `UNPACK` when the item is unloaded.** It's left in no container, even if its bag is on a truck.
- **Use `LIFT` when it stays aboard,** as when a bag splits or is opened for sorting in a cage or on a
  truck. It's left directly inside whatever directly holds the bag, so you don't need the truck's
  label. If nothing holds the bag, it's left in no container.

What holds the bag is judged at the `LIFT`'s place in the feed, and not when it's uploaded. Its event
names the item and the bag, and it has no `CARRY` events. A `LIFT` whose item holds its container, as
in `LIFT id c:truck@- c:bag@-` for a bag on that truck, would put the item inside itself, so it's set
aside.

The server knows what's inside what only from the scans, and it gives no warning of these three mistakes.

- **A parcel that's handed over needs an `UNPACK`.** A `MOVE` leaves it in its bag, which goes on
  carrying it.
- **An `UNPACK` that's uploaded late takes a parcel out of its next bag,** if the `PACK` into that bag has
  already been delivered. To avoid that, have the `PACK` name the `UNPACK` as the parcel's predecessor.
- **A parcel that's unpacked from a bag misses a movement of the bag's truck that's uploaded late,** unless
  the `UNPACK` names that movement as a predecessor.

### Consumers

| Request | Reply |
|-|-|
| `READ consumer limit [seconds]` | Lists the first events that this consumer hasn't acknowledged. If there are none, it waits up to that long for one. |
| `ACK consumer position` | Acknowledges every event up to this one, and gives the consumer's position. |

An event is `position id ACTION item [container] [-- note]`. Each delivered scan has one of its own.
A container's `MOVE` is followed by a `CARRY parcel container` for each parcel inside it.

Two more events come of write-offs:

- `position id LOST [-- note]` says that an operator has given up on that scan, with their note.
- `position id GAP item lost-id [-- note]` says that the scan names a written-off id for that item. It
  has the scan's id and note. A scan's gaps come directly before its own event, in the order that it
  names them, with one for each pair of item and lost id. A container's gap gives its parcels no events.

### Operators

| Request | Reply |
|-|-|
| `MISSING limit` | Lists `id parcels cause` for what holds back the most parcels. The cause is `missing`, `aside`, or `circular` for scans that wait for each other. |
| `AWAITED limit [after-id]` | Lists the ids that `MISSING` would call `missing`, in order and without counts. |
| `ASIDE limit [after-id]` | Lists `id reason ACTION item container [-- note]` for the scans set aside, by id. |
| `WAITING id limit [after-id]` | Lists the held scans that directly await `id`, by their own ids. Each is the line that would upload it. |
| `LATE limit [after-id]` | Lists the late scans in the same way. |
| `STATUS id` | One of the depots' replies above, or `OK lost` for a written-off id whose scan hasn't come. |
| `WITHDRAW id [version]` | Drops an undelivered scan, so that a correction can take its id. The version is 1 by default. |
| `WRITEOFF id [-- note]` | Gives up on an id that has no scan and that a held scan awaits. The reply is `OK lost`, once that's on disk. |

`MISSING` has no second page. To find all that the depots have to send again, use `AWAITED`, and pass
each page's last id to get the next. That works even on a backlog that `MISSING` is too slow to rank.
**Loops are only found by `MISSING`, and only among its first 1,000 lines.**

The scans accepted under an id are its versions, numbered from 1, and repeats and refused uploads
don't count. A withdrawal only takes the version that it names, so sending it again is always safe.

A withdrawn scan is refused for good, so a depot's retry can't bring it back. A scan that's set aside
isn't judged again, even if a later `UNPACK` would make it valid. To have it judged again, withdraw it
and send it with a different note.

### Lost scans

If a scan is lost for good, see what awaits it with `WAITING`, and write it off. Its id then counts as
a delivered predecessor, both for the scans that are held and for those sent later. That works even
when the backlog is full, and for a withdrawn id that has no correction. This goes on from the example
above, and `>` marks the lines to send.

    > MOVE york-3 p:300@hull-1 -- arrived in York
    OK held hull-1
    > WAITING hull-1 10
    OK 1
    MOVE york-3 p:300@hull-1 -- arrived in York
    > WRITEOFF hull-1 -- scanner broke
    OK lost
    > READ web 100
    OK 3
    6 hull-1 LOST -- scanner broke
    7 york-3 GAP p:300 hull-1 -- arrived in York
    8 york-3 MOVE p:300 -- arrived in York

**A write-off can leave a parcel in the wrong container, or deliver its scans out of order,** since the
server can't know what the lost scan did or what it followed. **Write off the oldest lost scan first,**
so that the scans which it holds back are delivered before those that a later one holds back.

A write-off is final, and another one changes nothing and answers as `STATUS` does. If the scan turns
up, it's too late for the feed, since what followed it may be there already. It gets `OK late` and is
kept for good, but it has no events, packs, unpacks and lifts nothing, awaits nothing and takes none
of the backlog's room. To have it delivered after all, find it with `LATE` and send it under a new id.

### Errors

| `ERR` | Meaning |
|-|-|
| `bad` | An argument is missing, malformed or out of range. |
| `withdrawn` | That scan has been withdrawn, whatever has its id now. |
| `conflict` | A different scan has that id, or the id to write off has a scan that's held or aside. |
| `absent` | There's no such scan, or nothing awaits the id to write off. |
| `delivered` | The scan has been delivered, so it can't be withdrawn or written off. `WITHDRAW` also gets this for a written-off id. |
| `version N` | The id's scan is version N, and not the one that `WITHDRAW` named. |
| `ahead` | That position is past the end of the feed. |
| `full` | There's no room for another held scan, item in a container or consumer. See Limits. |
| `busy` | `MISSING` took over a minute, there's too little memory for this listing, or there's no room for this connection. A shorter listing may work, except for `MISSING`. |
| `unknown`, `long` | The line isn't a command, or is over 4,096 bytes. The connection closes. |
| `down` | The store failed, or the disk or memory is full. The connection closes. Send again whatever wasn't answered. |

## Limits

Ids, item names and consumer names have 1 to 64 letters, digits, `.`, `_` or `-`, and don't begin
with `-`. A scan names up to 16 items, and a note has up to 256 bytes of printable UTF-8. A
listing has up to 1,000 lines, and a read waits up to 60 seconds. There's room for 10,000 consumers.

### The backlog

**There's room for a million undelivered scans, or for a quarter of the memory limit if they reach
that first.** A scan counts as 768 bytes for each item, 8 for each letter of its items and
predecessors, and 1 for each byte of its note, until it's delivered or withdrawn. That's meant to
leave enough memory to rank the backlog and to release it. The limit is `STET_MEMORY`, as in
`STET_MEMORY=4G`, or else the container's or the machine's memory.

| Scan | Counts as | Fit in 64M | Fit in 4G |
|-|-|-|-|
| `MOVE s1000 p:1000@root`, with a 200-byte note | 1,048 | 16,008 | a million |
| `PACK leeds-2 p:200@- c:bag@leeds-1` | 1,672 | 10,034 | 642,190 |
| One that reaches every limit | 29,184 | 574 | 36,792 |

A full backlog still takes a scan that's late or can be delivered. **A new scan that a held scan awaits
may take it up to a twentieth past each of its two limits,** whether that scan is then held or set
aside. That margin is 50,000 scans, or 838,860 bytes in 64M.

If the margin is used up, such a scan gets `ERR full` too, and `MISSING` goes on calling it missing, so
don't write it off. Have the depot send its scans oldest first, since one that can be delivered needs
no room. If the oldest is lost, make room for the scan that names it, and then write off the lost id.
You can make room by settling other missing scans, or by restarting with more memory. As a last
resort, `WITHDRAW` some held scans, and send them later with a different note.

### The contents of containers

**The contents of containers have room for another quarter of the memory limit.** Each item that's in
a container counts as 4 bytes for each letter of its label and of that container's, including `p:` and
`c:`, and as 52 at least. Unpacking it frees that room.

| Item | Counts as | Fit in 64M | Fit in 4G |
|-|-|-|-|
| `p:123456` in `c:ship` | 56 | 299,593 | 19,173,961 |
| A parcel with a 60-letter name in `c:box` | 268 | 62,601 | 4,006,499 |
| The longest label in the longest | 528 | 31,775 | 2,033,601 |

A new `PACK` or `LIFT` gets `ERR full` if there's no room for one more item with the two labels that it
names, whether or not it has to wait. Repeats, late scans, `withdrawn` and `conflict` come first. This
never refuses a scan that a held scan awaits, and never stops a release, so those can take the contents
past their limit.

### How much memory to give it

The two limits are meant to leave enough memory to move, unpack, read about and count the contents,
even with a full backlog. **Give the server at least 48M for that,** since the store takes more of a
smaller limit. The feed, the write-offs and the delivered, withdrawn and late scans are on disk, and
are never removed. After some millions of events, their caches take over a third of 64M. `MISSING` needs
no memory for the contents, but it does for the backlog. So if the caches, the containers and the
backlog are all full, of names and notes that don't compress, it may be `busy` while other clients are
active. A restart empties the caches.

**It's safe to lower the memory limit to four times what the backlog or the contents count as,**
whichever is more, and not below 48M. Saved data that's over a limit still opens, and new scans are
refused as above until it's back under. But the further over it is, the less memory there is to work in:

- Once the data takes about a third of the memory limit, the caches can fill the rest. Then a movement
  can stall for minutes, while uploads get `ERR down`, even an `UNPACK`, and listings get `ERR busy`.
- At nearly nine tenths, connections are reset with no reply.

The server logs what its data takes when it starts. If that's too much, raise the limit, and release or
unpack enough before you lower it again.

### How long `MISSING` takes

`MISSING` takes a few seconds at a million scans, but much longer if many missing scans lead to one
very long chain of held scans, and each also holds back a parcel that's outside it. With 300,000
bags waiting to board one ship, each for a scan of its own, it takes most of its minute or more.
