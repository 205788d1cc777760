# Reviews

## 2027-01-08, at 2f65d4a (after LIFT)

**No bug found.** All of this was run against the built program.

- About 900 random histories, with about 790,000 requests and some kills, against a model written for
  this review. Every reply, the feed, `MISSING` at five limits, and the pages of `ASIDE`, `WAITING` and
  `LATE` agreed.
- Odd input: cut-off lines, CRLF, bad UTF-8, notes in other scripts or with ` -- ` or `HTTP/1.1` in
  them, the edges of the limits, half-closed connections, and clients that don't read their replies.
- Six depots sending shuffled and repeated scans, and a consumer, through 25 kills and shutdowns. All
  536,640 events came, in causal order, and none changed.
- Each data file cut short or removed: the server either exits with code 4 or still has its last event.
  A second server on the same folder, even through a link, exits with 3. Removing the folder while
  it's in use gives `ERR down`. Data from the build before `LIFT` opens and takes one.
- 1.7 million ordinary scans in 32M and in 64M, 675,000 of the largest in 64M, and 500 waiting consumers.

### Known gaps, for the owner to decide

README.md or NOTES.md allows each of these, but they could hurt a user. The worst is first.

1. **Once containers fill memory, even the `UNPACK` that would free it can be refused.** With
   `STET_MEMORY=64M`, pack parcels with 60-letter names into one container until `ERR down` (about
   730,000), and move it four times. `UNPACK`, a parcel's `MOVE` and a repeat of a delivered scan then
   all got `ERR down`, and `READ w 500` got `ERR busy`. A restart cleared it. In another run with full
   containers, the container's `MOVE` that held scans awaited got `ERR down`. Nothing was lost. Parcels
   that are never unpacked add up, so a server can get here in time.
2. **A scan that names a stale predecessor can send a parcel on the wrong truck, with no warning.** Send
   `PACK a p:2@- c:bag@-`, `PACK b c:bag@a c:t2@-`, `PACK c c:bag@b c:t3@-`, and then the late
   `LIFT l p:2@a c:bag@b`. It says that the bag was last put on `t2`, but the parcel is left in `t3`, and
   only `t3`'s movements carry it. This takes two scans that name `b` for the bag, which is allowed.
3. **A valid scan can be set aside just because another is late, and it stays there.** Send
   `PACK 1 c:A@- c:B@-`, `PACK 2 c:B@1 c:C@-`, `PACK 3 c:C@2 c:D@-`, `PACK 5 c:D@3 c:A@1`, and then the
   late `UNPACK 4 c:B@2 c:C@3`. Scan 5 stays `aside into_own_contents`, though 4 made it valid.
4. **A full backlog refuses an awaited scan that has to wait itself,** though rule 7 in NOTES.md reads as
   if it wouldn't. With 64M, send `MOVE sN p:N@root` until `ERR full`. `MOVE root p:0@older` gets
   `ERR full`, `MISSING` lists only `root`, and `WRITEOFF older` gets `ERR absent`. If `older` is lost,
   the operator has to withdraw a good scan to make room, or write off `root`, which isn't lost.
5. **`MISSING` can be slow or `busy` when it's most needed.** It took 31 to 40 s on ordinary traffic
   (900,000 scans of parcels in reused bags on 50 trucks, with a tenth never sent), where README.md's
   warning suggests that it takes an odd backlog. With 450,000 bags waiting to board one ship, it was
   `busy` after its minute. With 64M, it was `busy` for a single held scan of a container with 250,000
   parcels.
6. **Any client can move any consumer, or use up their names for good.** After `ACK`s under 10,000
   names, a new consumer's `ACK` gets `ERR full`.

## 2027-01-08, at b6fccff (a second look)

**No bug found.** This went where the review above didn't, again with the built program.

- Real disk faults under load: failed syncs, reads and removals, no space, and few file descriptors.
  With the faults no confirmed scan was lost or repeated, and no event changed. With syncs slowed to
  2 s, no repeat or refusal was answered before the write that it depended on was saved.
- One flipped bit in a data file, 120 times. The server exited with 4, said `ERR down`, or gave the
  same answers. A plain copy of a running server's folder either opened whole or exited with 4. Data
  folders inside one another kept apart.
- Data from four earlier builds, back to 66c040e, each stopped partway through a large movement with
  50,000 scans awaiting it. This build finished the work exactly, and the old ones refuse its data.
- `MISSING` against a plain count, at eight limits on 40 drawn backlogs of up to 4,000 scans, with loops
  and nested containers.
- Random ids for about 17 minutes in 64M: 83 million events in one run, and 6 million scans in another.
- 2,000 depots waiting on a movement of 3 million parcels (an `ACK` took up to 9 s), clients that flood
  it with reads or abandon them, a bad line amid pipelined scans, and the five-minute timeout.

### More known gaps, for the owner to decide

README.md or NOTES.md allows each of these too. The worst is first.

7. **Two depots that choose the same id can have a scan delivered before its real predecessor.** York
   sends `MOVE 7 p:other@-`. Leeds sends `MOVE 8 p:1@7`, which is delivered at once, and then its late
   `MOVE 7 p:1@-`, which gets `ERR conflict`. Consumers see no gap. README.md doesn't tell depots to
   keep their ids apart.
8. **A parcel can miss its truck's movements, or get ones that it wasn't on, with no warning.**
   - Send `PACK a p:1@- c:bag@-`, `PACK b c:bag@a c:truck@-`, `UNPACK u p:1@a c:bag@b`, and then the late
     `MOVE m c:truck@b`. The parcel gets no `CARRY`. To avoid that, whoever opens the bag has to know
     the id of the truck's last movement.
   - Send `PACK a p:1@- c:A@-`, `PACK b p:1@a c:B@-`, and the late `UNPACK u p:1@a c:A@a`. That takes the
     parcel out of `B`, so `MOVE m c:B@b` doesn't carry it.
   - Send `PACK a p:1@- c:bag@-` and `MOVE d p:1@a -- handed over`. With no `UNPACK`, the bag's later
     movements still carry the parcel.
9. **An operator's `MISSING` can get depots cut off.** With `STET_MEMORY=256M`, pack 1.5 million parcels
   into `c:ship` and send `MOVE h c:ship@gap`. Three depots and three consumers had no errors until
   `MISSING 5` was asked ten times. Each got `ERR busy` after 3 s, and meanwhile 3,872 of 12,709 batches
   of uploads got `ERR down`, and over a third of the reads got `ERR busy`. With 64M, 250,000 parcels
   were enough.
10. **Near the memory limit, a confirmed movement can stay half written for minutes.** This adds to gap 1.
    Pack 900,000 to 950,000 parcels with 60-letter names into one container, restart with 64M (they take
    44M), and move it four or five times. The last movement got `OK delivered`, and then uploads got
    `ERR down` for 1 to 4 minutes, and at times even `READ w 1` got `ERR busy`. The longer runs recovered
    by themselves, with every event. In 32M, the caches alone brought a passing `ERR down` after 4.5
    million scans, with only 1,000 parcels in containers.
11. **`MISSING` can put a scan that holds back a whole bag last.** Send `PACK a p:1@x c:bag@-`,
    `PACK b p:2@- c:bag@a`, `PACK c p:3@- c:bag@b`, `PACK d c:bag@c c:truck@y` and `MOVE f p:9@z`. It lists
    `x 3`, `z 1` and `y 0`, though `y` keeps three parcels off the truck.
12. **`MISSING` has no second page,** though rule 6 in NOTES.md says that every blocker can be found. Of
    1,500 missing scans, 500 can't be listed until others are settled.
13. **A `WITHDRAW` from before there were versions isn't safe to repeat after an upgrade.** On 66f5f6b, send
    `MOVE s p:1@gone`, `WITHDRAW s` and the correction `MOVE s p:2@gone`. On this build, `WITHDRAW s` again
    gets `OK` and drops the correction. NOTES.md warns only that the withdrawn scan can come back.
