# Reviews

## 2027-01-08, at 2f65d4a (after LIFT)

**No bug found.** All of this was run against the built program.

- About 900 random histories, with about 790,000 requests and some kills, against a model written for
  this review. Every reply, the feed, `MISSING` at five limits, and the pages of `ASIDE`, `WAITING` and
  `LATE` agreed.
- Odd input: cut-off lines, CRLF, bad UTF-8, notes in other scripts or with ` -- ` or `HTTP/1.1` in
  them, the edges of the limits, half-closed connections, and clients that don't read their replies.
- Six depots sending shuffled and repeated scans, and a consumer, through 25 kills and shutdowns. All
  536,640 events came, in causal order, and none changed.
- Each data file cut short or removed: the server either exits with code 4 or still has its last event.
  A second server on the same folder, even through a link, exits with 3. Removing the folder while
  it's in use gives `ERR down`. Data from the build before `LIFT` opens and takes one.
- 1.7 million ordinary scans in 32M and in 64M, 675,000 of the largest in 64M, and 500 waiting consumers.

### Known gaps, for the owner to decide

README.md or NOTES.md allows each of these, but they could hurt a user. The worst is first.

1. **Once containers fill memory, even the `UNPACK` that would free it can be refused.** With
   `STET_MEMORY=64M`, pack parcels with 60-letter names into one container until `ERR down` (about
   730,000), and move it four times. `UNPACK`, a parcel's `MOVE` and a repeat of a delivered scan then
   all got `ERR down`, and `READ w 500` got `ERR busy`. A restart cleared it. In another run with full
   containers, the container's `MOVE` that held scans awaited got `ERR down`. Nothing was lost. Parcels
   that are never unpacked add up, so a server can get here in time.
2. **A scan that names a stale predecessor can send a parcel on the wrong truck, with no warning.** Send
   `PACK a p:2@- c:bag@-`, `PACK b c:bag@a c:t2@-`, `PACK c c:bag@b c:t3@-`, and then the late
   `LIFT l p:2@a c:bag@b`. It says that the bag was last put on `t2`, but the parcel is left in `t3`, and
   only `t3`'s movements carry it. This takes two scans that name `b` for the bag, which is allowed.
3. **A valid scan can be set aside just because another is late, and it stays there.** Send
   `PACK 1 c:A@- c:B@-`, `PACK 2 c:B@1 c:C@-`, `PACK 3 c:C@2 c:D@-`, `PACK 5 c:D@3 c:A@1`, and then the
   late `UNPACK 4 c:B@2 c:C@3`. Scan 5 stays `aside into_own_contents`, though 4 made it valid.
4. **A full backlog refuses an awaited scan that has to wait itself,** though rule 7 in NOTES.md reads as
   if it wouldn't. With 64M, send `MOVE sN p:N@root` until `ERR full`. `MOVE root p:0@older` gets
   `ERR full`, `MISSING` lists only `root`, and `WRITEOFF older` gets `ERR absent`. If `older` is lost,
   the operator has to withdraw a good scan to make room, or write off `root`, which isn't lost.
5. **`MISSING` can be slow or `busy` when it's most needed.** It took 31 to 40 s on ordinary traffic
   (900,000 scans of parcels in reused bags on 50 trucks, with a tenth never sent), where README.md's
   warning suggests that it takes an odd backlog. With 450,000 bags waiting to board one ship, it was
   `busy` after its minute. With 64M, it was `busy` for a single held scan of a container with 250,000
   parcels.
6. **Any client can move any consumer, or use up their names for good.** After `ACK`s under 10,000
   names, a new consumer's `ACK` gets `ERR full`.
