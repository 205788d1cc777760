# Notes

## Rules that must always hold
1. No event is delivered before its named predecessors. An id that's written off counts as delivered.
2. A container's movement produces exactly one event for each parcel inside it at that point,
   however deeply it's nested, and none for any other parcel.
3. No container is ever inside itself. A scan that would put it there is set aside with a reason.
4. A confirmed scan is never lost or delivered twice, and it's delivered once its predecessors are.
   The one exception is a late scan, which was sent under a written-off id and is never delivered.
5. The feed never changes, and a consumer is offered every event until it acknowledges it.
6. Everything that holds back a scan can be found, with what holds back the most parcels first.
   Every missing scan can be listed, but a loop only among the first 1,000 lines of `MISSING`.
7. Undelivered scans alone never fill the server so far that it can't take the scans that they await.
   Such a scan is refused for room only if it can't be delivered and the margin can't hold it.
8. A withdrawn scan is never held or delivered again.
9. Sending any upload, withdrawal or write-off again, after it has taken effect, changes nothing,
   whatever came in between.
10. A write-off never displaces a held or delivered scan. Its one `LOST` event precedes every event of
    the scans that name it, and is never among another scan's events.
11. A delivered scan has exactly one `GAP` for each pair of item and written-off predecessor that it
    names, and no other. They come directly before its own event.
12. A late scan is never lost, and never changes the feed or what's inside what.
13. A delivered `LIFT` leaves its item directly inside what directly held its container just before,
    or in no container if nothing did. It changes what directly holds no other item.
14. With a memory limit of at least 48M, contents within their limit can always be moved, unpacked and
    counted, even with a full backlog. But if the caches, the containers and the backlog are all full,
    of names and notes that don't compress, `MISSING` may be `busy` while other clients are active.

## Other rules that a user would notice

### Order
- A predecessor is only waited for. Nothing checks that it was about the same item, and two scans that
  name the same previous event for one item are both delivered.
- If neither of two scans follows from the other, as with a truck's movement and a scan of a bag inside
  it, they're delivered in the order that they become ready.
- A scan is judged when its predecessors have been delivered, so a held scan may be set aside later.
- A scan that's set aside, or a loop of scans that wait for each other, holds back the scans that name
  it until it, or one of the loop, is withdrawn and then corrected under the same id or written off.
- A repeat has to match in its action, its items and their order, its predecessors and its note.
- Uploads and write-offs wait while a large movement or release is being written, and are judged after
  it. `ACK` and `WITHDRAW` take turns with it. Reads don't wait, so `STATUS` and `WAITING` may say that a
  scan awaits an id that has just been delivered or written off.

### Containers
- A scan that disagrees with what's known to be inside what is believed. So packing an item takes it out
  of any container that it was in.
- Only a movement gives events to a container's parcels, and nested containers don't get any. It doesn't
  change what's inside what, so a bag that's scanned inside a truck stays there.
- A `LIFT` is set aside as `into_itself` if its item directly holds its container, and as
  `into_own_contents` if it does so further out. One that lifts a container out of itself is delivered,
  and leaves it where it was.
- Nesting has no greatest depth. Packing or lifting a container that isn't empty takes time in
  proportion to the depth, about 0.2 s at a million, and uploads wait for it.

### Room
- Full containers refuse a new `PACK` or `LIFT` even if its item is packed already, or it would leave
  the item in no container, or it would be set aside. Naming its own id doesn't make a scan awaited.
- A held `PACK` or `LIFT` reserves no room. So awaited scans and releases can take the contents any
  distance past their limit. If they fill memory, a write that adds to it gets `ERR down`, even one
  that's part of a release.
- Past 84% of the memory limit an upload gets `ERR down` unless a held scan awaits it, so that there's
  still memory to answer other requests. That includes a late scan, but a `WRITEOFF` is always tried.

### Operators and consumers
- A missing scan holds back the parcels that the scans waiting for it name, directly or through other
  held scans, and those that are now inside a container that they name. A parcel that only it names
  isn't counted, and nor is one that another held scan has yet to pack into such a container.
- `MISSING` never estimates. It lists a loop once, under its first id, and equal counts in the order of
  their ids, but a tie for the last place may go either way.
- Ids are ordered by their bytes, so `10` comes before `9`, and `B` before `a`.
- A page of `AWAITED` passes over the awaited ids that are held, about two seconds for a million.
- A version has no greatest value, so a huge one gets `ERR version N` and not `ERR bad`.
- Withdrawals from before there were versions weren't recorded. So those scans can be sent again, and
  **repeating such a `WITHDRAW` after an upgrade drops the correction,** if that's still undelivered.
- A new consumer starts at the beginning of the feed, and connections that use one name share a
  position. A consumer can't be removed, so once 10,000 names have been used, no new one can acknowledge.
- A connection that's silent for five minutes is closed, with no reply.
