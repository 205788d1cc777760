# Notes

## Open questions about the spec
- **Does a scan that's set aside release the scans that name it?** Here it doesn't, since it was
  never delivered. They wait until someone withdraws it and sends a correction under the same id.
- **What if two scans name the same previous event for one item?** Both are delivered, since the
  spec sets aside only a container that would be inside itself.
- **What if a scan disagrees with what's known to be inside what?** The scan is believed, since a
  parcel that was handled without a scan shouldn't hold back a whole bag.
- **What is "at that point" for a movement?** Its place in the feed. A truck's movement and a scan
  of a bag inside that truck have no item in common, so if neither follows from the other, they're
  delivered in the order that they become ready. A depot can fix the order by naming the truck too.
- **Which parcels does a missing scan hold back?** Those that the scans waiting for it name,
  directly or through other held scans, and those that are now inside a container that they name.
  The missing scan's own contents are unknown, so a parcel that only it names isn't counted.
  Nor is one that another held scan has yet to pack into such a container.
- **Should a scan that's set aside be judged again?** It isn't. With A in B in C in D, a scan that
  packs D into A is set aside if it arrives before B is unpacked from C, and doesn't name that scan.
  It stays there until someone withdraws it and sends it again. The alternative is to retry it after
  each unpacking, which could deliver a mistaken scan much later.
- **May `STATUS` lag?** Until a large movement or release is finished, it may say that a scan awaits
  one that has just been delivered. The alternative is a new answer, for a scan that awaits nothing.
- **Should `MISSING` estimate when exact counts take too long?** It gives `ERR busy` instead.
  README.md says which backlogs are slow.
- **Should nesting have a greatest depth?** It has none. Packing a container that isn't empty takes
  time in proportion to the depth, about 0.2 s at a million, and uploads wait for it.
- **Can a consumer be removed?** No, so once 10,000 names have been used, no new one can acknowledge.
- **Who may connect?** The spec has no sign-in, so anyone who can reach the port may do anything.

## Rules that must always hold
1. No event is delivered before its named predecessors.
2. A container's movement produces exactly one event for each parcel inside it at that point,
   however deeply it's nested, and none for any other parcel.
3. No container is ever inside itself. A scan that would put it there is set aside with a reason.
4. A confirmed scan is never lost or delivered twice, and it's delivered once its predecessors are.
5. The feed never changes, and a consumer is offered every event until it acknowledges it.
6. Everything that holds back a scan can be found, with what holds back the most parcels first.
7. Undelivered scans alone never fill the server so far that it can't take the scans that they await.
8. A withdrawn scan is never held or delivered again.
9. Sending any upload or withdrawal again, after it has taken effect, changes nothing, whatever came
   in between.

## Other rules that a user would notice
- Packing an item takes it out of any container that it was in. Unpacking leaves it in none, even
  if its bag is inside a truck, or it was recorded in another bag.
- A movement doesn't change what's inside what, so a bag that's scanned inside a truck stays there.
- Only a movement gives events to a container's parcels. Nested containers don't get any.
- A scan is judged when its predecessors have been delivered, so a held scan may be set aside later.
- A predecessor is only waited for. Nothing checks that it was about the same item.
- A repeat has to match in its action, its items and their order, its predecessors and its note.
- A new consumer starts at the beginning of the feed. Connections that use one name share a position.
- A loop of scans that wait for each other is listed once, under its first id. They stay held until
  one is withdrawn and corrected.
- `MISSING` lists equal counts in the order of their ids, but a tie for the last place may go either way.
- Uploads wait while a large movement or release is being written. Reads don't, and `ACK` and
  `WITHDRAW` take turns with it.
- A connection that's silent for five minutes is closed.
