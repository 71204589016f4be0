# Notes

## Rules that must always hold
1. No item is released twice, even if several sources send it, unless I `forget` its ids in between.
2. No item is released before everything it needs, and none is held back once it has all of that.
3. No item is lost: each one that I submit is still parked, or has come back to me once.
4. A missing id has at most one open request, and an id that's parked is never requested.
5. When an item is rejected, every item that needs it comes back with a true chain that says why.
6. An id is only called unobtainable when each of the room's sources has declined it, or has used all of
   its tries on requests that timed out or failed. With `rest` set, a silent timeout or failure never
   uses a try, even if that means asking for an id without end.
7. Of the ids that a source with a try left can take now, those that aren't set back get the slots and the
   sources first, starting with the ones that block the most. Setting an id back changes nothing but that
   order, and without `rest` none is set back.
8. No source is asked for an id while another that has a try left, and can take a request now, has been
   asked for it less often.
9. No request goes to a source that's resting, is at its limit, or is on trial with a request open.
10. After a poll, either `max_open` is reached, or no missing id is left unrequested while a source with
    a try left could take it.
11. Once I've said that a request failed, nothing waits for that request's deadline.

## Other rules
- An item is known by the ids that it provides, and the first item to provide an id keeps it. Each
  submission of an item that provides nothing counts as a new item.
- An item that needs an id which it provides itself is rejected, as a loop of one.
- Of the items that can be released, the one submitted first goes first. Rejections, duplicates and
  conflicts come back before any release.
- Between ids that block equally many items, the one missing longest is requested first. Ids that went
  missing together go in the order of the item's needs. The order within one poll's list means nothing.
- Among sources that have been asked equally often, those that sent an item which needs the id (or a
  copy of one) come first, starting with the oldest item's, and then the rest in the order they became
  known. A source that's removed and comes back is the newest.
- A request times out in the first poll at or after its deadline. Until that poll it's still open, so
  `remove_source` closes it without using a try, and `failed` still applies to it.
- A request stays open, and keeps its place in `max_open` and `max_open_per_source`, even if nothing
  needs its id any more. If it times out or fails silently, its source rests all the same. An id that
  goes missing again starts afresh, with any request that's still open as its first.
- A silent failure doesn't change its source's status until the next poll.
- An answer clears its source's counts of silences even if the item is rejected or no longer needed.
- A request from before a source's trial starts no further rest. One that's sent during the trial, and is
  closed because its id arrived, was marked or was rejected, leaves the source on trial.
- The end of a rest counts for `next_deadline` even if that source has no try left for any missing id.
- While there are no sources at all, nothing is requested or given up. A removed source comes back if
  it sends another item.
- A duplicate or a conflict provides nothing, rejects nothing and closes no request. A conflict's other
  ids stay missing, and its dependents keep waiting. If no other item provides those ids, they come back
  as `unobtainable`.
- An id that the user rejected stays rejected, for its first reason, until `forget` or `mark_present`.
  Items that were released before that stay present, even if they needed it, and what needs only those
  can still be released.
- Rejecting a released id rejects the ids that were released with it. Marking it as present afterward
  leaves those others `unknown`.
- Any other rejected id may be submitted again, and is judged afresh. Its rejection lasts, with its
  first chain, if the new item still needs the id that brought it down, or provides that id and the
  user rejected it. Otherwise it ends.
- If the user rejects an id that was rejected for another reason, that ends the earlier rejection.
- Rejections are remembered, so a later item that needs a rejected id is rejected at once. If the cause
  is an unobtainable id, and doesn't list every source that the room now has, the id gets another
  round instead, in which they're all asked afresh.
- An `unobtainable` cause lists the sources that the room had when it gave up, in the order they became
  known. One that had been removed by then isn't listed, even if it was asked.
- When a rejection ends, so do those that followed from it. The items that came back aren't kept, so
  they have to be submitted again, or are requested when something needs them.
- `mark_present` fails for an id that a parked item provides. `forget` also fails for one that a parked
  item needs, and drops all of a released item's ids together.
