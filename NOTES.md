# Notes

## Rules that must always hold
1. No item is released twice, even if several sources send it.
2. No item is released before everything it needs, and none is held back once it has all of that.
3. No item is lost: each one that I submit is still parked, or has come back to me once.
4. A missing id has at most one open request, and an id that's parked is never requested.
5. When an item is rejected, every item that needs it comes back with a true chain that says why.
6. An id is only called unobtainable when each of the room's sources has declined it, or has used all of
   its tries on requests that timed out or failed.
7. When not everything can be requested at once, the ids that block the most go first, of those that a
   source with a try left can take now, and that aren't set back.
8. No source is asked for an id while another that has a try left, and can take a request now, has been
   asked for it less often.
9. With `rest` set, silence alone never uses a try, so it never makes an id unobtainable. That goes for a
   silent failure too, even if it means asking for an id without end.
10. No request goes to a source that's resting, is at its limit, or is on trial with a request open.
11. After a poll, either `max_open` is reached, or no missing id is left unrequested while a source with
    a try left could take it.
12. Once I've said that a request failed, nothing waits for that request's deadline.
13. An id that's set back never takes a slot or a source ahead of one that isn't, and that could have
    had it.
14. Setting an id back only changes the order of ids. Without `rest`, none is set back.

## Other rules
- An item is known by the ids that it provides, and the first item to provide an id keeps it. Each
  submission of an item that provides nothing counts as a new item.
- An item that needs an id which it provides itself is rejected, as a loop of one.
- Of the items that can be released, the one submitted first goes first. Rejections, duplicates and
  conflicts come back before any release.
- An id blocks each parked item that waits for it, directly or through other parked items. Each of
  those counts once.
- `count_limit` has no default. Without it, rule 7 goes by exact counts, however many items an id blocks.
- Between ids that block equally many items, the one missing longest is requested first. Ids that went
  missing together go in the order of the item's needs. The order within one poll's list means nothing.
- Among sources that have been asked equally often, those that sent an item which needs the id (or a
  copy of one) come first, starting with the oldest item's, and then the rest in the order they became
  known. A source that's removed and comes back is the newest.
- A request times out in the first poll at or after its deadline. Until that poll it's still open, so
  `remove_source` closes it without using a try, and `failed` still applies to it.
- `failed` does nothing unless that source has an open request for that id. If it has, that's the request
  that ends, even if the user meant an earlier one.
- A request that fails counts as having been asked, and its id keeps its place among the missing ids.
- A request stays open, and keeps its place in `max_open` and `max_open_per_source`, even if nothing
  needs its id any more. If it times out or fails silently, its source rests all the same. An id that
  goes missing again starts afresh, with any request that's still open as its first.
- Ids choose their sources in the order of rules 7 and 13, even when `max_open` has room for all. An id
  that no source can take is passed over. It keeps its place, takes no slot, and holds up no other id.
- A source is heard from when it sends any item, even a duplicate or a conflict, when it declines any
  id, or by `heard_from`. That wakes it, and its next rest is `rest` again. So does being removed.
- With `rest` set, a timeout is silent if the source hasn't been heard from since the poll that sent
  the request. It counts as having been asked, and makes an awake source rest, from that poll.
- A failure is silent in the same way, as of the call to `failed`. That call isn't given the time, so the
  rest starts at the next poll, unless the source is heard from or removed first. Until then its status
  is unchanged.
- Each missing id has a count, for each source, of its silent timeouts and silent failures. A request
  that uses a try isn't counted. The id is set back while any count is 2 or more. Among those set back,
  the one whose highest count is lowest goes first, and ties go in the usual order.
- All of a source's counts return to 0 when it sends an item that provides an id for which it has an open
  request, even if that item is rejected or nothing needs it any more. A duplicate, a conflict, a
  decline, a keep-alive, a reconnection or an answer to a request that has ended clears none.
- A source is resting until the first poll at or after the rest's end, and is then on trial. A probe is
  a request that's sent during the trial, and only its silent timeout or failure starts another rest,
  twice as long. One that's closed because its id arrived, was marked or was rejected leaves the source
  on trial.
- No rest is longer than `max_rest`, not even the first if `rest` is longer.
- `next_deadline` includes the ends of rests while any id's status is `missing`, even if no resting
  source has a try left for it.
- A source that declines an id isn't asked for it again while the id stays missing.
- While there are no sources at all, nothing is requested or given up. A removed source comes back if
  it sends another item.
- A duplicate or a conflict provides nothing and rejects nothing. A conflict's other ids stay missing,
  and its dependents keep waiting. If no other item provides those ids, they come back as `unobtainable`.
- The package rejects an item for a loop or an unobtainable need. The user may reject one too, even just
  after its release.
- An id that the user rejected stays rejected, for its first reason, until `forget` or `mark_present`.
  Items that were released before that stay present, even if they needed it.
- Any other rejected id may be submitted again, and is judged afresh. Its rejection lasts, with its
  first chain, if the new item still needs the id that brought it down, or provides that id and the
  user rejected it. Otherwise it ends.
- If the user rejects an id that was rejected for another reason, that ends the earlier rejection.
- Rejections are remembered, so a later item that needs a rejected id is rejected at once. If the cause
  is an unobtainable id, and doesn't list every source that the room now has, the id gets another
  round instead, in which they're all asked afresh.
- An `unobtainable` cause lists the sources that the room had when it gave up, in the order they became
  known. One that had been removed by then isn't listed, even if it was asked.
- When a rejection ends, so do those that followed from it. The items that came back aren't kept, so
  they have to be submitted again, or are requested when something needs them.
- `mark_present` fails for an id that a parked item provides. `forget` also fails for one that a parked
  item needs, and drops all of a released item's ids together.
