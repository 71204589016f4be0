# Notes

## Open questions about the spec
- **What makes two items the same?** An item is known by the ids that it provides, and the first item
  to provide an id keeps it. An item that provides nothing can't be recognized, so each submission of
  one counts as a new item.
- **Does "block the most" count indirect dependents?** It's taken to: each parked item that waits for
  the id, directly or through other parked items, counts once.
- **May an item need an id that it provides itself?** It can't come after itself, so it's rejected as
  a loop of one.
- **Who rejects an item?** The package does, for a loop or an unobtainable need, and so may the user,
  even just after the item's release, since that's often when it's first checked.

## Rules that must always hold
1. No item is released twice, even if several sources send it.
2. No item is released before everything it needs, and none is held back once it has all of that.
3. No item is lost: each one that I submit is still parked, or has come back to me once.
4. A missing id has at most one open request, and an id that's parked is never requested.
5. When an item is rejected, every item that needs it comes back with a true chain that says why.
6. Nothing is called unobtainable until every source has had its turn.
7. When not everything can be requested at once, the ids that block the most go first.
