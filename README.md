# waitroom
This is a Stet package for importers and sync engines that may receive a child before its parent. You
submit each item to a *room*, with the ids that it provides, the ids that it needs and the source that sent
it. The room parks an item whose needs haven't arrived, tells you which ids to request and from whom, and
releases whole chains, parents first, when the missing pieces turn up. If items need each other in a loop,
or no source supplies an id, it hands back all that depends on them and says why.

The room does no input or output. You pass in the time, and you send the requests.

## A first sync
In your Stet project, run `stet add PATH_TO_THIS_FOLDER local/waitroom`. Then save this as sync.stet:

```stet
import local/waitroom { Item, Room }

fn main() {
  var room = Room<Text, Text, Text>.new()  // The types of your ids, sources and values.
  room.submit(Item { value: "a reply", provides: ["m2"], needs: ["m1"], source: "ann" })

  for request in room.poll(Clock.monotonic()) {
    Console.print("ask {request.source} for {request.id}")
  }

  room.submit(Item { value: "the question", provides: ["m1"], needs: [], source: "ann" })
  while room.next() is some(outcome) {
    match outcome {
      :released(item) => Console.print(item.value)
      :rejected(item, chain) => Console.print("dropped {item.value}: {chain}")
      :conflict(item, ids) => Console.print("{item.value} reuses {ids}")
      :duplicate(_) => {}
    }
  }
}
```

`stet run sync.stet` prints:

```
ask ann for m1
the question
a reply
```

After you change the room, and at `next_deadline()`, call `poll` and then `next` until it returns
none. [demo/main.stet](demo/main.stet) is a whole sync loop, with a timeout and rejections. To try it, run
`stet run demo/main.stet` in this folder.

## Calls
| Call | What it does |
|-|-|
| `submit(item)` | Takes in an item, which will come back once, from `next`. |
| `next()` | Hands back one item: `released`, `rejected` with its chain, a `duplicate` (all of its ids were parked or present already) or a `conflict` (only some were). |
| `poll(now)` | Handles timeouts, gives up on ids that have no source left, and returns the requests to send. |
| `next_deadline()` | Says when the next request will time out or, while any id's status is `missing`, when a source's [rest](#surviving-an-outage) ends if that's sooner. |
| `decline(id, source)` | Says that a source doesn't have an id, so there's no need to wait for it. |
| `failed(id, source)` | Says that your request to a source for an id got nowhere, so there's no need to wait for its deadline. |
| `reject(id, reason)` | Rejects an item and all that needs it. If you call it on a released item before you call `next` again, none of its dependents gets out. |
| `mark_present(id)` | Says that you have an id already, as from an earlier run. |
| `forget(id)` | Drops a present or rejected id, to save memory or to try it again. Its item can then be released again. |
| `add_source(source)`, `remove_source(source)` | Change who is asked. A source that sends an item is added for you. |
| `heard_from(source)` | Says that a source is still there, as for a keep-alive. It adds no source. |
| `source_status(source)` | Says whether a source is `unknown`, `awake`, `resting` (with the rest's end) or `on_trial`. |
| `status(id)`, `size()` | Say where an id stands, and how many items are in the room. |

A chain prints as `it needs c, which needs b, and no source supplied b`. Its `ids()` are that path,
and its `cause()` is `refused`, `unobtainable` or `loop`. It prints in full, however long it is.

**A forgotten id's item can be released again.** Suppose that your request to ann for a times out, and bo
supplies a instead. If you forget a after its release, and ann's late answer then comes, a is released a
second time. The room only recognizes a duplicate while it remembers the id.

## Choosing what to request
An id is *missing* when a parked item needs it and nothing provides it. It *blocks* each parked item that
waits for it, directly or through other parked items, and each of those counts once. In a poll, the missing
ids choose their sources in turn, starting with the one that blocks the most, even if there's room for all.
An id that no source can take just now is passed over. It keeps its place, doesn't count toward `max_open`,
and holds up no other id.

Each source has a few *tries* for each missing id. By default, a request that times out or fails uses one,
and a decline uses them all. Of the sources that have a try left and can take a request, the room asks the
one that it has asked least often while the id has been missing. Every request counts for that, however it
ended. Once none of the room's sources has a try left, the id is *unobtainable*, and what needs it is
rejected.

| Option, as in `Room<…>.new(Options { … })` | Default | Meaning |
|-|-|-|
| `timeout` | 10s | How long a source has to answer before another is asked, counted from the poll. |
| `max_open` | 16 | How many requests may be open at once. If more ids are missing, those that block the most items are picked. |
| `tries_per_source` | 2 | How many of a source's requests for an id may time out or fail before it's no longer asked for that id. |
| `count_limit` | none | Ids that block at least this many items count as equal. Without it, counts are exact. See [Size and trust](#size-and-trust). |
| `rest` | none | How long a source that has gone silent is left alone. If it's set, silence uses no tries, and may change the order of ids. See [Surviving an outage](#surviving-an-outage). |
| `max_rest` | 5m | The longest that any rest may be, even the first. |
| `max_open_per_source` | none | How many requests may be open at once to any one source. |

**`timeout` has to cover the whole queue at a source.** The room can't tell a queued request from a lost
one, so a source that answers every request can still run out of tries. With the defaults, if b needs 100
files and ann answers one a second, then b is rejected at 30 s because "no source supplied f26". Setting
`rest` doesn't help, since she isn't silent. The queue can be as long as `max_open`, or
`max_open_per_source` if that's lower. Take the time that your slowest source needs for one answer, and
do one of these, with some to spare:
- Set `timeout` to more than that time multiplied by the queue's length. ann needs 16 s for 16 requests,
  so use `timeout: 20s`.
- Set `max_open_per_source` to less than `timeout` divided by that time. With 10 s, 6 suits ann, but a
  source that takes 3 s for each answer can only be given 3.

## When a request fails
Call `failed` when you know that a request got nowhere, as when the connection is refused or is reset
before any answer. Call `decline` only when the source has answered that it doesn't have the id.

| | `failed` | `decline` |
|-|-|-|
| Tries that the source loses for that id | One, as for a timeout | All |
| Counts as hearing from the source | No | Yes |
| If that source has no open request for that id | Does nothing | Still counts |

A failed request ends at once and frees its slot. The id keeps its place, so the next poll can ask for it
again, or give up if no source has a try left. `next_deadline` doesn't remind you of that poll.

**Don't report a request that has already ended,** because a poll timed it out or you removed its source.
`failed` ends whichever request that source now has open for the id, so it could cost a newer one its try.

## Surviving an outage
With the defaults, every timeout or failure uses a try, so a minute without a network can reject all
that's parked. If you call `failed`, a few polls can. The source that sent an item is also asked first
for what it needs, however busy it is. For three mirrors:

```stet
var room = Room<Text, Text, Text>.new(Options {
  rest: 30s,               // Wait for a silent source, and don't give up on what it may have.
  max_open_per_source: 6,  // When one mirror has its share of max_open, ask another.
  count_limit: 1_000,      // Choosing between mirrors means counting. See "Size and trust".
})
```

Keep polling at `next_deadline()`, even when no request is open, and call `decline` when a source says
that it doesn't have an id. [tests/outage.tests](tests/outage.tests) plays such a sync through an outage.

### Silent sources rest
- A source is *heard from* when you submit any item of its, even a duplicate or a conflict, when it
  declines any id, and when you call `heard_from`. That wakes it at once, and its next rest is `rest` again.
- A timeout is *silent* if the source hasn't been heard from since the poll that sent the request. It uses
  no try. An awake source *rests* from the poll that finds the timeout, and is sent nothing meanwhile.
- A failure is silent in the same way, if the source hasn't been heard from by the time you call `failed`.
  It uses no try, and the rest starts at the next poll, unless the source is heard from or removed first.
- From the first poll at or after the rest's end, the source is *on trial*, and is only sent a request
  while it has none open. If that times out or fails silently, it rests twice as long, up to `max_rest`.

**Timeouts that aren't silent still use a try,** as may those in flight when the network goes down. So keep
`tries_per_source` at 2 or more.

**One stray failure can cost a whole `rest`,** if its source hasn't been heard from since that request was
sent. Fetching a chain of 2,000 from three mirrors, with one request in twenty failing, took 1,015 s by
the room's clock with a `rest` of 30 s, and 108 s with one of 1 s. If such failures are common, keep
`rest` short. It still doubles through a real outage.

**With `rest` set, an id may wait without end on a source that stays silent.** Removing that source
settles it. So do keep-alives from a source that never declines, since its timeouts then use its tries.
A request that fails before the next keep-alive is still silent, and each keep-alive wakes its source to
be asked again. To have such a failure use a try, call `heard_from` just before `failed`.

### Ids that meet silence are set back
So that one bad id doesn't get every request, the room counts each missing id's silent timeouts and
failures, for each source. Without `rest`, it counts none.
- An id is *set back* while any of its counts is 2 or more. It then goes after every id that isn't, but is
  still requested when there's room.
- Among the ids that are set back, the one whose highest count is lowest goes first. Ties go in the usual
  order.
- All of a source's counts return to 0 when it sends an item that provides an id for which it has an open
  request. A duplicate, a conflict, a decline, a keep-alive, a reconnection or an answer to a request that
  has ended clears none.

**Two ids that are set back in step may keep their sources,** so an id may wait without end even though
another source has it. Suppose that ann ignores x and has y, while bo has declined x and ignores y. Their
rests end together, and each can then take one request. x goes first and takes ann's, which leaves bo's for
y. Neither is answered, so both ids are set back equally, and x goes first the next time too. ann is never
asked for y. Hearing from her or removing bo ends the stall, so remove a source that has been silent for
long.

**A removed source's silences still count.** The room can't tell a source that will reconnect from one
that's gone for good. An id that such a source has set back goes after the others for as long as it's
missing, though it's still requested when there's room.

## Sources that reconnect
When a connection drops, call `remove_source`, and call `add_source` when it's back. A request that
`remove_source` closes doesn't use up a try, however near its deadline. The source does count as having
been asked, so one that keeps dropping out can't keep an id from the others.

Reconnecting wakes a source, and its next rest is `rest` again. It undoes nothing else, so used tries stay
used, and a decline stands.

**An id may wait without end on a source that keeps reconnecting.** Leaving that source removed lets
the others settle it.

## Size and trust
- A million items in plain chains or fans took 1 to 2 seconds and under 1 GB.
- Items that arrive in random order cost more, since each has to be checked for a loop, which
  `count_limit` doesn't help. A million took about 12 seconds, both in a chain and where item k needs
  k-1 and k-5. 100,000 took about 1.
- **Set `count_limit` for any large sync in which more ids may be missing than can be requested,** or than
  the source they'd pick has room for. Exact counts can then take quadratic time, even in plain chains.
  The lower the limit, the less that counting costs:

  | Shape, with a poll after each item | Items | No limit | 1,000 | 100 |
  |-|-|-|-|-|
  | A wide history with merges, fetched from its tips | 100,000 | 50 s | 7 s | 1 s |
  | A chain, oldest first, whose items each need a missing file | 100,000 | 3 s for just 10,000 | 10 s | 1 s |
  | Item k needs k-1 and k-5, in random order | 40,000 | 14 s for just 10,000 | 7 s | 1 s |
  | 17 chains that grow while their history is fetched | 200,000 | 330 s | 2 s | 1 s |

- An item that needs very many ids, as a snapshot does, stays cheap while others come and go on top of it,
  because ids that are needed by just the same such items are counted together. Rejecting 5,000 items on a
  base of 100,000 files, with a poll after each, took about a second. A chain of 1,000 that grew on one of
  two snapshots of 10,000 files took a tenth of that.
- **If each of those files is also needed by an item of its own, they're counted one by one,** after each
  such change, for as long as they block fewer items than the limit. The same two syncs then took 50 s
  and 5 s with a limit of 1,000, and 7 s and 1 s with 100. Files that different sets of sources have
  declined are counted apart too.
- **A limit doesn't bound what every rejection costs,** whether it's yours or the room's. It may walk all
  the parked items that the rejected one was waiting for, and have their missing ids counted again.
  Fetching 7 chains of 100,000 items in all, and rejecting a reply to one of their tips before each poll,
  took 150 s with a limit of 1,000. Reject many between polls if you can.
- Ids that wait for a source which is resting or full don't slow a poll. With 100,000 of them waiting,
  100,000 other requests took under a second.
- Asking again for an id is cheap however many items need it, unless it has to be counted with no limit.
  100,000 failures for an id that as many items need took under a second.
- `forget` may look at every id that was released with yours, even when it fails. Trying each id of a pack
  of 100,000, while one was in use, took 20 s. One call for each item is enough.
- `remove_source` looks at every missing id. Choosing a source may look at every source, and so may
  `poll` and `next_deadline` while a source isn't awake or there's a `max_open_per_source`. The choice
  also looks at removed sources, if they sent an item that needs the id.
- The room remembers each present or rejected id until you `forget` it, and parks whatever it's given.
  It also believes what an item says it provides. With sources that you don't trust, check that before
  you submit, and watch `size()`.

## What's proved
`stet prove --thorough` proves these rules for calls that return, and for the types that are used here,
which are Int ids, sources and values, and the demo's. The proofs don't rule out a panic, or say how long a
call takes. [What's only tested](#whats-only-tested) lists what each group leaves out.

**Releasing**
- An item is released only when every id that it needs is present, and none that it provides is.
- An id only becomes present by its item's release or by `mark_present`. It stays so until you call
  `reject` or `forget` on it, or on an id that was released with it, so it can't be released again
  before that.
- Nothing is held back. `next` returns none only when no rejection, duplicate or conflict is waiting,
  and every parked item needs an id that isn't present.

**Losing nothing**
- `submit` adds the very item that you passed, `next` takes out the very item that it returns, and no
  other call adds, drops or changes one. So none comes back twice, or in place of another.
- `submit` only sets an item aside as a duplicate or a conflict if one of its ids is parked or present.

**Requesting**

These rules go by the room's own record of your options, its sources, the missing ids and each request's
deadline.
- An id that's parked or present is never requested, and has no open request.
- An id has at most one open request. It isn't requested again before that one's deadline, unless the
  source declines or is removed, or you say that it failed, or submit, reject or mark the id.
- `failed` ends that source's request for that id and no other, and does nothing if there's none. It
  rejects nothing, adds no source, and leaves the same ids missing.
- `next_deadline` only gives an open request's deadline or the end of a rest, so nothing waits for a
  request that has failed.
- While an id is missing, a source loses one try when its request times out or fails, unless `rest` is
  set and the request is silent. It loses all of them when it declines. Nothing else takes a try or gives
  one back, so reconnecting doesn't.
- With `rest` set, silence never makes `poll` give up on an id. A request is silent when it's sent, and
  stays so until you call `submit`, `decline` or `heard_from` for its source.
- `poll` only gives up on an id when the room has sources, none of them has a try left, and no request
  for the id has time left.
- `poll` only asks a source that has a try left, and never while another that has one, and can take a
  request, has been asked for that id less often. Each request counts, however it ended.
- No request goes to a source that's resting, is at its limit, or is on trial with a request open. Only
  `submit`, `decline`, `heard_from` and `remove_source` can wake a source or cut its rest short.
- After a poll, either `max_open` is reached, or no missing id is left unrequested while a source with a
  try left could take it.

**Rejecting**
- When an item that's in the room is rejected, so are all of its ids, and no item that needs a rejected
  id stays parked. Each is queued to come back as `rejected`.
- While your rejection of an id lasts, that id is neither parked nor present, so nothing releases it.
- Every chain is true of what you've submitted, at one time or another. It starts at one of the item's
  needs, unless the cause struck the item itself. An item provided each id in it and needed the next. It
  ends at a real loop, at an id that you rejected for that reason or another id of the same item, or at
  the id that's called unobtainable.

## What's only tested
`stet test --thorough --scripts` checks these on examples and random runs, but no proof covers them.

**Releasing and losing nothing**
- Of the items that can be released, the one that was submitted first goes first.
- Duplicates are told apart from conflicts, and `next` hands back a duplicate, a conflict or a rejected
  item under the right one of those names.

**Requesting**
- The room correctly records your options, its sources, the missing ids and each request's deadline.
- The ids that block the most are requested first, the right ids are set back, and those go last. Ties
  between ids, and between sources, are broken as [NOTES.md](NOTES.md) says.
- No more than `max_open` requests are open.
- A request does time out, and an id whose request failed keeps its place.
- `next_deadline` gives the earliest time, whenever there is one.
- `submit`, `decline` and `heard_from` do end a source's silence. They and `remove_source` do wake it, and
  rests start and end when they should.
- `poll` does give up on an id that has no source left, so that items don't wait forever, and no other
  call gives up on one.
- `status` and `source_status` give the right answers.

**Rejecting**
- Every loop is found.
- Rejecting a released id takes its item's other ids with it.
- A rejection lasts just as long as it should, and an unobtainable id gets another chance after a new
  source joins. The proof would accept a chain that was true once and is out of date.
- A cause lists the right sources, and a chain prints as the right text.

The random runs are checked step by step against a plain referee. It works out for itself what has to be
released, which ids are requested and from whom, and which are rejected, why and until when. If an item
can be rejected for several reasons, it accepts any one that holds. The search for loops, the search of
the passed-over ids, the counts of blocked items and the order of an id's senders are compared with plain
ones. Other random runs check that an id which one source supplies, and none is silent for, arrives
whatever the sources do with other ids. The scripts in test/ fail if a large case is far too slow.
