# waitroom
A Stet package for importers and sync engines that may receive a child before its parent. It parks
items that refer to things not yet seen, tells you what to request and from whom, and releases whole
chains when the missing pieces turn up. Loops and unobtainable needs are reported with their
dependents. It does no input or output: you pass in the time, and you send the requests.

Add it to your project with `stet add PATH_TO_THIS_FOLDER local/waitroom`.

```stet
import local/waitroom { Item, Room }

fn main() {
  var room = Room<Text, Text, Text>.new()  // The types of your ids, sources and values.
  room.submit(Item { value: "a reply", provides: ["m2"], needs: ["m1"], source: "ann" })

  for request in room.poll(Clock.monotonic()) {
    Console.print("ask {request.source} for {request.id}")  // ask ann for m1
  }

  room.submit(Item { value: "the question", provides: ["m1"], needs: [], source: "ann" })
  while room.next() is some(outcome) {
    match outcome {
      :released(item) => Console.print(item.value)  // the question, and then a reply
      :rejected(item, chain) => Console.print("dropped {item.value}: {chain}")
      :conflict(item, ids) => Console.print("{item.value} reuses {ids}")
      :duplicate(_) => {}
    }
  }
}
```

After you change the room, and at `next_deadline()`, call `poll` and then `next` until it returns
none. [demo/main.stet](demo/main.stet) is a whole sync loop, with a timeout and rejections.

| Call | What it does |
|-|-|
| `submit(item)` | Takes in an item, which will come back once, from `next`. |
| `next()` | Hands back one item: `released`, `rejected` with its chain, a `duplicate` (all of its ids were parked or present already) or a `conflict` (only some were). |
| `poll(now)` | Handles timeouts, gives up on ids that have no source left, and returns the requests to send. |
| `next_deadline()` | Says when the next request will time out. |
| `decline(id, source)` | Says that a source doesn't have an id, so there's no need to wait for it. |
| `reject(id, reason)` | Rejects an item and all that needs it. If you call it on a released item before you call `next` again, none of its dependents gets out. |
| `mark_present(id)` | Says that you have an id already, as from an earlier run. |
| `forget(id)` | Drops a present or rejected id, to save memory or to try it again. |
| `add_source(source)`, `remove_source(source)` | Change who is asked. A source that sends an item is added for you. |
| `status(id)`, `size()` | Say where an id stands, and how many items are in the room. |

A chain prints as `it needs c, which needs b, and no source supplied b`. Its `ids()` are that path,
and its `cause()` is `refused`, `unobtainable` or `loop`.

| Option, as in `Room<…>.new(Options { … })` | Default | Meaning |
|-|-|-|
| `timeout` | 10s | How long a source has to answer before another is asked. |
| `max_open` | 16 | How many requests may be open at once. If more ids are missing, those that block the most items are picked. |
| `tries_per_source` | 2 | How often each source is asked before an id is unobtainable. |
| `count_limit` | none | Ids that block at least this many items count as equal. See below. |

## Size and trust
- A million items in chains or fans took 1 to 2 seconds and under 1 GB.
- Items that arrive in random order cost more, since each has to be checked for a loop, which
  `count_limit` doesn't help. A chain of a million took about 20 seconds. Where item k needs k-1 and
  k-5, 100,000 took 1 second and a million took 12.
- **Set `count_limit` for a large graph whose branches keep merging.** When more ids are missing than
  can be requested, exact counts take quadratic time there. 100,000 such items took 69 seconds, and
  about 10 with a limit of 1,000.
- **Set it low if such a graph also arrives in random order while you poll.** Thousands of ids are then
  missing at once, and a poll may count each of them again, up to the limit. 40,000 items took 68
  seconds with a limit of 1,000, 10 with a limit of 100, and 1 with a limit of 10.
- The room remembers each present or rejected id until you `forget` it, and parks whatever it's given.
  It also believes what an item says it provides. With sources that you don't trust, check that before
  you submit, and watch `size()`.

## What's proved
These are proved for calls that return, with Int as the type of ids, sources and values.
- An item is released only when every id that it needs is present, and none that it provides is.
- Its ids are then present until you call `reject` or `forget`, so it can't be released again before
  that.
- An id that's parked or present is never requested, and has no open request.
- The number of items in the room goes up by one at each `submit`, down by one when `next` returns an
  item, and doesn't change otherwise.
- The choice of a source picks one with the most tries left, and finds none only when none has any.
  Keeping count of the tries is only tested.

That an id has at most one open request is checked each time that one is opened.

The rest is only tested: that whatever can be released is, that the items which come back are the ones
that went in, finding loops, rejecting every dependent with a true chain, timeouts, and the order of
requests. Besides the examples, random runs are checked step by step against a plain referee.
