# Reviews

## January 2027, at 468378d (after `failed` was added)
Three bugs, each of them minutes of work where a second or so would do. No item was lost, returned
twice or released early, and nothing panicked.

Tried, from callers that aren't committed: 20,000-commit syncs with uneven delays and one request in
twenty failing, on 1 to 100 branches and 1 or 3 mirrors; ids whose requests always fail; repeated and
empty lists of ids, huge durations and a clock that goes backward; very wide items; and the gaps that
README.md and NOTES.md name. Two million random calls without `failed` gave the same answers, in the
same time, as before the ticket.

Times are for `stet build`, with Int ids. "The README's options" are `rest: 30s`,
`max_open_per_source: 6` and `count_limit: 1_000`.

### Bugs
1. **Reporting failures for an id that many items need takes quadratic time.**
   - Input: the README's options and three mirrors. ann sends 100,000 items, 1 ms apart, which each need
     x, with a poll after each. The other two decline x. Each request to ann for x fails, and I call
     `failed` at once.
   - Right: about a second at most. The same run takes 26 ms if I let the requests time out, and `failed`
     is there to make a sync faster.
   - Seen: 84 s (3.6 s for 25,000 items, and 15 s for 50,000). ann is asked for x 99,998 times, which is
     question 1 below. But 100,000 failed requests take just 42 ms if only one item needs x.
2. **11,002 items take two and a half minutes, with `count_limit` set as the README advises.**
   - Input: `count_limit: 1_000`. Items s1 and s2 each need the same 10,000 missing files, as two
     snapshots would. Then a plain chain of 1,000 items arrives, oldest first, whose first needs s2. In
     each round I submit the next of those and one requested file, poll, and drain `next`.
   - Right: seconds. Without s1 it takes 1.2 s, and the slowest figure in the README's table for that
     limit is 10 s, for 100,000 items. It only warns that a limit doesn't bound a rejection, and here
     there's none.
   - Seen: all are released, after 150 s (11 s for a chain of 250, and 41 s for 500). A limit of 100
     takes 1.9 s.
3. **Trying to forget each id of a large pack takes quadratic time while one of them is in use.**
   - Input: one released item provides the ids 1 to 400,000, the size in test/packs.stet. A parked item
     needs 400,000 and a missing id. To save memory, I call `forget` on each of the pack's ids, and
     ignore `InUse`.
   - Right: 400,000 refusals in about a second. With no parked item the same calls take 95 ms, and
     "Size and trust" names no cost for `forget`.
   - Seen: the right answers, after 320 s (19 s for 100,000 ids). It takes 30 s if the id in use is 1.

### For the owner to decide
Each of these follows from what README.md or NOTES.md says, and each was seen.
1. **With `rest` set, should a mirror that always refuses be asked over and over?** The ticket says no,
   but it is if it's also heard from, as in bug 1. This is the open question in NOTES.md. It also holds
   up healthy ids, which neither file mentions. With the README's options, ann sends b, which needs x1
   to x6, and d, which needs y. She has y, resets each request for an x, and sends a keep-alive every
   5 s. If I let those time out, d is released at 20 s. If I call `failed`, then after an hour she has
   had 4,320 requests, none of them for y.
2. **Should one stray failure rest a healthy mirror?** With the README's options, three mirrors and one
   request in twenty failing, a single branch of 20,000 commits takes 12,175 simulated seconds with
   `failed`, 16,090 without it, and 1,997 with no failures. So the ticket's slowdown mostly remains
   there. It's gone with two or more branches, or without `rest`.
3. **Should every probe ask for the same id?** With `rest` set, ann fails or ignores each request for x.
   y goes missing during her rest, and bo declines it. A day later she has only ever been asked for x.
4. **Without `rest`, should a blip be final?** With three mirrors that refuse connections, and a poll
   after each `failed`, seven polls in 6 ms reject b. Sent again an hour later, b is rejected at once,
   and nobody is asked, since the id that it needs hasn't been forgotten.
5. **Should a late `failed` end a newer request?** ann's request times out at 10 s, and she's asked
   again. I then report the first one's failure, and b is rejected 1 ms into her second try. The README
   warns of that, but not that the same happens to a request from before a reconnection.
6. **Should an id be given up while a source is reconnecting?** bo has declined a, and ann, who sent b,
   is removed for one poll. b is rejected though she was never asked, even with `rest` set. The other
   way round, if she reconnects between polls every 9 s, b is still parked after 1,000 requests.
7. **Should a conflict's new ids count as supplied?** a is present, and d needs c. ann answers each
   request with an item that provides a and c. d is rejected because "no source supplied c".
8. **Should one source's bad item bring down another's?** ann's b needs a. eve sends an a that needs
   itself, and b is rejected, though ann's real a comes next.
9. **Should a rejection reach through released items?** a and b, which needs it, are released, and I
   then reject a. A new item that needs b is still released.

## January 2027, at cf85224 (a second review of the same code)
Three more bugs, all of speed. I saw no answer that the rules forbid, and no panic.

Tried, from callers that aren't committed, with no fault found:
- Importing the package by `stet add`, with ids that are odd text, bytes, tuples, records or optionals,
  and values that are NaN or can't be copied.
- The referee, widened to 120 ids, 8 sources, packs of up to 5 ids and resent items: 3,000 runs of 500
  steps.
- A rejection chain of two million links, a loop of 200,000 sent three times, 2,000 sources, and ids
  that differ only in their high bits.
- 250,000 items arriving as pages, stripes or a shuffled grid, and 500 snapshots of the same files.
- 12 million items from 5 million passing sources, with `forget`. Memory stayed at 14 MB.

Times are for `stet build`, with Int ids and three runs at once on four cores. In each timed sync I
answer the oldest open request, poll, and drain `next`, and nothing times out. "The README's options" are
as above.

### Bugs
1. **Files that no source has make a sync take four minutes, with the README's options.**
   - Input: ann sends a base image, which needs 100,000 files. bo sends 5,000 items, which each need the
     base and one file of their own. At the start, bo declines the base's files and ann declines the
     others. Then ann supplies each file that she's asked for, and bo declines each.
   - Right: about a second. It takes 0.4 s if bo has his files, and 0.1 s with the default options. The
     README warns that rejections cost, and says to batch them, but I never call `reject` here.
   - Seen: the right 100,001 releases and 5,000 rejections, after 240 s (13 s for 20,000 and 2,000).
2. **Seventeen plain chains take five minutes if they grow while their history is fetched.**
   - Input: the default options, and one source. I submit the tips of 17 chains, which have 100,000
     items in all. With each answer, one new item arrives on top of a chain, taking them in turn.
   - Right: about a second, as the README gives for plain chains. The same items in 16 chains take 0.25 s.
     It warns that exact counts can be slow, but only advises `count_limit` for thousands of missing ids
     or for merges. Here at most 17 are missing, and nothing merges.
   - Seen: all 199,983 are released, after 324 s (24 s for 40,000, and 0.7 s with `count_limit: 1_000`).
     If each new item instead needs the one just fetched, as a comment would, it takes 110 s.
3. **`max_open_per_source` makes a sync quadratic while an id that many items need awaits its turn.**
   - Input: `max_open_per_source: 6`, and one source. Six plain chains each have 50,001 items parked, and
     50,000 older ones to fetch. Another 50,000 items each need x.
   - Right: about a second. With one source, `max_open: 6` means the same, and takes 1.1 s. At most seven
     ids are missing, nothing merges, and no request fails.
   - Seen: all are released, after 108 s (26 s at half the size, and 0.9 s with the README's options).

### For the owner to decide
Each of these follows from what README.md or NOTES.md says, and each was seen.
1. **Should a mirror that answers every request be given up on?** With the defaults, b needs 100 files,
   and ann answers her requests in order, one a second. At 30 s, after 30 answers, b is rejected because
   "no source supplied f26". With the README's options and an answer every 3 s, that happens at 32 s.
   Nothing warns that `timeout` has to cover the whole queue at a source, which retries make longer.
2. **Should two short outages reject an item, with `rest` set?** With the README's options, ann is asked
   for x at 0 s and 50 s. Each time her keep-alive comes a second later, and then the network goes down.
   b is rejected at 60 s. The README's "2 or more" tries only cover one outage.
3. **Should a rejection cost as much as a whole chain, despite `count_limit`?** With the README's options
   and one source, I fetch 7 chains of 100,000 items in all. With each answer, I reject one new reply to a
   tip. That takes 151 s, against 0.5 s if I keep them. The README's warning suggests that the cost goes
   with the number of missing ids, and here each reply waits for just one.
4. **Should a corrected batch have to come parent first?** a and b are rejected as a loop. The source
   mends b, and sends a and then b. a is rejected again for the old loop, and only b is released.
5. **Should a copy that could be released lose to one that can't?** ann's a needs z, as a delta would.
   bo's a needs nothing, and comes back as a duplicate. Nobody has z, so a and its dependent b are
   rejected. Sent again, b is rejected at once, and bo is never asked for a.
6. **Should the README warn that `forget` can release an item twice?** ann's request for a times out, and
   bo supplies it. I forget a to save memory, ann's late answer comes, and a is released again.
7. **Should `mark_present` undo the rejection of a whole pack?** One item provides a and b, and is
   released. I reject a, and then mark it present. An item that needs b is now rejected because "no source
   supplied b", though ann answers each request with the pack, which is a conflict.
8. **Should a pack be able to refer to its own ids?** One that provides a and b, and needs a, is rejected
   as a loop. That's what listing the parents of all its commits gives. Only NOTES.md says so.
9. **Should a long chain print in full?** The README's sample prints each rejected item's chain. For a
   history of 10,000 items whose root is rejected, that's 890 MB of text. For 100,000 it's 94 GB.
