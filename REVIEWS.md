# Reviews

## January 2027, at 468378d (after `failed` was added)
Three bugs, each of them minutes of work where a second or so would do. No item was lost, returned
twice or released early, and nothing panicked.

Tried, from callers that aren't committed: 20,000-commit syncs with uneven delays and one request in
twenty failing, on 1 to 100 branches and 1 or 3 mirrors; ids whose requests always fail; repeated and
empty lists of ids, huge durations and a clock that goes backward; very wide items; and the gaps that
README.md and NOTES.md name. Two million random calls without `failed` gave the same answers, in the
same time, as before the ticket.

Times are for `stet build`, with Int ids. "The README's options" are `rest: 30s`,
`max_open_per_source: 6` and `count_limit: 1_000`.

### Bugs
1. **Reporting failures for an id that many items need takes quadratic time.**
   - Input: the README's options and three mirrors. ann sends 100,000 items, 1 ms apart, which each need
     x, with a poll after each. The other two decline x. Each request to ann for x fails, and I call
     `failed` at once.
   - Right: about a second at most. The same run takes 26 ms if I let the requests time out, and `failed`
     is there to make a sync faster.
   - Seen: 84 s (3.6 s for 25,000 items, and 15 s for 50,000). ann is asked for x 99,998 times, which is
     question 1 below. But 100,000 failed requests take just 42 ms if only one item needs x.
2. **11,002 items take two and a half minutes, with `count_limit` set as the README advises.**
   - Input: `count_limit: 1_000`. Items s1 and s2 each need the same 10,000 missing files, as two
     snapshots would. Then a plain chain of 1,000 items arrives, oldest first, whose first needs s2. In
     each round I submit the next of those and one requested file, poll, and drain `next`.
   - Right: seconds. Without s1 it takes 1.2 s, and the slowest figure in the README's table for that
     limit is 10 s, for 100,000 items. It only warns that a limit doesn't bound a rejection, and here
     there's none.
   - Seen: all are released, after 150 s (11 s for a chain of 250, and 41 s for 500). A limit of 100
     takes 1.9 s.
3. **Trying to forget each id of a large pack takes quadratic time while one of them is in use.**
   - Input: one released item provides the ids 1 to 400,000, the size in test/packs.stet. A parked item
     needs 400,000 and a missing id. To save memory, I call `forget` on each of the pack's ids, and
     ignore `InUse`.
   - Right: 400,000 refusals in about a second. With no parked item the same calls take 95 ms, and
     "Size and trust" names no cost for `forget`.
   - Seen: the right answers, after 320 s (19 s for 100,000 ids). It takes 30 s if the id in use is 1.

### For the owner to decide
Each of these follows from what README.md or NOTES.md says, and each was seen.
1. **With `rest` set, should a mirror that always refuses be asked over and over?** The ticket says no,
   but it is if it's also heard from, as in bug 1. This is the open question in NOTES.md. It also holds
   up healthy ids, which neither file mentions. With the README's options, ann sends b, which needs x1
   to x6, and d, which needs y. She has y, resets each request for an x, and sends a keep-alive every
   5 s. If I let those time out, d is released at 20 s. If I call `failed`, then after an hour she has
   had 4,320 requests, none of them for y.
2. **Should one stray failure rest a healthy mirror?** With the README's options, three mirrors and one
   request in twenty failing, a single branch of 20,000 commits takes 12,175 simulated seconds with
   `failed`, 16,090 without it, and 1,997 with no failures. So the ticket's slowdown mostly remains
   there. It's gone with two or more branches, or without `rest`.
3. **Should every probe ask for the same id?** With `rest` set, ann fails or ignores each request for x.
   y goes missing during her rest, and bo declines it. A day later she has only ever been asked for x.
4. **Without `rest`, should a blip be final?** With three mirrors that refuse connections, and a poll
   after each `failed`, seven polls in 6 ms reject b. Sent again an hour later, b is rejected at once,
   and nobody is asked, since the id that it needs hasn't been forgotten.
5. **Should a late `failed` end a newer request?** ann's request times out at 10 s, and she's asked
   again. I then report the first one's failure, and b is rejected 1 ms into her second try. The README
   warns of that, but not that the same happens to a request from before a reconnection.
6. **Should an id be given up while a source is reconnecting?** bo has declined a, and ann, who sent b,
   is removed for one poll. b is rejected though she was never asked, even with `rest` set. The other
   way round, if she reconnects between polls every 9 s, b is still parked after 1,000 requests.
7. **Should a conflict's new ids count as supplied?** a is present, and d needs c. ann answers each
   request with an item that provides a and c. d is rejected because "no source supplied c".
8. **Should one source's bad item bring down another's?** ann's b needs a. eve sends an a that needs
   itself, and b is rejected, though ann's real a comes next.
9. **Should a rejection reach through released items?** a and b, which needs it, are released, and I
   then reject a. A new item that needs b is still released.
