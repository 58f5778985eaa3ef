# Reviews

## 2027-01-08, of commit a750a78

I read the code, and tried the server over HTTP, by `stet run` on Postgres 15:

- Strangers, other members' entries, reused idempotency keys, a restart, and odd text, dates and ids.
- The edge of the last ten, and withdrawals beside repeats, recaptures, stocktakes and decisions.
- Checkouts that overlap or leave out a use, and paging through skips and differences.
- Eight callers at once, who sent 8,000 entries, withdrawals, resolutions, stocktakes and strikes.
  What was saved kept the rules, and the stock and `on_hand` added up. This found the bug below.
- 95,000 entries from four banders at once, when no request took a second, and then 30 years of
  daily totals for 110 species, when the forecast took 2 s.

### Bug: of two conflicting entries that are sent at once, one is thrown away

**Input.** On a new station, SOSP wears size 1. Receive six strings of 1000 in that size, 10000 to
15999, and check them out to kit 1. Fit 10000 to 14999, one at a time. Then have banders A and B
each send this to `POST /entries` at the same moment:

    {"kind": "fitted", "day": "2026-09-12", "kit_id": 1, "band": "15000", "species": "SOSP"}

**The right answer.** Both get 201. One counts, and the other is held as `already_used` and is in
`/conflicts`, as when they're sent in turn. SPEC.md and rule 4 say that conflicting entries stay
visible until the leader resolves them, and NOTES.md says that the band is marked as disputed.

**What it did.** One counted. The other got 409 `{"error": "it already exists"}`, with no `code`, and
wasn't saved. The band wasn't disputed, and `/conflicts` had nothing about it. That happened for 99
of the 100 numbers from 15000 on, on each of two new stations. Sending the entry again does get it
held, but the reply reads as if it were already on record.

Replacements do the same, and leave the forecast wrong. Fit 15100. At the same moment, A replaces it
with 15101 and B with 15102. One should be held as `already_replaced`, and `on_hand` should fall by
two. B got that 409, band 15102 was `in_kit` and undisputed with no entries, and `on_hand` fell by
one. So the forecast counts on a band that's on a bird. One was refused in 195 of 200 tries.

It needs a station with some history. In two runs from an empty one, no entry was refused until there
were about 2,000. It also happens with an `Idempotency-Key`, and with four senders, when three are
usually refused. One resolution among the eight callers' got the same 409, which names no problem.

### For the owner to decide

I saw each of these. They follow README.md and NOTES.md, but could hurt someone.

1. **Returning a string on the day of a stocktake forgets what was missing.** Kit 1 has 101 to 200.
   The evening's stocktake finds 161 to 200, so `on_hand` falls by 60. Return the string with that
   day as `back_on`, and all 60 are `on_hand` again, though nobody found them. The only difference
   left is 161 to 200 `stray`. The order could be too small.
2. **A bander can change a conflict before the leader sees it.** A fits 101, and B's 101 is held. A
   withdraws. B's conflict then has no `related` entry, `problems_now` or suggestions, and 101 is
   `in_kit`, though disputed. A new fitting of 101 counts, ahead of B's. This is the second open
   question in NOTES.md. As the first says, B can't withdraw, though the ticket makes no exception.
3. **A bander can undo a leader's decision.** The leader strikes B's 101 and accepts A's. A withdraws
   it. Band 101 is `in_kit`, undisputed and `on_hand`, and B's entry can't be brought back.
4. **A withdrawal can free a band that someone else has seen on a bird.** A fits 101, and B
   recaptures it, and then replaces it with 102. A withdraws. B's two entries are held, which A's
   reply doesn't say. Band 101 is `on_hand`, and a new fitting of 102 counts.
5. **Bands that are passed over at the end of a string aren't skipped.** Fit 101 to 198, and go on to
   201 and 202 from the kit's next string. There's no skip, and 199 and 200 stay `on_hand` until a
   stocktake misses them.
6. **A suggestion can have a size that the species doesn't wear,** if that size was written. Taking
   the suggestion gets 409 `unusual_size`, unless the leader waives that.
