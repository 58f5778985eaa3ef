# Reviews

## 2027-01-08, of commit a750a78

I read the code, and tried the server over HTTP, by `stet run` on Postgres 15:

- Strangers, other members' entries, reused idempotency keys, a restart, and odd text, dates and ids.
- The edge of the last ten, and withdrawals beside repeats, recaptures, stocktakes and decisions.
- Checkouts that overlap or leave out a use, and paging through skips and differences.
- Eight callers at once, who sent 8,000 entries, withdrawals, resolutions, stocktakes and strikes.
  What was saved kept the rules, and the stock and `on_hand` added up. This found the bug below.
- 95,000 entries from four banders at once, when no request took a second, and then 30 years of
  daily totals for 110 species, when the forecast took 2 s.

### Bug: of two conflicting entries that are sent at once, one is thrown away

**Input.** On a new station, SOSP wears size 1. Receive six strings of 1000 in that size, 10000 to
15999, and check them out to kit 1. Fit 10000 to 14999, one at a time. Then have banders A and B
each send this to `POST /entries` at the same moment:

    {"kind": "fitted", "day": "2026-09-12", "kit_id": 1, "band": "15000", "species": "SOSP"}

**The right answer.** Both get 201. One counts, and the other is held as `already_used` and is in
`/conflicts`, as when they're sent in turn. SPEC.md and rule 4 say that conflicting entries stay
visible until the leader resolves them, and NOTES.md says that the band is marked as disputed.

**What it did.** One counted. The other got 409 `{"error": "it already exists"}`, with no `code`, and
wasn't saved. The band wasn't disputed, and `/conflicts` had nothing about it. That happened for 99
of the 100 numbers from 15000 on, on each of two new stations. Sending the entry again does get it
held, but the reply reads as if it were already on record.

Replacements do the same, and leave the forecast wrong. Fit 15100. At the same moment, A replaces it
with 15101 and B with 15102. One should be held as `already_replaced`, and `on_hand` should fall by
two. B got that 409, band 15102 was `in_kit` and undisputed with no entries, and `on_hand` fell by
one. So the forecast counts on a band that's on a bird. One was refused in 195 of 200 tries.

It needs a station with some history. In two runs from an empty one, no entry was refused until there
were about 2,000. It also happens with an `Idempotency-Key`, and with four senders, when three are
usually refused. One resolution among the eight callers' got the same 409, which names no problem.

### For the owner to decide

I saw each of these. They follow README.md and NOTES.md, but could hurt someone.

1. **Returning a string on the day of a stocktake forgets what was missing.** Kit 1 has 101 to 200.
   The evening's stocktake finds 161 to 200, so `on_hand` falls by 60. Return the string with that
   day as `back_on`, and all 60 are `on_hand` again, though nobody found them. The only difference
   left is 161 to 200 `stray`. The order could be too small.
2. **A bander can change a conflict before the leader sees it.** A fits 101, and B's 101 is held. A
   withdraws. B's conflict then has no `related` entry, `problems_now` or suggestions, and 101 is
   `in_kit`, though disputed. A new fitting of 101 counts, ahead of B's. This is the second open
   question in NOTES.md. As the first says, B can't withdraw, though the ticket makes no exception.
3. **A bander can undo a leader's decision.** The leader strikes B's 101 and accepts A's. A withdraws
   it. Band 101 is `in_kit`, undisputed and `on_hand`, and B's entry can't be brought back.
4. **A withdrawal can free a band that someone else has seen on a bird.** A fits 101, and B
   recaptures it, and then replaces it with 102. A withdraws. B's two entries are held, which A's
   reply doesn't say. Band 101 is `on_hand`, and a new fitting of 102 counts.
5. **Bands that are passed over at the end of a string aren't skipped.** Fit 101 to 198, and go on to
   201 and 202 from the kit's next string. There's no skip, and 199 and 200 stay `on_hand` until a
   stocktake misses them.
6. **A suggestion can have a size that the species doesn't wear,** if that size was written. Taking
   the suggestion gets 409 `unusual_size`, unless the leader waives that.

## 2027-01-08, of commit ca6b81e

**I found no new bug.** The one above is still open. I read the code, and tried these over HTTP, on
Postgres 15:

- Pairs of calls at once, to two copies of the server, among 200,000 entries. They were 100 each of
  11 kinds, such as a delivery and a foreign recapture, two checkouts, a return and a fitting, a
  string's removal and a stocktake, and two sets of a year's totals. Each pair ended as if it were
  sent in turn. But when a correction lost its band to a fitting, it got the above bug's "it already
  exists" in place of `already_used`, in 59 of 87 tries. So test the fix with corrections too.
- Killing one copy 26 times, while four callers sent 2,000 entries and retried with their keys on
  the other. Each was saved once.
- Upgrading a database from the build before stocktakes, and then a dump and restore.
- Deliveries, changes to checkouts, and 100 corrections at once, among those 200,000 entries. The
  corrections took about 1 s while others were recording, and the rest much less.
- Sixteen callers on one kit, and an import of 20,000 entries that was sent three times without keys.
- Unknown and repeated fields, numbers that run out of digits, codes such as `NULL` and `1E5`, the
  ends of the forecast's ranges, and a retry with a token that had been replaced.

### For the owner to decide

I saw each of these. None clearly breaks a rule in README.md or NOTES.md, but they could hurt someone.
Each starts with 101 to 200 in kit 1.

1. **One bird is enough for a forecast of "nothing to order".** With no catches, the forecast from
   January 8 through May 31 is refused. Fit one bird on 2026-01-08, and it has `needed` 1 and no
   order, though nothing is known of any spring. A held entry does that too. The only sign is
   `"birds": 1` in `seasons`.
2. **A string that was entered wrongly can't be mended once it's used.** SOSP wears 1 and 1B, and the
   string was entered as 1, but is really 1B. Fit 101. No route amends a string, and removing it or
   its checkout gets 409. The forecast has 99 of the wrong size, until the leader strikes each counted
   entry on it, and has them all sent again.
3. **A suggestion can name a band that a stocktake had shown to be elsewhere.** On September 11, 103
   is `missing` from kit 1, and is found in kit 2. On the 12th, kit 1 fits 101, 102, 108, and then
   104 to 108. The first suggestion is that entry 3 meant 103, and that correction goes through. So
   "in that kit that day" goes by the checkouts, whatever earlier stocktakes found.
4. **A repeated number isn't investigated while both of its entries are held.** Send that same sheet
   before the string's checkout is recorded, and then record it. All eight conflicts have no
   `problems_now` and no suggestions, and there's no skip. Only `related` shows the two 108s.
   Accepting all eight gets 409 `already_used`.
5. **A misspelled query parameter is ignored.** With 99 on hand and 50 needed, `margin_percent=200`
   orders a string. `margin=200` orders nothing, and the reply doesn't say which margin it used.
   `GET /entries?kit=2` lists every kit's entries. A misspelled field in a body is refused.
6. **A sheet that's sent twice doubles its catch,** until the leader strikes the copies. Send 40
   fittings of 2026-04-20 twice. `needed` goes from 40 to 80, and a string is ordered.
7. **A string that's checked out after the evening's stocktake is written off,** if that day is its
   `out_on`. All 100 are `missing`, and aren't `on_hand` until a stocktake finds them.
8. **A letter for a digit gets the wrong entry blamed.** Fit 101, 102, `1O3` with the letter O, and
   104. The held entry has no suggestions, and the skip's only one is that 104 meant 103.
9. **Any number of kits can have a string on the day that it goes out.** Kit 1's checkout begins on
   September 12, and is still open. Kits 2, 3 and 4 can each add one that's out and back on that day,
   and all four kits' fittings count. NOTES.md only speaks of two kits, at a handover.
