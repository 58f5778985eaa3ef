# Notes

## Open questions
None.

## Rules that must always hold
1. Every band that we received has exactly one status, and none is used twice.
2. A recaptured bird never uses up another band, unless its band is replaced.
3. A suggested correction names an unused band that was in that kit that day.
4. Conflicting entries stay visible until the leader resolves them, and what a bander wrote is
   never erased.
5. A string is in one kit at a time, and a band only counts as used from a kit that had it.
6. If I order what the forecast says, I have enough bands for a repeat of any season that it
   looked at, with its birds in the sizes that they took, where their species can wear those.
7. Recording the loss or destruction of one band never makes another number skipped, and lowers
   `on_hand` by one at most.
8. A band that's lost or destroyed is never counted on for the coming season.
9. A skip leaves out no suggestion that the rules give it.
10. What a stocktake is compared with, less what's `missing`, plus what's `still_there` or `stray`, is
    exactly what the stocktake found. No band is listed twice.
11. No suggestion says that a band was used on or before a day when it was found.
12. Recording a stocktake before or after the day's entries gives the same answers.
13. A stocktake changes no standing, status, stock or kit's contents, and a struck one has no effect
    at all.
14. Nobody withdraws an entry that someone else recorded.
15. After a withdrawal, the stock, kits' contents, skips and forecast are just what they'd be if a
    leader had struck that entry.
16. A conflicting entry is saved and shown to the leader, whatever else is sent at that moment,
    however large the station.
17. No suggestion names a band that was `missing` at its entry's kit's latest stocktake before that
    day.

## Other rules
- The service is for one station. Any member may record for any kit, and read everything but the
  list of accounts, which is for leaders.
- Leaders are trusted with each other's accounts. One can issue a token for any account but the
  admin's, and so act under that name. To lock an account, replace its token and throw the new one
  away. It stays in the list.
- Case doesn't matter in a number, a size or a species' code. Nor do hyphens and spaces in a number,
  but leading zeros do.
- A route that takes no query parameters, such as `GET /stock`, ignores any that are sent.
- A day that hasn't begun anywhere on Earth is refused. The forecast's "today" is in UTC.
- A kit has a string on the day it goes out and the day it comes back, so on the day of a handover
  both kits may use it. Its contents for that day are as at the end of it.
- A second checkout of a string is refused at once and not held, since the bander has the string in
  hand and can look.
- A checkout can't be ended, amended or canceled so as to leave out a counted use. That entry has to
  be settled or withdrawn first.
- A band that's lost or destroyed in the store has to be checked out to a kit to be recorded.
- A string isn't received if a counted entry has one of its numbers on a foreign bird.
- An entry with an unknown kit or species, or the wrong fields for its kind, is refused and not held.
- A held entry changes no status and no kit's contents. It stays held even if its problem goes away,
  as by a late checkout.
- If two entries claim a band, the one that was recorded first counts until the leader decides or
  it's withdrawn, and the band is marked as disputed.
- A conflict's `related` entries are in order of day, and then as they were recorded. A correction
  takes the place of the entry that it corrected, and on the same day comes just after it.
- A band that only a held recapture names is marked as disputed, but is still `on_hand` and may be
  suggested, since the recapture's number may be the miscopied one.
- A resolution's strikes happen first, and then its entries are judged in the order given. So list a
  fitting before its recaptures. A struck entry can't be brought back.
- If a fitting is struck or changed, the recaptures and replacements that no longer agree with it
  are held again. So are replacements that are left in a ring, with no first fitting. That comes
  last, so it may hold an entry that the same resolution accepted.
- A member may withdraw a counted entry that's among the last ten that they recorded, by `id`,
  whatever those entries' standings and days. That includes one that a leader has accepted.
- A held entry can't be withdrawn, since that would end a conflict without the leader.
- A counted entry can be withdrawn while a held one conflicts with it. The held one stays in
  `/conflicts` until the leader decides.
- A correction is recorded by the leader who made it, so it's among their ten, and only they can
  withdraw it. The entry that it corrected stays struck.
- A withdrawal holds again whatever a strike would, even other members' entries. Its reply doesn't
  list those.
- A withdrawal gets the first refusal that fits: 400 for its `note`, 404, 403, and then 409
  `already_struck`, `too_late` or `needs_leader`.
- `is_foreign` makes no difference if the number is one of ours.
- Changing a species' sizes doesn't reopen entries that already count.
- A band was *found* on a day if that day's stocktake of any kit has it, and isn't struck.
- A stocktake has to have `runs`, so that a kit isn't written off by leaving them out. An empty kit
  has `[]`. They're listed in the order that they were given.
- A kit has one stocktake a day, apart from struck ones. A strike's `note` is like a resolution's.
- A stocktake may be dated before a string's `received_on`. Those bands show as `stray`.
- A string with a found band can't be removed. If only struck stocktakes have it, it can, and they
  still list their runs.
- A counted entry is *contradicted* if the band that it uses was found on its day or later. That band
  is disputed, but the entry isn't a conflict, and can't be accepted, since it already counts. The
  leader corrects or strikes it, or strikes the stocktake, unless it's withdrawn first.
- A contradicted entry is still "the counted one" when its number is repeated. So it's blamed in the
  other entry's conflict, and is the first of the 20 that a skip may blame.
- A lost or destroyed band that's found isn't `on_hand` until its entry is settled or withdrawn.
- A counted fitting or replacement moves its string along, unless it's contradicted. A number is
  *passed over* on the earliest day of the entries that move its string beyond it.
- A number is skipped if it was passed over, wasn't found on that day or later, and no counted or held
  entry uses it. It stops being listed once that changes, with no decision from the leader.
- A lost or destroyed entry may be miscopied, so it can be blamed for a skip like any other.
- A skip's suggestions are for both ends of its run, and stay after its string is returned. An entry
  is blamed if it's contradicted, or held with a problem in the band that it uses, or else if the
  skipped band has more `neighbors` than the one that was written.
- `neighbors` ignores a lost or destroyed entry, unless it came earlier and has the band just before
  the one being scored, or came later and has the band just after.
- If many entries from kits that had the string repeat a number, only the counted one and the
  earliest held ones, 20 in all, are blamed for a skip. Each held one still has its own suggestions
  as a conflict.
- Suggestions take a day's entries to be in the order that they were recorded. They never name a
  band that a held entry says was used. They have the size that was written, if one was.
- A recapture's number gets no suggestions, since a recaptured bird wears a used band.
- `on_hand` is the bands that aren't skipped, and that no counted or held entry uses. It leaves out
  one that's `missing` in any stocktake, unless it was found on that day or later.
- An order covers the busiest earlier season for that size, plus the margin. It doesn't count on a
  bird taking another of its species' sizes, since that depends on its leg.
- A size that isn't one of a species' own isn't ordered for it, even if it was waived for a bird or
  has since been dropped. To have it ordered, add it to the species.
- A season's catch is its fittings and replacements, counted or held. Where a past total has the
  same day and species, the larger is used. Lost and destroyed bands are left to the margin.
- A species' birds are split among its sizes in the proportions that it has been fitted with, and
  its usual size starts ten birds ahead.
- An entry's bird took the size that was written, or else its band's. If that's unknown, or isn't
  now one of the species' sizes, the bird is split like one from a past total.
- A year with no catches on the forecast's days is left out. If all are, the forecast is refused.
