# Notes

## Open questions
None.

## Rules that must always hold
1. Every band that we received has exactly one status, and none is used twice.
2. A recaptured bird never uses up another band, unless its band is replaced.
3. A suggested correction names an unused band that was in that kit that day. That band wasn't found
   on that day or later, and wasn't `missing` at the kit's latest stocktake before that day.
4. A skip leaves out no suggestion that the rules give it.
5. A conflicting entry is saved, whatever else is sent at that moment and however large the station.
   It stays visible until the leader resolves it, and what a bander wrote is never erased.
6. A string is in one kit at a time, and a band only counts as used from a kit that had it.
7. If I order what the forecast says, I have enough bands for a repeat of any season that it
   looked at, with its birds in the sizes that they took, where their species can wear those.
8. A band that's lost or destroyed is never counted on for the coming season. Recording that never
   makes another number skipped, and lowers `on_hand` by one at most.
9. What a stocktake is compared with, less what's `missing`, plus what's `still_there` or `stray`,
   is exactly what the stocktake found. No band is listed twice.
10. A stocktake changes no standing, status, stock or kit's contents, and a struck one has no effect
    at all. Recording one before or after the day's entries gives the same answers.
11. Nobody withdraws an entry that someone else recorded. After a withdrawal, the stock, kits'
    contents, skips and forecast are just what they'd be if a leader had struck that entry.

## Other rules

### Accounts and input
- Leaders are trusted with each other's accounts. One can issue a token for any account but the
  admin's, and so act under that name. To lock an account, replace its token and throw the new one
  away. It stays in the list.
- Case doesn't matter in a number, a size or a species' code. Nor do hyphens and spaces in a number,
  but leading zeros do.
- A day that hasn't begun anywhere on Earth is refused. The forecast's "today" is in UTC.

### Strings and checkouts
- A string isn't received if a counted entry has one of its numbers on a foreign bird.
- A second checkout of a string is refused at once and not held, since the bander has the string in
  hand and can look.
- A checkout can't be ended, amended or canceled so as to leave out a counted use. That entry has to
  be settled or withdrawn first.
- A band that's lost or destroyed in the store has to be checked out to a kit to be recorded.

### Entries
- An entry with an unknown kit or species, or the wrong fields for its kind, is refused and not
  held.
- `is_foreign` makes no difference if the number is one of ours.
- Changing a species' sizes doesn't reopen entries that already count.
- A day's entries are taken to be in the order that they were recorded, for suggestions and in a
  conflict's `related`, which is in order of day. A correction takes the place of the entry that it
  corrected, and on the same day comes just after it.
- A band that only a held recapture names is still `on_hand` and may be suggested, since the
  recapture's number may be the miscopied one.

### Resolutions and withdrawals
- A resolution's strikes happen first, and then its entries are judged in the order given. So list a
  fitting before its recaptures. A struck entry can't be brought back.
- If a fitting is struck or changed, the recaptures and replacements that no longer agree with it
  are held again. So are replacements that are left in a ring, with no first fitting. That comes
  last, so it may hold an entry that the same resolution accepted.
- A correction is recorded by the leader who made it, so it's among their last ten, and only they
  can withdraw it. The entry that it corrected stays struck.
- A withdrawal is checked for a 400 about its `note` first, and then for 404, 403 and 409.

### Stocktakes
- A stocktake has to have `runs`, so that a kit isn't written off by leaving them out. They're
  listed in the order that they were given, even after a struck stocktake's string has been removed.
- A stocktake may be dated before a string's `received_on`. Those bands show as `stray`.

### Suggestions
- A conflict over a repeated number blames the counted entry too, even if that's contradicted.
- A recapture's number gets no suggestions, since a recaptured bird wears a used band.
- A skip's suggestions are for both ends of its run, and stay after its string is returned. An
  entry, even a lost or destroyed one, is blamed if it's contradicted, or held with a problem in the
  band that it uses, or else if the skipped band has more `neighbors` than the one that was written.
- If many entries from kits that had the string repeat a number, only the counted one (even if it's
  contradicted) and the earliest held ones, 20 in all, are blamed for a skip. Each held one still
  has its own suggestions as a conflict.
- `neighbors` ignores a lost or destroyed entry, unless it came earlier and has the band just before
  the one being scored, or came later and has the band just after.

### The forecast
- A season's catch is its fittings and replacements, counted or held. Where a past total has the
  same day and species, the larger is used. Lost and destroyed bands are left to the margin.
- If no year has catches on the forecast's days, the forecast is refused.
- An entry's bird took the size that was written, or else its band's. If that's unknown, or isn't
  now one of the species' sizes, the bird is split like one from a past total.
- An order doesn't count on a bird taking another of its species' sizes, since that depends on its
  leg.
- A size that isn't one of a species' own isn't ordered for it, even if it was waived for a bird or
  has since been dropped. To have it ordered, add it to the species.
