# Notes

## Open questions
The spec is silent on these. Each has the answer that the program gives today.

- **Should the forecast order a size that isn't one of the species' own?** No. A bird whose unusual
  size was waived, or whose size has since been dropped, is taken to need one of the listed sizes.
  To have that size ordered, add it to the species.
- **Does a held recapture show that its band has left the kit?** No, since its number may be the
  miscopied one. The band is marked as disputed, but is still `on_hand` and may be suggested.
- **Are leaders trusted with each other's accounts?** Yes. A leader can issue a token for any account
  but the admin's, and so act under that name. No route lists accounts or closes one, so to lock
  someone out, replace their token and throw the new one away.
- **Is a second checkout of a string a "conflicting entry"?** No. It's refused at once, since the
  bander has the string in hand and can look. An entry about a band describes a bird that has
  flown, so one that conflicts is kept and held for the leader.
- **What's a band's status while two entries claim it?** The entry that was recorded first counts
  until the leader decides, and the band is marked as disputed.
- **Should a recapture's number get suggestions?** It gets none, since a suggestion has to name an
  unused band, and a recaptured bird wears a used one.
- **How cautious should an order be?** It covers the busiest earlier season for that size, plus a
  margin. It doesn't count on a bird taking another of its species' sizes, since that depends on
  its leg.

## Rules that must always hold
1. Every band that we received has exactly one status, and none is used twice.
2. A recaptured bird never uses up another band, unless its band is replaced.
3. A suggested correction names an unused band that was in that kit that day.
4. Conflicting entries stay visible until the leader resolves them, and what a bander wrote is
   never erased.
5. A string is in one kit at a time, and a band only counts as used from a kit that had it.
6. If I order what the forecast says, I have enough bands for a repeat of any season that it
   looked at, with its birds in the sizes that they took, where their species can wear those.
7. Recording the loss or destruction of one band never makes another number skipped, and lowers
   `on_hand` by one at most.
8. A band that's lost or destroyed is never counted on for the coming season.

## Other rules
- The service is for one station. Any member may read everything, and record for any kit.
- Case doesn't matter in a number, a size or a species' code. Nor do hyphens and spaces in a number,
  but leading zeros do.
- A day that hasn't begun anywhere on Earth is refused. The forecast's "today" is in UTC.
- A kit has a string on the day it goes out and the day it comes back, so on the day of a handover
  both kits may use it. Its contents for that day are as at the end of it.
- A checkout can't be ended, amended or canceled so as to leave out a counted use. The leader settles
  that entry first.
- A band that's lost or destroyed in the store has to be checked out to a kit to be recorded.
- A string isn't received if a counted entry has one of its numbers on a foreign bird.
- An entry with an unknown kit or species, or the wrong fields for its kind, is refused and not held.
- A held entry changes no status and no kit's contents. It stays held even if its problem goes away,
  as by a late checkout.
- A resolution's strikes happen first, and then its entries are judged in the order given. So list a
  fitting before its recaptures. A struck entry can't be brought back.
- If a fitting is struck or changed, the recaptures and replacements that no longer agree with it
  are held again. So are replacements that are left in a ring, with no first fitting. That comes
  last, so it may hold an entry that the same resolution accepted.
- `is_foreign` makes no difference if the number is one of ours.
- Changing a species' sizes doesn't reopen entries that already count.
- A number is skipped if a later one on its string was put on a bird by a counted fitting or
  replacement, and no counted or held entry uses it. It stops being listed once one does, with no
  decision from the leader.
- A lost or destroyed entry may be miscopied, so it can be blamed for a skip like any other.
- If many entries repeat a number, only the counted one and the earliest held ones, 20 in all, are
  blamed for a skip. Each held one still has its own suggestions as a conflict.
- Suggestions take a day's entries to be in the order that they were recorded. They never name a
  band that a held entry says was used. They have the size that was written, if one was.
- `on_hand` is the bands that aren't skipped, and that no counted or held entry uses.
- A season's catch is its fittings and replacements, counted or held. Where a past total has the
  same day and species, the larger is used. Lost and destroyed bands are left to the margin.
- A species' birds are split among its sizes in the proportions that it has been fitted with, and
  its usual size starts ten birds ahead.
- An entry's bird took the size that was written, or else its band's. If that's unknown, or isn't
  now one of the species' sizes, the bird is split like one from a past total.
- A year with no catches on the forecast's days is left out. If all are, the forecast is refused.
