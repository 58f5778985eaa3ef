# Notes

## Open questions
The spec is silent on these. Each has the answer that the program gives today.

- **Is a second checkout of a string a "conflicting entry"?** No. It's refused at once, since the
  bander has the string in hand and can look. An entry about a band describes a bird that has
  flown, so one that conflicts is kept and held for the leader.
- **What's a band's status while two entries claim it?** The entry that was recorded first counts
  until the leader decides, and the band is marked as disputed.
- **Should a recapture's number get suggestions?** It gets none, since a suggestion has to name an
  unused band, and a recaptured bird wears a used one.
- **How cautious should an order be?** It covers the busiest earlier season for that size, plus a
  margin. It doesn't count on a bird taking another of its species' sizes, since that depends on
  its leg.

## Rules that must always hold
1. Every band that we received has exactly one status, and none is used twice.
2. A recaptured bird never uses up another band, unless its band is replaced.
3. A suggested correction names an unused band that was in that kit that day.
4. Conflicting entries stay visible until the leader resolves them, and what a bander wrote is
   never erased.
5. A string is in one kit at a time, and a band only counts as used from a kit that had it.
6. If I order what the forecast says, I have enough bands for a repeat of any season that it
   looked at.
