# Bands Left in the Kit

An HTTP service that accounts for a bird station's numbered leg bands. Banders record the strings
that they check out and the bands that they fit, lose or destroy. The service derives what's left in
each kit, checks that against stocktakes, holds entries that conflict, suggests which digits were
misread, and tells the leader what to order before migration. It keeps its data in Postgres 14 or
later.

## Running it

    stet build
    export ADMIN_TOKEN=$(openssl rand -hex 16)   # signs in the first leader
    kit/bin/with-database tmp/main               # on a development database

In production, set `DATABASE_URL` and run the program itself, which creates its own tables. It
listens on 127.0.0.1:8080 unless you set `HOST` and `PORT`, and `HOSTS` lists the names that it
answers to. Several copies can share a database.

In another shell with the same `ADMIN_TOKEN`, stock a kit, and write an 8 for a 3:

    api() { curl -s -X "$1" "127.0.0.1:8080$2" -H "Authorization: Bearer $ADMIN_TOKEN" ${3:+--json "$3"}; echo; }
    api PUT /species/SOSP '{"name": "Song Sparrow", "sizes": ["1B", "1"]}'
    api POST /kits '{"name": "Dune"}'
    api POST /strings '{"size": "1B", "first": "2811-12301", "count": 100, "received_on": "2026-08-01"}'
    api POST /checkouts '{"string_id": 1, "kit_id": 1, "out_on": "2026-09-01"}'
    for n in 1 2 8 4 5 6 7 8; do
      api POST /entries '{"kind": "fitted", "day": "2026-09-12", "kit_id": 1, "species": "SOSP", "band": "2811-1230'$n'"}'
    done

The last entry is held. The first suggestion is that entry 3 meant 281112303, so settle it that way:

    api GET /conflicts
    api POST /resolutions '{"note": "The 3 was smudged.", "decisions": [
      {"entry_id": 3, "action": "correct", "changes": {"band": "2811-12303"}},
      {"entry_id": 8, "action": "accept"}]}'
    api GET /kits/1/contents

Add an earlier spring's catches, and ask what to order. `through` has to be within the coming year.

    api PUT /past-catches/2026 '{"catches": [{"day": "2026-04-20", "species": "SOSP", "birds": 150}]}'
    api GET '/forecast?through=2027-05-31'

## Routes

Every route but `/healthz` needs a bearer token. Those marked L are for leaders. Send a write with
an `Idempotency-Key` header, or a retry of an entry will look like a repeated number. A list has
`items` and perhaps `next`, and takes `limit` and `after`. A refusal has an `error`, and often a
`code` or a `field`. A route that takes query parameters refuses any other with 400, and that name is
the `field`. Calls that are sent at once end as if they were sent in turn.

| Route | | What it takes or gives |
|-|-|-|
| `POST /accounts` | L | `name`, and a `role` of `bander` or `leader` |
| `GET /accounts` | L | Each one's `id`, `name` and `role`, in order of `id`. An entry's `recorded_by` is such an `id` |
| `POST /accounts/:id/token` | L | A new token, which ends the last one. Account 1 only has `ADMIN_TOKEN` |
| `PUT /species/:code` | L | `name`, and `sizes` with the usual one first |
| `POST /kits` | L | `name` |
| `POST /strings` | L | `size`, `first`, `count` (up to 1000), `received_on` |
| `DELETE /strings/:id` | L | Removes a string that has no checkouts, and no band that a stocktake found |
| `GET /species`, `/kits`, `/strings` | | Lists |
| `POST /checkouts` | | `string_id`, `kit_id`, `out_on`, and `back_on` if it's already back |
| `POST /checkouts/:id/return` | | `back_on` |
| `PUT`, `DELETE /checkouts/:id` | L | Amends or cancels a checkout |
| `GET /checkouts` | | Filters: `string_id`, `kit_id` |
| `POST /entries` | | See Entries |
| `GET /entries` | | Filters: `kit_id`, `day`, `band`, `standing` |
| `GET /entries/:id` | | The entry, leaders' `decisions` about it, and `withdrawn` if it was |
| `POST /entries/:id/withdraw` | | See Withdrawals |
| `GET /bands/:number` | | Its entries, and its status: `in_store`, `in_kit`, `fitted`, `replaced`, `lost` or `destroyed` |
| `GET /stock` | | The bands of each size in each status |
| `GET /kits/:id/contents` | | Its unused bands now, or at the end of `day` |
| `GET /conflicts` | | Each held entry, its `problems_now`, `related` entries and `suggestions` |
| `GET /skips` | | Runs of numbers that were passed over, with `suggestions` |
| `POST /resolutions` | L | See Resolutions |
| `POST /stocktakes` | | See Stocktakes |
| `GET /stocktakes` | | Filters: `kit_id`, `day` |
| `GET /stocktakes/:id/differences` | | How it differs from the kit's contents, with `suggestions` |
| `POST /stocktakes/:id/strike` | L | `note`. It stays listed, but has no differences and no effect |
| `PUT /past-catches/:year` | L | Replaces that year's `catches`, each a `day`, `species` and `birds` |
| `GET /past-catches/:year` | | Those totals |
| `GET /forecast` | | See The forecast |

### Entries

An entry has a `kind`, a `day`, a `kit_id` and a `band`.

| `kind` | `band` is | It also needs | It may have |
|-|-|-|-|
| `fitted` | put on an unbanded bird | `species` | `size` |
| `recaptured` | read on a bird | `species` | `is_foreign` |
| `replaced` | the new band | `species`, `old_band` | `size`, `is_foreign` |
| `lost`, `destroyed` | gone from the kit | | `size` |

`size` is the size that the bander meant to take. `is_foreign` says that the bird came with a band
from outside this stock. An entry's `standing` is `counted`, or `held` if it has `problems`:

- The band that's used: `not_received`, `already_used`, `not_in_kit`, `other_size` (than was
  written) or `unusual_size` (for the species).
- The band that the bird wore: `worn_not_received`, `not_on_a_bird`, `other_species`,
  `already_replaced` or `seen_later` (than this replacement).

A conflict's `related` entries are the others that name its bands. That includes struck ones, though
they get no suggestions. If `related_count` is over 100, only 100 are shown, and struck ones are the
first to be left out. `GET /entries?band=` has the rest.

A suggestion says that entry `entry_id` may have meant `band`. Its `slip` is `look_alike`,
`swapped`, `one_behind`, `dropped_digit`, `extra_digit` or `wrong_digit`. Its `neighbors`, from 0 to
2, says how well that band fits between the entries before and after. The likeliest come first.

These pairs of digits look alike, whichever of the two was written: 0/6, 0/8, 0/9, 1/7, 2/7, 3/5,
3/8, 4/9, 5/6, 6/8, 6/9 and 8/9.

### Resolutions

A resolution has a `note` and up to 100 `decisions`, and all of them are made or none is. Each has
an `entry_id` and an `action`:

- `accept` counts a held entry whose problems are gone. `allow_unusual_size` waives that problem.
- `strike` stops an entry counting. It stays on record, as `struck`.
- `correct` strikes it, and adds a copy with the fields in `changes`. A null clears a field, and
  is refused for one that every entry needs.

### Withdrawals

The member in an entry's `recorded_by` can take it back, with a `note`. Anyone else gets 403, even a
leader. It has the same effect as a leader's `strike`, so the recaptures and replacements that rested
on it are held. The reply is the entry, now `struck`, and `GET /entries/:id` then has `withdrawn`,
with the `note` and the time, `at`. Or else it's 409, with the first `code` that fits:

- `already_struck`.
- `too_late`, if it isn't among the last ten entries that this member recorded, counting struck ones.
- `needs_leader`, if it's held. A conflict stays visible until the leader resolves it.

### Stocktakes

A stocktake has all the bands that were *found* in a kit at the end of a day, as up to 100 `runs`.
Each run is on one string, and no two overlap. An empty kit has `"runs": []`. To redo a day's
stocktake, have a leader strike it first.

    api POST /stocktakes '{"kit_id": 1, "day": "2026-09-12", "runs": [{"first": "2811-12311", "last": "2811-12400"}]}'
    api GET /stocktakes/1/differences

The differences go by the books as they stand now, so a late sheet or a correction clears them. Each
has a skip's fields and a `kind`:

| `kind` | What it is | Its `suggestions` |
|-|-|-|
| `missing` | A run that's in the kit's contents, and wasn't found | Those of a skip |
| `still_there` | A band that was found, though the counted entry `entry_id` had used it | That entry's |
| `stray` | A run of other bands that were found, and aren't in the contents | None |

If a string went out to the kit or came back from it on the stocktake's day, the days can't say which
came first. So it's compared as if it was in the kit's contents if that stocktake found any of its
bands, and otherwise as if it wasn't. The limit is that such a string's loss doesn't show in that
stocktake if none of it is found.

A stocktake changes no standing, status, stock or kit's contents. But whichever kit a band was found
in:

- An entry that's `still_there` is *contradicted*. Its band is disputed, and it skips no numbers. The
  leader corrects or strikes it, unless it's withdrawn first.
- A number isn't skipped if it was found on or after the day that it was first passed over.
- A `missing` band isn't `on_hand`, unless it was found on that day or later.
- A band isn't suggested if it was found on the entry's day or later.

Nor is a band suggested for an entry if it's `missing` in that entry's kit's latest stocktake before
the entry's day, leaving out struck ones, even if another kit found it. Only that one earlier
stocktake is consulted. Entries and corrections are still judged by the checkouts, since a band can
turn up.

### The forecast

It replays each of the last `years` (10) from today's date `through` the one that you give, against
the bands `on_hand`. It does so twice: with the sizes that the birds took, as far as the entries say,
and with each species' usual mix of sizes. For each size, `needed` is the busiest replay's use, and
`runs_out_on` is the earliest day that any would run out. An `order` is in whole strings of
`string_length` (100), and covers `needed` plus `margin_percent` (10). Place it `by` the day shown,
which is `lead_days` (30) before the stock stops covering that margin. If that day has passed, it
`is_late`.

## What's proved, and what isn't

The proofs are of the functions that decide, for whatever records they're given, and cover the calls
that return. Giving them the right records, and saving or showing their answers, are only tested. So
is all that's worked out in SQL, such as kits' contents, skips, differences and `on_hand`.

**Proved of entries and bands:**

- A band is cleared for use exactly when it was received, was in that kit that day, has no counted
  use, and its size agrees with the species and with any size that was written.
- The band that a bird wore is cleared exactly when it was fitted by that day (or isn't ours, and is
  called foreign), is on the same species, and hadn't come off. A replacement also has to be that
  band's only one, with no later sighting.
- If a band wasn't received, or wasn't on a bird, that problem is named. Otherwise each problem is
  named just when it's there. Two sightings that clash do so whichever is recorded first.
- An entry is only saved after being judged in the same transaction. A leader can only accept or
  correct one if that finds no problem but `unusual_size`. That a conflicting entry is always
  saved is only tested.
- A member can only withdraw a counted entry that they recorded. The limit of ten, that an allowed
  withdrawal goes through, and what it changes, are only tested.
- A recapture is never judged as using a band. That it leaves the stock alone is only tested.
- A band's records fit exactly one of the six statuses. That's the one that it's given and counted
  under, and the counts add up to the bands received.
- A suggestion names an unused band that was in that kit that day. It has the size that was written,
  even if the species can't wear that, or else one of the species' sizes. It's never the band that
  the entry took off its bird, or one that was last found on the entry's day or later. Nor is it one
  of those listed as missing from the kit's previous stocktake. Making that list is only tested.
- Every band that's tried is suggested, if it meets that rule and is one slip from what was written.
  For a skip, it also needs more `neighbors` than the written band, unless the entry is judged to
  name the wrong one. Judging that, choosing the entries and bands to try, recognizing a slip and
  counting `neighbors` are only tested.

**Proved of stocktakes:**

- Merging stocktakes' runs, in any order, gives each band the last day that it was found. No band is
  made up, forgotten or there twice. Choosing which runs to merge is only tested.
- For disputes and suggestions, an entry is contradicted exactly when it counts and uses a band that
  was last found on its day or later.

**Proved of the forecast:**

- It asks for every day of an earlier year that falls in the coming season, even a leap day, and
  moves each catch to its own day of that season.
- Birds of unknown size are split among their species' sizes by shares. A size's share is the number
  of its bands that the species was given, plus ten for the usual size. Each part is rounded up, so
  there are never fewer bands than birds. Any other bird takes its own size.
- Given the seasons' catches, the shares and `on_hand`, the order is the fewest strings that cover
  every size on every day of every season, with the margin. `needed` is the most that a season
  takes, `runs_out_on` is the first day that one exceeds the stock, and `by` is `lead_days` before
  the first that eats into the margin.

**Checked by the database on every write:** a band has at most one counted use and one counted
replacement. A counted use is from a kit that had the string, and a string is in one kit at a time.
A counted recapture of our band follows its fitting. An entry is never deleted or rewritten, and
only stops being held by a leader's decision. A counted one is only struck by such a decision, or by
a withdrawal in the name of the member who recorded it. A kit has one stocktake a day, apart from
struck ones.

**Only tested, against a plain version on drawn inputs:**

- src/model/muddle.tests sends a random series of entries, checkouts, deliveries, resolutions, withdrawals,
  stocktakes and strikes, and compares the server with src/model/plain.tests after each. That covers which
  entries can be withdrawn, giving the proved functions the right records and acting on their
  answers, that a sound entry counts, that an unusual size needs the leader's waiver, which entries a
  resolution or a withdrawal holds again, kits' contents, disputed bands, skipped numbers, `on_hand`,
  differences, `related` entries, and each whole list of suggestions, in order. The plain version
  doesn't know whether a stocktake was recorded before or after an entry or a checkout, so that can't
  matter to the server either.
- Apart from the plain version's rules, it checks that a lost or destroyed band is never on hand, and
  that recording one skips no number and lowers `on_hand` by one at most. It also checks that what a
  stocktake is compared with and its differences add up to what was found, with no band listed twice,
  though for a string that moved that day it asks the plain version what's compared. And it checks
  that no suggestion has a band used on or before a day when it was found, or names one that the
  server shows as `missing` in the kit's previous stocktake.
- A second test there compares the suggestions for sheets that have every kind of slip, on strings
  that change kits or go back to the store, before and after some stocktakes.
- A third removes the same entries from two stations, by withdrawals on one and a leader's strikes on
  the other, and compares their stock, kits' contents, skips and forecasts.
- src/model/forecast_model.tests compares the whole forecast, and then receives its order and asks again.
  That covers counting the catches, the fittings and `on_hand`, finding each bird's size, and
  replaying each year both ways. It also checks the forecast against the bands really used.
- src/rules/slips.tests compares which slip is recognized, with every digit written for every other.

**Only tested, on examples:** rings of replacements, the limits on `related` and on how many repeats
of a number are blamed for a skip, which runs are refused, each route's query parameters, who may
call what, the list of accounts, tokens, retries, that the routes cope with 6,000 entries about one
band, and races. Among 5,000 entries, src/races.tests sends every pair of twelve calls at once, and
compares their replies with those that they get in turn. test/races.py has up to 32 banders race on
two copies of the server.

On 520,000 bands, 540,000 entries and ten years of nightly stocktakes of 11 kits, recording an entry
took under 10 ms, and the slowest report about 2 s. The largest stocktake, of 100,000 bands, took
0.1 s to record and under 2 s to strike. Among 570,000 entries, a withdrawal took 20 ms, or 2 s if it
left 6,000 recaptures held.
