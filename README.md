# Bands Left in the Kit

A bird station puts numbered metal bands on the legs of the birds that it catches, and has to
account for every band. This is an HTTP service for that job. It works out which bands are left in
each bander's kit, catches numbers that were probably miscopied, and tells the station's leader what
to order before migration. It keeps one station's data in Postgres 14 or later.

## The words it uses

- A **string** is a set of bands of one size with consecutive numbers, which are taken off in order.
  A **run** is some bands that are next to each other on a string.
- A **kit** is the box that a bander carries to the nets. A **checkout** says that a string went out
  from the store to a kit, and when it came back. The kit has it on both of those days.
- A **member** is a bander or a leader. Any member may record for any kit.
- An **entry** is one line of a data sheet. It says that a band was fitted to a bird, read on a
  recaptured bird, replaced, lost or destroyed. All but a recapture **use** a band up.
- An entry is **counted** if it agrees with the records so far. Only a counted entry changes a
  band's status or a kit's contents.
- Otherwise the entry is **held**. It's saved, and is listed as a **conflict** until a leader
  settles it, even if its problem goes away first.
- A **struck** entry has been canceled. It stays on record, but has no effect.
- A **skip** is a run of numbers that no entry uses, though a later one on their string is on a
  bird.
- A **stocktake** lists the bands that were **found** in a kit at the end of a day. A band that
  should have been there, and wasn't, is **missing**.
- The bands **on hand** are the unused ones that the station can count on for the coming season.

## Running it

    stet build
    export ADMIN_TOKEN=$(openssl rand -hex 16)   # This signs in the first leader.
    echo $ADMIN_TOKEN
    kit/bin/with-database tmp/main               # This starts a development database too.

In production, set `DATABASE_URL` and run the program itself, which creates its own tables. It
listens on 127.0.0.1:8080 unless you set `HOST` and `PORT`, and `HOSTS` lists the names that it
answers to. Several copies can share a database.

## An example

This needs an empty database, curl 7.82 or later, and another shell with the same `ADMIN_TOKEN`. It
works on any date. A comment under a command shows the part of its reply that matters.

First say which sizes a Song Sparrow wears, and check a string of 100 bands out to a new kit.

    api() { curl -s -X "$1" "127.0.0.1:8080$2" -H "Authorization: Bearer $ADMIN_TOKEN" --json "$3"; echo; }
    today=$(date -u +%F) year=$(date -u +%Y)

    api PUT /species/SOSP '{"name": "Song Sparrow", "sizes": ["1B", "1"]}'
    api POST /kits '{"name": "Dune"}'
    # {"id":1,"name":"Dune"}
    api POST /strings '{"size": "1B", "first": "2811-12301", "count": 100, "received_on": "'$today'"}'
    # {"id":1,"size":"1B","first":"281112301","count":100,…
    api POST /checkouts '{"string_id": 1, "kit_id": 1, "out_on": "'$today'"}'
    # {"id":1,"string_id":1,"kit_id":1,…

Now band eight birds, but write an 8 for the 3. Nothing looks wrong until the real 8 comes up.

    for n in 1 2 8 4 5 6 7 8; do
      api POST /entries '{"kind": "fitted", "day": "'$today'", "kit_id": 1, "species": "SOSP", "band": "2811-1230'$n'"}'
    done
    # {"id":7,"standing":"counted","problems":[],…
    # {"id":8,"standing":"held","problems":["already_used"],…

The conflict's first suggestion is that entry 3 meant the skipped band.

    api GET /conflicts
    # …"suggestions":[{"entry_id":3,"written":"281112308","band":"281112303","slip":"look_alike","neighbors":2},…

Settle it that way. Entry 9 takes the place of entry 3, and the kit has 92 bands left.

    api POST /resolutions '{"note": "The 3 was smudged.", "decisions": [
      {"entry_id": 3, "action": "correct", "changes": {"band": "2811-12303"}},
      {"entry_id": 8, "action": "accept"}]}'
    # …{"id":3,"standing":"struck",…{"id":8,"standing":"counted",…{"id":9,"standing":"counted",…
    api GET /kits/1/contents
    # …"runs":[{"string_id":1,"first":"281112309","last":"281112400","count":92}]…

That evening's stocktake finds only 90 of them.

    api POST /stocktakes '{"kit_id": 1, "day": "'$today'", "runs": [{"first": "2811-12311", "last": "2811-12400"}]}'
    # {"id":1,"kit_id":1,…
    api GET /stocktakes/1/differences
    # …{"kind":"missing","string_id":1,"size":"1B","first":"281112309","last":"281112310","count":2,…

Last, add a catch from last year, and ask what to order for the rest of this one. The 90 bands on
hand won't do for 150 birds, so the answer is one more string, to be ordered by December 1.

    api PUT /past-catches/$((year - 1)) '{"catches": [{"day": "'$((year - 1))'-12-31", "species": "SOSP", "birds": 150}]}'
    api GET "/forecast?through=$year-12-31"
    # …{"size":"1B","on_hand":90,"needed":150,…"order":{"strings":1,"bands":100,"by":"…-12-01",…

## Limits

- A bander can withdraw an entry that the leader accepted, or that others' entries rest on. Those
  entries are then held, and the reply doesn't list them.
- Bands that are passed over at a string's end aren't skipped. They stay on hand until a stocktake
  misses them.
- A suggestion has the size that the bander wrote, even if the species can't wear it.
- A repeated number gets no suggestions while both of its entries are held with no problem left, as
  when a sheet comes in before its checkout.
- A letter that's written for a digit isn't recognized as a slip, so that entry gets no suggestions.
- One bird makes a season, so check the forecast's `seasons` before trusting one that has no order.
- A sheet that's sent twice doubles its catch in the forecast, until the copies are struck.
- A string's size can't be changed once an entry on it counts. Those entries have to be struck, and
  the string removed and received again.
- Any number of kits can have a string on the day that it goes out.
- If a string moves on a stocktake's day and none of it is found, that stocktake doesn't show its
  loss.

## Routes

Every route but `/healthz` needs a bearer token. Those marked L are for leaders. Send a write with
an `Idempotency-Key` header, or a retry of an entry will look like a repeated number. Calls that are
sent at once end as if they were sent in turn.

A list has `items` and perhaps `next`, and takes `limit` and `after`. A refusal has an `error`, and
often a `code` or a `field`. A route that takes query parameters refuses any other with 400, and
that name is the `field`. A route that takes none ignores them. A `note` has 1 to 1000 characters.

| Route | | What it takes or gives |
|-|-|-|
| `POST /accounts` | L | `name`, and a `role` of `bander` or `leader` |
| `GET /accounts` | L | Each one's `id`, `name` and `role`, in order of `id`. An entry's `recorded_by` is such an `id` |
| `POST /accounts/:id/token` | L | A new token, which ends the last one. Account 1 only has `ADMIN_TOKEN` |
| `PUT /species/:code` | L | `name`, and `sizes` with the usual one first |
| `POST /kits` | L | `name` |
| `POST /strings` | L | `size`, `first`, `count` (up to 1000), `received_on` |
| `DELETE /strings/:id` | L | Removes a string that has no checkouts, and no band that a stocktake found |
| `GET /species`, `/kits`, `/strings` | | Lists |
| `POST /checkouts` | | `string_id`, `kit_id`, `out_on`, and `back_on` if it's already back |
| `POST /checkouts/:id/return` | | `back_on` |
| `PUT`, `DELETE /checkouts/:id` | L | Amends or cancels a checkout |
| `GET /checkouts` | | Filters: `string_id`, `kit_id` |
| `POST /entries` | | See Entries |
| `GET /entries` | | Filters: `kit_id`, `day`, `band`, `standing` |
| `GET /entries/:id` | | The entry, leaders' `decisions` about it, and `withdrawn` if it was |
| `POST /entries/:id/withdraw` | | See Withdrawals |
| `GET /bands/:number` | | Its entries, and its status: `in_store`, `in_kit`, `fitted`, `replaced`, `lost` or `destroyed` |
| `GET /stock` | | The bands of each size in each status |
| `GET /kits/:id/contents` | | Its unused bands now, or at the end of `day` |
| `GET /conflicts` | | Each held entry, its `problems_now`, `related` entries and `suggestions` |
| `GET /skips` | | Runs of numbers that were passed over, with `suggestions` |
| `POST /resolutions` | L | See Resolutions |
| `POST /stocktakes` | | See Stocktakes |
| `GET /stocktakes` | | Filters: `kit_id`, `day` |
| `GET /stocktakes/:id/differences` | | How it differs from the kit's contents, with `suggestions` |
| `POST /stocktakes/:id/strike` | L | `note`. It stays listed, but has no differences and no effect |
| `PUT /past-catches/:year` | L | Replaces that year's `catches`, each a `day`, `species` and `birds` |
| `GET /past-catches/:year` | | Those totals |
| `GET /forecast` | | See The forecast |

### Entries

An entry has a `kind`, a `day`, a `kit_id` and a `band`.

| `kind` | `band` is | It also needs | It may have |
|-|-|-|-|
| `fitted` | put on an unbanded bird | `species` | `size` |
| `recaptured` | read on a bird | `species` | `is_foreign` |
| `replaced` | the new band | `species`, `old_band` | `size`, `is_foreign` |
| `lost`, `destroyed` | gone from the kit | | `size` |

`size` is the size that the bander meant to take. `is_foreign` says that the bird came with a band
from outside this stock. A new entry's `standing` is `counted`, or `held` if it has any of these
`problems`:

- The band that's used may be `not_received`, `already_used`, `not_in_kit`, `other_size` (than was
  written) or `unusual_size` (for the species).
- The band that the bird wore may be `worn_not_received`, `not_on_a_bird`, `other_species`,
  `already_replaced` or `seen_later` (than this replacement).

A band `is_disputed` while a held entry names it, or a stocktake contradicts the entry that used it.

### Conflicts, skips and suggestions

A conflict's `related` entries are the others that name its bands. That includes struck ones, though
they get no suggestions. If `related_count` is over 100, only 100 are shown, and struck ones are the
first to be left out. `GET /entries?band=` has the rest.

A number is *passed over* on the earliest day that a counted entry puts a later band of its string
on a bird, unless a stocktake contradicts that entry. It's skipped for as long as no counted or held
entry uses it, and it hasn't been found on that day or later. A skip needs no decision from a
leader.

A suggestion says that entry `entry_id` may have meant `band`. Its `slip` is `look_alike`,
`swapped`, `one_behind`, `dropped_digit`, `extra_digit` or `wrong_digit`. Its `neighbors`, from 0 to
2, says how well that band fits between the entries before and after. The likeliest come first.

A suggested band is one that no counted or held entry uses, and that was in the entry's kit that
day. It has the size that was written, or else one that the species wears. It wasn't found, in any
kit, on the entry's day or later. Nor was it missing from that kit's latest stocktake before that
day, even if another kit found it. Entries and corrections are still judged by the checkouts alone,
since a missing band can turn up.

These pairs of digits look alike, whichever of the two was written: 0/6, 0/8, 0/9, 1/7, 2/7, 3/5,
3/8, 4/9, 5/6, 6/8, 6/9 and 8/9.

### Resolutions

A resolution has a `note` and up to 100 `decisions`, and all of them are made or none is. Each has
an `entry_id` and an `action`:

- `accept` counts a held entry whose problems are gone. `allow_unusual_size` waives that problem.
- `strike` stops an entry counting. It stays on record, as `struck`.
- `correct` strikes it, and adds a copy with the fields in `changes`. A null clears a field, and
  is refused for one that every entry needs.

### Withdrawals

The member in an entry's `recorded_by` can take it back, with a `note`. Anyone else gets 403, even a
leader. It has the same effect as a leader's `strike`, so the recaptures and replacements that
rested on it are held. The reply is the entry, now `struck`, and `GET /entries/:id` then has
`withdrawn`, with the `note` and the time, `at`. A withdrawal is refused with 409 and the first
`code` that fits:

- It's `already_struck` if the entry was struck before.
- It's `too_late` if the entry isn't among the last ten that this member recorded, whatever their
  days and standings.
- It's `needs_leader` if the entry is held, since a conflict stays until a leader settles it.

### Stocktakes

A stocktake has a `kit_id`, a `day` and up to 100 `runs`, each with its `first` and `last` band.
Each run is on one string, and no two overlap. An empty kit has `"runs": []`. A kit has one
stocktake a day, so to redo one, have a leader strike it first. Once it's struck, what it found no
longer counts for anything.

The differences go by the books as they stand now, so a late sheet or a correction clears them. Each
has a skip's fields and a `kind`:

| `kind` | What it is | Its `suggestions` |
|-|-|-|
| `missing` | A run that's in the kit's contents, and wasn't found | Those of a skip |
| `still_there` | A band that was found, though the counted entry `entry_id` had used it | That entry's |
| `stray` | A run of other bands that were found, and aren't in the contents | None |

If a string went out to the kit or came back from it on the stocktake's day, the days can't say
which came first. So it's compared as if it was in the kit's contents if that stocktake found any of
its bands, and otherwise as if it wasn't.

A counted entry is *contradicted* if the band that it uses was found, in any kit, on its day or
later. It isn't a conflict, and can't be accepted, since it still counts. A leader corrects or
strikes it, or strikes the stocktake, unless its member withdraws it first.

### The forecast

The bands `on_hand` are those that aren't skipped, and that no counted or held entry uses. A band
that's missing from any stocktake is left out too, unless it was found on that day or later.

The forecast replays each of the last `years` (10) against those bands, from today's date `through`
one that's less than a year ahead. It does so twice: with the sizes that the birds took, as far as
the entries say, and with each species' usual mix of sizes. In that mix, a size's share is the
number of its bands that the species has been given, plus ten for the usual size. The reply's
`seasons` lists the years that had any catches, with their numbers of `birds`.

For each size, `needed` is the busiest replay's use, and `runs_out_on` is the earliest day that any
would run out. An `order` is in whole strings of `string_length` (100), and covers `needed` plus
`margin_percent` (10). Place it `by` the day shown, which is `lead_days` (30) before the stock stops
covering that margin. If that day has passed, it `is_late`.

## What's proved, and what's only tested

The numbered rules below are the ones that must always hold, which NOTES.md gives in full. They're
checked in three ways.

- **Proved** means that `stet prove` shows it for every input, in the calls that return. The proofs
  are of the functions that decide, for whatever records they're given. Loading the right records,
  saving or showing the answers, and all that's worked out in SQL are only tested.
- **The database** refuses any write that would break it, whichever route that comes from.
- **Only tested** means that `stet test --scripts` tries it. Most of that is done by *the model* in
  src/model, which sends the server random series of changes, and compares its answers with those of
  a slow, plain version that shares no code with it.

### 1. Every band has one status, and none is used twice

- **Proved:** A band's records fit exactly one of the six statuses. That's the one that it's given
  and counted under, and the counts add up to the bands received. A band is cleared for use exactly
  when it was received, was in that kit that day, has no counted use, and its size agrees with the
  species and with any size that was written.
- **The database:** A band has at most one counted use.
- **Only tested:** The model checks each band's status, the stock and the kits' contents.

### 2. A recapture uses no band, unless the bird's band is replaced

- **Proved:** A recapture is never judged as using a band. The band that a bird wore is cleared
  exactly when it was fitted by that day (or isn't ours, and is called foreign), is on the same
  species, and hadn't come off. A replacement also has to be that band's only one, with no later
  sighting. Two sightings that clash do so whichever is recorded first.
- **The database:** A band has at most one counted replacement, and a counted recapture of one of
  our bands follows its fitting.
- **Only tested:** The model checks that a recapture leaves the stock alone, and which entries are
  held again when a fitting is struck. Examples cover replacements that form a ring.

### 3. A suggestion names an unused band that was in that kit that day

- **Proved:** A suggestion names such a band, of the size that was written or else one that the
  species wears. It's never the band that the entry took off its bird, one that was last found on
  the entry's day or later, or one that's listed as missing from the kit's previous stocktake.
- **Only tested:** Making that list is only tested. The model compares each whole list of
  suggestions, in order, and checks it against the stocktakes and the server's own differences.

### 4. No suggestion is left out

- **Proved:** Every band that's tried is suggested, if it meets rule 3 and is one slip from what was
  written. For a skip, it also needs more `neighbors` than the written band, unless the entry is
  judged to name the wrong one.
- **Only tested:** Judging that, choosing the entries and bands to try, recognizing a slip and
  counting `neighbors` are only tested. The model fills in sheets with every kind of slip, and
  another test writes every digit for every other.

### 5. A conflict is saved, and stays visible until the leader resolves it

- **Proved:** An entry is only saved after being judged in the same transaction. If a band wasn't
  received, or wasn't on a bird, that problem is named, and otherwise each is named just when it's
  there. A leader can only accept or correct an entry if it has no problem but `unusual_size`.
- **The database:** An entry is never deleted or rewritten, and only stops being held by a leader's
  decision.
- **Only tested:** The model checks that a sound entry counts, that any other is saved and listed
  with its `related` entries, and that an unusual size needs the leader's waiver. src/races.tests
  sends every pair of twelve calls at once, among 5,000 entries, and test/races.py has up to 32
  banders race on two copies of the server.

### 6. A string is in one kit at a time, and its bands are only used from there

- **The database:** A string's checkouts don't overlap, apart from the days that it moves, and a
  counted use is from a kit that had the string that day.
- **Only tested:** The model checks which changes to checkouts are refused.

### 7. The forecast's order is enough for a repeat of any season that it looked at

- **Proved:** The forecast asks for every day of an earlier year that falls in the coming season,
  even a leap day, and moves each catch to its own day of that season. Birds of unknown size are
  split by their species' shares, and each part is rounded up, so there are never fewer bands than
  birds. Any other bird takes its own size.
- **Proved:** Given the seasons' catches, the shares and `on_hand`, the order is the fewest strings
  that cover every size on every day of every season, with the margin. `needed` is the most that a
  season takes, `runs_out_on` is the first day that one exceeds the stock, and `by` is `lead_days`
  before the first that eats into the margin.
- **Only tested:** Counting the catches, the fittings and `on_hand`, finding each bird's size and
  replaying each year both ways are only tested. The model compares whole forecasts, receives their
  orders and asks again, and checks them against the bands that were really used.

### 8. A lost or destroyed band costs the station that band and no other

- **Only tested:** The model compares the skips and `on_hand`. Apart from the plain version, it
  checks that such a band is never on hand, and that recording one skips no number and lowers
  `on_hand` by one at most.

### 9. A stocktake's differences add up to what it found

- **Only tested:** The model compares the differences, and adds them to the server's own contents
  for that kit. For a string that moved that day, it asks the plain version what's compared.

### 10. A stocktake changes no records, and it doesn't matter when it's recorded

- **Proved:** Merging stocktakes' runs, in any order, gives each band the last day that it was
  found. No band is made up, forgotten or there twice. For disputes and suggestions, an entry is
  contradicted exactly when it counts and uses a band that was last found on its day or later.
- **The database:** A kit has one stocktake a day, apart from struck ones.
- **Only tested:** The rule itself, and choosing which runs to merge, are only tested. The model's
  plain version doesn't know when a stocktake was recorded, and ignores a struck one.

### 11. Members only withdraw their own entries, and that has the effect of a strike

- **Proved:** A member can only withdraw a counted entry that they recorded.
- **The database:** A counted entry is only struck by a leader's decision, or by a withdrawal in the
  name of the member who recorded it.
- **Only tested:** The model checks the limit of ten, and that an allowed withdrawal goes through.
  It also removes the same entries from two stations, by withdrawals on one and by strikes on the
  other, and compares their stock, kits' contents, skips and forecasts.

### Everything else

The rest is only tested, on examples. That includes who may call what, accounts and tokens, retries,
each route's query parameters, which runs are refused, the limits on `related` and on the entries
that a skip blames, and that the routes cope with 6,000 entries about one band. test/largest.py
sends the built server the largest inputs that it allows.

## Speed

These were measured by hand, on over 500,000 bands, 540,000 entries and ten years of nightly
stocktakes of 11 kits. Recording an entry took under 10 ms. The skips and the forecast were the
slowest reports, at 2 to 3 s. The largest stocktake, of 100,000 bands, took 0.1 s to record and
under 2 s to strike. A withdrawal took 20 ms, or 2 s if it left 6,000 recaptures held.
