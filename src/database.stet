// The tables, and the rules that the database keeps whichever route writes to them.
import server/db
import server/db_rules
import server/idempotency_sql

pub type Migrations {}

// At startup the server runs any of these that it hasn't run before. To change a table, add a step
// at the end, and never edit one that has run.
pub Migrations is db.Schema {
  steps = [
    // Another app has another id, so neither starts on the other's database. Only change it if you
    // copy this project to begin a new app.
    db.app_id("a343d4c1fa5b9949"),
    idempotency_sql.create_table,
    db.step(
      "create_account",
      """
        create table account (
          id bigserial primary key,
          name text not null,
          role text not null,
          token_hash bytea unique);
        insert into account (name, role) values ('admin', 'leader')
        """,
    ),
    db.step("create_kit", "create table kit (id bigserial primary key, name text not null unique)"),
    // A band's row has no status, since that follows from the checkouts and the entries.
    db.step(
      "create_band",
      """
        create table band_string (
          id bigserial primary key,
          size text not null,
          first text not null,
          count bigint not null,
          received_on date not null);
        create table band (
          number text primary key,
          string_id bigint not null references band_string on delete cascade,
          position bigint not null,
          unique (string_id, position))
        """,
    ),
    db.step(
      "create_species",
      """
        create table species (
          code text primary key,
          name text not null,
          sizes text[] not null check (cardinality(sizes) > 0))
        """,
    ),
    db.step(
      "create_checkout",
      """
        create table checkout (
          id bigserial primary key,
          string_id bigint not null references band_string,
          kit_id bigint not null references kit,
          out_on date not null,
          back_on date check (back_on >= out_on));
        create index checkout_by_string on checkout (string_id);
        create index checkout_by_kit on checkout (kit_id)
        """,
    ),
    db_rules.always(
      "one_kit_at_a_time",
      "checkout",
      """
        not exists (
          select 1 from checkout other
          where other.string_id = checkout.string_id and other.id <> checkout.id
            and (checkout.back_on is null or other.out_on < checkout.back_on)
            and (other.back_on is null or checkout.out_on < other.back_on))
        """,
      message: "That string is checked out for some of those days.",
    ),
    db.step(
      "create_entry",
      """
        create table entry (
          id bigserial primary key,
          line bigserial,
          kind text not null
            check (kind in ('fitted', 'recaptured', 'replaced', 'lost', 'destroyed')),
          day date not null,
          kit_id bigint not null references kit,
          band text not null,
          old_band text check ((old_band is not null) = (kind = 'replaced')),
          species text references species
            check ((species is null) = (kind in ('lost', 'destroyed'))),
          size text,
          is_foreign boolean not null default false,
          used text generated always as (case when kind <> 'recaptured' then band end) stored,
          worn text
            generated always as (case when kind = 'recaptured' then band else old_band end) stored,
          standing text not null check (standing in ('counted', 'held', 'struck')),
          problems text[] not null default array[]::text[],
          recorded_by bigint not null references account,
          recorded_at timestamptz not null default now());
        create unique index used_once on entry (used) where standing = 'counted';
        create unique index replaced_once on entry (old_band) where standing = 'counted';
        create index entry_by_used on entry (used);
        create index entry_by_worn on entry (worn);
        create index entry_by_day on entry (day, kit_id);
        create index entry_held on entry (id) where standing = 'held'
        """,
    ),
    db_rules.on_delete("entry_is_kept", "entry", "false"),
    db_rules.on_update(
      "entry_stays_as_written",
      "entry",
      """
        (new.line, new.kind, new.day, new.kit_id, new.band, new.old_band, new.species, new.size,
         new.is_foreign, new.recorded_by)
        is not distinct from
        (old.line, old.kind, old.day, old.kit_id, old.band, old.old_band, old.species, old.size,
         old.is_foreign, old.recorded_by)
        """,
    ),
    db_rules.always(
      "used_from_its_kit",
      "entry",
      """
        standing <> 'counted' or used is null or exists (
          select 1 from band join checkout on checkout.string_id = band.string_id
          where band.number = entry.used and checkout.kit_id = entry.kit_id
            and entry.day between checkout.out_on and coalesce(checkout.back_on, entry.day))
        """,
      message: "Entries show that kit using the string on a day that this would leave out.",
    ),
    db_rules.always(
      "worn_was_fitted",
      "entry",
      """
        standing <> 'counted' or worn is null
        or (is_foreign and not exists (select 1 from band where band.number = entry.worn))
        or exists (
          select 1 from entry fitting
          where fitting.used = entry.worn and fitting.standing = 'counted'
            and fitting.kind in ('fitted', 'replaced') and fitting.day <= entry.day)
        """,
    ),
    db.step(
      "create_decision",
      """
        create table decision (
          id bigserial primary key,
          entry_id bigint not null references entry,
          action text not null,
          note text not null,
          leader_id bigint not null references account,
          decided_at timestamptz not null default now());
        create index decision_by_entry on decision (entry_id);
        alter table entry
          add decision_id bigint references decision,
          add corrects bigint unique references entry
        """,
    ),
    db_rules.on_insert(
      "decided_by_a_leader",
      "decision",
      "exists (select 1 from account where account.id = new.leader_id and role = 'leader')",
    ),
    db_rules.on_update(
      "settled_by_a_decision",
      "entry",
      """
        (old.standing = 'counted' and new.standing = 'held')
        or (old.standing <> 'struck' and exists (
          select 1 from decision
          where decision.id = new.decision_id and decision.entry_id = new.id
            and decision.id > coalesce(old.decision_id, 0)))
        """,
    ),
    db.step(
      "create_past_catch",
      """
        create table past_catch (
          day date not null,
          species text not null references species,
          birds bigint not null check (birds >= 0),
          primary key (day, species))
        """,
    ),
    // A run's `string_id` is no foreign key, since a struck stocktake's runs outlast their string.
    db.step(
      "create_stocktake",
      """
        create table stocktake (
          id bigserial primary key,
          kit_id bigint not null references kit,
          day date not null,
          recorded_by bigint not null references account,
          is_struck boolean not null default false,
          note text check ((note is not null) = is_struck));
        create unique index taken_once on stocktake (kit_id, day) where not is_struck;
        create index stocktake_by_day on stocktake (day);
        create table found_run (
          stocktake_id bigint not null references stocktake,
          line bigint not null,
          first text not null,
          last text not null,
          string_id bigint not null,
          first_position bigint not null,
          last_position bigint not null check (last_position >= first_position),
          primary key (stocktake_id, line))
        """,
    ),
    db.step(
      "create_last_found",
      """
        create table last_found (
          string_id bigint not null references band_string,
          first_position bigint not null,
          last_position bigint not null,
          day date not null,
          primary key (string_id, first_position));
        create index found_run_by_string on found_run (string_id)
        """,
    ),
    db.step(
      "create_withdrawal",
      """
        create table withdrawal (
          entry_id bigint primary key references entry,
          note text not null,
          member_id bigint not null references account,
          at timestamptz not null default now())
        """,
    ),
    db_rules.on_insert(
      "withdrawn_by_its_recorder",
      "withdrawal",
      """
        exists (
          select 1 from entry
          where entry.id = new.entry_id and recorded_by = new.member_id and standing = 'struck')
        """,
    ),
    // This takes the place of settled_by_a_decision. A held entry still needs a decision.
    db_rules.on_update(
      "settled_or_withdrawn",
      "entry",
      """
        (old.standing = 'counted' and new.standing = 'held')
        or (old.standing = 'counted' and new.standing = 'struck'
          and exists (select 1 from withdrawal where withdrawal.entry_id = new.id))
        or (old.standing <> 'struck' and exists (
          select 1 from decision
          where decision.id = new.decision_id and decision.entry_id = new.id
            and decision.id > coalesce(old.decision_id, 0)))
        """,
    ),
    db_rules.drop("settled_by_a_decision"),
    db.step(
      "index_entry_by_recorder",
      "create index concurrently if not exists entry_by_recorder on entry (recorded_by, id)",
    ),
    // See `records.lock_numbers`. A foreign band's number has no row of its own to lock.
    db.step("create_number_lock", "create table number_lock (number text primary key)"),
  ]
}
