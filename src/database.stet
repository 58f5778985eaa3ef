// The tables, and the rules that the database keeps whichever route writes to them.
import server/db
import server/db_rules
import server/idempotency_sql

pub type Migrations {}

// At startup the server runs any of these that it hasn't run before. To change a table, add a step
// at the end, and never edit one that has run.
pub Migrations is db.Schema {
  steps = [
    // Another app has another id, so neither starts on the other's database. Only change it if you
    // copy this project to begin a new app.
    db.app_id("a343d4c1fa5b9949"),
    idempotency_sql.create_table,
    db.step(
      "create_account",
      """
        create table account (
          id bigserial primary key,
          name text not null,
          role text not null,
          token_hash bytea unique);
        insert into account (name, role) values ('admin', 'leader')
        """,
    ),
    db.step("create_kit", "create table kit (id bigserial primary key, name text not null unique)"),
    // A band's row has no status, since that follows from the checkouts and the entries.
    db.step(
      "create_band",
      """
        create table band_string (
          id bigserial primary key,
          size text not null,
          first text not null,
          count bigint not null,
          received_on date not null);
        create table band (
          number text primary key,
          string_id bigint not null references band_string on delete cascade,
          position bigint not null,
          unique (string_id, position))
        """,
    ),
    db.step(
      "create_species",
      """
        create table species (
          code text primary key,
          name text not null,
          sizes text[] not null check (cardinality(sizes) > 0))
        """,
    ),
    db.step(
      "create_checkout",
      """
        create table checkout (
          id bigserial primary key,
          string_id bigint not null references band_string,
          kit_id bigint not null references kit,
          out_on date not null,
          back_on date check (back_on >= out_on));
        create index checkout_by_string on checkout (string_id);
        create index checkout_by_kit on checkout (kit_id)
        """,
    ),
    db_rules.always(
      "one_kit_at_a_time",
      "checkout",
      """
        not exists (
          select 1 from checkout other
          where other.string_id = checkout.string_id and other.id <> checkout.id
            and (checkout.back_on is null or other.out_on < checkout.back_on)
            and (other.back_on is null or checkout.out_on < other.back_on))
        """,
      message: "That string is checked out for some of those days.",
    ),
  ]
}
