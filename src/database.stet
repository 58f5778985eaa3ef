// The tables, and the rules that the database keeps whichever route writes to them.
import server/db
import server/idempotency_sql

pub type Migrations {}

// At startup the server runs any of these that it hasn't run before. To change a table, add a step
// at the end, and never edit one that has run.
pub Migrations is db.Schema {
  steps = [
    // Another app has another id, so neither starts on the other's database. Only change it if you
    // copy this project to begin a new app.
    db.app_id("a343d4c1fa5b9949"),
    idempotency_sql.create_table,
    db.step(
      "create_account",
      """
        create table account (
          id bigserial primary key,
          name text not null,
          role text not null,
          token_hash bytea unique);
        insert into account (name, role) values ('admin', 'leader')
        """,
    ),
    db.step("create_kit", "create table kit (id bigserial primary key, name text not null unique)"),
    // A band's row has no status, since that follows from the checkouts and the entries.
    db.step(
      "create_band",
      """
        create table band_string (
          id bigserial primary key,
          size text not null,
          first text not null,
          count bigint not null,
          received_on date not null);
        create table band (
          number text primary key,
          string_id bigint not null references band_string on delete cascade,
          position bigint not null,
          unique (string_id, position))
        """,
    ),
    db.step(
      "create_species",
      """
        create table species (
          code text primary key,
          name text not null,
          sizes text[] not null check (cardinality(sizes) > 0))
        """,
    ),
  ]
}
