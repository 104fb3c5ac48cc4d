// The tables.
import server/db
import server/idempotency_sql

pub type Migrations {}

// At startup the server runs any of these that it hasn't run before. To change a table, add a step
// at the end, and never edit one that has run.
pub Migrations is db.Schema {
  steps = [
    // Another app has another id, so neither starts on the other's database.
    db.app_id("f267c2c863b2286e"),
    idempotency_sql.create_table,
    db.step(
      "create_account",
      """
        create table account (
          id bigserial primary key,
          name text not null,
          role text not null check (role in ('mapper', 'reviewer', 'admin')),
          token_hash bytea unique);
        insert into account (name, role) values ('admin', 'admin')
        """,
    ),
    // A name_key is the name without its case and outer spaces, so that nothing is entered twice.
    db.step(
      "create_district",
      """
        create table district (
          id bigserial primary key,
          name text not null,
          name_key text not null unique)
        """,
    ),
    db.step(
      "create_slope",
      """
        create table slope (
          id bigserial primary key,
          district_id bigint not null references district,
          name text not null,
          name_key text not null,
          latitude float8 not null check (latitude between -90 and 90),
          longitude float8 not null check (longitude between -180 and 180),
          unique (district_id, name_key));
        create index slope_by_district on slope (district_id, id)
        """,
    ),
  ]
}
