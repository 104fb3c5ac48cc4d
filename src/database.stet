// The tables.
import server/db
import server/db_rules
import server/idempotency_sql

pub type Migrations {}

// At startup the server runs any of these that it hasn't run before. To change a table, add a step
// at the end, and never edit one that has run.
pub Migrations is db.Schema {
  steps = [
    // Another app has another id, so neither starts on the other's database.
    db.app_id("f267c2c863b2286e"),
    idempotency_sql.create_table,
    db.step(
      "create_account",
      """
        create table account (
          id bigserial primary key,
          name text not null,
          role text not null check (role in ('mapper', 'reviewer', 'admin')),
          token_hash bytea unique);
        insert into account (name, role) values ('admin', 'admin')
        """,
    ),
    // A name_key is the name without its case and outer spaces, so that nothing is entered twice.
    db.step(
      "create_district",
      """
        create table district (
          id bigserial primary key,
          name text not null,
          name_key text not null unique)
        """,
    ),
    db.step(
      "create_slope",
      """
        create table slope (
          id bigserial primary key,
          district_id bigint not null references district,
          name text not null,
          name_key text not null,
          latitude float8 not null check (latitude between -90 and 90),
          longitude float8 not null check (longitude between -180 and 180),
          unique (district_id, name_key));
        create index slope_by_district on slope (district_id, id)
        """,
    ),
    db.step(
      "create_observation",
      """
        create table observation (
          id bigserial primary key,
          slope_id bigint not null references slope,
          seen_on date not null,
          state text not null check (state in ('intact', 'failed', 'obscured')),
          fresh_movement boolean not null check (state = 'failed' or not fresh_movement),
          source text not null,
          recorded_by bigint not null references account,
          recorded_at timestamptz not null default now(),
          status text not null default 'pending'
            check (status in ('pending', 'accepted', 'rejected')),
          reviewed_by bigint references account,
          reviewed_at timestamptz,
          review_note text,
          constraint decided_by_someone check ((status = 'pending') = (reviewed_by is null)));
        create index observation_by_slope on observation (slope_id, id);
        create index observation_by_status on observation (status, id)
        """,
    ),
    // Otherwise a review could end up vouching for something that the reviewer never saw.
    db_rules.on_update(
      "observation_is_final",
      "observation",
      """
        (new.slope_id, new.seen_on, new.state, new.fresh_movement, new.source, new.recorded_by)
          = (old.slope_id, old.seen_on, old.state, old.fresh_movement, old.source, old.recorded_by)
        """,
    ),
    // An event that was entered twice would compete with itself for each of its slides.
    db.step(
      "create_event",
      """
        create table event (
          id bigserial primary key,
          district_id bigint not null references district,
          kind text not null check (kind in ('storm', 'earthquake')),
          name text not null,
          name_key text not null,
          first_day date not null,
          last_day date not null check (first_day <= last_day),
          unique (district_id, name_key, first_day))
        """,
    ),
    // No older build does what these refuse, so one can still be gone back to.
    db_rules.on_delete("observation_is_kept", "observation", "false").ignorable(),
    db_rules.on_update(
      "observation_keeps_id_and_time",
      "observation",
      "(new.id, new.recorded_at) = (old.id, old.recorded_at)",
    ).ignorable(),
    // The first admin signs in by ADMIN_TOKEN alone, so that changing it locks out whoever had it.
    db.step(
      "first_admin_has_no_stored_token",
      """
        update account set token_hash = null where id = 1;
        alter table account
          add constraint first_admin_has_no_stored_token check (id <> 1 or token_hash is null)
        """,
    ).ignorable(),
    // Fresh views that are already stored are left with none, since nobody said what they were
    // compared with.
    db.step(
      "add_observation_compared_with",
      """
        alter table observation
          add column compared_with date,
          add constraint compared_with_earlier_day
            check (compared_with is null or (fresh_movement and compared_with < seen_on))
        """,
    ),
    db_rules.on_update(
      "observation_keeps_compared_with",
      "observation",
      "new.compared_with is not distinct from old.compared_with",
    ),
    // The database takes a deleted event out of its episodes, so an older build can't leave one in.
    db.step(
      "create_episode",
      """
        create table episode (
          id bigserial primary key,
          name text not null,
          name_key text not null unique);
        create table episode_event (
          episode_id bigint not null references episode on delete cascade,
          event_id bigint not null references event on delete cascade,
          primary key (episode_id, event_id));
        create index episode_event_by_event on episode_event (event_id, episode_id)
        """,
    ).ignorable(),
    // The condition has to be spelled as it is in observations.accepted, which says why.
    db.step(
      "index_accepted_views",
      """
        create index concurrently if not exists accepted_view_by_slope on observation (slope_id)
        include (seen_on, state, fresh_movement, compared_with) where (status = 'accepted') is true
        """,
    ),
  ]
}
