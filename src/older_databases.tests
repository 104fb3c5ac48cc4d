// Starts a scene from a database that an older build left, with rows that no route may now accept.
import sql { Sql }
import server/db { Schema }
import ./database

// Each build is known by some words from the first migration that it didn't have.
pub table OlderBuild      | next_migration: Str {
  before_first_admin_rule | "add constraint first_admin_has_no_stored_token"
  before_compared_with    | "add column compared_with"
  before_episodes         | "create table episode"
  before_checked_input    | "accepted_view_by_slope"  // It let in blank names and any year.
}

pub fn OlderBuild.migrations(self) -> List<db.Step> {
  steps = database.Migrations.steps
  at = steps.find_where(step => step.statement().with_placeholders().contains(@next_migration))
    else panic("a migration has those words")
  copy steps[..at]
}

expect OlderBuild.all.map(build => build.migrations().size) == [10, 11, 13, 14]

// ## Rows, which all belong to district 1 and slope 1

pub fn district_row(name: Str = "Gorkha") -> Sql {
  "insert into district (name, name_key) values ({name}, lower({name}))"
}

pub fn slope_row(name: Str = "Barpak") -> Sql {
  """
    insert into slope (district_id, name, name_key, latitude, longitude)
    values (1, {name}, lower({name}), 28.2, 84.75)
    """
}

pub fn storm_row(name: Str, first_day: Str, last_day: Str) -> Sql {
  """
    insert into event (district_id, kind, name, name_key, first_day, last_day)
    values (1, 'storm', {name}, lower({name}), {first_day}::text::date, {last_day}::text::date)
    """
}

// The view is accepted. It has no `compared_with`, since the oldest builds have no such column.
pub fn view_row(seen_on: Str, state: Str, is_fresh: Bool = false) -> Sql {
  """
    insert into observation
      (slope_id, seen_on, state, fresh_movement, source, recorded_by, status, reviewed_by)
    values (1, {seen_on}::text::date, {state}, {is_fresh}, '', 1, 'accepted', 1)
    """
}

pub fn compared_view_row(seen_on: Str, since: Str) -> Sql {
  """
    insert into observation
      (slope_id, seen_on, state, fresh_movement, compared_with, source, recorded_by, status,
        reviewed_by)
    values (1, {seen_on}::text::date, 'failed', true, {since}::text::date, '', 1, 'accepted', 1)
    """
}
