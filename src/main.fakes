// Starts the real server for a test, beside a database and on a simulated network and clock. The
// clock starts on 2027-03-01, just after 09:00 UTC. A file of such tests says `with main`.
import keys { FakeKeys }
import sql
import server/db { Schema }
import server/scenarios
import server/test_db
import ./older_databases { OlderBuild }

pub const admin_token: Str = "the admin's token for tests"

with scenarios

// The test database accepts any client, so its password is empty.
with Keys, KeyChecks =
  FakeKeys.with_keys([("DATABASE_URL", "".bytes), ("ADMIN_TOKEN", admin_token.bytes)])

// The database is empty.
pub fn with_server(scene: fn()) { test_db.run(main, database.Migrations.steps, scene) }

// The database is as an older build left it, with these rows, and the server has to migrate it.
pub fn with_older_database(build: OlderBuild, rows: [sql.Sql], scene: fn()) {
  test_db.run(main, build.migrations(), inserts: rows, scene)
}
