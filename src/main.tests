// Starting up. The tests of the running server are in src/scenes.
import keys { FakeKeys }
import server/db { Schema }
import server/scenarios { anonymous, checkpoint, start }
import server/test_db
import ./scenes/team { with_token }

fn keys_with(token: Str?) -> FakeKeys {
  var given: List<(Str, [u8])> = [("DATABASE_URL", "".bytes)]
  if token is some(text) { given.push(("ADMIN_TOKEN", text.bytes)) }
  FakeKeys.with_keys(given)
}

test "with no ADMIN_TOKEN, or one under 16 bytes, the program says so and serves nothing"
    with scenarios {
  token: Str? = each(none, "fifteen letters")
  with Keys, KeyChecks = keys_with(token) {
    test_db.run(main, database.Migrations.steps, autostart: false, () => {
      ended = scenarios.run_command("")
      expect ended.exit_code == 2 and ended.stderr.contains("ADMIN_TOKEN")
      expect anonymous().get("/healthz").end is not :status(_)
    })
  }
}

test "an ADMIN_TOKEN of 16 bytes is enough" with scenarios {
  token = "just sixteen now"
  with Keys, KeyChecks = keys_with(token) {
    test_db.run(main, database.Migrations.steps, () => {
      expect with_token("admin", token).get("/accounts").status() == 200
    })
  }
}
