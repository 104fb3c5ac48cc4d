// These tests run the real server beside an empty database, on a simulated network and clock. The
// clock starts on 2027-03-01, just after 09:00 UTC.
import json
import keys { FakeKeys }
import server/db { Schema }
import server/scenarios { Reply, TestClient, anonymous, as_user }
import server/test_db

with scenarios

const admin_token: Str = "the admin's token for tests"

// The test database accepts any client, so its password is empty.
with Keys, KeyChecks =
  FakeKeys.with_keys([("DATABASE_URL", "".bytes), ("ADMIN_TOKEN", admin_token.bytes)])

fn with_server(scene: fn()) { test_db.run(main, database.Migrations.steps, scene) }

// ## Accounts

fn with_token(name: Str, token: Str) -> TestClient {
  as_user(name).with_header("authorization", "Bearer {token}")
}

fn admin() -> TestClient { with_token("admin", admin_token) }

fn post_account(client: TestClient, name: Str, role: Str) -> Reply {
  client.post("/accounts", json.object().put("name", name).put("role", role).finish())
}

fn join(name: Str, role: Str) -> TestClient {
  with_token(name, post_account(admin(), name, role).text_at("token"))
}

test "only an admin adds accounts" {
  with_server(() => {
    expect post_account(anonymous(), "eve", "admin").status() == 401
    expect post_account(join("maya", "mapper"), "eve", "admin").status() == 403
    expect post_account(join("ravi", "reviewer"), "eve", "admin").status() == 403
    expect post_account(join("asha", "admin"), "bina", "mapper").status() == 201
    expect post_account(admin(), " ", "mapper").status() == 400
    expect post_account(admin(), "eve", "owner").status() == 400
  })
}

test "a token stops working once it's replaced or revoked" {
  with_server(() => {
    asha = join("asha", "admin")
    expect asha.get("/accounts").json_at("items.1") == `{"id":2,"name":"asha","role":"admin"}`

    renewed = with_token("asha", admin().post("/accounts/2/token", "").text_at("token"))
    expect asha.get("/accounts").status() == 401
    expect renewed.get("/accounts").status() == 200

    expect admin().delete("/accounts/2/token").status() == 204
    expect renewed.get("/accounts").status() == 401
    expect admin().post("/accounts/3/token", "").status() == 404
  })
}
