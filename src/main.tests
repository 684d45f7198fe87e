// These tests run the real server beside an empty database, on a simulated network and clock.

import keys { FakeKeys }
import server/db { Schema }
import server/scenarios { Reply, TestClient, anonymous, as_user }
import server/test_db

with scenarios

const owner_token: Str = "the owner's token for tests"

// The test database accepts any client, so its password is empty.
with Keys, KeyChecks =
  FakeKeys.with_keys([("DATABASE_URL", "".bytes), ("OWNER_TOKEN", owner_token.bytes)])

fn with_server(scene: fn()) { test_db.run(main, database.Migrations.steps, scene) }

fn owner() -> TestClient {
  as_user("owner").with_header("authorization", "Bearer {owner_token}")
}

test "the owner adds an artisan, and nobody else can" {
  with_server(() => {
    body = `{"name":"रमेश","crafts":["carving","inlay"]}`
    expect anonymous().post("/artisans", body).status() == 401
    expect as_user("thief")
        .with_header("authorization", "Bearer guess")
        .post("/artisans", body)
        .status()
      == 401
    expect owner().post("/artisans", body).body
      == `{"id":1,"name":"रमेश","crafts":["carving","inlay"]}`
  })
}

test "an artisan needs a name and a craft" {
  with_server(() => {
    for body in [
      `{"name":" ","crafts":["carving"]}`,
      `{"name":"Ramesh","crafts":[]}`,
      `{"name":"Ramesh","crafts":["welding"]}`,
    ] {
      expect owner().post("/artisans", body).status() == 400
    }
  })
}
