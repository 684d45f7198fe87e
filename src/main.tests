// These tests run the real server beside an empty database, on a simulated network and clock.

import keys { FakeKeys }
import server/db { Schema }
import server/scenarios { Reply, TestClient, anonymous, as_user }
import server/test_db

with scenarios

const owner_token: Str = "the owner's token for tests"

// The test database accepts any client, so its password is empty.
with Keys, KeyChecks =
  FakeKeys.with_keys([("DATABASE_URL", "".bytes), ("OWNER_TOKEN", owner_token.bytes)])

fn with_server(scene: fn()) { test_db.run(main, database.Migrations.steps, scene) }

fn owner() -> TestClient {
  as_user("owner").with_header("authorization", "Bearer {owner_token}")
}

test "the owner adds an artisan, and nobody else can" {
  with_server(() => {
    body = `{"name":"रमेश","crafts":["carving","inlay"]}`
    expect anonymous().post("/artisans", body).status() == 401
    expect as_user("thief")
        .with_header("authorization", "Bearer guess")
        .post("/artisans", body)
        .status()
      == 401
    expect owner().post("/artisans", body).body
      == `{"id":1,"name":"रमेश","crafts":["carving","inlay"]}`
  })
}

test "an artisan needs a name and a craft" {
  with_server(() => {
    for body in [
      `{"name":" ","crafts":["carving"]}`,
      `{"name":"Ramesh","crafts":[]}`,
      `{"name":"Ramesh","crafts":["welding"]}`,
    ] {
      expect owner().post("/artisans", body).status() == 400
    }
  })
}

// ## Orders

const chair_backs: Str =
  `{"customer":"Hotel Amber","lines":[{"item":"chair back","pieces":10,"stages":[`
    + `{"craft":"carving","rate":150},{"craft":"inlay","rate":80.5},{"craft":"polishing","rate":40}]}]}`

test "an order starts with every piece ready for its line's first stage" {
  with_server(() => {
    added = owner().post("/orders", chair_backs)
    expect added.status() == 201 and added.body == owner().get("/orders/1").body
    expect added.int_at("lines.0.stages.0.ready") == 10
      and added.int_at("lines.0.stages.1.ready") == 0
    expect added.json_at("lines.0.stages.1.rate") == "80.50"
    expect owner().get("/orders?open=true").int_at("items.0.ordered") == 10
    expect owner().get("/orders?open=false").int_at("items.size") == 0
    expect owner().get("/orders/2").status() == 404
  })
}

test "an order that makes no sense is refused" {
  with_server(() => {
    for (good, bad) in [
      (`"pieces":10`, `"pieces":0`),
      (`"pieces":10`, `"pieces":1000001`),
      (`"rate":150`, `"rate":-1`),
      (`"rate":150`, `"rate":1.005`),
      ("inlay", "carving"),
    ] {
      expect owner().post("/orders", chair_backs.replace(good, bad)).status() == 400
    }

    expect owner().post("/orders", `{"customer":"A","lines":[]}`).status() == 400
    no_stages = `{"customer":"A","lines":[{"item":"panel","pieces":1,"stages":[]}]}`
    expect owner().post("/orders", no_stages).status() == 400
    expect owner().get("/orders").int_at("items.size") == 0
  })
}
