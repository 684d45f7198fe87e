// The books that scenes start with. A scene runs the real server beside an empty database, on a
// simulated network and clock.

import json
import keys { FakeKeys }
import server/db { Schema }
import server/test_db
import /src/database
import /src/main
import /src/rules/craft { Craft }
import ./replies { earnings }
import ./requests { bring_back, chair_backs, owner, owner_token, send }

// The test database accepts any client, so its password is empty.
pub fn test_keys(token: Str = owner_token) -> FakeKeys {
  FakeKeys.with_keys([("DATABASE_URL", "".bytes), ("OWNER_TOKEN", token.bytes)])
}

pub fn with_server(scene: fn()) { test_db.run(main.main, database.Migrations.steps, scene) }

pub const carver = 1
pub const inlayer = 2
pub const polisher = 3
pub const ramesh = 1
pub const suresh = 2
pub const mohan = 3
pub const gopal = 4

// Adds the three artisans, and an order whose line 1 is ten chair backs.
pub fn with_workshop(scene: fn()) {
  with_server(() => {
    for (name, craft) in [("Ramesh", "carving"), ("Salim", "inlay"), ("Kamla", "polishing")] {
      body = json.object().put("name", name).put("crafts", [craft]).finish()
      expect owner().post("/artisans", body).status() == 201
    }

    expect owner().post("/orders", chair_backs).status() == 201
    scene()
  })
}

// Sends pieces, and books `outcome` on their slip.
pub fn work_on(line_id: Int, stage: Craft, pieces: Int, outcome: Str) {
  artisan_id = [carver, inlayer, polisher][Int(stage)]
  expect bring_back(send(artisan_id, stage, pieces, line_id).int_at("number"), outcome).status()
    == 201
}

// Line 1 is 10 panels. Slips 1 and 2 had all 10 accepted, and on slip 3 Mohan polished 6.
pub fn with_panels(scene: fn()) {
  with_server(() => {
    for (name, craft) in [
      ("Ramesh", "carving"),
      ("Suresh", "inlay"),
      ("Mohan", "polishing"),
      ("Gopal", "inlay"),
    ] {
      _ = owner().post("/artisans", json.object().put("name", name).put("crafts", [craft]).finish())
    }

    _ = owner().post("/orders", chair_backs.replace("chair back", "panel").replace("80.5", "80"))
    for stage in [Craft.carving, :inlay] { work_on(1, stage, 10, `{"accepted":10}`) }
    work_on(1, :polishing, 10, `{"accepted":6,"unworked":4}`)
    expect earnings() == "1500.00 800.00 240.00 0.00"
    scene()
  })
}
