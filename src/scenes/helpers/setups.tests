// The books that scenes start with. A scene runs the real server beside an empty database, on a
// simulated network and clock.

import keys { FakeKeys }
import server/db { Schema }
import server/scenarios { Reply }
import server/test_db
import /src/database
import /src/main
import /src/rules/craft { Craft }
import ./replies { earnings }
import ./requests { NewLine, add_artisan, bring_back, owner, owner_token, place_order, send }

// The test database accepts any client, so its password is empty.
pub fn test_keys(token: Str = owner_token) -> FakeKeys {
  FakeKeys.with_keys([("DATABASE_URL", "".bytes), ("OWNER_TOKEN", token.bytes)])
}

pub fn with_server(scene: fn()) { test_db.run(main.main, database.Migrations.steps, scene) }

pub const ramesh = 1  // carves
pub const suresh = 2  // inlays
pub const kamla = 3   // polishes
pub const gopal = 4   // carves and inlays

pub fn with_artisans(scene: fn()) {
  with_server(() => {
    expect add_artisan("Ramesh", [:carving]) == ramesh
    expect add_artisan("Suresh", [:inlay]) == suresh
    expect add_artisan("Kamla", [:polishing]) == kamla
    expect add_artisan("Gopal", [:carving, :inlay]) == gopal
    scene()
  })
}

pub const chair_backs =
  NewLine("chair back", 10, [(:carving, 150), (:inlay, 80.5), (:polishing, 40)])

pub fn panels(pieces: Int) -> NewLine {
  NewLine("panel", pieces, [(:carving, 150), (:inlay, 80), (:polishing, 40)])
}

// After `with_workshop`, these are lines 2, 3 and 4. Neither of the first two has its stages in the
// order of the crafts' names.
pub fn order_for_haveli() -> Reply {
  place_order(
    [
      NewLine("panel", 6, [(:polishing, 5), (:carving, 150)]),
      NewLine("box", 5, [(:inlay, 30), (:carving, 70)]),
      NewLine("frame", 4, [(:carving, 150)]),
    ],
    customer: "Haveli",
  )
}

// Line 1 is ten chair backs, and none has been sent.
pub fn with_workshop(scene: fn()) {
  with_artisans(() => {
    expect place_order([chair_backs]).status() == 201
    scene()
  })
}

// Sends pieces to Ramesh, Suresh or Kamla, whichever does that stage, and books `outcome` on their
// slip.
pub fn work_on(line_id: Int, stage: Craft, pieces: Int, outcome: Str) {
  artisan_id = [ramesh, suresh, kamla][Int(stage)]
  expect bring_back(send(artisan_id, stage, pieces, line_id).int_at("number"), outcome).status()
    == 201
}

pub const earned_on_panels: Str = "Ramesh: 1500.00, Suresh: 800.00, Kamla: 240.00, Gopal: 0.00"

// Line 1 is 10 panels. Slips 1 and 2 had all 10 accepted, and on slip 3 Kamla polished 6.
pub fn with_panels(scene: fn()) {
  with_artisans(() => {
    _ = place_order([panels(10)])
    for stage in [Craft.carving, :inlay] { work_on(1, stage, 10, `{"accepted":10}`) }
    work_on(1, :polishing, 10, `{"accepted":6,"unworked":4}`)
    expect earnings() == earned_on_panels
    scene()
  })
}

// After `with_panels`, this makes fault 1, of the 4 pieces that were ready for polishing.
pub fn find_loose_inlay() -> Reply {
  body = `{"after_stage":"inlay","stage":"inlay","pieces":4,"note":"loose inlay"}`
  owner().post("/lines/1/faults", body)
}
