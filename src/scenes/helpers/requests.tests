// The owner's requests. One that returns a `Reply` leaves it to the test to check for a refusal.

import json
import server/scenarios { Reply, TestClient, as_user }
import /src/rules/craft { Craft }

pub const owner_token: Str = "the owner's token for tests"

pub fn owner() -> TestClient {
  as_user("owner").with_header("authorization", "Bearer {owner_token}")
}

// Returns the new artisan's id.
pub fn add_artisan(name: Str, crafts: [Craft]) -> Int {
  owner().post("/artisans", details_of(name, crafts)).int_at("id")
}

pub fn edit_artisan(id: Int, name: Str, crafts: [Craft]) -> Reply {
  owner().put("/artisans/{id}", details_of(name, crafts))
}

pub fn details_of(name: Str, crafts: [Craft]) -> Text {
  json.object().put("name", name).put("crafts", crafts.map(craft => craft.name)).finish()
}

pub const chair_backs: Str =
  `{"customer":"Hotel Amber","lines":[{"item":"chair back","pieces":10,"stages":[`
    + `{"craft":"carving","rate":150},{"craft":"inlay","rate":80.5},{"craft":"polishing","rate":40}]}]}`

// Lines 2, 3 and 4, none of which has its stages in the order of the crafts' names.
pub const haveli: Str = `{"customer":"Haveli","lines":[`
  + `{"item":"panel","pieces":6,"stages":[{"craft":"polishing","rate":5},{"craft":"carving","rate":150}]},`
  + `{"item":"box","pieces":5,"stages":[{"craft":"inlay","rate":30},{"craft":"carving","rate":70}]},`
  + `{"item":"frame","pieces":4,"stages":[{"craft":"carving","rate":150}]}]}`

// Adds an order of one line, and returns the line's id.
pub fn order_of(item: Str, pieces: Int, stages: [(Craft, Int)]) -> Int {
  plan =
    stages.map(((craft, rate)) => json.object().put("craft", craft.name).put("rate", rate).finish())
  line = "\{\"item\":{json.quote(item)},\"pieces\":{pieces},\"stages\":[{plan.join(",")}]}"
  owner().post("/orders", "\{\"customer\":\"Haveli\",\"lines\":[{line}]}").int_at("lines.0.id")
}

pub fn send(artisan_id: Int, stage: Craft, pieces: Int, line_id: Int = 1) -> Reply {
  body =
    json.object().put("line_id", line_id).put("stage", stage.name).put("artisan_id", artisan_id)
  owner().post("/slips", body.put("pieces", pieces).finish())
}

pub fn bring_back(number: Int, body: Str) -> Reply { owner().post("/slips/{number}/returns", body) }

// Returns accepted carving with no slip number.
pub fn accept_carving(artisan_id: Int, line_id: Int, pieces: Int, fault_id: Int? = none) -> Reply {
  var body = json.object().put("line_id", line_id).put("stage", "carving").put("accepted", pieces)
  if fault_id is some(id) { body = body.put("fault_id", id) }
  owner().post("/artisans/{artisan_id}/returns", body.finish())
}

pub fn correct(number: Int, body: Str) -> Reply {
  owner().post("/slips/{number}/corrections", body)
}

// `kind` is advances, repayments, payments or payment-corrections.
pub fn hand_over(artisan_id: Int, kind: Str, amount: Str) -> Reply {
  owner().post("/artisans/{artisan_id}/{kind}", "\{\"amount\":{amount}}")
}

pub fn spoil(after_stage: Craft, pieces: Int, line_id: Int = 1) -> Reply {
  body = json.object().put("after_stage", after_stage.name).put("pieces", pieces).finish()
  owner().post("/lines/{line_id}/spoilage", body)
}

pub fn correct_spoilage(after_stage: Craft, pieces: Int, line_id: Int = 1) -> Reply {
  body = json.object().put("after_stage", after_stage.name).put("pieces", pieces).finish()
  owner().post("/lines/{line_id}/spoilage-corrections", body)
}

pub fn restart(pieces: Int, line_id: Int = 1) -> Reply {
  owner().post("/lines/{line_id}/restarts", json.object().put("pieces", pieces).finish())
}

pub fn cancel(pieces: Int, line_id: Int = 1, fault_id: Int? = none) -> Reply {
  var body = json.object().put("pieces", pieces)
  if fault_id is some(id) { body = body.put("fault_id", id) }
  owner().post("/lines/{line_id}/cancellations", body.finish())
}

pub fn set_aside(
  pieces: Int,
  after_stage: Craft,
  stage: Craft,
  redo_from: Craft? = none,
  line_id: Int = 1,
) -> Reply {
  var body = json.object()
    .put("pieces", pieces)
    .put("after_stage", after_stage.name)
    .put("stage", stage.name)
  if redo_from is some(craft) { body = body.put("redo_from", craft.name) }
  owner().post("/lines/{line_id}/faults", body.finish())
}

pub fn release(fault_id: Int, pieces: Int) -> Reply {
  owner().post("/faults/{fault_id}/releases", json.object().put("pieces", pieces).finish())
}

pub fn send_for_repair(fault_id: Int, artisan_id: Int, pieces: Int, rate: Int? = none) -> Reply {
  var body = json.object().put("artisan_id", artisan_id).put("pieces", pieces)
  if rate is some(agreed) { body = body.put("rate", agreed) }
  owner().post("/faults/{fault_id}/slips", body.finish())
}
