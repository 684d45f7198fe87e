// The owner's requests. One that returns a `Reply` leaves it to the test to check for a refusal.

import json
import server/scenarios { Reply, TestClient, as_user }
import /src/rules/craft { Craft }

pub const owner_token: Str = "the owner's token for tests"

pub fn owner() -> TestClient {
  as_user("owner").with_header("authorization", "Bearer {owner_token}")
}

pub fn post_with_key(path: Str, body: Str) -> Reply {
  owner().with_header("idempotency-key", "k").post(path, body)
}

// Makes a write and repeats it under the same key, which has to get the same reply.
pub fn post_twice(path: Str, body: Str) -> Reply {
  (first, second) = (post_with_key(path, body), post_with_key(path, body))
  expect first.status() == 201 and second.status() == 201 and second.body == first.body
  first
}

// Returns the new artisan's id.
pub fn add_artisan(name: Str, crafts: [Craft]) -> Int {
  owner().post("/artisans", details_of(name, crafts)).int_at("id")
}

pub fn edit_artisan(id: Int, name: Str, crafts: [Craft]) -> Reply {
  owner().put("/artisans/{id}", details_of(name, crafts))
}

pub fn details_of(name: Str, crafts: [Craft]) -> Text {
  json.object().put("name", name).put("crafts", crafts.map(craft => craft.name)).finish()
}

// A rate as the owner might type it, which can have one place too many.
pub type TypedRate = Decimal(3)

fn as_typed(rate: TypedRate) -> Text { rate.text().without_trailing_zeros() }

pub data NewLine { item: Text, pieces: Int, stages: List<(Craft, TypedRate)> }

pub fn NewLine.new(item: Str, pieces: Int, stages: [(Craft, TypedRate)]) -> NewLine {
  NewLine { item, pieces, stages }
}

pub fn place_order(lines: [NewLine], customer: Str = "Hotel Amber") -> Reply {
  wanted = lines.map(line => {
    stages = line.stages.map(((craft, rate)) => {
      json.object().put("craft", craft.name).raw("rate", as_typed(rate)).finish_raw()
    })

    json.object()
      .put("item", line.item)
      .put("pieces", line.pieces)
      .put("stages", stages)
      .finish_raw()
  })

  owner().post("/orders", json.object().put("customer", customer).put("lines", wanted).finish())
}

pub fn send(
  artisan_id: Int,
  stage: Craft,
  pieces: Int,
  line_id: Int = 1,
  rate: TypedRate? = none,
) -> Reply {
  var body = json.object()
    .put("line_id", line_id)
    .put("stage", stage.name)
    .put("artisan_id", artisan_id)
    .put("pieces", pieces)
  if rate is some(agreed) { body = body.raw("rate", as_typed(agreed)) }
  owner().post("/slips", body.finish())
}

pub fn bring_back(number: Int, body: Str) -> Reply { owner().post("/slips/{number}/returns", body) }

// `outcome` is the body that `bring_back` would take.
pub fn bring_back_unmatched(
  artisan_id: Int,
  line_id: Int,
  stage: Craft,
  outcome: Str,
  fault_id: Int? = none,
) -> Reply {
  var body = json.object().put("line_id", line_id).put("stage", stage.name)
  if fault_id is some(id) { body = body.put("fault_id", id) }
  counts = json.try_decode<Map<Text, Int>>(outcome) else panic("an outcome is an object of counts")
  for name, count in counts { body = body.put(name, count) }
  owner().post("/artisans/{artisan_id}/returns", body.finish())
}

pub fn correct(number: Int, body: Str) -> Reply {
  owner().post("/slips/{number}/corrections", body)
}

// `kind` is advances, repayments, payments or payment-corrections.
pub fn hand_over(artisan_id: Int, kind: Str, amount: Str) -> Reply {
  owner().post("/artisans/{artisan_id}/{kind}", "\{\"amount\":{amount}}")
}

pub fn spoil(after_stage: Craft, pieces: Int, line_id: Int = 1) -> Reply {
  body = json.object().put("after_stage", after_stage.name).put("pieces", pieces).finish()
  owner().post("/lines/{line_id}/spoilage", body)
}

pub fn correct_spoilage(after_stage: Craft, pieces: Int, line_id: Int = 1) -> Reply {
  body = json.object().put("after_stage", after_stage.name).put("pieces", pieces).finish()
  owner().post("/lines/{line_id}/spoilage-corrections", body)
}

pub fn restart(pieces: Int, line_id: Int = 1) -> Reply {
  owner().post("/lines/{line_id}/restarts", json.object().put("pieces", pieces).finish())
}

pub fn cancel(pieces: Int, line_id: Int = 1, fault_id: Int? = none) -> Reply {
  var body = json.object().put("pieces", pieces)
  if fault_id is some(id) { body = body.put("fault_id", id) }
  owner().post("/lines/{line_id}/cancellations", body.finish())
}

pub fn set_aside(
  pieces: Int,
  after_stage: Craft,
  stage: Craft,
  redo_from: Craft? = none,
  line_id: Int = 1,
) -> Reply {
  var body = json.object()
    .put("pieces", pieces)
    .put("after_stage", after_stage.name)
    .put("stage", stage.name)
  if redo_from is some(craft) { body = body.put("redo_from", craft.name) }
  owner().post("/lines/{line_id}/faults", body.finish())
}

pub fn release(fault_id: Int, pieces: Int) -> Reply {
  owner().post("/faults/{fault_id}/releases", json.object().put("pieces", pieces).finish())
}

pub fn send_for_repair(
  fault_id: Int,
  artisan_id: Int,
  pieces: Int,
  rate: TypedRate? = none,
) -> Reply {
  var body = json.object().put("artisan_id", artisan_id).put("pieces", pieces)
  if rate is some(agreed) { body = body.raw("rate", as_typed(agreed)) }
  owner().post("/faults/{fault_id}/slips", body.finish())
}
