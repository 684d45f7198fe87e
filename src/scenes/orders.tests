// Taking an order, and the owner's view of how far it has got.

import keys
import server/scenarios { wait }
import /src/rules/craft { Craft }
import ./helpers/replies { expect_fields, expect_items, expect_list, is_refused }
import ./helpers/requests { NewLine, bring_back, owner, place_order, restart, send, spoil }
import ./helpers/setups {
  chair_backs, order_for_haveli, ramesh, suresh, test_keys, with_server, with_workshop, work_on,
}

with scenarios
with Keys, keys.KeyChecks = test_keys()

test "an order starts with every piece ready for its line's first stage" {
  with_server(() => {
    added = place_order([chair_backs])
    expect added.status() == 201 and added.body == owner().get("/orders/1").body
    expect added.int_at("lines.0.stages.0.ready") == 10
      and added.int_at("lines.0.stages.1.ready") == 0
    expect added.json_at("lines.0.stages.1.rate") == "80.50"
    expect owner().get("/orders?open=true").int_at("items.0.ordered") == 10
    expect owner().get("/orders?open=false").int_at("items.size") == 0
    expect owner().get("/orders/2").status() == 404
  })
}

test "an order that makes no sense is refused" {
  with_server(() => {
    for line in [
      NewLine { ..chair_backs, pieces: 0 },
      NewLine { ..chair_backs, pieces: 1_000_001 },
      NewLine { ..chair_backs, stages: [(:carving, -1), (:inlay, 80.5)] },
      NewLine { ..chair_backs, stages: [(:carving, 1.005), (:inlay, 80.5)] },
      NewLine { ..chair_backs, stages: [(:carving, 150), (:carving, 80.5), (:polishing, 40)] },
      NewLine { ..chair_backs, stages: [] },
    ] {
      expect place_order([line]).status() == 400
    }

    expect place_order([]).status() == 400
    expect owner().get("/orders").int_at("items.size") == 0
  })
}

test "a line's stages are done in the order that they were listed" {
  with_workshop(() => {
    added = order_for_haveli()
    expect_items(added, "lines.0.stages", [
      `craft: "polishing", ready: 6`,
      `craft: "carving", ready: 0`,
    ])
    expect is_refused(send(ramesh, :carving, 1, line_id: 2), "not_ready")
    expect is_refused(send(suresh, :inlay, 1, line_id: 2), "no_such_stage")
    expect is_refused(spoil(:inlay, 1, line_id: 2), "no_such_stage")

    work_on(2, :polishing, 4, `{"accepted":4}`)
    expect owner().get("/orders/2").int_at("finished") == 0
    expect spoil(:polishing, 1, line_id: 2).status() == 201
    work_on(2, :carving, 2, `{"accepted":2}`)
    expect restart(1, line_id: 2).int_at("line.finished") == 2
    expect_items(owner().get("/orders/2"), "lines.0.stages", [
      `craft: "polishing", ready: 3`,
      `craft: "carving", ready: 1`,
    ])
  })
}

test "each line is shown with its own item and customer" {
  with_workshop(() => {
    expect_items(order_for_haveli(), "lines", [
      `id: 2, item: "panel"`,
      `id: 3, item: "box"`,
      `id: 4, item: "frame"`,
    ])
    expect_list("/orders", [`customer: "Hotel Amber"`, `customer: "Haveli"`])
    expect_list("/work", [
      `customer: "Hotel Amber", item: "chair back", stage: "carving"`,
      `customer: "Haveli", item: "panel", stage: "polishing"`,
      `customer: "Haveli", item: "box", stage: "inlay"`,
      `customer: "Haveli", item: "frame", stage: "carving"`,
    ])
  })
}

test "an order's totals are the sums of its lines', and it's open until all are finished" {
  with_workshop(() => {
    _ = order_for_haveli()
    work_on(2, :polishing, 6, `{"accepted":5,"written_off":1}`)
    work_on(2, :carving, 5, `{"accepted":5}`)
    work_on(3, :inlay, 5, `{"accepted":3,"written_off":2}`)
    work_on(3, :carving, 3, `{"accepted":3}`)
    work_on(4, :carving, 4, `{"accepted":4}`)

    order = owner().get("/orders/2")
    expect_items(order, "lines", [
      "id: 2, ordered: 6, finished: 5, to_restart: 1",
      "id: 3, ordered: 5, finished: 3, to_restart: 2",
      "id: 4, ordered: 4, finished: 4, to_restart: 0",
    ])
    expect_fields(order, "id: 2, ordered: 15, finished: 12, to_restart: 3")
    expect_list("/orders?open=true", [
      "id: 1, ordered: 10, finished: 0, to_restart: 0",
      "id: 2, ordered: 15, finished: 12, to_restart: 3",
    ])

    for (line_id, first_stage, pieces) in [(2, Craft.polishing, 1), (3, Craft.inlay, 2)] {
      expect owner().get("/orders?open=false").int_at("items.size") == 0
      _ = restart(pieces, line_id)
      for stage in [first_stage, :carving] {
        work_on(line_id, stage, pieces, "\{\"accepted\":{pieces}}")
      }
    }

    expect_list("/orders?open=false", ["id: 2, ordered: 15, finished: 15, to_restart: 0"])
    _ = spoil(:carving, 1, line_id: 4)
    expect_list("/orders?open=true", [
      "id: 1, ordered: 10, finished: 0, to_restart: 0",
      "id: 2, ordered: 15, finished: 14, to_restart: 1",
    ])
  })
}

test "an order shows who holds each line's remaining pieces" {
  with_workshop(() => {
    expect place_order([chair_backs]).status() == 201
    for pieces in [1, 4, 3] { _ = send(ramesh, :carving, pieces) }
    _ = send(ramesh, :carving, 7, line_id: 2)
    _ = bring_back(1, `{"written_off":1}`)
    _ = bring_back(2, `{"accepted":2,"rework":1}`)
    _ = send(suresh, :inlay, 2)

    order = owner().get("/orders/1")
    expect_items(order, "lines.0.holders", [
      `name: "Ramesh", stage: "carving", pieces: 5, slips: [2,3,5]`,
      `name: "Suresh", stage: "inlay", pieces: 2, slips: [6]`,
    ])
    expect order.int_at("lines.0.to_restart") == 1
  })
}

test "a holder has had a line's pieces since their oldest slip that's still open" {
  with_workshop(() => {
    _ = order_for_haveli()
    var sent_at = List<Text>()
    for line_id in [1, 4, 4, 4] {
      sent_at.push(send(ramesh, :carving, 1, line_id).json_at("sent_at"))
      wait(1h)
    }

    expect_items(owner().get("/orders/2"), "lines.2.holders", [
      "slips: [2,3,4], since: {sent_at[1]}",
    ])
    _ = bring_back(2, `{"accepted":1}`)
    expect_items(owner().get("/orders/2"), "lines.2.holders", ["slips: [3,4], since: {sent_at[2]}"])
  })
}

test "accepted pieces are listed as the next stage's work" {
  with_workshop(() => {
    expect owner().get("/work").int_at("items.0.pieces") == 10
    _ = send(ramesh, :carving, 9)
    _ = bring_back(1, `{"accepted":4,"rework":2}`)
    expect owner().get("/work?stage=inlay&order_id=1").json_at("items")
      == `[{"order_id":1,"customer":"Hotel Amber","line_id":1,"item":"chair back","stage":"inlay","rate":80.50,"pieces":4}]`

    first = owner().get("/work?limit=1")
    expect first.text_at("items.0.stage") == "carving" and first.int_at("items.0.pieces") == 1
    expect owner().get("/work?after={first.text_at("next")}").text_at("items.0.stage") == "inlay"
    for filter in ["stage=polishing", "order_id=2"] {
      expect owner().get("/work?{filter}").int_at("items.size") == 0
    }
  })
}
