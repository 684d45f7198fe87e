// Sending pieces out on a slip, and returning them by its number.

import keys
import server/scenarios
import ./helpers/replies { expect_fields, is_refused }
import ./helpers/requests { bring_back, owner, send }
import ./helpers/setups { kamla, ramesh, suresh, test_keys, with_workshop }

with scenarios
with Keys, keys.KeyChecks = test_keys()

test "each batch gets a numbered slip, until no pieces are ready" {
  with_workshop(() => {
    first = send(ramesh, :carving, 6)
    expect first.int_at("number") == 1 and first.int_at("still_out") == 6
    expect first.json_at("rate") == "150.00" and first.body == owner().get("/slips/1").body
    expect is_refused(send(ramesh, :carving, 5), "not_ready")

    expect send(ramesh, :carving, 4, rate: 175.25).json_at("rate") == "175.25"
    expect owner().get("/orders/1").int_at("lines.0.stages.0.still_out") == 10
    expect owner().get("/slips?artisan_id=1&line_id=1&open=true").int_at("items.size") == 2
    for filter in ["artisan_id=2", "line_id=2", "open=false"] {
      expect owner().get("/slips?{filter}").int_at("items.size") == 0
    }
  })
}

test "a slip needs pieces that have reached its stage, and an artisan of that craft" {
  with_workshop(() => {
    expect is_refused(send(suresh, :inlay, 1), "not_ready")
    expect is_refused(send(kamla, :carving, 1), "wrong_craft")
    expect send(ramesh, :carving, 0).status() == 400
    expect send(9, :carving, 1).status() == 404
    expect send(ramesh, :carving, 1, line_id: 9).status() == 404
    expect owner().get("/slips/1").status() == 404
  })
}

test "pieces return a few at a time, and only accepted ones move on" {
  with_workshop(() => {
    _ = send(ramesh, :carving, 10)
    expect bring_back(1, `{"accepted":3}`).int_at("slip.still_out") == 7

    second = bring_back(1, `{"accepted":1,"unworked":2,"written_off":1}`)
    expect_fields(second, "slip.returned: 6, slip.written_off: 1, slip.still_out: 3")
    expect not second.contains("rework_slip")
    expect owner().get("/slips/1/returns").int_at("items.1.unworked") == 2

    order = owner().get("/orders/1")
    expect order.int_at("to_restart") == 1 and order.int_at("lines.0.stages.0.ready") == 2
    expect is_refused(send(suresh, :inlay, 5), "not_ready")
    expect send(suresh, :inlay, 4).status() == 201
  })
}

test "faulty pieces go back to the same artisan on a new slip" {
  with_workshop(() => {
    _ = send(ramesh, :carving, 2, rate: 9)
    receipt = bring_back(1, `{"rework":2,"note":"peacock is too shallow"}`)
    expect receipt.int_at("slip.still_out") == 0

    again = owner().get("/slips/{receipt.int_at("rework_slip.number")}")
    expect again.int_at("artisan_id") == ramesh and again.int_at("rework_of") == 1
    expect again.int_at("still_out") == 2 and again.json_at("rate") == "9.00"
    expect again.text_at("note") == "peacock is too shallow"
    expect is_refused(send(suresh, :inlay, 1), "not_ready")

    expect bring_back(2, `{"accepted":2}`).status() == 201
    expect send(suresh, :inlay, 2).status() == 201
  })
}

test "a return that doesn't match its slip changes nothing" {
  with_workshop(() => {
    for _ in 0..2 { _ = send(ramesh, :carving, 3) }
    before = owner().get("/orders/1").body
    expect is_refused(bring_back(1, `{"accepted":3,"rework":1}`), "more_than_out")
    for body in [`{}`, `{"accepted":2,"rework":-1}`, `{"accepted":1,"acepted":1}`] {
      expect bring_back(1, body).status() == 400
    }

    expect bring_back(9, `{"accepted":1}`).status() == 404
    expect owner().get("/orders/1").body == before
    expect owner().get("/slips/1/returns").int_at("items.size") == 0
  })
}
