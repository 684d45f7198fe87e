// A write that's sent again with the same Idempotency-Key is made only once.

import keys
import server/scenarios { Reply }
import ./helpers/replies {
  FaultCounts, Totals, account_of, counts_of, earned_by, expect_list, ids_in, totals_of,
  work_to_send,
}
import ./helpers/requests {
  add_artisan, hand_over, owner, place_order, post_with_key, send, set_aside, spoil,
}
import ./helpers/setups { chair_backs, ramesh, test_keys, with_server, work_on }

with scenarios
with Keys, keys.KeyChecks = test_keys()

// A simulation runs its whole scene again for each fault, so a shorter one tries more of them.
fn with_one_carver(scene: fn()) {
  with_server(() => {
    expect add_artisan("Ramesh", [:carving]) == ramesh
      and place_order([chair_backs]).status() == 201
    scene()
  })
}

// Sends a write while anything may fail, or just its replies may be lost, and then sends it again.
// Returns the second reply.
fn retry(path: Str, body: Str, only_lose_replies: Bool = false) -> Reply {
  if only_lose_replies {
    _ = simulate(only: [:lost_reply], () => post_with_key(path, body))
  } else {
    _ = simulate(() => post_with_key(path, body))
  }

  reply = post_with_key(path, body)
  expect reply.status() == 201
  reply
}

test "a return that's retried is booked and paid for once, whatever fails" {
  set_time_limit(5m)
  with_one_carver(() => {
    _ = send(ramesh, :carving, 10)
    expect retry("/slips/1/returns", `{"accepted":3,"rework":1}`).int_at("slip.still_out") == 6
    expect owner().get("/slips").int_at("items.size") == 2
    expect work_to_send("/work?stage=inlay") == ["inlay: 3"] and earned_by(ramesh) == "450.00"
  })
}

test "a correction that's retried is made once, whatever fails" {
  set_time_limit(5m)
  with_one_carver(() => {
    work_on(1, :carving, 10, `{"accepted":8,"written_off":2}`)
    receipt = retry("/slips/1/corrections", `{"accepted":3,"written_off":1}`)
    expect receipt.int_at("slip.still_out") == 4
    expect owner().get("/slips/1/corrections").int_at("items.size") == 1
    expect work_to_send("/work?stage=inlay") == ["inlay: 5"] and earned_by(ramesh) == "750.00"
  })
}

test "an advance that's retried is given once" {
  with_one_carver(() => {
    _ = retry("/artisans/1/advances", `{"amount":500}`, only_lose_replies: true)
    expect account_of(ramesh).json_at("advanced") == "500.00"
  })
}

test "a payment correction that's retried is made once" {
  with_one_carver(() => {
    work_on(1, :carving, 2, `{"accepted":2}`)
    _ = hand_over(ramesh, "payments", "300")
    _ = retry("/artisans/1/payment-corrections", `{"amount":100}`, only_lose_replies: true)
    expect account_of(ramesh).json_at("paid") == "200.00"
  })
}

test "a fault, a release and a repair slip that are retried are each made once" {
  set_time_limit(5m)
  with_one_carver(() => {
    work_on(1, :carving, 10, `{"accepted":10}`)
    _ = set_aside(6, :carving, :carving)
    (path, body, after): (Str, Str, List<FaultCounts>) = each(
      (
        "/lines/1/faults",
        `{"after_stage":"carving","stage":"carving","pieces":2}`,
        [FaultCounts { waiting: 6 }, FaultCounts { waiting: 2 }],
      ),
      ("/faults/1/releases", `{"pieces":2}`, [FaultCounts { waiting: 4, released: 2 }]),
      (
        "/faults/1/slips",
        `{"artisan_id":1,"pieces":2}`,
        [FaultCounts { waiting: 4, still_out: 2 }],
      ),
    )

    _ = retry(path, body)
    expect ids_in("/faults").map(id => counts_of(id)) == after
  })
}

test "a cancellation that's retried is made once, whatever fails" {
  set_time_limit(5m)
  with_one_carver(() => {
    work_on(1, :carving, 9, `{"accepted":8,"written_off":1}`)
    _ = retry("/lines/1/cancellations", `{"pieces":3}`)
    expect_list("/lines/1/adjustments", ["pieces: 3"])
    expect totals_of(1) == Totals { ordered: 10, canceled: 3 } and work_to_send() == ["inlay: 7"]
  })
}

test "a spoilage correction and a fault's cancellation that are retried are each made once" {
  set_time_limit(5m)
  with_one_carver(() => {
    work_on(1, :carving, 10, `{"accepted":10}`)
    _ = spoil(:carving, 5)
    _ = set_aside(5, :carving, :carving)
    (path, body, after) = each(
      (
        "/lines/1/spoilage-corrections",
        `{"after_stage":"carving","pieces":2}`,
        Totals { ordered: 10, in_repair: 5, to_restart: 3 },
      ),
      (
        "/lines/1/cancellations",
        `{"pieces":2,"fault_id":1}`,
        Totals { ordered: 10, in_repair: 3, to_restart: 5, canceled: 2 },
      ),
    )

    _ = retry(path, body)
    expect totals_of(1) == after
    expect_list("/lines/1/adjustments", ["pieces: 5", "pieces: 2"])
  })
}
