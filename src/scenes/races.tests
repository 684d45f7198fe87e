// Requests that arrive at the same time, and want the same pieces or the same pay.

import keys
import tasks
import server/scenarios { Reply }
import ./helpers/replies {
  FaultCounts, Totals, account_of, counts_of, earned_by, rupees, totals_of, work_to_send,
}
import ./helpers/requests {
  bring_back, cancel, correct, correct_spoilage, hand_over, owner, release, restart, send,
  send_for_repair, set_aside, spoil,
}
import ./helpers/setups { ramesh, suresh, test_keys, with_panels, with_workshop, work_on }

with scenarios
with Keys, keys.KeyChecks = test_keys()

fn count_created(requests: Int, request: concurrent fn(Int) -> Reply) -> Int {
  statuses = tasks.map_index(requests, at => request(at).status())
  expect statuses.all(status => status is 201 | 409)
  statuses.count(status => status == 201)
}

test "requests that race can't use the same pieces or the same pay twice" {
  with_workshop(() => {
    expect count_created(4, _ => send(ramesh, :carving, 6)) == 1
    number = owner().get("/slips").int_at("items.0.number")
    expect count_created(4, _ => bring_back(number, `{"accepted":2,"written_off":1}`)) == 2
    expect count_created(4, _ => hand_over(ramesh, "payments", "600")) == 1
    expect count_created(4, _ => hand_over(ramesh, "payment-corrections", "250")) == 2
    expect count_created(4, _ => restart(2)) == 1
    expect count_created(2, at => if at == 0 {
      send(suresh, :inlay, 3)
    } else {
      spoil(:carving, 3)
    }) == 1

    expect account_of(ramesh).json_at("earned") == "600.00"
  })
}

test "a correction that races can't take pieces or pay that another request has used" {
  with_workshop(() => {
    work_on(1, :carving, 10, `{"accepted":8,"written_off":2}`)
    expect count_created(4, _ => correct(1, `{"accepted":3}`)) == 2

    // Two pieces are accepted and two are written off. Either request would take both.
    (rival, body) = each(
      ("/slips", `{"line_id":1,"stage":"inlay","artisan_id":2,"pieces":2}`),
      ("/lines/1/spoilage", `{"after_stage":"carving","pieces":2}`),
      ("/lines/1/restarts", `{"pieces":2}`),
      ("/artisans/1/payments", `{"amount":300}`),
    )

    corrector = each(0, 1)
    expect count_created(2, at => if at == corrector {
      correct(1, `{"accepted":2,"written_off":2}`)
    } else {
      owner().post(rival, body)
    }) == 1

    expect earned_by(ramesh) == rupees(15_000 * owner().get("/slips/1").int_at("accepted"))
  })
}

test "requests that race can't set aside, release or send the same pieces twice" {
  with_panels(() => {
    expect count_created(4, _ => set_aside(3, :polishing, :carving)) == 2
    fault_id = owner().get("/faults").int_at("items.0.id")
    expect count_created(4, at => if at % 2 == 0 {
      release(fault_id, 2)
    } else {
      send_for_repair(fault_id, ramesh, 2)
    }) == 1

    // Four pieces are ready for polishing. Either request would take three.
    (rival, body) = each(
      ("/slips", `{"line_id":1,"stage":"polishing","artisan_id":3,"pieces":3}`),
      ("/lines/1/spoilage", `{"after_stage":"inlay","pieces":3}`),
      ("/slips/2/corrections", `{"accepted":3}`),
    )

    finder = each(0, 1)
    expect count_created(2, at => if at == finder {
      set_aside(3, :inlay, :inlay)
    } else {
      owner().post(rival, body)
    }) == 1
  })
}

test "a repair's returns and corrections can race with each other and with a release" {
  with_panels(() => {
    _ = set_aside(6, :polishing, :carving, redo_from: :inlay)
    _ = send_for_repair(1, ramesh, 4, rate: 10)
    expect count_created(6, at => if at % 2 == 0 {
      bring_back(4, `{"accepted":2}`)
    } else {
      release(1, 1)
    }) == 4

    expect count_created(4, _ => correct(4, `{"accepted":3}`)) == 1
    expect counts_of(1) == FaultCounts { still_out: 3, repaired: 1, released: 2 }
    expect totals_of(1) == Totals { ordered: 10, finished: 2, in_repair: 3 }
    expect work_to_send("/work?stage=inlay") == ["inlay: 1"]
    expect earned_by(ramesh) == "1510.00"
  })
}

test "a cancellation that races can't take pieces that another request has used" {
  with_workshop(() => {
    work_on(1, :carving, 10, `{"accepted":2,"unworked":6,"written_off":2}`)
    expect count_created(4, _ => cancel(4)) == 2
    _ = spoil(:carving, 1)

    // One piece is to be started again, and one is ready for inlay. The cancellation needs both.
    (rival, body) = each(
      ("/slips", `{"line_id":1,"stage":"inlay","artisan_id":2,"pieces":1}`),
      ("/lines/1/faults", `{"after_stage":"carving","stage":"carving","pieces":1}`),
      ("/slips/1/corrections", `{"accepted":1}`),
      ("/slips/1/corrections", `{"written_off":1}`),
    )

    canceler = each(0, 1)
    expect count_created(2, at => if at == canceler {
      cancel(2)
    } else {
      owner().post(rival, body)
    }) == 1
  })
}

test "a spoilage correction or a fault's cancellation can't take pieces that a rival has used" {
  with_workshop(() => {
    work_on(1, :carving, 10, `{"accepted":10}`)
    _ = spoil(:carving, 5)
    _ = set_aside(5, :carving, :carving)
    expect count_created(4, _ => correct_spoilage(:carving, 2)) == 2
    expect count_created(4, _ => cancel(2, fault_id: 1)) == 2

    // One piece is to be started again, and one is waiting. Each pair needs the same one.
    unspoil = ("/lines/1/spoilage-corrections", `{"after_stage":"carving","pieces":1}`)
    give_up = ("/lines/1/cancellations", `{"pieces":1,"fault_id":1}`)
    pair = each(
      [unspoil, ("/lines/1/restarts", `{"pieces":1}`)],
      [give_up, ("/faults/1/releases", `{"pieces":1}`)],
      [give_up, ("/faults/1/slips", `{"artisan_id":1,"pieces":1}`)],
    )

    first = each(0, 1)
    expect count_created(2, at => {
      (path, body) = pair[(first + at) % 2]
      owner().post(path, body)
    }) == 1

    expect earned_by(ramesh) == "1500.00"
  })
}
