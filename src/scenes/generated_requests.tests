// A search for a request that the server can't handle.

import keys
import server/access_test { Customer }
import server/request_search
import server/scenarios
import ./helpers/requests {
  add_artisan, bring_back, bring_back_unmatched, cancel, correct, correct_spoilage, edit_artisan,
  hand_over, owner, place_order, release, restart, send, send_for_repair, set_aside, spoil,
}
import ./helpers/setups { chair_backs, test_keys, with_server }

with scenarios
with Keys, keys.KeyChecks = test_keys()

test "no request breaks a rule of the database, or gets a 500" (seed: request_search.Seed) {
  set_time_limit(5m)
  request_search.run(with_server, seed, set_up_books)
}

// The owner uses every route that writes, so that a search has a working request for each.
fn set_up_books(name: Str) -> Customer {
  artisan_id = add_artisan(name, [:carving, :inlay])
  _ = edit_artisan(artisan_id, name, [:carving, :inlay])
  line_id = place_order([chair_backs], customer: "Hotel {name}").int_at("lines.0.id")
  number = send(artisan_id, :carving, 6, line_id).int_at("number")
  _ = bring_back(number, `{"accepted":3,"rework":1,"written_off":1}`)
  expect correct(number, `{"accepted":1,"written_off":1}`).status() == 201
  expect cancel(1, line_id).status() == 201
  _ = bring_back_unmatched(artisan_id, line_id, :carving, `{"written_off":1}`)
  _ = bring_back(send(artisan_id, :carving, 3, line_id).int_at("number"), `{"accepted":3}`)
  fault_id = set_aside(4, :carving, :carving, line_id: line_id).int_at("id")
  expect release(fault_id, 1).status() == 201

  // Someone else has the repair, so that the return with no slip number would still work.
  mender_id = add_artisan(name, [:carving, :inlay])
  repair = send_for_repair(fault_id, mender_id, 1, rate: 30).int_at("number")
  _ = bring_back(repair, `{"accepted":1}`)
  expect correct(repair, `{"accepted":1}`).status() == 201
  _ = spoil(:carving, 1, line_id)
  expect correct_spoilage(:carving, 1, line_id).status() == 201
  _ = spoil(:carving, 1, line_id)
  _ = restart(1, line_id)
  for (kind, amount) in [("advances", "100"), ("repayments", "20"), ("payments", "50")] {
    expect hand_over(artisan_id, kind, amount).status() == 201
  }

  expect hand_over(artisan_id, "payment-corrections", "10").status() == 201
  Customer { people: [owner()] }
}
