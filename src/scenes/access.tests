// Nobody but the owner sees or changes the books.

import keys
import server/scenarios { TestClient, anonymous, as_user }
import server/two_worlds
import ./helpers/replies { account_of }
import ./helpers/requests {
  bring_back, cancel, correct, correct_spoilage, hand_over, owner, owner_token, release, restart,
  send_for_repair, set_aside, spoil,
}
import ./helpers/setups { ramesh, test_keys, with_server, with_workshop, work_on }

with scenarios
with Keys, keys.KeyChecks = test_keys()

test "the owner adds an artisan, and nobody else can" {
  with_server(() => {
    body = `{"name":"रमेश","crafts":["carving","inlay"]}`
    expect anonymous().post("/artisans", body).status() == 401
    expect as_user("thief")
        .with_header("authorization", "Bearer guess")
        .post("/artisans", body)
        .status()
      == 401
    expect owner().post("/artisans", body).body
      == `{"id":1,"name":"रमेश","crafts":["carving","inlay"]}`
  })
}

fn thief(token: Str) -> TestClient {
  as_user("thief").with_header("authorization", "Bearer {token}")
}

test "only the owner's whole token opens the books" {
  with_workshop(() => {
    for token in ["", owner_token.trim_suffix("s"), "{owner_token}s", owner_token.upper_ascii()] {
      expect thief(token).get("/artisans").status() == 401
      expect thief(token).post("/artisans/1/advances", `{"amount":5}`).status() == 401
    }

    expect anonymous().get("/healthz").body == "ok"
    expect account_of(ramesh).json_at("advanced") == "0.00"
  })
}

test "a stranger can't tell what's in the books, even from a refusal" {
  set_time_limit(5m)
  two_worlds.run(with_workshop, worlds => {
    _ = worlds.secretly(owner: owner(), outsiders: [anonymous(), thief("guess")], () => {
      work_on(1, :carving, 6, `{"accepted":3,"rework":1,"note":"shallow peacock"}`)
      _ = spoil(:carving, 2)
      _ = correct_spoilage(:carving, 1)
      _ = restart(1)
      _ = correct(1, `{"accepted":1,"note":"miscounted"}`)
      fault_id = set_aside(1, :carving, :carving).int_at("id")
      _ = bring_back(send_for_repair(fault_id, ramesh, 1).int_at("number"), `{"unworked":1}`)
      _ = release(fault_id, 1)
      _ = cancel(1)
      hand_over(ramesh, "payments", "250")
    })
  })
}
