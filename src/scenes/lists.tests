// What every list has in common: whose rows it shows, and the query names that it takes.

import json
import keys
import url
import server/scenarios
import /src/rules/craft { Craft }
import ./helpers/replies { expect_items, expect_list }
import ./helpers/requests { hand_over, owner, restart, send }
import ./helpers/setups { gopal, order_for_haveli, ramesh, test_keys, with_workshop, work_on }

with scenarios
with Keys, keys.KeyChecks = test_keys()

test "an artisan, a slip and a line each list only their own history" {
  with_workshop(() => {
    _ = order_for_haveli()
    for (id, stage) in [(1, Craft.carving), (2, Craft.polishing), (3, Craft.inlay)] {
      work_on(id, stage, id, "\{\"written_off\":{id}}")
      _ = restart(id, line_id: id)
      _ = hand_over(id, "advances", "{id}")
    }

    for id in 1..=3 {
      expect_list("/artisans/{id}/entries", ["amount: {id}.00"])
      expect_list("/slips/{id}/returns", ["written_off: {id}"])
      expect_list("/lines/{id}/adjustments", ["pieces: {id}"])
    }
  })
}

test "a list refuses a filter that it doesn't have" {
  with_workshop(() => {
    for artisan_id in [ramesh, gopal] { _ = send(artisan_id, :carving, 5) }

    for (path, name) in [
      ("/slips?artisan=4", "artisan"),
      ("/artisans?craft=inlay", "craft"),
      ("/faults?line=1", "line"),
    ] {
      refusal = owner().get(path)
      expect refusal.status() == 400 and refusal.text_at("field") == name
    }

    expect_items(owner().get("/slips?artisan_id={gopal}&limit=1"), "items", ["number: 2"])
  })
}

// Each list's filters as README.md gives them, with a value that fits.
table filters_of(route: Str) -> List<(Str, Str)> {
  "/orders" => [("open", "true")]
  "/work"   => [("stage", "inlay"), ("order_id", "1")]
  "/slips"  => [("artisan_id", "1"), ("line_id", "1"), ("open", "true")]
  "/faults" => [("line_id", "1"), ("stage", "inlay"), ("open", "true")]
  else      => []
}

// The lists come from the server's own routes, so this covers any that's added later.
test "every list takes just its own query names, and says which one it doesn't know" (
  drawn: List<Text>,
) {
  set_time_limit(5m)
  with_workshop(() => {
    _ = send(ramesh, :carving, 1)
    var lists = 0
    for (method, route) in scenarios.served_routes() {
      path = route.replace(":id", "1").replace(":number", "1")
      if method != "GET" or not owner().get(path).body.starts_with(`{"items":`) { continue }
      lists += 1

      known = filters_of(route) + [("limit", "1"), ("after", "")]
      params = known.map(((name, value)) => url.Param { name, value })
      expect owner().get("{path}?{url.build_query(params)}").status() == 200

      others: List<Text> = ["open", "stage", "order_id", "artisan_id", "id", "Limit", "limit[]"]
      for name in others + drawn.first_items(3) {
        if known.any(((each, _)) => each == name) { continue }
        query = url.build_query(params + [url.Param { name, value: "1" }])
        refusal = owner().get("{path}?{query}")
        expect refusal.status() == 400 and refusal.text_at("code") == "unknown_name"
        expect (json.parse(refusal.body).at("field").opt_text() else "") == name
      }
    }

    expect lists >= 9
  })
}

test "every list refuses a filter with no value, and an empty `after` is its first page" {
  with_workshop(() => {
    _ = send(ramesh, :carving, 1)
    var filters = 0
    for (method, route) in scenarios.served_routes() {
      if method != "GET" { continue }
      for (name, _) in filters_of(route) {
        filters += 1
        for query in ["{name}=", "{name}", "after=&{name}=&limit=1"] {
          refusal = owner().get("{route}?{query}")
          expect refusal.status() == 400 and refusal.text_at("field") == name
        }
      }
    }

    expect filters == 9
    expect owner().get("/slips?after=").body == owner().get("/slips").body
    expect_items(owner().get("/slips?after="), "items", ["number: 1"])
  })
}

test "a page's `limit` is 1 to 100" {
  with_workshop(() => {
    _ = send(ramesh, :carving, 1)
    expect owner().get("/slips?limit=100").status() == 200
    for limit in ["", "0", "101"] { expect owner().get("/slips?limit={limit}").status() == 400 }
  })
}
