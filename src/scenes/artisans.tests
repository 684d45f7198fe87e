// Adding artisans, and changing their crafts.

import keys
import server/scenarios
import ./helpers/replies { is_refused }
import ./helpers/requests { bring_back, edit_artisan, owner, send }
import ./helpers/setups { ramesh, test_keys, with_server, with_workshop }

with scenarios
with Keys, keys.KeyChecks = test_keys()

test "an artisan needs a name and a craft" {
  with_server(() => {
    for body in [
      `{"name":" ","crafts":["carving"]}`,
      `{"name":"Ramesh","crafts":[]}`,
      `{"name":"Ramesh","crafts":["welding"]}`,
    ] {
      expect owner().post("/artisans", body).status() == 400
    }
  })
}

test "an artisan who changes craft can still return what they hold" {
  with_workshop(() => {
    _ = send(ramesh, :carving, 2)
    expect edit_artisan(ramesh, "Ramesh Suthar", [:inlay]).status() == 200
    expect edit_artisan(9, "Ramesh Suthar", [:inlay]).status() == 404
    expect owner().get("/artisans").text_at("items.0.name") == "Ramesh Suthar"
    expect is_refused(send(ramesh, :carving, 1), "wrong_craft")
    expect bring_back(1, `{"accepted":2}`).status() == 201
    expect send(ramesh, :inlay, 2).status() == 201
  })
}

test "faulty pieces go back to their artisan even after they've dropped that craft" {
  with_workshop(() => {
    _ = send(ramesh, :carving, 2)
    _ = edit_artisan(ramesh, "Ramesh", [:inlay])
    expect bring_back(1, `{"rework":2}`).int_at("rework_slip.artisan_id") == ramesh
    expect bring_back(2, `{"accepted":2}`).json_at("earned") == "300.00"
  })
}
