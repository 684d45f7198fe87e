// The limits on notes, names and rates.

import keys
import server/scenarios { Reply }
import ./helpers/requests { NewLine, TypedRate, details_of, edit_artisan, owner, place_order }
import ./helpers/setups { chair_backs, ramesh, test_keys, with_server, with_workshop }

with scenarios
with Keys, keys.KeyChecks = test_keys()

test "every write keeps its note, up to 2,000 characters" {
  with_workshop(() => {
    unmatched = `"line_id":1,"stage":"carving","written_off":1`
    for (path, fields, note_at) in [
      ("/slips", `"line_id":1,"stage":"carving","artisan_id":1,"pieces":6`, "note"),
      ("/slips/1/returns", `"accepted":3`, "recorded.note"),
      ("/slips/1/corrections", `"accepted":1`, "recorded.note"),
      ("/artisans/1/returns", unmatched, "returns.0.recorded.note"),
      ("/lines/1/spoilage", `"after_stage":"carving","pieces":1`, "recorded.note"),
      ("/lines/1/spoilage-corrections", `"after_stage":"carving","pieces":1`, "recorded.note"),
      ("/lines/1/restarts", `"pieces":1`, "recorded.note"),
      ("/lines/1/cancellations", `"pieces":1`, "recorded.note"),
      ("/lines/1/faults", `"after_stage":"carving","stage":"carving","pieces":1`, "note"),
      ("/faults/1/slips", `"artisan_id":1,"pieces":1`, "note"),
      ("/artisans/1/advances", `"amount":5`, "recorded.note"),
      ("/artisans/1/repayments", `"amount":5`, "recorded.note"),
      ("/artisans/1/payments", `"amount":5`, "recorded.note"),
      ("/artisans/1/payment-corrections", `"amount":5`, "recorded.note"),
    ] {
      longest = "क".repeat(2000)
      for bad in ["{longest}क", `\u0000`] {
        expect owner().post(path, "\{{fields},\"note\":\"{bad}\"}").status() == 400
      }

      expect owner().post(path, "\{{fields},\"note\":\"{longest}\"}").text_at(note_at) == longest
    }
  })
}

test "a name has up to 200 characters, and a rate is 0 to a million rupees" {
  with_server(() => {
    for (name, status) in [("क".repeat(200), 201), ("क".repeat(201), 400)] {
      expect place_order([chair_backs], customer: name).status() == status
      expect place_order([NewLine { ..chair_backs, item: name }]).status() == status
    }

    rates: List<(TypedRate, Int)> = [(1_000_000, 201), (1_000_000.01, 400), (0, 201), (-0.01, 400)]
    for (rate, status) in rates {
      expect place_order([NewLine { ..chair_backs, stages: [(:carving, rate)] }]).status() == status
    }
  })
}

// Gives this name to a new artisan, to Ramesh, to a customer and to an item. Returns each reply,
// and where it would show the name.
fn use_name(name: Str) -> List<(Reply, Text)> {
  [
    (owner().post("/artisans", details_of(name, [:carving])), "name"),
    (edit_artisan(ramesh, name, [:carving]), "name"),
    (place_order([chair_backs], customer: name), "customer"),
    (place_order([NewLine { ..chair_backs, item: name }]), "lines.0.item"),
  ]
}

test "a name that nobody can see is refused as a blank one is, and any other is kept as typed" {
  with_workshop(() => {
    blank = use_name(" ").map(((reply, _)) => reply.body)
    for name in ["\u{200b}", "\u{feff}", "\u{3164}", "\u{7}", " \u{200d}\u{ad}"] {
      for at, (reply, _) in use_name(name) {
        expect reply.status() == 400 and reply.body == blank[at]
      }
    }

    for name in ["\u{930}\u{94d}\u{200d}\u{92f}", "\u{200b} R\u{7} "] {
      for (reply, field) in use_name(name) { expect reply.text_at(field) == name }
      expect owner().get("/artisans").text_at("items.0.name") == name
    }
  })
}
