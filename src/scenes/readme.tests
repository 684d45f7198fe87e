// README.md's examples have to run in order, as they're shown.

import keys
import server/scenarios
import ./helpers/replies { FaultCounts, Totals, account_of, counts_of, expect_fields, totals_of }
import ./helpers/requests { owner }
import ./helpers/setups { ramesh, suresh, test_keys, with_server }

with scenarios
with Keys, keys.KeyChecks = test_keys()

const readme: Str = embed "../../README.md"

test "every example in README.md succeeds" {
  with_server(() => {
    // An example is `api PATH`, followed by any body in single quotes.
    for example in readme.split_text("\n    api ").list()[1..] {
      path = example.words().first() else panic("an example has a path")
      if example[path.size..].strip_prefix(" '") is some(rest) {
        (body, _) = rest.cut('\'')
        expect owner().post(path, body).status() == 201
      } else {
        expect owner().get(path).status() == 200
      }
    }

    // These are the figures that its comments end with.
    expect_fields(account_of(ramesh), "earned: 750.00, due: 0.00")
    expect_fields(account_of(suresh), "earned: 322.00, paid: 322.00, advance_outstanding: 80.50")
    expect totals_of(1) == Totals { ordered: 12, canceled: 2 }
    expect counts_of(1) == FaultCounts { repaired: 2, released: 1, canceled: 1 }
  })
}
