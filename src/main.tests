// How the server starts. The tests of its routes are in scenes/, with a file for each subject.

import keys
import server/db { Schema }
import server/scenarios
import server/test_db
import ./scenes/helpers/setups { test_keys }

with scenarios

test "the server doesn't start with a token that could be guessed"
    with Keys, keys.KeyChecks = test_keys("fifteen bytes..") {
  test_db.run(main, database.Migrations.steps, autostart: false, () => {
    ended = scenarios.run_command("")
    expect ended.exit_code == 2 and ended.stderr.contains("OWNER_TOKEN")
  })
}
