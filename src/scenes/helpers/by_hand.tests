// Writes to a scene's database with SQL, as another program might.

import sql
import server/db
import server/test_db
import /src/database { Rule }

// Runs the statements in one transaction. Returns the whole name of the rule or the constraint that
// refused them, or else what the database said.
pub fn refusal_of(statements: [Sql]) -> Text {
  with db.Pool = db.new_pool(), db.Db = test_db.of_scene() {
    db.transaction(tx => {
      for statement in statements { tx.execute(db.unchecked(statement)) }
    }) catch e {
      return name_in("{e.detail()}")
    }
  }

  saved
}

const saved: Str = "it was saved"

fn name_in(reason: Str) -> Text {
  if reason.strip_prefix("it broke the rule ") is some(name) { return name }
  (_, constraint) = reason.cut_text("(violates ")
  constraint?.trim_suffix(")") else reason
}

pub fn expect_broken(rule: Rule, statements: [Sql]) { expect refusal_of(statements) == rule.name }
pub fn expect_saved(statements: [Sql]) { expect refusal_of(statements) == saved }

// Adds a slip for one piece, at a rate of nothing. The values are a stage, a fault and a rework_of.
pub fn slip_by_hand(number: Int, values: Sql) -> Sql {
  """
    insert into slip
      (number, line_id, artisan_id, rate, note, sent, still_out, stage, fault_id, rework_of)
    values ({number}, 1, 1, 0, '', 1, 1, {values})
    """
}
