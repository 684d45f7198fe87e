// The reply that's kept for an Idempotency-Key names its rows by their id's type, module and all.
// So this type can't follow the rest to adjustments.stet, or a retry that spans the upgrade would
// get `already_done` and not its first reply.

import server/row_ids
import ./adjustments

pub type Adjustments {}

pub Adjustments is row_ids.Table {
  Key = Int
  fn column() -> row_ids.Column { adjustments.id_column() }
}
