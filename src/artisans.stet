// The carvers, inlayers and polishers who take work home.

import error
import json { Json }
import sql { Row }
import server/db { Tx }
import server/http { Created }
import server/row
import server/row_ids { Id }
import server/tables
import server/verbs { Verbs }
import ./access { Owner }
import ./accounts
import ./fields { Name }
import ./rules/craft { Craft }

pub fn add_routes(edit router: http.Router<Text>) { router.change("POST /artisans", add_artisan) }

pub data Artisan is Json, Row { id: Id<Artisans>, name: Text, crafts: Set<Craft> }

pub type Artisans {}
Artisans is tables.Shared { name = "artisan" }

pub Artisans is row_ids.Table {
  Key = Int
  fn column() -> row_ids.Column { Artisans.whole().ids_in("id") }
}

pub fn rows() -> sql.Rows<Artisans> { Artisans.rows().read_only() }

pub fn find(edit tx: Tx, id: Int) -> Artisan {
  tx.find<Artisan>(Artisans.rows(), id) else fail error.not_found("there's no such artisan")
}

type Crafts = Set<Craft> where not it.is_empty(), "must have at least one craft"
data Details is Json { name: Name, crafts: Crafts }

fn add_artisan(_: Owner, edit tx: Tx, new: Details) -> Created<Artisan> {
  added = row.required(tx.execute_one<Artisan>("""
    insert into {Artisans.rows()} (name, crafts) values ({new.name}, {new.crafts}::text[])
    returning *
    """))

  accounts.open(edit tx, added.id.value)
  Created(added)
}
