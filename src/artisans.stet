// The carvers, inlayers and polishers who take work home.

import error
import format
import json { Json }
import sql { Row }
import server/db { Page, Tx }
import server/http { Created }
import server/row
import server/row_ids { Id }
import server/tables
import server/verbs { Verbs }
import ./access { Owner }
import ./accounts { AccountView }
import ./fields { KnownNames, Name, NoFilter, Paging }
import ./rules/craft { Craft }
import ./rules/pay { Account }

pub fn add_routes(edit router: http.Router<Text>) {
  router.change("POST /artisans", add_artisan)
  router.change("PUT /artisans/:id", update_artisan)
  router.query("GET /artisans", list_artisans)
}

pub data Artisan is Json, Row { id: Id<Artisans>, name: Text, crafts: Set<Craft> }

pub type Artisans {}
Artisans is tables.Shared { name = "artisan" }

pub Artisans is row_ids.Table {
  Key = Int
  fn column() -> row_ids.Column { Artisans.whole().ids_in("id") }
}

pub fn rows() -> sql.Rows<Artisans> { Artisans.rows().read_only() }

pub fn find(edit tx: Tx, id: Int) -> Artisan {
  tx.find<Artisan>(Artisans.rows(), id) else fail error.not_found("there's no such artisan")
}

type Crafts = Set<Craft> where not it.is_empty(), "must have at least one craft"
data Details is Json { name: Name, crafts: Crafts }

fn add_artisan(_: Owner, edit tx: Tx, new: Details) -> Created<Artisan> {
  added = row.required(tx.execute_one<Artisan>("""
    insert into {Artisans.rows()} (name, crafts) values ({new.name}, {new.crafts}::text[])
    returning *
    """))

  accounts.open(edit tx, added.id.value)
  Created(added)
}

// Slips that are already out aren't affected, so work in a craft that's dropped can still return.
fn update_artisan(_: Owner, edit tx: Tx, id: Int, new: Details) -> Artisan {
  before = find(edit tx, id)
  after = Artisan { id: before.id, name: new.name, crafts: new.crafts }
  tx.save(Artisans.rows(), before, after)
  after
}

data ListedRow is Row { artisan: Artisan, account: Account }
data Listed is Json { artisan: format.Flat<Artisan>, account: AccountView }

// This has what's due to each artisan, so it's also the list for payday.
fn list_artisans(_: Owner, edit tx: Tx, paging: Paging, _: KnownNames<NoFilter>) -> Page<Listed> {
  joined: sql.Rows<ListedRow> =
    "select * from {Artisans.rows()} join {accounts.rows()} on account.artisan_id = artisan.id"
  page = tx.page<ListedRow>(joined, "id", paging.page())
  items = page.items.map(each => Listed {
    artisan: format.Flat(each.artisan),
    account: accounts.view(each.account),
  })

  Page { items, next: page.next }
}
