// Each artisan's money: running totals, and the entries that they're the sums of.

import error
import json { Json }
import sql { Row }
import server/db { Page, Tx }
import server/http { Created }
import server/row
import server/row_ids { Id }
import server/tables
import server/verbs { Verbs }
import ./access { Owner }
import ./fields { KnownNames, NoFilter, Note, Paging }
import ./rules/amounts { Amount, Rupees }
import ./rules/batch { Correction }
import ./rules/pay { Account }
import ./slips { Share, Slip }

pub fn add_routes(edit router: http.Router<Text>) {
  router.query("GET /artisans/:id/account", show_account)
  router.query("GET /artisans/:id/entries", list_entries)
  router.change("POST /artisans/:id/advances", add_advance)
  router.change("POST /artisans/:id/repayments", add_repayment)
  router.change("POST /artisans/:id/payments", add_payment)
  router.change("POST /artisans/:id/payment-corrections", correct_payment)
}

pub type Accounts {}
Accounts is tables.Shared { name = "account" }

data AccountRow { artisan_id: Int, account: Account }
AccountRow is Row { keyed_by = ["artisan_id"] }

pub type Entries {}
Entries is tables.Shared { name = "entry" }

pub Entries is row_ids.Table {
  Key = Int
  fn column() -> row_ids.Column { Entries.whole().ids_in("id") }
}

type Kind = earning | advance | repayment | payment | earning_correction | payment_correction
Kind is Row

data Entry is Json, Row {
  id: Id<Entries>,
  kind: Kind,
  amount: Rupees,
  slip_number: Int?,  // An earning or its correction says what it's for.
  pieces: Int?,
  note: Text,
  made_at: Moment,
}

pub fn rows() -> sql.Rows<Accounts> { Accounts.rows().read_only() }

pub fn open(edit tx: Tx, artisan_id: Int) {
  tx.insert(Accounts.rows(), AccountRow { artisan_id, account: Account() })
}

fn find(edit tx: Tx, artisan_id: Int) -> AccountRow {
  tx.find<AccountRow>(Accounts.rows(), artisan_id) else fail no_such_artisan()
}

fn no_such_artisan() -> error.Error { error.not_found("there's no such artisan") }

// Loads an account, calls `update` on it, and saves it. The caller has to add the matching entry,
// or the database refuses the commit.
fn change<T: Owned>(
  edit tx: Tx,
  artisan_id: Int,
  update: pure fn(edit Account) -> T fails error.Error,
) -> T {
  saved = tx.find_for_update<AccountRow>(Accounts.rows(), artisan_id) else fail no_such_artisan()
  var account = saved.account
  answer = update(edit account)
  tx.save(Accounts.rows(), saved, AccountRow { artisan_id, account })
  answer
}

// Credits an artisan for the pieces that were accepted, and returns what each share earned.
pub fn earn(edit tx: Tx, artisan_id: Int, shares: [Share]) -> List<Rupees> {
  require shares.all(share => share.slip.artisan_id == artisan_id)

  earnings = change(edit tx, artisan_id, account => {
    shares.map(share => account.earn(share.slip.batch.rate, share.outcome))
  })

  for at, share in shares {
    if share.outcome.accepted == 0 { continue }
    tx.execute("""
      insert into {Entries.rows()} (artisan_id, kind, amount, slip_number, pieces)
      values ({artisan_id}, {Kind.earning}, {earnings[at]}, {share.slip.number},
        {share.outcome.accepted})
      """)
  }

  earnings
}

// Takes back the pay for a correction's accepted pieces. Returns its entry's id, if it has any.
pub fn correct_earning(edit tx: Tx, slip: Slip, correction: Correction) -> Int? {
  if correction.accepted == 0 { return none }
  amount = change(edit tx, slip.artisan_id, account => {
    account.correct_earning(slip.batch.rate, correction)
  })

  row.required(tx.execute_one<Int>("""
    insert into {Entries.rows()} (artisan_id, kind, amount, slip_number, pieces)
    values ({slip.artisan_id}, {Kind.earning_correction}, {amount}, {slip.number},
      {correction.accepted})
    returning id
    """))
}

// ## Routes

pub data AccountView is Json {
  earned: Rupees,
  advanced: Rupees,
  repaid: Rupees,
  paid: Rupees,
  due: Rupees,
  advance_outstanding: Rupees,
}

pub fn view(account: Account) -> AccountView {
  claim result.earned == account.earned and result.paid == account.paid
  claim result.advanced == account.advanced and result.repaid == account.repaid
  claim result.due == max(result.earned - (result.advanced - result.repaid) - result.paid, 0)
  claim result.advance_outstanding
    == max((result.advanced - result.repaid) + result.paid - result.earned, 0)

  AccountView {
    earned: account.earned,
    advanced: account.advanced,
    repaid: account.repaid,
    paid: account.paid,
    due: account.due(),
    advance_outstanding: account.advance_outstanding(),
  }
}

pub fn view_of(edit tx: Tx, artisan_id: Int) -> AccountView {
  view(find(edit tx, artisan_id).account)
}

fn show_account(_: Owner, edit tx: Tx, id: Int) -> AccountView { view_of(edit tx, id) }

fn list_entries(
  _: Owner,
  edit tx: Tx,
  id: Int,
  paging: Paging,
  _: KnownNames<NoFilter>,
) -> Page<Entry> {
  found = find(edit tx, id)
  tx.page<Entry>(Entries.rows().where("artisan_id = {found.artisan_id}"), "id", paging.page())
}

data Cash is Json { amount: Amount, note: Note = "" }
data Receipt is Json { recorded: Entry, account: AccountView }

fn add_advance(_: Owner, edit tx: Tx, id: Int, cash: Cash) -> Created<Receipt> {
  change(edit tx, id, account => account.advance(cash.amount))
  record(edit tx, id, :advance, cash)
}

fn add_repayment(_: Owner, edit tx: Tx, id: Int, cash: Cash) -> Created<Receipt> {
  change(edit tx, id, account => account.repay(cash.amount))
  record(edit tx, id, :repayment, cash)
}

// The caller names the amount, so that what's recorded is what was handed over, even if more work
// has been accepted since they looked.
fn add_payment(_: Owner, edit tx: Tx, id: Int, cash: Cash) -> Created<Receipt> {
  change(edit tx, id, account => account.pay(cash.amount))
  record(edit tx, id, :payment, cash)
}

fn correct_payment(_: Owner, edit tx: Tx, id: Int, cash: Cash) -> Created<Receipt> {
  change(edit tx, id, account => account.correct_payment(cash.amount))
  record(edit tx, id, :payment_correction, cash)
}

fn record(edit tx: Tx, artisan_id: Int, kind: Kind, cash: Cash) -> Created<Receipt> {
  recorded = row.required(tx.execute_one<Entry>("""
    insert into {Entries.rows()} (artisan_id, kind, amount, note)
    values ({artisan_id}, {kind}, {cash.amount}, {cash.note})
    returning *
    """))

  Created(Receipt { recorded, account: view_of(edit tx, artisan_id) })
}
