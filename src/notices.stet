// Suppliers' warnings that a price will rise.
import error
import json { Json }
import sql { Row }
import time { Date }
import server/db { Page, Tx }
import server/http { Created }
import server/owned
import server/row
import server/row_ids { Id }
import server/verbs { Verbs }
import ./access { Buyer, Notices, Reader }
import ./amounts { Name, Pallets, Price }
import ./calendar
import ./products

pub fn add_routes(edit router: access.Router) {
  router.change("POST /notices", add_notice)
  router.read("GET /notices", list_notices)
  router.change("POST /notices/:id/withdraw", withdraw)
  router.change("PUT /notices/:id/actual-price", set_actual_price)
}

pub data Notice {
  id: Id<Notices>,
  product_id: Int,
  supplier: Text,
  old_price_cents: Price,
  new_price_cents: Price,
  rises_on: Date,
  arrives_on: Date,
  expires_on: Date?,
  max_pallets: Pallets,
  is_withdrawn: Bool,
  actual_price_cents: Price?,
}

pub Notice is Row
pub Notice is Json { writes_null = true }

// The notices whose old price can still be had.
pub fn open_notices(today: Date) -> sql.Rows<Notices> {
  access.notices().where("not is_withdrawn and rises_on > {today}")
}

// A plan weighs all of the open notices at once, so there has to be a limit to them.
const max_open_notices = 5_000

data NewNotice is Json {
  product_id: Int,
  supplier: Name,
  old_price_cents: Price,
  new_price_cents: Price,
  rises_on: Date,
  arrives_on: Date? = none,
  expires_on: Date? = none,
  max_pallets: Pallets = 1_000,
}

fn add_notice(buyer: Buyer, edit tx: Tx, new: NewNotice) -> Created<Notice> {
  today = calendar.today()
  arrives_on = new.arrives_on else new.rises_on
  error.check(new.new_price_cents > new.old_price_cents, "the new price must be above the old one")
  error.check(new.rises_on > today, "the rise must be after today")
  error.check(arrives_on >= today, "the delivery can't be in the past")
  _ = products.find(edit tx, new.product_id)

  if row.required(tx.one<Int>("select count(*) from {open_notices(today)}")) >= max_open_notices {
    fail error.conflict("there may be {max_open_notices} open notices", code: "too_many_notices")
  }

  Created(row.required(tx.execute_one<Notice>("""
    insert into {access.notices_for(buyer)} (product_id, supplier, old_price_cents,
      new_price_cents, rises_on, arrives_on, expires_on, max_pallets)
    values ({new.product_id}, {new.supplier}, {new.old_price_cents},
      {new.new_price_cents}, {new.rises_on}, {arrives_on}, {new.expires_on}, {new.max_pallets})
    returning *
    """)))
}

data Filter is http.Query { only_open: Bool = false }

fn list_notices(_: Reader, filter: Filter, paging: owned.Wanted<100>) -> Page<Notice> {
  rows = if filter.only_open { open_notices(calendar.today()) } else { access.notices() }
  db.page<Notice>(rows, "id", paging.page())
}

// Nothing more is bought under it. What has been bought stays bought.
fn withdraw(buyer: Buyer, edit tx: Tx, id: Int) -> Notice {
  error.found(
    tx.execute_one<Notice>(
      "update {access.notices_for(buyer)} set is_withdrawn = true where id = {id} returning *"
    )
  )
}

data ActualPrice is Json { cents: Price }

// Records what the price really became, which savings are then measured against. An open notice is
// refused, since plans would go on trusting its announced price.
fn set_actual_price(buyer: Buyer, edit tx: Tx, id: Int, actual: ActualPrice) -> Notice {
  if tx.find<Notice>(open_notices(calendar.today()), id) is not none {
    fail error.conflict("withdraw the notice, or wait for the rise", code: "notice_open")
  }

  error.found(tx.execute_one<Notice>("""
    update {access.notices_for(buyer)} set actual_price_cents = {actual.cents} where id = {id}
    returning *
    """))
}
