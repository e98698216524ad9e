// The products that the wholesaler stocks.
import error
import json { Json }
import sql { Row }
import server/db { Page, Tx }
import server/http { Created }
import server/owned
import server/row_ids { Id }
import server/verbs { Verbs }
import ./access { Buyer, Products, Reader }
import ./amounts { Name, StorageRate, UnitsPerPallet }

pub fn add_routes(edit router: access.Router) {
  router.change("POST /products", add_product)
  router.read("GET /products", list_products)
  router.change("PATCH /products/:id", change_product)
}

pub data Product {
  id: Id<Products>,
  sku: Name,
  name: Name,
  units_per_pallet: UnitsPerPallet,
  storage_cents_per_pallet_day: StorageRate,
}

pub Product is Json, Row

// Fails with 404 if there's no such product.
pub fn find(edit tx: Tx, id: Int) -> Product {
  error.found(tx.find<Product>(access.products(), id))
}

data NewProduct is Json {
  sku: Name,
  name: Name,
  units_per_pallet: UnitsPerPallet,
  storage_cents_per_pallet_day: StorageRate,
}

fn add_product(buyer: Buyer, edit tx: Tx, new: NewProduct) -> Created<Product> {
  added = tx.execute_one<Product>("""
    insert into {access.products_for(buyer)}
      (sku, name, units_per_pallet, storage_cents_per_pallet_day)
    values ({new.sku}, {new.name}, {new.units_per_pallet}, {new.storage_cents_per_pallet_day})
    on conflict (sku) do nothing returning *
    """)
    else fail error.conflict("another product has that SKU", code: "sku_taken")

  Created(added)
}

data Filter is http.Query { sku: Text? = none }

fn list_products(_: Reader, filter: Filter, paging: owned.Wanted<100>) -> Page<Product> {
  var rows = access.products()
  if filter.sku is some(sku) { rows = rows.where("sku = {sku}") }
  db.page<Product>(rows, "id", paging.page())
}

// A pallet's size can't change, since the spaces in use are counted by it.
data Editable is Json { name: Name, storage_cents_per_pallet_day: StorageRate }

fn change_product(buyer: Buyer, edit tx: Tx, id: Int, patch: http.Patch<Editable>) -> Product {
  before = find(edit tx, id)
  Editable { name, storage_cents_per_pallet_day } = patch.applied_to(Editable {
    name: before.name,
    storage_cents_per_pallet_day: before.storage_cents_per_pallet_day,
  })

  after = Product { ..before, name, storage_cents_per_pallet_day }
  tx.save(access.products_for(buyer), before, after)
  after
}
