# Buying Before the Price Rises

An HTTP service on Postgres that decides how many extra pallets a wholesaler should buy ahead of
announced price rises, and then follows those units to see whether the gamble paid.

Clerks record stock movements, and buyers enter suppliers' notices. A *plan* works out how long each
extra pallet would sit, and shares the budget and the floor space for the greatest saving after
storage. Once a manager approves it, each purchase becomes a *lot*, which sales draw down.
NOTES.md has the finer rules.

A saving is measured against the *later price*, which is the notice's new price, or another
supplier's going price if that's lower. **Only prices after an entered rise are compared,** so:
- A supplier who has given no notice, or whose last rise was over 84 days ago, isn't known to be cheaper.
- A going price is the one after the supplier's last rise up to 84 days from today, even if the pallets
  would be gone before that rise. Later rises are passed over, even if the pallets would outlast them.
  If the supplier has no other, the earliest of those is used, though it charges less until then.
- A withdrawn notice only counts once its actual price is recorded. So if a rise is called off, record
  the price that stays.
- A purchase keeps the other suppliers' price that it was approved with.

If the open notices have at most 120 pallets worth buying between them, a plan nets at least 99% of the
best possible. **A larger plan may fall further short,** unless its `is_best` is true, which says that
no plan is better. The `worthwhile_pallets` of a plan's lines add up to that count.

## Running it
It needs Postgres 14 or later. Set DATABASE_URL, or leave it unset for a development database.

    stet build
    export ADMIN_TOKEN=$(openssl rand -hex 16)
    kit/bin/with-database tmp/main &    # listens on 127.0.0.1:8080, or HOST and PORT

ADMIN_TOKEN signs in as the admin, who is the first manager. On an empty database, this buys four
pallets of peas:

    api() { curl -s -X "$1" "127.0.0.1:8080$2" -H "Authorization: Bearer $ADMIN_TOKEN" --json "$3"; echo; }
    day() { date -u -d "$1 days" +%F; }

    api POST /products '{"sku":"peas","name":"Peas","units_per_pallet":100,"storage_cents_per_pallet_day":50}'
    api POST /products/1/movements '{"movements":[
      {"kind":"receipt","units":370,"day":"'$(day -28)'"},
      {"kind":"sale","units":280,"day":"'$(day -1)'"}]}'
    api POST /notices '{"product_id":1,"supplier":"Acme","old_price_cents":200,"new_price_cents":220,
      "rises_on":"'$(day 10)'"}'
    api PUT /limits '{"budget_cents":100000,"pallet_spaces":10}'
    api GET /notices/1/appraisal
    api POST /plans
    api POST /plans/1/approve
    api GET /purchases

Peas sell 10 a day, and a pallet saves 2,000 cents, which pays for 40 days of storage. The first
four would sit for 9, 19, 29 and 39 days, so a fifth isn't bought.

## Forecasts and warnings
That pace is an average of up to 84 days, so a freak sale or a stock-out misleads it. A buyer who knows
better can set a *forecast*, which takes its place on the days that it covers. Appraisals and plan
lines then show in `worthwhile_without_forecast` how many pallets the pace alone would call for.

Each open purchase's report has an `outlook`, which says how it would end over the next 730 days if
that demand came true and nothing more were ordered. Say that peas will only sell half as fast:

    api PUT /products/1/forecast '{"periods":[
      {"first_day":"'$(day 1)'","last_day":"'$(day 730)'","units_per_week":35}]}'
    api GET '/purchases?only_at_risk=true'

The four pallets were to net 3,200 cents. They'd now take until day 98 to sell, so they're listed:

    "outlook":{"units_unsold":0,"sold_out_on":"…","net_cents":-3600,"is_at_risk":true}

A purchase is at risk if any of its units wouldn't sell, or its net saving wouldn't be above zero.
**An outlook is only as good as the demand behind it.** A hopeful forecast, or a pace that a freak sale
has raised, both buys too much and hides the warning.

## Correcting a slip
A clerk can undo a product's latest movement. Stock, the pace and the reports then become what they'd
be had it never been entered. Say that a sale of 4 peas is keyed in as 40:

    api POST /products/1/movements '{"movements":[{"kind":"sale","units":40,"day":"'$(day 0)'"}]}'
    # {"on_hand":50,"awaited":400,"latest_movement_id":3}
    api POST /movements/3/undo
    # {"on_hand":90,"awaited":400,"latest_movement_id":2}
    api POST /products/1/movements '{"movements":[{"kind":"sale","units":4,"day":"'$(day 0)'"}]}'

To reach an earlier slip, keep undoing the `latest_movement_id` of each answer, and then enter the good
movements again. They're still in `GET /products/1/movements`, with their `undone_by` and `undone_on`.
Don't offset a mistyped sale with a return, since the sale would still count as a saving.

**Enter the good movements again before anyone orders that product.** An undone receipt or return gets
its old lot back, and its place in the queue, unless an order or a purchase of the product was made after
the undo, on that lot's own day. The goods are then a new lot, which sells behind that day's orders and
purchases, so their reports may change.

Orders, cancellations, plans and purchases that were made meanwhile all stand. An undo is refused with:

| 409 | If |
|-|-|
| `already_undone` | The movement has been undone before |
| `too_old` | It was recorded by a build that couldn't undo |
| `not_latest` | A later one of the product's has to be undone first |
| `no_space` | It would refill a purchase's pallets, and too few spaces are free. A manager can allow more |

## Upgrading
An older build can let a token outlast its replacement, or put an undone lot back ahead of a later
purchase. So stop any such copies before the new build starts, and then replace again any token that was
replaced to shut someone out. Older builds didn't record whether an order came before or after an undo
on the same day. Where the upgrade can't tell, as after a restore, that undone lot won't come back.

A build from before movements could be undone shows undone ones as if they stood, and their lots as
canceled. What it records can't be undone, and nor can that product's earlier movements. So stop any
such copies once the new build is up.

A build from before there were forecasts ignores them, even in an approval. So stop any such copies
before buyers set one.

**If you upgrade from a build that couldn't disable accounts,** any manager may have added other
managers or taken their tokens, and nothing recorded who holds which. So look through
`GET /accounts`, and give each manager a new token or disable them. The older build won't start again.

## Routes
Anyone who's signed in may read everything but the accounts. A buyer may do all that a clerk may, and
a manager all that a buyer may. Prices are whole cents for one unit, and `?` marks an optional field.

| Write | Role | Body |
|-|-|-|
| `POST /accounts` | manager, or the admin to add a manager | `name`, `role` |
| `POST /accounts/:id/token` | manager, or the admin for another manager's | None. It returns a new token, and ends the last |
| `POST /accounts/:id/disable` | manager, or the admin to disable a manager | None. It ends the account's access for good |
| `PUT /limits` | manager | `budget_cents`, `pallet_spaces` |
| `POST /products` | buyer | `sku`, `name`, `units_per_pallet`, `storage_cents_per_pallet_day` |
| `PATCH /products/:id` | buyer | `name?`, `storage_cents_per_pallet_day?` |
| `POST /products/:id/movements` | clerk | `movements`, oldest first. Each has `units`, `day`, `lot_id?` and a `kind` of `receipt`, `sale`, `customer_return` or `write_off` |
| `POST /movements/:id/undo` | clerk | None. Like recording movements, it returns the product's `on_hand`, `awaited` and `latest_movement_id` |
| `PUT /products/:id/forecast` | buyer | `periods`, at most 104, in date order. Each has `first_day`, `last_day` and `units_per_week`. It replaces the whole forecast, and an empty list clears it |
| `POST /products/:id/orders` | buyer | `units`, `due_on`. This is an ordinary order, outside the budget |
| `POST /lots/:id/cancel` | buyer | None. It cancels the undelivered part of an order or a purchase |
| `POST /notices` | buyer | `product_id`, `supplier`, `old_price_cents`, `new_price_cents`, `rises_on`, `arrives_on?`, `expires_on?`, `max_pallets?` |
| `POST /notices/:id/withdraw` | buyer | None |
| `PUT /notices/:id/actual-price` | buyer | `cents`, if the rise wasn't as announced or the notice was withdrawn |
| `POST /plans` | buyer | None |
| `POST /plans/:id/approve` | manager | None |

**To record the delivery of an order or a purchase, give its `lot_id` in the receipt.** A receipt
without one is new stock, and leaves the order outstanding.

| Read | Shows |
|-|-|
| `GET /accounts` | Each account's `id`, `name`, `role` and `is_disabled`. This is for managers |
| `GET /products?sku=`, `/products/:id/movements`, `/products/:id/lots` | Products and their stock |
| `GET /products/:id/forecast` | Its `periods`, and the `set_by` and `set_on` of the last change |
| `GET /notices?only_open=`, `/notices/:id/appraisal` | Notices, and each pallet that's worth buying under one |
| `GET /limits` | What's allowed, used and free |
| `GET /plans`, `/plans/:id` | Plans, and one's lines |
| `GET /purchases?plan_id=&product_id=&only_at_risk=`, `/purchases/:lot_id` | What each purchase was projected to save, what it has achieved, whether it paid, and its outlook |
| `GET /savings?plan_id=&product_id=` | The totals, for finished and for open purchases |
| `GET /healthz` | Whether it's up. This needs no token |

Lists take `limit` and `after`, which is the last page's `next`. A write that's sent again with the
same `Idempotency-Key` header within a day is done once, except that each request for a token makes
a new one. A refusal has an `error`, and a 409 also has a `code`.

## How sure it is
**Proved,** for any pace of sales, forecast, stock and limits that these functions are given. The
proofs say that an answer is right if there is one, and a request may still fail. They stop at the
database, since they can't see what a statement reads or changes.
- *Demand* (src/demand.stet). From tomorrow on, a day's demand is exactly a seventh of its period's
  week, or the pace if it's in no period.
- *Appraisals* (src/appraiser.stet). A pallet's date is the first by which projected demand covers
  all that's held or ordered, the earlier pallets and itself. Orders wait for the day that they can
  sell, and extra pallets wait for their delivery and for the rise. A pallet is found worth buying
  only if that date is before its expiry, and its saving at the later price exceeds the cost
  of holding it until then. The list stops only when no more are offered, or the next one wouldn't
  pay. If the later price isn't above the old one, it's empty and says `cheaper_supplier`. With no
  forecast, each pallet's date is the one that the pace alone gives, so the same pallets are listed.
- *Offers* (src/appraisals.stet). A notice is appraised at its own prices and dates, and never with
  a delivery before today. Finding the other suppliers' going prices is only tested.
- *Plans* (src/planner.stet). Each notice gets a line at its old and later prices, and none buys at or
  above the going price that was found for another supplier. A line's last pallet is projected to
  sell fresh and pay for its storage, and no product is bought under two notices. A plan that bought
  nothing would meet all of this, so how much it buys is only tested.
- *Approvals* (src/planner.stet, src/approvals.stet). The check passes exactly when all the pallets
  are still worth buying, and together fit the free cents and spaces. The lots and purchases that
  are sent to the database have the pallets, prices, dates and projection that passed, and take no
  more than was free. No other route has the right to write a purchase.
- *Lots* (src/lots.stet). A lot's units always add up. A sale or a write-off that names no lot takes
  exactly its units, in the order that NOTES.md gives. When units come or go, their lot's counts of
  early sales, of expired sales and of nights in storage are kept right. Which of two lots from the
  same day counts as the first is only tested.
- *Undoing* (src/lots.stet, src/undoing.stet). An undo changes no lot unless the database says that the
  movement is its product's latest, and isn't undone yet. Given its earlier counts, a single lot is put
  back correctly, even if its order was canceled meanwhile. After a sale or a write-off, it's as if the
  units had never left. After a delivery, the units are awaited again, and entering them again
  restores the lot. The rest of an undo is only tested: giving each lot the right counts, saving them,
  removing a lot that the movement created, and correcting the pace.
- *Reports* (src/outcome.stet). Open or finished, a purchase's saving, holding cost, loss and
  verdict follow from its lot and its terms. It never shows a profit before a fresh unit has sold, and
  is only called paid if the later price is higher and fresh units sold after the announced rise.
  Selling expired goods changes neither its saving nor its loss. Once it's gone, its net saving is
  what the units that sold fresh would have cost, less what was paid for the goods and for storage.
  Its later price is the announced or the actual one, or the other suppliers' if that's lower. While
  its notice is withdrawn and has no actual price, it saves nothing, and its verdict is neither
  `paid` nor `did_not_pay`. In all of this, a unit that a customer returned still counts as sold.
- *Outlooks* (src/outlook.stet). When a product's lots are played forward, together they never meet more
  than a day's demand, and every unit that sells has demand behind it. None sells once it has
  expired, before its rise, or before it's on hand or due. Selling nothing would meet all of this, so
  how much sells is only tested. The totals in `GET /savings` never look up a forecast.
- *Accounts* (src/rights.stet, src/accounts.stet). Only the admin is allowed to add or disable a
  manager, or to get another manager's token. Nobody is allowed a token for the admin's account or a
  disabled one. The routes that change accounts go ahead only if that check passes for their caller.

**Checked at run time:**
- The search for a plan isn't proved. Its answer is checked on every call against the free money and
  space, and against the pallets that are worth buying. The proofs about plans rest on that check.
- The database refuses an approval, an undo or a change of limits that would leave purchases over the
  limits, and a second approval. It refuses a purchase that has no approval, that differs from its
  plan's pallets or its notice's price, rise and expiry, that isn't below the other suppliers' price
  that it keeps, or that's changed or deleted later.
- The database never lets a movement be deleted or undone twice, or its product, kind, units, day or
  lot be changed.
- The database refuses a stored token for the admin's account or a disabled one, and never lets a
  disabled account be enabled again.

**Only tested:**
- Finding the open notices, a product's pallet size and storage cost, the pace, the forecast, the
  stock, the pallets left on offer, the suppliers' going prices and the free room.
- Refusing a bad movement, and passing a good one to the right lots.
- Loading and saving plans and lots, loading a purchase's terms, and adding up the totals.
- An outlook's figures, the order in which its lots sell, and which purchases are listed as at risk.
  That a forecast leaves what's achieved and the verdicts alone.
- That an undone movement counts for nothing in the stock, the pace and the reports, and that entering
  it again leaves the lots, the reports and the totals as they were, within the limit under "Correcting
  a slip". That a slip which is undone before a purchase makes no difference to it, against a twin
  product with no slips. Which undos are refused.
- For all of those, src/history.tests takes the server and a plain ledger through drawn histories.
  They have part deliveries, late entries, returns, write-offs, cancellations, expiry, stale plans,
  rival suppliers, rises that are called off, forecasts that change and movements that are undone.
- Refusing a bad forecast, and paging through the purchases at risk.
- That a plan is the best one, against trying every choice on small cases. For hundreds of like
  products, where the search may be cut short, that it comes close to a plan that's known to be best.
- That a plan of up to 120 pallets nets 99% of the best, against exact answers for drawn offers.
  test/hardest_plan.py, which needs psql, makes the hardest that we know of, in about a second.
- Each route's roles, racing approvals, sales and undos, and an approval or an undo that's cut off by a
  crash.
- That a disabled account or a replaced token can do nothing, even with requests that were under way.
  Each write is sent at each step of both. test/shut_out.py, which needs psql, shuts out callers who are
  writing or renewing their token as fast as they can, and a buyer whose plan is being worked out.
- The largest input, in test/largest.py. A plan for 5,000 notices takes 2 to 5 seconds.
- 5,000 full forecasts and 5,000 open purchases, in test/largest_forecasts.py, which needs psql. The
  list of those at risk takes about half a second, and approving 5,000 such lines just over one.
- Undoing, in test/largest_undo.py, which needs psql. It takes about 0.01 seconds after a million
  sales, and half a second for a sale that emptied 5,000 purchases.
- An approval while sales go on, with four million sales behind it, in slow/busy.py. Run that by hand.
