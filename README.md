# Buying Before the Price Rises

Suppliers often warn a wholesaler before they raise a price. This HTTP service decides how many extra
pallets are worth buying before the rise, and then follows those units to see whether the gamble paid.

Clerks record stock movements, and buyers enter suppliers' *notices*. A *plan* works out how long each
extra pallet would sit, and shares the budget and the floor space for the greatest saving after
storage. Once a manager approves it, each purchase becomes a *lot*, which sales draw down.

NOTES.md has the finer rules, and AGENTS.md says how to work on the code.

## Running it
The service keeps its data in Postgres 14 or later. Set DATABASE_URL, or leave it unset for a
development database. It listens on 127.0.0.1:8080, unless you set HOST and PORT.

    stet build
    export ADMIN_TOKEN=$(openssl rand -hex 16)
    kit/bin/with-database tmp/main &
    until curl -sf 127.0.0.1:8080/healthz; do sleep 1; done

ADMIN_TOKEN signs in as the admin, who is the first manager. The examples below follow on from each
other, and start from an empty database. They need GNU date, and curl 7.82 or later.

    api() { curl -s -X "$1" "127.0.0.1:8080$2" -H "Authorization: Bearer $ADMIN_TOKEN" --json "$3"; echo; }
    day() { date -u -d "$1 days" +%F; }

### From a notice to a delivery
Say that peas have sold 10 a day for four weeks, and that Acme's price goes from 200 to 220 cents in ten
days. Enter that, allow some money and space, and ask for a plan:

    api POST /products '{"sku":"peas","name":"Peas","units_per_pallet":100,"storage_cents_per_pallet_day":50}'
    api POST /products/1/movements '{"movements":[
      {"kind":"receipt","units":370,"day":"'$(day -28)'"},
      {"kind":"sale","units":280,"day":"'$(day -1)'"}]}'
    api POST /notices '{"product_id":1,"supplier":"Acme","old_price_cents":200,"new_price_cents":220,
      "rises_on":"'$(day 10)'"}'
    api PUT /limits '{"budget_cents":100000,"pallet_spaces":10}'
    api POST /plans
    # {"id":1,"made_on":"…","made_by":1,"is_best":true,"approved_on":null,"approved_by":null,
    #  "pallets":4,"cost_cents":80000,"saving_cents":8000,"holding_cents":4800,"lines":[
    #  {"notice_id":1,"product_id":1,"worthwhile_pallets":4,"worthwhile_without_forecast":4,
    #  "limited_by":"holding_cost","pallets":4,…}]}

The plan is to buy four pallets, which would net 3,200 cents. A pallet saves 2,000 cents, which pays for
40 days of storage. The first four would sit for 9, 19, 29 and 39 days, so a fifth wouldn't pay.
`GET /notices/1/appraisal` shows that working. Nothing is bought until a manager approves:

    api POST /plans/1/approve
    # {"purchases":[{"lot_id":2,"plan_id":1,"notice_id":1,"pallets":4,…}]}

**When the goods come, give that `lot_id` in the receipt.** A receipt without one is new stock, and
leaves the purchase outstanding. These pallets are due on the day of the rise, but say that they come
today:

    api POST /products/1/movements '{"movements":[{"kind":"receipt","units":400,"day":"'$(day 0)'","lot_id":2}]}'
    # {"on_hand":490,"awaited":0,"latest_movement_id":3}
    api GET /purchases/2
    # {…"achieved":{"saving_cents":0,"holding_cents":0,"loss_cents":0,"net_cents":0},"verdict":"still_open",
    #  "outlook":{"units_unsold":0,"sold_out_on":"…","net_cents":1200,"is_at_risk":false}}

As sales are recorded, `achieved` shows the saving so far, and `verdict` says in the end whether the
purchase paid. The `outlook` says how it would end over the next 730 days, if the expected demand came
true and nothing more were ordered. Here, ten more days of storage have cut the 3,200 cents to 1,200.

### Setting a forecast
Demand is expected to keep to the *pace*, which is the average of up to 84 days of sales. A buyer who
knows better can set a *forecast*, which takes its place on the days that it covers. Appraisals and plan
lines then show in `worthwhile_without_forecast` how many pallets the pace alone would call for. Say
that peas will only sell half as fast:

    api PUT /products/1/forecast '{"periods":[
      {"first_day":"'$(day 1)'","last_day":"'$(day 730)'","units_per_week":35}]}'
    api GET '/purchases?only_at_risk=true'
    # {"items":[{"lot_id":2,…"outlook":{"units_unsold":0,"sold_out_on":"…","net_cents":-5600,"is_at_risk":true}}]}

The pallets would now take 98 days to sell, so they're listed. A purchase is *at risk* if any of its
units wouldn't sell, or its net saving wouldn't be above zero.

### Correcting a slip
A clerk can undo a product's latest movement. Stock, the pace and the reports then become what they'd
be had it never been entered. Say that a sale of 4 peas is keyed in as 40:

    api POST /products/1/movements '{"movements":[{"kind":"sale","units":40,"day":"'$(day 0)'"}]}'
    # {"on_hand":450,"awaited":0,"latest_movement_id":4}
    api POST /movements/4/undo
    # {"on_hand":490,"awaited":0,"latest_movement_id":3}
    api POST /products/1/movements '{"movements":[{"kind":"sale","units":4,"day":"'$(day 0)'"}]}'

To reach an earlier slip, keep undoing the `latest_movement_id` of each answer, and then enter the good
movements again. They're still in `GET /products/1/movements`, with their `undone_by` and `undone_on`.
Orders, cancellations, plans and purchases that were made meanwhile all stand, with their projections.

- **Enter the good movements again before anyone orders that product.** An undone receipt or return
  gets its old lot back, and its place in the queue, unless an order or a purchase of the product was
  made after the undo, on that lot's own day. The goods are then a new lot, which sells behind that
  day's orders and purchases, so their reports may change.
- A movement that names a lot which comes back has to be in a later batch than the one that brings it
  back. Otherwise it gets `no_such_lot`.
- Don't offset a mistyped sale with a return, since the sale would still count as a saving.

| An undo gets 409 | If |
|-|-|
| `already_undone` | The movement has been undone before |
| `too_old` | It was recorded by a build that couldn't undo |
| `not_latest` | A later one of the product's has to be undone first |
| `no_space` | It would refill a purchase's pallets, and too few spaces are free. A manager can allow more, or a buyer can cancel undelivered pallets |

## Its limits
**An outlook is only as good as the demand behind it.** A freak sale or a stock-out misleads the pace.
A hopeful forecast, or a pace that's too high, both buys too much and hides the warning.

**A plan looks further ahead than an outlook.** It can buy pallets that sell after day 730, and they're
at once listed as at risk.

**A large plan may not be the best, and takes a while.** If the open notices have at most 120 pallets
worth buying between them, a plan nets at least 99% of the best possible. The `worthwhile_pallets` of
its lines add up to that count. A larger plan may fall further short, unless its `is_best` is true,
which says that no plan is better. A plan for 5,000 notices has taken 5 to 13 seconds.

**Suppliers are only compared by their prices after an entered rise.** A saving is measured against the
*later price*, which is the notice's new price, or another supplier's *going price* if that's lower.
- A supplier who has given no notice, or whose last rise was over 84 days ago, isn't known to be cheaper.
- A rise in the next 84 days counts, even if the pallets would be gone before it. A later one is passed
  over, even if they'd outlast it. But if the supplier has no other, the earliest of those is used,
  though it charges less until then.
- A withdrawn notice only counts once its actual price is recorded. So if a rise is called off, record
  the price that stays.
- A purchase keeps the other suppliers' price that it was approved with.

**A read that's under way may outlast its token.** Once a token is replaced, or its account is disabled,
nothing that was sent with it is saved or given a token. Such a write gets 401, even if it was under
way, and so does any request that's sent afterwards. But a read that was already under way may still be
answered.

**The tokens that a manager handed out outlast that manager's own.** They go on working once it's
replaced, or the manager is disabled. So after a leak, look through `GET /accounts` and replace those
too.

**Older builds don't keep all of today's rules,** so stop their copies before you start a new one. They
may ignore forecasts, show undone movements as if they stood, put an undone lot back ahead of a later
purchase, or let a token outlast its replacement. After an upgrade from such a build:
- Replace again any token that was replaced to shut someone out.
- If it couldn't disable accounts, any manager may have added managers or taken their tokens. So give
  each manager a new token, or disable them. That build won't start again.
- If it couldn't undo, what it recorded can't be undone, and nor can that product's earlier movements.
- A lot that it undid won't come back if the upgrade can't tell whether an order came before or after
  the undo, as happens after a restore.

## Routes
Anyone who's signed in may read everything but the accounts. A buyer may do all that a clerk may, and
a manager all that a buyer may. Prices are whole cents for one unit, and `?` marks an optional field.

| Write | Role | Body |
|-|-|-|
| `POST /accounts` | manager, or the admin to add a manager | `name`, `role` |
| `POST /accounts/:id/token` | manager, or the admin for another manager's | None. It returns a new token, and ends the last |
| `POST /accounts/:id/disable` | manager, or the admin to disable a manager | None. It ends the account's access for good |
| `PUT /limits` | manager | `budget_cents`, `pallet_spaces` |
| `POST /products` | buyer | `sku`, `name`, `units_per_pallet`, `storage_cents_per_pallet_day` |
| `PATCH /products/:id` | buyer | `name?`, `storage_cents_per_pallet_day?` |
| `POST /products/:id/movements` | clerk | `movements`, oldest first. Each has `units`, `day`, `lot_id?` and a `kind` of `receipt`, `sale`, `customer_return` or `write_off` |
| `POST /movements/:id/undo` | clerk | None. Like recording movements, it returns the product's `on_hand`, `awaited` and `latest_movement_id` |
| `PUT /products/:id/forecast` | buyer | `periods`, at most 104, in date order. Each has `first_day`, `last_day` and `units_per_week`. It replaces the whole forecast, and an empty list clears it |
| `POST /products/:id/orders` | buyer | `units`, `due_on`. This is an ordinary order, outside the budget |
| `POST /lots/:id/cancel` | buyer | None. It cancels the undelivered part of an order or a purchase |
| `POST /notices` | buyer | `product_id`, `supplier`, `old_price_cents`, `new_price_cents`, `rises_on`, `arrives_on?`, `expires_on?`, `max_pallets?` |
| `POST /notices/:id/withdraw` | buyer | None |
| `PUT /notices/:id/actual-price` | buyer | `cents`, if the rise wasn't as announced or the notice was withdrawn |
| `POST /plans` | buyer | None |
| `POST /plans/:id/approve` | manager | None |

| Read | Shows |
|-|-|
| `GET /accounts` | Each account's `id`, `name`, `role` and `is_disabled`. This is for managers |
| `GET /products?sku=`, `/products/:id/movements`, `/products/:id/lots` | Products and their stock |
| `GET /products/:id/forecast` | Its `periods`, and the `set_by` and `set_on` of the last change |
| `GET /notices?only_open=`, `/notices/:id/appraisal` | Notices, and each pallet that's worth buying under one |
| `GET /limits` | What's allowed, used and free |
| `GET /plans`, `/plans/:id` | Plans, and one's lines |
| `GET /purchases?plan_id=&product_id=&only_at_risk=`, `/purchases/:lot_id` | What each purchase was projected to save, what it has achieved, whether it paid, and its outlook |
| `GET /savings?plan_id=&product_id=` | The totals, for finished and for open purchases |
| `GET /healthz` | Whether it's up. This needs no token |

Lists take `limit` and `after`, which is the last page's `next`. A write that's sent again with the
same `Idempotency-Key` header within a day is done once, except that each request for a token makes
a new one. A refusal has an `error`, and a 409 also has a `code`.

## What's proved, and what's only tested
`stet prove` checks the proofs, and `stet test --scripts` runs the tests. Most of the scripts need psql.

**These are proved,** for any sales, forecast, stock and limits that the code is given. The proofs say
that an answer is right if there is one, and a request may still fail. They stop at the database, since
they can't see what a statement reads or changes.
- From tomorrow on, a day's demand is exactly a seventh of its forecast's week, or else the pace
  (src/demand.stet).
- A pallet is only found worth buying if it's projected to sell before it expires, and to save more at
  the later price than it costs to hold. It sells after all that's held or ordered, and not before its
  delivery or the rise. The list stops only when no more are offered, or the next wouldn't pay. With no
  forecast, it's the list that the pace alone gives (src/appraiser.stet).
- A notice is appraised at its own prices and dates, and never with a delivery before today
  (src/appraisals.stet).
- Each notice gets a line in a plan, whose last pallet is projected to sell fresh and pay for its
  storage. No line buys at or above the going price that was found for another supplier, and no product
  is bought under two notices (src/planner.stet). A plan that bought nothing would meet all of this.
- An approval's check passes exactly when all of the pallets are still worth buying, and fit the free
  money and space. The purchases that are sent to the database are the ones that passed, and no other
  route has the right to write one (src/approvals.stet).
- A lot's units always add up. A sale or a write-off takes exactly its units, from the lots that it's
  given, in the order that NOTES.md gives. Each lot's counts of early sales, expired sales and nights
  in storage are kept right (src/lots.stet).
- An undo changes no lot unless the database says that the movement is its product's latest, and isn't
  undone yet (src/undoing.stet). Given its earlier counts, a single lot is put back correctly, even if
  its order was canceled meanwhile (src/lots.stet).
- A purchase's saving, costs and verdict follow from its lot and its terms. Its later price is the
  actual or else the announced one, or the other suppliers' if that's lower. It's only called paid if
  that's above the price paid, and fresh units sold after the announced rise. It saves nothing while its
  notice is withdrawn and has no actual price. A unit that a customer returned still counts as sold
  (src/outcome.stet).
- A product's outlooks never count the same demand twice, or sell a unit that has expired, hasn't come,
  or is waiting for its rise (src/outlook.stet). Selling nothing would meet all of this. The totals
  never look up a forecast (src/savings.stet).
- Only the admin is allowed to add or disable a manager, or to get another manager's token. Nobody is
  allowed a token for the admin's account or a disabled one (src/rights.stet, src/accounts.stet).

**These are checked as it runs:**
- The search for a plan isn't proved. Its answer is checked on every call against the free money and
  space, and against the pallets that are worth buying. The proofs about plans rest on that check.
- The database refuses an approval, an undo or a change of limits that would leave purchases over the
  limits. It refuses a second approval, and a purchase that has no approval, differs from its plan or
  isn't below the other suppliers' price.
- The database never lets a purchase be changed, a movement be altered, deleted or undone twice, or a
  disabled account back in.

**Everything else is only tested.** Most of it is covered by src/history.tests, which takes the server
and a plain ledger through drawn histories and compares them. These matter most:
- Finding what the proved code is given is only tested. That's the open notices, the pace, the forecast,
  the stock, the pallets left on offer, the going prices, the free room and a purchase's terms. So is
  saving its answers, and adding up the totals.
- How much a plan buys is only tested, including that it's the best or within 99% of it.
- Refusing a bad movement or forecast is only tested. So is passing a good movement to the right lots,
  and which of two lots from the same day goes first.
- The rest of an undo is only tested, including which undos are refused, which lots come back, and that
  an undone movement counts for nothing.
- An outlook's figures, and which purchases are listed as at risk, are only tested. So is the rule that
  a forecast leaves what's achieved and the verdicts alone.
- Each route's roles are only tested, as are requests that race or are cut off by a crash. So is the
  rule that nothing more is saved with an ended token, even by a write that was under way, and that no
  new request with it is let in.
- The scripts in test/ take the largest inputs through the built server. With 5,000 open purchases,
  listing those at risk takes about half a second, and so does undoing a sale that emptied them all.
  slow/busy.py, which is run by hand, approves a plan while sales go on, with four million behind it.
