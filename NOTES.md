# Notes

## Open questions
None.

## Rules that must always hold
1. I'm never told to buy a pallet that costs as much to hold as it saves.
2. I'm never told to buy a pallet that isn't expected to sell before it expires.
3. What I already hold or have ordered is counted as selling before any extra pallet.
4. Approved purchases never exceed my budget, by even a cent, or my free pallet spaces.
5. Nothing is bought until a manager approves it, and no plan is bought twice.
6. Every unit is accounted for once, and only a unit that was really sold counts as a saving.
7. A disabled account can do nothing, and only the admin can get a token that approves in another's
   name.
8. I'm never told to buy ahead at or above another supplier's going price.
9. A unit never counts as a saving if it sold after expiring, or if its notice is withdrawn and has
   no actual price.
10. A product's outlooks never count the same demand twice, or sell a unit that has expired or hasn't
    come.
11. A forecast never changes what's reported as achieved, a verdict, the totals, or a purchase's
    original projection.
12. With no forecast, I'm told to buy exactly what the pace alone calls for.
13. An undone movement counts for nothing in my stock, my pace or my savings.
14. Undoing a movement and entering it again leaves my stock and my reports as they were, except
    where the movement's lot can't come back (see Undoing).
15. No movement is undone twice, or disappears from the record.
16. Once I've replaced a token, whoever held it can do nothing more, and can't get another with it.
17. Goods never sell ahead of a purchase because of a slip that was undone before that purchase was made.

## Other rules
**Accounts**
- Disabling an account ends its access at once and for good. Its past plans and approvals stand.
  Disabling it again changes nothing, and asking for its token gets 409 `account_disabled`.
- Disabling an account, or replacing its token, waits for the writes that it's already saving. Any
  other write that was sent with the ended token gets 401, even if it was under way.
- The accounts that a manager added, and the tokens that they handed out for them, go on working once
  that manager is disabled or their own token is replaced.
- Only the admin may add a manager, disable one, or get a token for another manager. Others get 403,
  before any 409. A manager may replace their own token, but can't disable their own account.
- Only ADMIN_TOKEN signs in to the admin's account. The admin who asks to disable it, or for its
  token, gets 409 `admin_account`.

**Limits**
- The budget is one running total, which a manager raises to allow more. Selling the goods doesn't
  refill it, but canceling undelivered units does.
- A manager sets how many spaces are left over for buying ahead, after ordinary stock. An approved
  pallet takes one until its last unit has gone.
- The limits start at zero, and can't be set below what purchases already take.

**Forecasts**
- Days change at midnight UTC.
- The pace is sales less returns in the 84 days before today. For a newer product it's over the
  days since its first movement, but never fewer than 28.
- A day's demand is a seventh of its forecast period's `units_per_week`, unrounded. On a day in no
  period it's the pace, which makes no allowance for seasons, trends or days out of stock. There's no
  safety margin before expiry.
- A forecast's periods include both their days, come in date order, don't overlap, and end no later
  than 730 days from the day they're set. They may leave gaps, or lie in the past.
- Setting a forecast replaces all of it. Clearing one counts as setting it, for `set_by` and `set_on`.
- `worthwhile_without_forecast` is how many pallets would be worth buying on the pace alone, money and
  space aside. A plan's line keeps the number that it was made with. On lines from before there were
  forecasts, it equals `worthwhile_pallets`.
- Projected sales start tomorrow. An order can't sell before it's due, and an overdue one is taken
  to come tomorrow. A far-off order therefore holds up extra pallets until it has sold.
- Extra pallets aren't projected to sell before the rise, since ordinary buying covers that time.
- A pallet costs a full day's storage for each night from its delivery until its last unit goes.
  Holding cost only includes interest if that's put in the product's daily storage cost.
- Goods have expired from the start of their `expires_on`.

**Comparing suppliers**
- A supplier's going price for a product comes from its notice with the latest `rises_on`, and then
  the highest id. It's the actual price if one is recorded, and else the new price. Notices that rose
  over 84 days ago are left out, and so are those that are withdrawn and have no actual price. Suppliers
  are told apart by exact name.
- Notices that rise more than 84 days from today are passed over. If the supplier has no other that
  counts, the earliest of them is used, and then the highest id.
- A notice's later price is the lowest of its own new price and the other suppliers' going prices.
  Appraisals, plans and approvals measure savings against it. If it isn't above the old price, there
  are no pallets, and `limited_by` is `cheaper_supplier`, whatever else applies.
- A purchase keeps the other suppliers' lowest going price as it was at approval. Its report uses the
  lower of that and its own notice's actual or announced price. Purchases from before suppliers were
  compared have no such price.

**Notices and plans**
- A notice is open until it's withdrawn or its `rises_on` begins. To change one, withdraw it and
  enter another. `arrives_on` defaults to `rises_on`, and `max_pallets` counts across all plans.
  Canceled pallets can be bought again, unless they were partly delivered. A notice that's entered
  again starts a new count, so leave out of its `max_pallets` what was bought under the old one.
- If a notice's `arrives_on` has passed, its pallets are taken to come on the day they're bought.
- The actual price can only be recorded once the notice has closed. Withdrawing doesn't change it.
- A plan buys under at most one notice for each product. A later plan may use another.
- A plan whose `is_best` is false ran out of search. It keeps every rule, but a better one may exist.
- Where the open notices have at most 120 pallets worth buying between them, a plan nets at least 99%
  of the best possible, within a few seconds.
- An approval buys all of a plan or none, judged by that day's stock, sales, forecasts, prices and
  limits. The purchase keeps that day's projection and storage cost.

**Stock and savings**
- A batch of movements is recorded whole or not at all. None may be in the future, take more than
  is on hand, deliver more than is awaited, or deliver before the day that its order was entered.
- A product's latest movement is the last in its list that isn't undone. A new one can't be dated
  before that, so import history first.
- Unless they name a lot, goods leave from the delivered lot that was ordered first. A purchase goes
  behind ordinary stock until its rise. Once expired, it's sold last and written off first.
- A return is a new lot. The sale still counts as a purchase's saving, and frees its pallets' spaces,
  so one that was keyed in by mistake should be undone instead.
- Expired goods can be sold, once nothing else is on hand or if the sale names their lot. A unit whose
  sale is dated on or after its lot's `expires_on` saves nothing and loses its price. A lot shows these
  as `sold_expired`, which is part of `sold`. Sales from before that count was kept aren't in it.
- While a notice is withdrawn and has no actual price, its purchases' later price is the price paid.
  One that would be `paid` or `did_not_pay` is `unconfirmed`, and counts under `still_open` in the
  totals. Recording the actual price settles it.
- If a rise is put off, its purchases still report savings from the announced date.
- Canceling part of a purchase doesn't shrink its projection. If the canceled pallets are bought
  again, the projected totals count them twice. What's achieved is counted once.
- A unit that sells before the rise saves nothing. One that's written off, or has expired on hand,
  loses its price. A purchase has paid if it's finished and its net saving is above zero.

**Undoing**
- Only a product's latest movement can be undone. The refusals, in order, are 404, `already_undone`,
  `too_old` if a build that couldn't undo recorded it, `not_latest` and `no_space`.
- An undo may not take purchases over the pallet spaces. It gets `no_space` until a manager has allowed
  more, or a buyer has canceled enough.
- Stock, the pace, appraisals, reports, outlooks and totals become what they'd be had the movement never
  been entered. Orders, cancellations, plans and purchases that were made since all stand, with their
  projections.
- An undone delivery is awaited again, even if the rest of its lot was canceled since.
- A lot that an undone movement created isn't listed, and can't be named or canceled. If as many units
  come in again for the same day with no `lot_id`, that lot comes back, with its id and its place in
  the queue.
- It never comes back if an order or a purchase of its product was made after the undo, on the lot's own
  day, even one that's canceled since. The goods are then a new lot, as for any receipt or return.
- Undoing has to answer within a second or two, however long the product's history is.

**Outlooks**
- An outlook plays all of a product's lots forward for 730 days from tomorrow, with nothing more
  ordered. Each day, what's due or overdue comes in, what has expired is written off, and the day's
  demand takes units in the order of real sales, but none from a purchase before its rise. Demand
  that isn't met is lost.
- Fractions of a unit carry over from day to day, but a unit that's only partly sold is unsold. The
  fraction stays with that unit's lot, even if it expires or an older order comes in ahead of it.
- Units that are still fresh or awaited on day 730 are unsold, but don't lose their price.
- An outlook's `net_cents` is what the report would show on day 730, at the purchase's present later
  price and its own storage cost. It's at risk if any units are unsold, or that isn't above zero.
- A purchase with nothing on hand or awaited has no outlook, and is never listed as at risk.

**Sizes**
- There may be 5,000 open notices, 1,000 pallets under a notice, 5,000 open lots of a product, 104
  periods in a forecast and 500 movements or 256 KiB in a batch. src/amounts.stet has the ranges of
  the other numbers.
- A lot that an undo reopens, or that comes back after one, is never refused for being over the 5,000.
- The list of purchases at risk has to answer within a few seconds with 5,000 open purchases.
