# Notes

## Open questions
None.

## Rules that must always hold
1. I'm never told to buy a pallet that costs as much to hold as it saves.
2. I'm never told to buy a pallet that isn't expected to sell before it expires.
3. What I already hold or have ordered is counted as selling before any extra pallet.
4. Approved purchases never exceed my budget, by even a cent, or my free pallet spaces.
5. Nothing is bought until a manager approves it, and no plan is bought twice.
6. Every unit is accounted for once, and only a unit that was really sold counts as a saving.
7. A disabled account can save nothing more, and no new request from it is let in. Only the admin can
   get a token that approves in another's name.
8. I'm never told to buy ahead at or above another supplier's going price.
9. A unit never counts as a saving if it sold after expiring, or if its notice is withdrawn and has
   no actual price.
10. A product's outlooks never count the same demand twice, or sell a unit that has expired or hasn't
    come.
11. A forecast never changes what's reported as achieved, a verdict, the totals, or a purchase's
    original projection.
12. With no forecast, I'm told to buy exactly what the pace alone calls for.
13. An undone movement counts for nothing in my stock, my pace or my savings.
14. Undoing a movement and entering it again leaves my stock and my reports as they were, except
    where the movement's lot can't come back (see "Correcting a slip" in README.md).
15. No movement is undone twice, or disappears from the record.
16. Once I've ended a token, nothing more is saved with it, no new request with it is let in, and
    whoever held it can't get another with it.
17. Goods never sell ahead of a purchase because of a slip that was undone before that purchase was made.

## Other rules
**Accounts**
- Disabling an account, or replacing its token, waits for the writes that it's already saving, and
  then ends the token. Any other write that was sent with it gets 401, even if it was under way, and
  is neither saved nor given a token.
- A read that was already under way when its token ended may still be answered.
- Any request that's sent with a token after it has ended gets 401, on every route that needs a token.
- A disabled account's plans and approvals stand. Disabling it again changes nothing, and asking for
  its token gets 409 `account_disabled`.
- A manager who asks for what only the admin may do gets 403, before any 409. That includes disabling
  their own account.
- Only ADMIN_TOKEN signs in to the admin's account. The admin who asks to disable it, or for its
  token, gets 409 `admin_account`.

**Limits**
- The budget is one running total, which a manager raises to allow more. Selling the goods doesn't
  refill it, but canceling undelivered units does.
- A manager sets how many spaces are left over for buying ahead, after ordinary stock. An approved
  pallet takes one until its last unit has gone.
- The limits start at zero, and can't be set below what purchases already take.

**Demand**
- Days change at midnight UTC.
- The pace is sales less returns in the 84 days before today. For a newer product it's over the
  days since its first movement, but never fewer than 28. It makes no allowance for seasons or trends.
- A forecast's periods include both their days, don't overlap, and end no later than 730 days from
  the day they're set. They may leave gaps, or lie in the past.
- Clearing a forecast counts as setting it, for `set_by` and `set_on`.

**Appraisals**
- Projected sales start tomorrow. An order can't sell before it's due, and an overdue one is taken
  to come tomorrow. A far-off order therefore holds up extra pallets until it has sold.
- A pallet costs a full day's storage for each night from its delivery until its last unit goes.
  Holding cost only includes interest if that's put in the product's daily storage cost.
- Goods have expired from the start of their `expires_on`. There's no safety margin before that.
- `worthwhile_without_forecast` leaves money and space aside. A plan's line keeps the number that it
  was made with.

**Comparing suppliers**
- A supplier's going price for a product is the actual price, or else the new price, of one notice.
  That's the one with the latest `rises_on` within 84 days either side of today. If there's none, it's
  the earliest after those days. The highest id settles a tie, and a withdrawn notice is left out unless
  it has an actual price.
- Suppliers are told apart by exact name.
- If a notice's later price isn't above its old one, `limited_by` is `cheaper_supplier`, whatever else
  applies.

**Notices and plans**
- A notice is open until it's withdrawn or its `rises_on` begins. To change one, withdraw it and
  enter another. Its actual price can only be recorded once it has closed.
- `arrives_on` defaults to `rises_on`. If it has passed, pallets are taken to come on the day they're
  bought.
- `max_pallets` counts across all plans. Canceled pallets can be bought again, unless they were partly
  delivered. A notice that's entered again starts a new count, so leave out of its `max_pallets` what
  was bought under the old one.
- A plan buys under at most one notice for each product. A later plan may use another.
- An approval buys all of a plan or none, judged by that day's stock, sales, forecasts, prices and
  limits. The purchase keeps that day's projection and storage cost.

**Stock**
- A batch of movements is recorded whole or not at all. None may be in the future, take more than
  is on hand, deliver more than is awaited, or deliver before the day that its order was entered.
- A product's latest movement is the last in its list that isn't undone. A new one can't be dated
  before that, so import history first.
- Unless they name a lot, goods leave from the delivered lot that was ordered first. A purchase goes
  behind ordinary stock until its rise. Once expired, it's sold last and written off first.
- A return is a new lot. The sale's pallets stay empty, so their spaces stay free.

**Savings**
- A unit that sells before the announced rise saves nothing. That date counts even if the rise is put
  off.
- A unit loses its price if it's written off, has expired on hand, or is sold on or after its
  `expires_on`. A lot shows such sales as `sold_expired`, which is part of `sold`.
- A purchase has paid if it's finished and its net saving is above zero.
- While a notice is withdrawn and has no actual price, its purchases' later price is the price paid.
  One that would be `paid` or `did_not_pay` is `unconfirmed`, and counts under `still_open` in the
  totals. Recording the actual price settles it.
- Canceling part of a purchase doesn't shrink its projection. If the canceled pallets are bought
  again, the projected totals count them twice. What's achieved is counted once.

**Undoing**
- An undo of a movement that doesn't exist gets 404. Otherwise the first refusal in README.md's table
  that applies is given.
- An undone delivery is awaited again, even if the rest of its lot was canceled since.
- A lot that an undone movement created isn't listed, and can't be named or canceled. It comes back,
  with its id, if as many units come in for the same day with no `lot_id`. An order or a purchase
  that keeps it from coming back does so even once it's canceled.

**Outlooks**
- An outlook plays all of a product's lots forward from tomorrow. Each day, what's due or overdue comes
  in, what has expired is written off, and the day's demand takes units in the order of real sales, but
  none from a purchase before its rise. Demand that isn't met is lost.
- Fractions of a unit carry over from day to day, but a unit that's only partly sold is unsold. The
  fraction stays with that unit's lot, even if it expires or an older order comes in ahead of it.
- An outlook's `net_cents` is what the report would show on day 730, at the purchase's present later
  price and its own storage cost. Units that are still fresh or awaited then are unsold, but don't lose
  their price.
- A purchase with nothing on hand or awaited has no outlook, and is never listed as at risk.

**Data from earlier builds**
- On a plan's line from before there were forecasts, `worthwhile_without_forecast` equals
  `worthwhile_pallets`.
- A purchase from before suppliers were compared is measured against its own notice alone.
- Sales from before `sold_expired` was kept aren't counted in it.

**Sizes and speed**
- There may be 5,000 open notices, 1,000 pallets under a notice, 5,000 open lots of a product, and 500
  movements or 256 KiB in a batch. src/amounts.stet has the ranges of the other numbers.
- A lot that an undo reopens, or that comes back after one, is never refused for being over the 5,000.
- An undo has to answer within a second or two, however long the product's history is. A plan with at
  most 120 pallets worth buying has to within a few seconds, and so does the list of purchases at risk
  with 5,000 open purchases.
