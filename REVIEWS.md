# Reviews

## 2027-01-09, at 7989eff (after undoing was added)
Days count from today, and "the peas" are README.md's product, history and notice.

### Bugs, worst first
**1. An undone receipt can still change a purchase's saving, and its verdict.**
- *Input.* With the peas, all on day 0 and in this order: enter a receipt of 200 with no `lot_id` by
  mistake, and undo it. Make a plan and approve its 4 pallets. Then 200 really come, and are entered
  with no `lot_id`. The purchase is delivered on day 10, and 10 sell on each of days 1 to 69.
- *Right answer.* What the same steps give without the slip and its undo: an outlook of 3,200 cents
  that isn't at risk, and in the end `paid`, with a net of 3,200. The ticket and rule 13 say that an
  undone movement counts for nothing in the savings. Rule 14 doesn't call for anything else, since the
  purchase was made after the undo, and so had no earlier report to keep.
- *What it did.* The 200 were listed and sold ahead of the purchase. Its outlook was −800 and at risk,
  and it ended as `did_not_pay`, with a net of −800. Nothing warned of it.
- It takes the same units and day as the slip, and an approval on that day. NOTES.md does say that such
  a lot gets its old place back, but in this order of events that line contradicts rule 13.

**2. The largest plan can take five times as long as README.md says.** This one is minor.
- *Input.* 5,000 products of 100 units a pallet and 1 cent a day, each with 30,000 received on day −60,
  29,000 sold on day −50, and a notice from 200 to 220 cents on day 10. The limits are 10^13 cents and
  50,000 spaces. Then `POST /plans`.
- *Right answer.* A plan in README.md's "2 to 5 seconds".
- *What it did.* Most tries took 12 to 25 seconds, nearly all of it the server's CPU time. Some tries of
  the very same input took under 4, so the machine plays a part. Every try returned a plan. It took 3
  seconds for 2,500 such notices, and 1 for 1,000.

### For the owner to decide
These look deliberate, and I saw each one.
- **A false `paid` stands while the floor is full.** In the ticket's case 2, approve 10 pallets of
  another product after the mistyped sale of 400. The undo gets 409 `no_space`, and the peas still show
  `paid` and 6,200. The 4 pallets never left, so the refusal frees no real space, and a manager has to
  allow 14 spaces where there are 10. This is NOTES.md's open question.
- **Undone movements can't always be entered again as one batch.** Enter a return of 5, and then a
  write-off that names its lot. Undo both. Sent together, they get 409 `no_such_lot`, though they're
  accepted one at a time. README.md tells clerks to enter the good movements again, and doesn't say this.
- **One movement through a copy of the old build is `too_old`,** so nothing before it can be undone for
  that product. That copy also refused a receipt as `out_of_order` because of an undone movement.
  README.md says to stop old copies, but nothing makes them stop.

### Tried, with nothing found
- 45 drawn histories of twin products, where one twin had 595 slips undone, and 1,446 movements undone
  and entered again. Their lots, appraisals, reports, outlooks and totals agreed after every step. No
  slip had the units of a real receipt, which leaves out bug 1. Movements were backdated, and the clock
  stood still. Only bug 1 and the `no_space` case were followed on a moving clock.
- Undoing as a stranger, twice, with a repeated or reused `Idempotency-Key`, and with odd ids.
- Eight callers recording and undoing on one product, and undos beside 16 busy tills (0.22 s at worst).
- Upgrading the previous build's database, and killing and restarting the server.
- Dates from year 0 to 9999, odd text, misspelled fields, bad cursors, and a clerk's indented full batch.
- Undoing a sale of 5,000 lots (0.4 s). With 5,000 products that each have 31 open lots and a full
  forecast: the purchases at risk (1.3 s), and approving 5,000 lines while tills sell (4 to 6 s, which
  held sales up for as long as 2 s).

## 2027-01-09, at 9fa2e2b (where the last review didn't look)
The code is the same, so the two bugs above still stand. This looked at accounts, suppliers, the choice
of plan and the database. Days and "the peas" are as above.

### Bugs
**1. Someone with a manager's token can outlast its replacement, and go on approving purchases.**
- *Input.* The admin adds a manager and gets their token. Whoever holds it sends
  `POST /accounts/:id/token` for that account in a loop, one request at a time, each with the token from
  the last answer. A tenth of a second later, the admin sends the same request once, to shut them out.
- *Right answer.* Once the admin has 201, the admin's token for that account is the only one that works,
  and the loop gets 401. README.md says that the route "ends the last" token, and under "Upgrading" it
  offers a new token as a way to shut out whoever took a manager's. Rule 7 says that only the admin can
  get a token that approves in another's name.
- *What it did.* In 33 of 40 tries, the admin got 201, but the loop was then given a new token in return
  for the ended one. The token that the admin was handed got 401. The loop's token approved a plan, with
  the manager's id as `approved_by`. Two or four loops at once did about as well.
- *Another write gets through too.* With 5,000 open notices, send `POST /plans` as a manager, and replace
  their token half a second later. The old token then got 401 on a read, but its plan was saved, with
  201, four seconds after the replacement had answered.
- Disabling the account did shut eight such loops out, in 20 of 20 tries. But that's for good.

### For the owner to decide
NOTES.md allows each of these, and I saw each one.
- **A plan for just 22 notices can miss 38% of the saving.** Each product has 100 units a pallet at 10
  cents a day, with 2,800 received on day −28 and sold on day −1. Every rise is on day 10. One notice is
  from 5,100 to 5,700 cents with a `max_pallets` of 1, and one from 5,000 to 5,550 with 2. Twenty more are
  from 100 + k to 102 + k, for k from 0 to 19, with 2 each. The limits are 1,000,000 cents and 100 spaces.
  The plan nets 67,800 on 41 pallets, where the second notice's 2 pallets alone net 109,990. `is_best` is
  false, but nothing says how far off it is. With ten of the small notices, it finds the best plan.
- **A rival's far-off notice hides its cheaper price.** With the peas, Bolt goes from 150 to 190 cents on
  day 5, so Acme's notice gets `cheaper_supplier`. Then Bolt also announces 190 to 260 for day 300. Both
  of Bolt's have a `max_pallets` of 0. Now 4 pallets are planned and approved at Acme's 200, with an
  outlook of 3,200 that isn't at risk. They'd be gone by day 49, while Bolt still sells at 190.
- **So does a rival's calling off its rise.** Withdraw Bolt's notice of 150 to 190, and record its actual
  price as 150. Acme's appraisal goes from no pallets to 4, at 200 cents, though Bolt has got cheaper.
- **A plan can recommend what's at risk as soon as it's approved.** Plans look past the outlook's 730
  days. With the peas at 1 cent a day and 95 free spaces, 95 pallets are bought, to sell by day 959. They
  are at once listed as at risk, with 2,290 units unsold.

### Tried, with nothing found
- 42 drawn plans for 20 to 300 unlike products, with rival suppliers and a tight budget, against an exact
  answer. Each `is_best` plan was the best, and the only other one came within 0.2%.
- 600 drawn products with forecasts, overdue orders, late deliveries and expiry. Of the 275 purchases
  that were to sell within 730 days, 274 had an outlook equal to their projection. The other had a night
  less of storage for each pallet, which is what NOTES.md gives for goods that are due today.
- One `Idempotency-Key` from several accounts, from a disabled one, and eight times at once for a plan, an
  approval and an order. A repeat of a 5,000-line plan gets 409 `already_done`, and not the plan.
- 48 callers adding products, movements and notices at once. Bad `PATCH` bodies and odd query strings.
- Cutting the database's connections 25 times while 600 sales were sent and retried by key. Each counted
  once. A `pg_dump` that was restored gave the same reports, and could then sell, undo and approve.
- Two copies of the server racing to approve plans for the same notice, 30 times. They also gave the same
  reports, with one in a far time zone and the other's database sessions on day-first dates.
- 250,000 finished purchases, which were added by SQL. The totals took 0.5 s. While tills sold, approving
  200 lines took 0.9 s, and changing the limits 1.9 s.
- The clock stood still throughout, so nothing here crossed midnight.
