# Reviews

## 2027-01-09, at 7989eff (after undoing was added)
Days count from today, and "the peas" are README.md's product, history and notice.

### Bugs, worst first
**1. An undone receipt can still change a purchase's saving, and its verdict.**
- *Input.* With the peas, all on day 0 and in this order: enter a receipt of 200 with no `lot_id` by
  mistake, and undo it. Make a plan and approve its 4 pallets. Then 200 really come, and are entered
  with no `lot_id`. The purchase is delivered on day 10, and 10 sell on each of days 1 to 69.
- *Right answer.* What the same steps give without the slip and its undo: an outlook of 3,200 cents
  that isn't at risk, and in the end `paid`, with a net of 3,200. The ticket and rule 13 say that an
  undone movement counts for nothing in the savings. Rule 14 doesn't call for anything else, since the
  purchase was made after the undo, and so had no earlier report to keep.
- *What it did.* The 200 were listed and sold ahead of the purchase. Its outlook was −800 and at risk,
  and it ended as `did_not_pay`, with a net of −800. Nothing warned of it.
- It takes the same units and day as the slip, and an approval on that day. NOTES.md does say that such
  a lot gets its old place back, but in this order of events that line contradicts rule 13.

**2. The largest plan can take five times as long as README.md says.** This one is minor.
- *Input.* 5,000 products of 100 units a pallet and 1 cent a day, each with 30,000 received on day −60,
  29,000 sold on day −50, and a notice from 200 to 220 cents on day 10. The limits are 10^13 cents and
  50,000 spaces. Then `POST /plans`.
- *Right answer.* A plan in README.md's "2 to 5 seconds".
- *What it did.* Most tries took 12 to 25 seconds, nearly all of it the server's CPU time. Some tries of
  the very same input took under 4, so the machine plays a part. Every try returned a plan. It took 3
  seconds for 2,500 such notices, and 1 for 1,000.

### For the owner to decide
These look deliberate, and I saw each one.
- **A false `paid` stands while the floor is full.** In the ticket's case 2, approve 10 pallets of
  another product after the mistyped sale of 400. The undo gets 409 `no_space`, and the peas still show
  `paid` and 6,200. The 4 pallets never left, so the refusal frees no real space, and a manager has to
  allow 14 spaces where there are 10. This is NOTES.md's open question.
- **Undone movements can't always be entered again as one batch.** Enter a return of 5, and then a
  write-off that names its lot. Undo both. Sent together, they get 409 `no_such_lot`, though they're
  accepted one at a time. README.md tells clerks to enter the good movements again, and doesn't say this.
- **One movement through a copy of the old build is `too_old`,** so nothing before it can be undone for
  that product. That copy also refused a receipt as `out_of_order` because of an undone movement.
  README.md says to stop old copies, but nothing makes them stop.

### Tried, with nothing found
- 45 drawn histories of twin products, where one twin had 595 slips undone, and 1,446 movements undone
  and entered again. Their lots, appraisals, reports, outlooks and totals agreed after every step. No
  slip had the units of a real receipt, which leaves out bug 1. Movements were backdated, and the clock
  stood still. Only bug 1 and the `no_space` case were followed on a moving clock.
- Undoing as a stranger, twice, with a repeated or reused `Idempotency-Key`, and with odd ids.
- Eight callers recording and undoing on one product, and undos beside 16 busy tills (0.22 s at worst).
- Upgrading the previous build's database, and killing and restarting the server.
- Dates from year 0 to 9999, odd text, misspelled fields, bad cursors, and a clerk's indented full batch.
- Undoing a sale of 5,000 lots (0.4 s). With 5,000 products that each have 31 open lots and a full
  forecast: the purchases at risk (1.3 s), and approving 5,000 lines while tills sell (4 to 6 s, which
  held sales up for as long as 2 s).
