# Notes

## Open questions
SPEC.md is silent on these. Each has the answer that the service uses until the owner gives another.

- **Does the budget renew?** No. It's one running total, which a manager raises to allow more.
  Selling the goods doesn't refill it, but canceling undelivered units does.
- **Who says how many spaces are free?** A manager sets how many spaces are left over for buying
  ahead, after ordinary stock. An approved pallet takes one until its last unit has gone.
- **Does holding cost include interest?** Only if it's put in the product's daily storage cost.

## Rules that must always hold
1. I'm never told to buy a pallet that costs as much to hold as it saves.
2. I'm never told to buy a pallet that isn't expected to sell before it expires.
3. What I already hold or have ordered is counted as selling before any extra pallet.
4. Approved purchases never exceed my budget, by even a cent, or my free pallet spaces.
5. Nothing is bought until a manager approves it, and no plan is bought twice.
6. Every unit is accounted for once, and only a unit that was really sold counts as a saving.
