// Decides how many pallets to buy under each open notice.
import json { Json }
import sql { Row }
import time { Date }
import ./appraisals { Prospect }
import ./forecast { Limit }
import ./room { Need, Room, Shortage }
import ./sharing { Bid, Rivals }

// What to buy under one notice. `limited_by` says why no more than `worthwhile_pallets` are worth
// buying. If `pallets` is fewer, the money or the space went to another notice or wasn't there.
pub data Line {
  notice_id: Int,
  product_id: Int,
  worthwhile_pallets: Size,
  limited_by: Limit,
  pallets: Size,
  cost_cents: Int,
  saving_cents: Int,
  holding_cents: Int,
  sold_out_on: Date?,
}

pub Line is Row
pub Line is Json { writes_null = true }

// Returns none unless that many pallets are all worth buying.
pub fn line_for(prospect: Prospect, pallets: Size) -> Line? {
  claim (result is not none) == (pallets <= prospect.appraise().pallets.size)
  claim if result is some(line) {
    line.pallets == pallets
      and line.cost_cents == pallets * prospect.offer.old_price * prospect.offer.units_per_pallet
  }

  appraisal = prospect.appraise()
  if pallets > appraisal.pallets.size { return none }

  bought = appraisal.pallets[..pallets]
  Line {
    notice_id: prospect.notice_id,
    product_id: prospect.product_id,
    worthwhile_pallets: appraisal.pallets.size,
    limited_by: appraisal.limited_by,
    pallets,
    cost_cents: pallets * prospect.offer.pallet_cost(),
    saving_cents: bought.sum(pallet => pallet.saving_cents),
    holding_cents: bought.sum(pallet => pallet.holding_cents),
    sold_out_on: bought.last()?.sold_out_on,
  }
}

pub data Recommendation { lines: List<Line>, is_best: Bool }

fn bid_of(prospect: Prospect) -> Bid {
  gains = prospect.appraise().pallets.map(pallet => pallet.gain())
  Bid { pallet_cost: prospect.offer.pallet_cost(), gains }
}

// Returns a line for each prospect, grouped by product.
pub fn recommend(prospects: [Prospect], room: Room) -> Recommendation {
  by_product = prospects.group_by(prospect => prospect.product_id).values()
  bids: List<Rivals> = by_product.map(rivals => rivals.map(bid_of))
  shares = sharing.share(bids, room)

  var lines = List<Line>()
  for product, award in shares.awards {
    for at, prospect in by_product[product] {
      pallets = if at == award.bid { award.pallets } else { 0 }
      lines.push(line_for(prospect, pallets) else panic("only worthwhile pallets were bid"))
    }
  }

  Recommendation { lines, is_best: shares.is_best }
}

pub data Choice { prospect: Prospect, pallets: Size }

pub type Refusal = not_worthwhile(notice_id: Int) | short_of(Shortage)

// Decides whether all of the choices may be bought together, and returns a line for each if so.
pub fn confirm(choices: [Choice], room: Room) -> List<Line> {
  claim succeeds
    == (choices.all(choice => choice.pallets <= choice.prospect.appraise().pallets.size)
      and choices.sum(choice => choice.pallets) <= room.spaces
      and choices.sum(choice => {
        choice.pallets * (choice.prospect.offer.old_price * choice.prospect.offer.units_per_pallet)
      }) <= room.cents)

  var lines = List<Line>()
  for choice in choices {
    lines.push(
      line_for(choice.prospect, choice.pallets)
        else fail Refusal.not_worthwhile(choice.prospect.notice_id)
    )
  }

  needs = choices.map(choice => Need {
    pallets: choice.pallets,
    pallet_cost: choice.prospect.offer.pallet_cost(),
  })

  if room.shortage(needs) is some(shortage) { fail Refusal.short_of(shortage) }
  lines
}
