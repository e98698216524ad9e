// Decides how many pallets to buy under each open notice.
import json { Json }
import sql { Row }
import time { Date }
import ./appraisals { Prospect }
import ./appraiser { Limit, have_sold_by, pays_if_sold_on }
import ./bidding { Award, Bid, Rivals }
import ./room { Need, Room, Shortage }
import ./sharing

// What to buy under one notice. `limited_by` says why no more than `worthwhile_pallets` are worth
// buying. If `pallets` is fewer, the money or the space went to another notice or wasn't there.
pub data Line {
  notice_id: Int,
  product_id: Int,
  worthwhile_pallets: Size,
  worthwhile_without_forecast: Size,
  limited_by: Limit,
  pallets: Size,
  cost_cents: Int,
  saving_cents: Int,
  holding_cents: Int,
  sold_out_on: Date?,
}

pub Line is Row
pub Line is Json { writes_null = true }

// Whether a buyer can trust the line: it's at the offer's prices, no other supplier is as cheap,
// and even its last pallet sells while it's fresh and saves more than it costs to hold.
pub spec fn Line.is_sound_for(self, prospect: Prospect) -> Bool {
  opaque
  offer = prospect.offer
  @notice_id == prospect.notice_id
    and @product_id == prospect.product_id
    and @pallets <= offer.pallets
    and @cost_cents == @pallets * (offer.old_price * offer.units_per_pallet)
    and @saving_cents == @pallets * (offer.unit_saving() * offer.units_per_pallet)
    and if @sold_out_on is some(day) {
      @pallets > 0
        and (offer.other_price is not some(other) or offer.old_price < other)
        and @saving_cents > @holding_cents
        and have_sold_by(day, @pallets, offer, prospect.ahead, prospect.demand, prospect.today)
        and pays_if_sold_on(day, offer)
    } else {
      @pallets == 0 and @holding_cents == 0
    }
}

// Returns none unless that many pallets are all worth buying.
pub fn line_for(prospect: Prospect, pallets: Size) -> Line? {
  claim (result is not none) == (pallets <= prospect.appraise().pallets.size)
  claim if result is some(line) {
    line.pallets == pallets
      and line.cost_cents == pallets * prospect.offer.old_price * prospect.offer.units_per_pallet
  }

  claim if result is some(line) { line.is_sound_for(prospect) }
  claim if result is some(line) {
    line.holding_cents == prospect.appraise().pallets[..pallets].sum(each => each.holding_cents)
  }

  claim if result is some(line) and prospect.worthwhile_without_forecast() returns count {
    line.worthwhile_without_forecast == count
  }

  appraisal = prospect.appraise()
  if pallets > appraisal.pallets.size { return none }

  bought = appraisal.pallets[..pallets]
  Line {
    notice_id: prospect.notice_id,
    product_id: prospect.product_id,
    worthwhile_pallets: appraisal.pallets.size,
    worthwhile_without_forecast: if prospect.demand.is_steady() {
      appraisal.pallets.size
    } else {
      prospect.worthwhile_without_forecast()
    },
    limited_by: appraisal.limited_by,
    pallets,
    cost_cents: pallets * prospect.offer.pallet_cost(),
    saving_cents: bought.sum(pallet => pallet.saving_cents),
    holding_cents: bought.sum(pallet => pallet.holding_cents),
    sold_out_on: bought.last()?.sold_out_on,
  }
}

pub data Recommendation { lines: List<Line>, is_best: Bool }

fn bid_of(prospect: Prospect) -> Bid {
  claim result.pallet_cost == prospect.offer.old_price * prospect.offer.units_per_pallet

  gains = prospect.appraise().pallets.map(pallet => pallet.gain())
  Bid { pallet_cost: prospect.offer.pallet_cost(), gains }
}

fn grouped_by_product(prospects: [Prospect]) -> List<List<Prospect>> {
  claim every prospect in prospects {
    any group in result { group.has(prospect) }
  }

  claim every group in result {
    group.size > 0 and every prospect in group {
      prospects.has(prospect) and prospect.product_id == group[0].product_id
    }
  }

  claim every a in 0..result.size {
    every b in 0..a { result[a][0].product_id != result[b][0].product_id }
  }

  prospects.group_by(prospect => prospect.product_id).values()
}

// Returns a line for each of one product's prospects. Only the one that won has any pallets.
fn awarded_lines(rivals: [Prospect], award: Award) -> List<Line> {
  require award.bid < rivals.size
  claim result.size == rivals.size
  claim every at, line in result {
    line.is_sound_for(rivals[at]) and line.product_id == rivals[at].product_id
  }

  claim every at, line in result { at == award.bid or line.pallets == 0 }
  claim result.sum(line => line.pallets) == award.pallets
  claim result.sum(line => line.cost_cents) == award.pallets * rivals[award.bid].offer.pallet_cost()

  var lines = List<Line>()
  for at, prospect in rivals {
    invariant lines.size == at
    invariant lines.sum(line => line.pallets) == if at > award.bid { award.pallets } else { 0 }
    invariant lines.sum(line => line.cost_cents)
      == if at > award.bid { award.pallets * rivals[award.bid].offer.pallet_cost() } else { 0 }

    pallets = if at == award.bid { award.pallets } else { 0 }
    lines.push(line_for(prospect, pallets) else panic("only worthwhile pallets were bid"))
  }

  lines
}

spec fn buy_each_product_once(lines: [Line]) -> Bool {
  every at, line in lines {
    every earlier in lines[..at] {
      line.pallets == 0 or earlier.pallets == 0 or line.product_id != earlier.product_id
    }
  }
}

// Returns a line for each prospect, grouped by product.
pub fn recommend(prospects: [Prospect], room: Room) -> Recommendation {
  claim every line in result.lines {
    any prospect in prospects { line.is_sound_for(prospect) }
  }

  claim every prospect in prospects {
    any line in result.lines { line.is_sound_for(prospect) }
  }

  claim result.lines.sum(line => line.cost_cents) <= room.cents
  claim result.lines.sum(line => line.pallets) <= room.spaces

  // No two lines count on the same sales.
  claim buy_each_product_once(result.lines)

  by_product = grouped_by_product(prospects)
  bids: List<Rivals> = by_product.map(rivals => rivals.map(bid_of))
  shares = sharing.share(bids, room)

  var lines = List<Line>()
  for product, award in shares.awards {
    invariant every line in lines {
      any prospect in prospects { line.is_sound_for(prospect) }
    }

    invariant every group in by_product[..product] {
      every prospect in group {
        any line in lines { line.is_sound_for(prospect) }
      }
    }

    invariant lines.sum(line => line.pallets) == shares.awards[..product].sum(each => each.pallets)
    invariant lines.sum(line => line.cost_cents) == range_list(0, product).sum(at => {
      shares.awards[at].pallets * bids[at][shares.awards[at].bid].pallet_cost
    })

    invariant every line in lines {
      every group in by_product[product..] { line.product_id != group[0].product_id }
    }

    invariant buy_each_product_once(lines)

    lines.append(awarded_lines(by_product[product], award))
  }

  Recommendation { lines, is_best: shares.is_best }
}

pub data Choice { prospect: Prospect, pallets: Size }

pub type Refusal = not_worthwhile(notice_id: Int) | short_of(Shortage)

// Decides whether all of the choices may be bought together, and returns a line for each if so.
pub fn confirm(choices: [Choice], room: Room) -> List<Line> {
  claim succeeds
    == (choices.all(choice => choice.pallets <= choice.prospect.appraise().pallets.size)
      and choices.sum(choice => choice.pallets) <= room.spaces
      and choices.sum(choice => {
        choice.pallets * (choice.prospect.offer.old_price * choice.prospect.offer.units_per_pallet)
      }) <= room.cents)

  claim if succeeds {
    result.size == choices.size and every at, line in result {
      line.pallets == choices[at].pallets and line.is_sound_for(choices[at].prospect)
    }
  }

  claim if succeeds {
    result.sum(line => line.cost_cents) <= room.cents
      and result.sum(line => line.pallets) <= room.spaces
  }

  var lines = List<Line>()
  for choice in choices {
    lines.push(
      line_for(choice.prospect, choice.pallets)
        else fail Refusal.not_worthwhile(choice.prospect.notice_id)
    )
  }

  needs = choices.map(choice => Need {
    pallets: choice.pallets,
    pallet_cost: choice.prospect.offer.pallet_cost(),
  })

  if room.shortage(needs) is some(shortage) { fail Refusal.short_of(shortage) }
  lines
}
