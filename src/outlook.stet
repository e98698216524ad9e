// Works out how a purchase would end if the demand came true and nothing more were ordered.
import json { Json }
import time { Date, days_between }
import ./amounts { UnitsPerPallet }
import ./demand { Demand }
import ./lots { Lot }
import ./outcome { Terms }

const horizon_days = 730

fn days_after(today: Date, days: Int) -> Date {
  today.plus_days(days) else panic("today isn't near the end of the calendar")
}

// A day to come, and the ticks of its demand that no lot has met yet.
data Day { date: Date, unmet: Int }

// Plays one lot through the days, and takes what it sells out of their demand.
fn play_lot(start: Lot, edit days: List<Day>, per_unit: Int, per_pallet: UnitsPerPallet) -> Lot {
  var lot = copy start
  var part_sold = 0  // The ticks that have gone of the next unit, which is still on hand.
  for edit day in days {
    if not lot.is_open() { break }

    // Another server's clock may be ahead of this one's.
    if day.date < lot.counted_on { continue }

    if lot.awaited > 0 and lot.due_on <= day.date { lot.receive(lot.awaited, day.date, per_pallet) }
    if lot.has_expired(day.date) {
      lot.remove(:write_off, lot.on_hand, day.date, per_pallet)
    } else if day.unmet > 0 and not lot.is_before_rise(day.date) {
      ticks = min(day.unmet, lot.on_hand * per_unit - part_sold)
      day.unmet -= ticks
      lot.remove(:sale, (part_sold + ticks) / per_unit, day.date, per_pallet)
      part_sold = (part_sold + ticks) % per_unit
    }
  }

  lot
}

// Returns each of a product's lots as it would stand on the last day. `queue` is in the order that
// they were placed. What a lot sells doesn't depend on those behind it, so each is played to its
// end in turn, on the demand that those before it left.
pub fn play(queue: [Lot], demand: Demand, per_pallet: UnitsPerPallet, today: Date) -> List<Lot> {
  var days = List.filled_by(horizon_days, at => {
    Day { date: days_after(today, at + 1), unmet: demand.ticks_on(at + 1) }
  })

  var endings = List<Lot>()
  for lot in queue {
    endings.push(play_lot(lot, edit days, demand.ticks_per_unit(), per_pallet))
  }

  endings
}

pub data Outlook { units_unsold: Int, sold_out_on: Date?, net_cents: Int, is_at_risk: Bool }
pub Outlook is Json { writes_null = true }

// `ending` is what `play` made of `lot`.
pub fn Outlook.of(lot: Lot, ending: Lot, terms: Terms, today: Date) -> Outlook {
  units_unsold = lot.on_hand + lot.awaited - (ending.sold - lot.sold)
  net_cents = outcome.achieved(ending, terms, days_after(today, horizon_days)).net_cents
  Outlook {
    units_unsold,
    sold_out_on: if units_unsold == 0 { ending.counted_on } else { none },
    net_cents,
    is_at_risk: units_unsold > 0 or net_cents <= 0,
  }
}
