// Works out how a purchase would end if the demand came true and nothing more were ordered.
import json { Json }
import time { Date, days_between }
import ./amounts { UnitsPerPallet }
import ./demand { Demand }
import ./lots { Lot }
import ./outcome { Terms }

const horizon_days = 730

fn days_after(today: Date, days: Int) -> Date {
  today.plus_days(days) else panic("today isn't near the end of the calendar")
}

// A day to come, and the ticks of its demand that no lot has met yet.
data Day { date: Date, unmet: Int }

// A lot as it would stand on the last day. `met` has the ticks of demand that it would meet on each
// day from tomorrow, for as long as it's open.
pub data Ending { lot: Lot, met: ProofOnly<List<Int>> }

spec fn Ending.met_at(self, at: Int) -> Int { @met.get(at) else 0 }

// Whether each unit that it sells has demand behind it, on a day when it could be sold.
spec fn sells_fairly(start: Lot, end: Lot, met: [Int], per_unit: Int, today: Date) -> Bool {
  0 <= (end.sold - start.sold) * per_unit <= met.sum()
    and end.sold_early == start.sold_early
    and end.sold_expired == start.sold_expired
    // Until the rest is due, it only has what's on hand now.
    and met.first_items(max(days_between(today, start.due_on) - 1, 0)).sum()
      <= start.on_hand * per_unit
    and every at, ticks in met {
      ticks == 0
        or (ticks > 0
          and (start.expires_on is not some(expiry) or at + 1 < days_between(today, expiry))
          and (start.rises_on is not some(rise) or at + 1 >= days_between(today, rise)))
    }
}

// Plays one day of a lot, and returns how many ticks of the day's demand it met. `part_sold` is the
// ticks that have gone of its next unit, which is still on hand.
fn play_day(
  edit lot: Lot,
  edit part_sold: Int,
  day: Day,
  per_unit: Int,
  per_pallet: UnitsPerPallet,
) -> Int {
  proved require 0 <= part_sold < per_unit and day.unmet >= 0
  claim 0 <= part_sold < per_unit and 0 <= result <= day.unmet
  claim (lot.sold - old lot.sold) * per_unit + part_sold == old part_sold + result

  // Another server's clock may be ahead of this one's.
  if day.date < lot.counted_on { return 0 }

  if lot.awaited > 0 and lot.due_on <= day.date { lot.receive(lot.awaited, day.date, per_pallet) }
  if lot.on_hand == 0 { return 0 }
  if lot.has_expired(day.date) {
    lot.remove(:write_off, lot.on_hand, day.date, per_pallet)
    return 0
  }

  if day.unmet == 0 or lot.is_before_rise(day.date) { return 0 }
  ticks = min(day.unmet, lot.on_hand * per_unit - part_sold)
  lot.remove(:sale, (part_sold + ticks) / per_unit, day.date, per_pallet)
  part_sold = (part_sold + ticks) % per_unit
  ticks
}

// Plays one lot through the days, and takes what it sells out of their demand.
fn play_lot(
  start: Lot,
  edit days: List<Day>,
  per_unit: Int,
  per_pallet: UnitsPerPallet,
  today: ProofOnly<Date>,
) -> Ending {
  proved require per_unit >= 1
  proved require every at, day in days {
    days_between(today, day.date) == at + 1 and day.unmet >= 0
  }

  claim sells_fairly(start, result.lot, result.met, per_unit, today)
  claim result.met.size <= days.size
  claim days.size == (old days).size and every at, day in days {
    day.date == (old days)[at].date and 0 <= day.unmet == (old days)[at].unmet - result.met_at(at)
  }

  var lot = copy start, part_sold = 0
  spec var met: [Int] = []
  for at in 0..days.size {
    invariant met.size == at and days.size == (old days).size
    invariant 0 <= part_sold < per_unit and lot.sold >= start.sold
    invariant (lot.sold - start.sold) * per_unit + part_sold == met.sum()
    invariant (lot.due_on, lot.rises_on, lot.expires_on)
      == (start.due_on, start.rises_on, start.expires_on)
    invariant if at < days_between(today, start.due_on) {
      lot.awaited == start.awaited
        and met.sum() <= start.on_hand * per_unit
        and lot.on_hand + lot.sold <= start.on_hand + start.sold
    }

    invariant sells_fairly(start, lot, met, per_unit, today)
    invariant every i, day in days {
      day.date == (old days)[i].date and 0 <= day.unmet == (old days)[i].unmet - (met.get(i) else 0)
    }

    if not lot.is_open() { break }
    ticks = play_day(edit lot, edit part_sold, days[at], per_unit, per_pallet)
    days[at].unmet -= ticks
    spec met = met + [ticks]
  }

  Ending { lot, met: proof_only(met) }
}

// Returns an ending for each of a product's lots. `queue` is in the order that they were placed.
// What a lot sells doesn't depend on those behind it, so each is played to its end in turn, on the
// demand that those before it left.
pub fn play(queue: [Lot], demand: Demand, per_pallet: UnitsPerPallet, today: Date) -> List<Ending> {
  // No unit sells that has expired or hasn't come, or that's waiting for its rise.
  claim result.size == queue.size and every at, ending in result {
    sells_fairly(queue[at], ending.lot, ending.met, demand.ticks_per_unit(), today)
      and ending.met.size <= horizon_days
  }

  // No demand is counted twice.
  claim every at in 0..horizon_days { result.sum(ending => ending.met_at(at)) <= demand.on(at + 1) }

  var days = List.filled_by(horizon_days, at => {
    Day { date: days_after(today, at + 1), unmet: demand.ticks_on(at + 1) }
  })

  var endings = List<Ending>()
  for lot in queue {
    invariant every at, day in days {
      days_between(today, day.date) == at + 1
        and 0 <= day.unmet == demand.on(at + 1) - endings.sum(ending => ending.met_at(at))
    }

    endings.push(play_lot(lot, edit days, demand.ticks_per_unit(), per_pallet, proof_only(today)))
  }

  endings
}

pub data Outlook { units_unsold: Int, sold_out_on: Date?, net_cents: Int, is_at_risk: Bool }
pub Outlook is Json { writes_null = true }

// `ending` is the lot that `play` made of `lot`.
pub fn Outlook.of(lot: Lot, ending: Lot, terms: Terms, today: Date) -> Outlook {
  units_unsold = lot.on_hand + lot.awaited - (ending.sold - lot.sold)
  net_cents = outcome.achieved(ending, terms, days_after(today, horizon_days)).net_cents
  Outlook {
    units_unsold,
    sold_out_on: if units_unsold == 0 { ending.counted_on } else { none },
    net_cents,
    is_at_risk: units_unsold > 0 or net_cents <= 0,
  }
}
