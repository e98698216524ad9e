// The money and the pallet spaces that are still free.
import json { Json }
import ./amounts { BudgetCents, Spaces }

pub data Room is Json { cents: BudgetCents, spaces: Spaces }

// How many pallets would fit that each cost this much.
pub fn Room.pallets_at(self, cost: Int) -> Size { min(@spaces, @cents / cost) }

pub fn Room.less(self, pallets: Size, cost: Int) -> Room {
  Room { cents: @cents - pallets * cost, spaces: @spaces - pallets }
}

pub data Need { pallets: Size, pallet_cost: Size }

pub type Shortage = money | space

// Returns what there isn't enough of to meet all of `needs` together.
pub fn Room.shortage(self, needs: [Need]) -> Shortage? {
  claim (result is none)
    == (needs.sum(need => need.pallets * need.pallet_cost) <= @cents
      and needs.sum(need => need.pallets) <= @spaces)

  if needs.sum(need => i128(need.pallets) * need.pallet_cost) > @cents { return :money }
  if needs.sum(need => i128(need.pallets)) > @spaces { return :space }
  none
}

test "a room can be filled exactly, and no further" {
  needs = [Need { pallets: 2, pallet_cost: 30 }, Need { pallets: 1, pallet_cost: 40 }]
  expect Room { cents: 100, spaces: 3 }.shortage(needs) is none
  expect Room { cents: 99, spaces: 3 }.shortage(needs) == :money
  expect Room { cents: 100, spaces: 2 }.shortage(needs) == :space
}
