// Finds awards that gain at least 99% of the best possible, in a time that's bounded by the number
// of pallets alone.
//
// It decides one product at a time, and keeps each draft so far that no other makes needless. That
// would be exact, but the drafts could double with each pallet. So of those with the same spaces
// left and nearly the same gain, it only keeps the cheapest. Each product can then lose a little of
// the best gain, and all of them together no more than a hundredth.
import ./bidding { Award, Rivals }
import ./room { Room }

// The time grows with the cube of this, and a draft's picks take up to a bit for each pallet.
pub const max_pallets = 120

// An award that a product could have, and all that it costs and gains.
data Pick { award: Award, cost: Int, gain: Int }

// The picks that fit the room. The first is to buy nothing.
fn menu_of(rivals: Rivals, room: Room) -> List<Pick> {
  var menu: List<Pick> = [Pick { award: Award { bid: 0, pallets: 0 }, cost: 0, gain: 0 }]
  for at, bid in rivals {
    for pallets in 1..=min(bid.gains.size, room.pallets_at(bid.pallet_cost)) {
      (cost, gain) = (pallets * bid.pallet_cost, bid.gains[..pallets].sum())
      menu.push(Pick { award: Award { bid: at, pallets }, cost, gain })
    }
  }

  menu
}

// `picks` has a digit for each product so far, in the base of its menu's size.
data Draft { cents_left: Int, gain: Int, picks: i128 }

// Drafts with the same spaces left. Each gains less than the one before, and has more cents left.
type Drafts = List<Draft>

// Merges the two, and keeps only the cheapest draft in each band of gains.
fn merged(first: Drafts, second: Drafts, band: Int) -> Drafts {
  var kept = List<Draft>(), a = 0, b = 0
  while a < first.size or b < second.size {
    is_first = b == second.size or (a < first.size and first[a].gain >= second[b].gain)
    draft = if is_first { first[a] } else { second[b] }
    if is_first { a += 1 } else { b += 1 }

    if kept.last() is some(last) {
      if draft.cents_left <= last.cents_left { continue }
      if draft.gain / band == last.gain / band { _ = kept.pop() }
    }

    kept.push(draft)
  }

  kept
}

// Adds each pick to each draft that has room for it. The lists are indexed by the spaces left, of
// which no more count than the `pallets_to_come`.
fn extended(by_spaces: [Drafts], menu: [Pick], pallets_to_come: Size, band: Int) -> List<Drafts> {
  var next = List.filled(min(by_spaces.size, pallets_to_come + 1), List<Draft>())
  for spaces, drafts in by_spaces {
    for digit, pick in menu {
      if pick.award.pallets > spaces { continue }
      added = drafts.filter(draft => draft.cents_left >= pick.cost).map(draft => Draft {
        cents_left: draft.cents_left - pick.cost,
        gain: draft.gain + pick.gain,
        picks: draft.picks * menu.size + digit,
      })

      left = min(spaces - pick.award.pallets, pallets_to_come)
      next[left] = merged(next[left], added, band)
    }
  }

  next
}

// `known_gain` is that of any answer that fits. The higher it is, the less time this takes.
pub fn awards(products: [Rivals], room: Room, known_gain: Int) -> List<Award> {
  menus = products.map(rivals => menu_of(rivals, room))
  undecided = menus.filter(menu => menu.size > 1)
  var pallets_to_come = undecided.sum(menu => menu.size - 1)
  var by_spaces = List.filled(min(room.spaces, pallets_to_come) + 1, List<Draft>())
  by_spaces[by_spaces.size - 1].push(Draft { cents_left: room.cents, gain: 0, picks: 0 })

  // This is never above the best gain, which bounds what's lost. No new draft gains over twice as
  // much, which bounds how many bands there are.
  var reached = known_gain
  for menu in undecided {
    for pick in menu { reached = max(reached, pick.gain) }
    for drafts in by_spaces { reached = max(reached, drafts.first()?.gain else 0) }
    pallets_to_come -= menu.size - 1
    by_spaces =
      extended(by_spaces, menu, pallets_to_come, band: reached / (100 * undecided.size) + 1)
  }

  topped_up(picks_of(by_spaces[0][0], menus), menus, room).map(pick => pick.award)
}

fn picks_of(draft: Draft, menus: [List<Pick>]) -> List<Pick> {
  var picks = List<Pick>(), digits = draft.picks
  for _, menu in reverse menus {
    picks.push(menu[Int(digits % menu.size)])
    digits /= menu.size
  }

  picks.reversed()
}

// A pallet that gains less than a band may have been dropped, though there's room for it.
fn topped_up(take picks: List<Pick>, menus: [List<Pick>], room: Room) -> List<Pick> {
  var cents = room.cents - picks.sum(pick => pick.cost)
  var spaces = room.spaces - picks.sum(pick => pick.award.pallets)
  for at, menu in menus {
    for pick in menu {
      (cost, pallets) = (pick.cost - picks[at].cost, pick.award.pallets - picks[at].award.pallets)
      if pick.gain > picks[at].gain and cost <= cents and pallets <= spaces {
        picks[at] = pick
        cents -= cost
        spaces -= pallets
      }
    }
  }

  picks
}
