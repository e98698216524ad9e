import random

fn bid(pallet_cost: Int, gains: [Int]) -> Bid { Bid { pallet_cost, gains } }

fn pallets(products: [Rivals], cents: Int, spaces: Int) -> List<Int> {
  share(products, Room { cents, spaces }).awards.map(award => Int(award.pallets))
}

test "short money goes to the most gain for a cent, and short space to the most for a pallet" {
  products: List<Rivals> = [[bid(10, [8, 7, 6])], [bid(100, [30, 20, 10])]]
  expect pallets(products, 1_000, 10) == [3, 3]
  expect pallets(products, 130, 10) == [3, 1]
  expect pallets(products, 1_000, 4) == [1, 3]
  expect pallets(products, 0, 10) == [0, 0] and pallets(products, 1_000, 0) == [0, 0]
}

test "only one of a product's bids wins" {
  products: List<Rivals> = [[bid(10, [5, 4]), bid(10, [9, 1]), bid(10, [])]]
  expect share(products, Room { cents: 1_000, spaces: 10 }).awards == [Award { bid: 1, pallets: 2 }]
}

test "equal bids share evenly" {
  products: List<Rivals> = List.filled(200, [bid(10, [100, 50])])
  shared = pallets(products, 3_000, 1_000)
  expect shared.sum() == 300 and shared.all(count => count >= 1)
}

test "the check refuses too many pallets, too much money and too much space" {
  products: List<Rivals> = [[bid(10, [5, 4])]]
  two = [Award { bid: 0, pallets: 2 }]
  expect is_allowed(products, two, Room { cents: 20, spaces: 2 })
  expect not is_allowed(products, two, Room { cents: 19, spaces: 2 })
  expect not is_allowed(products, two, Room { cents: 20, spaces: 1 })
  expect not is_allowed(products, [Award { bid: 0, pallets: 3 }], Room { cents: 99, spaces: 9 })
}

fn total_gain(products: [Rivals], shares: Shares) -> Int {
  var total = 0
  for at, award in shares.awards {
    total += products[at][award.bid].gains[..award.pallets].sum()
  }

  total
}

test "the search passes over the best ratio to fill the budget, unless it's large and cut short" {
  (offered, gain_if_cut_short) = each((121, 66), (120, 100))
  too_dear = bid(101, List.filled(offered - 3, 1))
  products: List<Rivals> = [[bid(60, [66])], [bid(50, [50, 50])], [too_dear]]
  room = Room { cents: 100, spaces: 10 }
  (full, cut_short) = (share(products, room), share(products, room, max_steps: 0))
  expect total_gain(products, full) == 100 and full.is_best
  expect total_gain(products, cut_short) == gain_if_cut_short and not cut_short.is_best
}

test "like products don't all take a small bid, and leave the room empty" {
  products: List<Rivals> = List.filled(100, [bid(10, [100]), bid(10, [60, 60, 60, 60, 60])])
  shares = share(products, Room { cents: 100_000, spaces: 300 })
  expect total_gain(products, shares) >= 49 * 100 + 49 * 300
}

test "one range of like products doesn't take all the space, and leave the money unspent" {
  cheap: List<Rivals> = List.filled(100, [bid(10, [60])])
  products = cheap + List.filled(100, [bid(100, [150])])
  shares = share(products, Room { cents: 5_500, spaces: 100 })
  expect total_gain(products, shares) >= 49 * 60 + 49 * 150
}

fn best_by_trying_everything(products: [Rivals], cents: Int, spaces: Int) -> Int {
  rivals = products.first() else return 0
  var best = 0
  for offered in rivals {
    for count in 0..=min(offered.gains.size, spaces) {
      cost = count * offered.pallet_cost
      if cost > cents { break }
      rest = best_by_trying_everything(products[1..], cents - cost, spaces - count)
      best = max(best, offered.gains[..count].sum() + rest)
    }
  }

  best
}

// Each pallet gains a little less than the one before.
fn random_products(
  edit rng: random.Rng,
  count: Size,
  max_pallets: Int,
  scale: Int,
) -> List<Rivals> {
  List.filled_by(count, _ => List.filled_by(1 + rng.below(4) / 3, _ => {
    (first, drop) = (1 + rng.below(scale), rng.below(scale / max_pallets + 2))
    gains = List.filled_by(rng.below(max_pallets + 1), at => first - at * drop)
    bid(1 + rng.below(10 * scale), gains.filter(gain => gain > 0))
  }))
}

test "it gains as much as trying everything does" (seed: u32, is_large: Bool) {
  var rng = random.new(seed)
  scale = if is_large { 100_000_000 } else { 10 }
  products = random_products(edit rng, rng.below(7), 4, scale)
  room = Room { cents: rng.below(50 * scale), spaces: rng.below(12) }
  shares = share(products, room)
  expect shares.is_best
  expect total_gain(products, shares)
    == best_by_trying_everything(products, room.cents, room.spaces)
}

// ## Searches that are cut short

// A product's bids, in which a pallet gains just what the money and space that it takes are worth,
// and the first gains `bonus` more.
fn bids_at_par(edit rng: random.Rng, per_cent: Int, per_space: Int, bonus: Int) -> Rivals {
  List.filled_by(1 + rng.below(3), _ => {
    cost = 1 + rng.below(100)
    par = per_cent * cost + per_space
    bid(cost, List.filled_by(rng.below(6), at => if at == 0 { par + bonus } else { par }))
  })
}

// A plan is drawn first, and given just the room that it needs. It takes every bonus, and the rest
// of its gain is what that room is worth, so no plan is better.
test "with no search at all, ranges of like products gain nearly the most" (seed: u32) {
  var rng = random.new(seed)
  (per_cent, per_space) = [(0, 50), (2, 0), (1, 50), (3, 20)][rng.below(4)]
  var products = List<Rivals>(), cents = 0, spaces = 0, best = 0
  for _ in 0..1 + rng.below(3) {
    bonus = 40 * rng.below(2)
    rivals = bids_at_par(edit rng, per_cent, per_space, bonus)
    products.grow_by(100, rivals)

    offered = rivals.filter(each => not each.gains.is_empty())
    for _ in 0..100 {
      chosen = rng.choice(offered) else break
      count = rng.between(if bonus > 0 { 1 } else { 0 }, chosen.gains.size)
      cents += count * chosen.pallet_cost
      spaces += count
      best += chosen.gains[..count].sum()
    }
  }

  // It may be 1% short, and leave a gap at each of the two limits that one more bid would overfill.
  largest = products.flat_map(rivals => rivals.map(each => each.gains.sum())).max() else 0
  gain = total_gain(products, share(products, Room { cents, spaces }, max_steps: 0))
  expect best * 99 / 100 - 2 * largest <= gain <= best
}

// ## Plans of up to 120 pallets

test "pallets that gain next to nothing are still bought if there's room for them" {
  dear: List<Rivals> = [[bid(6_000, [6_600_000])], [bid(5_000, [5_000_000, 5_000_000])]]
  products = dear + List.filled(10, [bid(1, [1])])
  shares = share(products, Room { cents: 10_007, spaces: 100 }, max_steps: 0)
  expect total_gain(products, shares) == 10_000_007
}

// `most[spaces][cents]` is the best gain, from the products so far, that fits in that much room.
fn best_by_table(products: [Rivals], room: Room) -> Int {
  var most = List.filled(room.spaces + 1, List.filled(room.cents + 1, 0))
  for rivals in products {
    before = copy most
    for offered in rivals {
      for count in 1..=offered.gains.size {
        (cost, gain) = (count * offered.pallet_cost, offered.gains[..count].sum())
        for spaces in count..=room.spaces {
          for cents in cost..=room.cents {
            most[spaces][cents] =
              max(most[spaces][cents], before[spaces - count][cents - cost] + gain)
          }
        }
      }
    }
  }

  most[room.spaces][room.cents]
}

// Costs are in thousands of cents, which keeps the table small, and gains are in cents.
fn rising_bid(edit rng: random.Rng, cost: Int, per_mille: Int) -> Bid {
  bid(cost, List.filled_by(rng.between(1, 3), at => cost * per_mille - 10 * at))
}

// The search may run out at any point, so these give it few steps or none.
fn expect_near_best(products: [Rivals], room: Room, best: Int, edit rng: random.Rng) {
  shares = share(products, room, max_steps: [0, 1_000, 100_000][rng.below(3)])
  gain = total_gain(products, shares)
  expect 99 * best <= 100 * gain and gain <= best
  expect gain == best or not shares.is_best

  // The search often does well enough to hide a poor second answer.
  near = near_best.awards(products, room, known_gain: best * rng.below(2))
  expect is_allowed(products, near, room) and 99 * best <= 100 * gain_of(products, near)
}

test "a few dear offers among cheap ones gain 99% of the best" (seed: u32) {
  set_time_limit(5m)
  var rng = random.new(seed)
  var bids = List<Bid>()
  for _ in 0..rng.between(2, 5) {
    bids.push(rising_bid(edit rng, rng.between(200, 600), rng.between(80, 130)))
  }

  for _ in 0..rng.between(15, 35) {
    bids.push(rising_bid(edit rng, rng.between(8, 30), rng.between(5, 50)))
  }

  // Some of them are for the same product.
  var products = List<Rivals>()
  for offered in bids {
    if not products.is_empty() and rng.below(6) == 0 {
      at = rng.below(products.size)
      products[at] = products[at] + [offered]
    } else {
      products.push([offered])
    }
  }

  room = Room { cents: rng.between(700, 2_000), spaces: [3, 10, 30, 100][rng.below(4)] }
  expect_near_best(products, room, best_by_table(products, room), edit rng)
}

// Each pallet gains just what its money and space are worth, so none stands out, and a plan that
// fills the room is the best. One is drawn first, and given just the room that it needs.
test "120 pallets of any prices gain 99% of the best" (seed: u32) {
  set_time_limit(5m)
  var rng = random.new(seed)
  (dearest, tallest) = (10.pow(rng.between(1, 10)), [1, 3, 40][rng.below(3)])
  (per_space, one_dear_in) = (dearest * rng.below(2), [1, 4, 20][rng.below(3)])
  var products = List<Rivals>(), unoffered = 120, cents = 0, spaces = 0
  while unoffered > 0 {
    cost = rng.between(1, if rng.below(one_dear_in) == 0 { dearest } else { 1 + dearest / 500 })
    height = rng.between(1, min(tallest, unoffered))
    products.push([bid(cost, List.filled(height, cost + per_space))])
    unoffered -= height

    count = rng.between(0, height)
    cents += count * cost
    spaces += count
  }

  expect_near_best(products, Room { cents, spaces }, cents + spaces * per_space, edit rng)
}

// The poor bids come first, so they'd take any room that was left for the good ones.
test "many small gains aren't lost one at a time" {
  small_gain = each(60, 200, 900)
  poor: List<Rivals> = List.filled(59, [bid(10, [1])])
  good: List<Rivals> = List.filled(60, [bid(11, [small_gain])])
  dear: List<Rivals> = [[bid(100_000, [1_000_000])]]
  products = dear + poor + good
  awards = near_best.awards(products, Room { cents: 100_000 + 60 * 11, spaces: 61 }, 0)
  expect 100 * gain_of(products, awards) >= 99 * (1_000_000 + 60 * small_gain)
}
