// Shares the budget and the floor space among competing offers, for the greatest total gain.
//
// That's a knapsack problem with two limits. It's solved by charging rent for each cent and each
// space (a Lagrangian relaxation). The rents rank the pallets for a quick answer, and give a
// ceiling on the gain, which lets a search for the best answer skip most choices. Floats only guide
// the choice. Whether something fits is decided in whole cents.
//
// A search that's cut short may be far from the best. If there are few enough pallets,
// src/near_best.stet then gives a second answer, and the better one is taken.
import random
import ./bidding { Award, Bid, Rivals }
import ./near_best
import ./room { Need, Room }

// There's an award for each product, which may be of no pallets. `is_best` is false if the search
// was cut short, so that a better answer may exist.
pub data Shares { awards: List<Award>, is_best: Bool }

// The search gives up after about a second.
const usual_steps = 20_000_000

pub fn share(products: [Rivals], room: Room, max_steps: Size = usual_steps) -> Shares {
  claim result.awards.size == products.size
  claim every at, award in result.awards {
    award.bid < products[at].size and award.pallets <= products[at][award.bid].gains.size
  }

  claim result.awards.sum(award => award.pallets) <= room.spaces
  claim range_list(0, products.size).sum(at => {
    result.awards[at].pallets * products[at][result.awards[at].bid].pallet_cost
  }) <= room.cents

  shares = choose(products, room, max_steps)
  if not is_allowed(products, shares.awards, room) { panic("the choice kept within the limits") }
  shares
}

// Like products tie at the fair rents, so a quick answer treats them all alike, where the best one
// would mix its choices. There are too many of them for the search to mend that. So there's a
// second quick answer, in which each bid's gains count for up to this much more, and no two bids
// tie.
const tie_breaking_tilt = 0.01

fn choose(bids: [Rivals], room: Room, max_steps: Size) -> Shares {
  untied = quick_awards(Market(bids, room, tie_breaking_tilt), room)
  market = Market(bids, room, tilt: 0)
  tied = quick_awards(market, room)

  quick = if gain_of(bids, untied) > gain_of(bids, tied) { untied } else { tied }
  searched = improve(quick, gain_of(bids, quick), market, room, max_steps)

  pallets = bids.sum(rivals => rivals.sum(bid => bid.gains.size))
  if searched.is_best or pallets > near_best.max_pallets { return searched }

  gain = gain_of(bids, searched.awards)
  near = near_best.awards(bids, room, gain)
  if gain_of(bids, near) > gain { Shares { awards: near, is_best: false } } else { searched }
}

fn gain_of(products: [Rivals], awards: [Award]) -> Int {
  var gain = 0
  for at, award in awards { gain += products[at][award.bid].gains[..award.pallets].sum() }
  gain
}

fn needs_of(products: [Rivals], awards: [Award]) -> List<Need> {
  List.filled_by(awards.size, at => {
    Need { pallets: awards[at].pallets, pallet_cost: products[at][awards[at].bid].pallet_cost }
  })
}

fn is_allowed(products: [Rivals], awards: [Award], room: Room) -> Bool {
  if awards.size != products.size { return false }
  for at, award in awards {
    if award.bid >= products[at].size { return false }
    if award.pallets > products[at][award.bid].gains.size { return false }
  }

  room.shortage(needs_of(products, awards)) is none
}

// ## Rents

data Rents { cent: F64, space: F64 }

fn Rents.of_room(self, room: Room) -> F64 { @cent * F64(room.cents) + @space * F64(room.spaces) }
fn Rents.of_pallet(self, cost: Int) -> F64 { @cent * F64(cost) + @space }

// A bid, cut down to what could fit. `totals[n]` is the gain from its first n pallets. Against
// rent, a cent of its gain counts for `weight`.
data Ladder { bid: Size, cost: Int, totals: List<Int>, weight: F64 }

fn Ladder.new(at: Size, bid: Bid, room: Room, weight: F64) -> Ladder {
  var totals: List<Int> = [0]
  for i, gain in bid.gains.first_items(room.pallets_at(bid.pallet_cost)) {
    totals.push(totals[i] + gain)
  }

  Ladder { bid: at, cost: bid.pallet_cost, totals, weight }
}

fn Ladder.height(self) -> Size { @totals.size - 1 }

fn Ladder.gain_after(self, pallets: Size) -> F64 {
  @weight * F64(@totals[pallets + 1] - @totals[pallets])
}

// The number of pallets that gain more than their rent.
fn Ladder.ideal(self, rents: Rents) -> Size {
  var low = 0, high = @height()
  while low < high {
    middle = (low + high) / 2
    if @gain_after(middle) > rents.of_pallet(@cost) { low = middle + 1 } else { high = middle }
  }

  low
}

fn Ladder.surplus(self, pallets: Size, rents: Rents) -> F64 {
  @weight * F64(@totals[pallets]) - F64(pallets) * rents.of_pallet(@cost)
}

fn Ladder.best_surplus(self, rents: Rents) -> F64 { @surplus(@ideal(rents), rents) }

// The surplus of its best award that isn't empty.
fn Ladder.promise(self, rents: Rents) -> F64 {
  if @height() == 0 { -F64.infinity() } else { @surplus(max(@ideal(rents), 1), rents) }
}

// Whatever the rents are, no answer that fits gains more than this.
fn ceiling(products: [List<Ladder>], room: Room, rents: Rents) -> F64 {
  var total = rents.of_room(room)
  for rivals in products {
    var best = 0.0
    for ladder in rivals { best = max(best, ladder.best_surplus(rents)) }
    total += best
  }

  total
}

// Returns about where a convex function is lowest between 0 and `limit`, by a golden-section
// search.
fn lowest_point(limit: F64, f: fn(F64) -> F64) -> F64 {
  ratio = 0.618_033_988_749_895
  var low = 0.0, high = limit
  var at_left = f(limit * (1 - ratio)), at_right = f(limit * ratio)
  for _ in 0..34 {
    if at_left <= at_right {
      high = low + (high - low) * ratio
      at_right = at_left
      at_left = f(high - (high - low) * ratio)
    } else {
      low = high - (high - low) * ratio
      at_left = at_right
      at_right = f(low + (high - low) * ratio)
    }
  }

  high
}

// Returns the rents that give the lowest ceiling. Neither limit is worth more than all the gains.
fn fair_rents(products: [List<Ladder>], room: Room) -> Rents {
  most = ceiling(products, room, Rents { cent: 0, space: 0 }) + 1
  cent = lowest_point(most / F64(max(room.cents, 1)), cent => {
    ceiling(products, room, with_space_rent(products, room, cent, most))
  })

  with_space_rent(products, room, cent, most)
}

fn with_space_rent(products: [List<Ladder>], room: Room, cent: F64, most: F64) -> Rents {
  space = lowest_point(most / F64(max(room.spaces, 1)), space => ceiling(products, room, Rents {
    cent,
    space,
  }))

  Rents { cent, space }
}

// Each product's ladders, with the most promising first, and the rents that are fair for them.
data Market { products: List<List<Ladder>>, rents: Rents }

// The weights are scattered between 1 and 1 + `tilt`, in the same way each time.
fn Market.new(bids: [Rivals], room: Room, tilt: F64) -> Market {
  var rng = random.new(0)
  var products = bids.map(rivals => {
    List.filled_by(rivals.size, at => Ladder(at, rivals[at], room, 1 + tilt * rng.float()))
  })

  rents = fair_rents(products, room)
  for edit rivals in products { rivals.sort_by(ladder => -ladder.promise(rents)) }
  Market { products, rents }
}

// ## The quick answer

data NextPallet { product: Size, gain_for_rent: F64 }

fn NextPallet.goes_before(self, other: NextPallet) -> Bool { @gain_for_rent > other.gain_for_rent }

// Takes pallets from each product's first bid, those that gain most for their rent first.
fn quick_awards(market: Market, room: Room) -> List<Award> {
  Market { products, rents } = market
  var awards = products.map(rivals => Award { bid: rivals[0].bid, pallets: 0 })
  var left = room, waiting = Heap<NextPallet>()
  for product, rivals in products { queue_pallet(edit waiting, product, rivals[0], 0, rents) }

  while waiting.pop(NextPallet.goes_before) is some(next) {
    ladder = products[next.product][0]
    if left.pallets_at(ladder.cost) == 0 { continue }
    left = left.less(1, ladder.cost)
    awards[next.product].pallets += 1
    queue_pallet(edit waiting, next.product, ladder, awards[next.product].pallets, rents)
  }

  awards
}

fn queue_pallet(
  edit waiting: Heap<NextPallet>,
  product: Size,
  ladder: Ladder,
  taken: Size,
  rents: Rents,
) {
  if taken == ladder.height() { return }
  gain_for_rent = ladder.gain_after(taken) / rents.of_pallet(ladder.cost)
  waiting.push(NextPallet { product, gain_for_rent }, NextPallet.goes_before)
}

// ## The search for the best answer

// The search decides one product at each level. `surplus_below` is the most that the levels after
// this one could add, after rent.
data Level { product: Size, surplus_below: F64 }

type Search {
  products: [List<Ladder>],
  rents: Rents,
  levels: List<Level>,
  steps_left: Int,
  chosen: List<Award>,
  best: List<Award>,
  best_gain: Int,
}

// The search compares surpluses with real gains, so `market` must have no tilt.
fn improve(
  take quick: List<Award>,
  quick_gain: Int,
  market: Market,
  room: Room,
  max_steps: Size,
) -> Shares {
  Market { products, rents } = market
  levels = levels_of(products, rents)
  var search = Search {
    products,
    rents,
    levels,
    steps_left: max_steps,
    chosen: quick,
    best: quick,
    best_gain: quick_gain,
  }

  search.decide(0, room, 0)
  Shares { awards: search.best, is_best: search.steps_left >= 0 }
}

// The closest calls go last, since a search that's cut short has only varied its last levels.
fn levels_of(products: [List<Ladder>], rents: Rents) -> List<Level> {
  var levels = List.filled_by(products.size, product => Level { product, surplus_below: 0 })
  levels.sort_by(level => -products[level.product][0].margin(rents))

  var surplus = 0.0
  for at in reverse 0..levels.size {
    levels[at].surplus_below = surplus
    surplus += products[levels[at].product][0].best_surplus(rents)
  }

  levels
}

// The least that's lost by taking one pallet more or fewer than the ideal number.
fn Ladder.margin(self, rents: Rents) -> F64 {
  ideal = @ideal(rents)
  var margin = F64.infinity()
  if ideal > 0 { margin = @gain_after(ideal - 1) - rents.of_pallet(@cost) }

  if ideal < @height() {
    margin = min(margin, rents.of_pallet(@cost) - @gain_after(ideal))
  }

  margin
}

fn Search.take_step(edit self) -> Bool {
  @steps_left -= 1
  @steps_left >= 0
}

// Tries each promising award for the product at `depth`. A bid's surplus only falls on the way out
// from its ideal number, so the first hopeless number in each direction is the last that's tried.
// allow(may-not-terminate): each call goes one level deeper, and there is a level for each product.
fn Search.decide(edit self, depth: Size, left: Room, gain: Int) {
  if depth == @levels.size {
    if gain > @best_gain {
      @best = copy @chosen
      @best_gain = gain
    }

    return
  }

  rivals = @products[@levels[depth].product]
  for rank, ladder in rivals {
    if not @take_step() { return }
    most = min(ladder.height(), left.pallets_at(ladder.cost))
    ideal = min(ladder.ideal(@rents), most)
    least = if rank == 0 { 0 } else { 1 }  // Buying nothing is tried only once.
    for pallets in reverse least..ideal + 1 {
      if not @explore(depth, ladder, pallets, left, gain) { break }
    }

    for pallets in ideal + 1..most + 1 {
      if not @explore(depth, ladder, pallets, left, gain) { break }
    }
  }
}

// Returns false, without going deeper, if this award can't lead to a better answer.
fn Search.explore(
  edit self,
  depth: Size,
  ladder: Ladder,
  pallets: Size,
  left: Room,
  gain: Int,
) -> Bool {
  Level { product, surplus_below } = @levels[depth]
  rest = left.less(pallets, ladder.cost)
  gained = gain + ladder.totals[pallets]

  // A better answer gains a whole cent more. The other half cent allows for rounding.
  if F64(gained - @best_gain) + @rents.of_room(rest) + surplus_below < 0.5 { return false }

  if not @take_step() { return false }

  @chosen[product] = Award { bid: ladder.bid, pallets }
  @decide(depth + 1, rest, gained)
  true
}
