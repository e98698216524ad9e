fn bid(pallet_cost: Int, gains: [Int]) -> Bid { Bid { pallet_cost, gains } }

fn pallets(products: [Rivals], cents: Int, spaces: Int) -> List<Int> {
  share(products, Room { cents, spaces }).awards.map(award => Int(award.pallets))
}

test "short money goes to the most gain for a cent, and short space to the most for a pallet" {
  products: List<Rivals> = [[bid(10, [8, 7, 6])], [bid(100, [30, 20, 10])]]
  expect pallets(products, 1_000, 10) == [3, 3]
  expect pallets(products, 130, 10) == [3, 1]
  expect pallets(products, 1_000, 4) == [1, 3]
  expect pallets(products, 0, 10) == [0, 0] and pallets(products, 1_000, 0) == [0, 0]
}

test "only one of a product's bids wins" {
  products: List<Rivals> = [[bid(10, [5, 4]), bid(10, [9, 1]), bid(10, [])]]
  expect share(products, Room { cents: 1_000, spaces: 10 }).awards == [Award { bid: 1, pallets: 2 }]
}

test "equal bids share evenly" {
  products: List<Rivals> = List.filled(200, [bid(10, [100, 50])])
  shared = pallets(products, 3_000, 1_000)
  expect shared.sum() == 300 and shared.all(count => count >= 1)
}

test "the check refuses too many pallets, too much money and too much space" {
  products: List<Rivals> = [[bid(10, [5, 4])]]
  two = [Award { bid: 0, pallets: 2 }]
  expect is_allowed(products, two, Room { cents: 20, spaces: 2 })
  expect not is_allowed(products, two, Room { cents: 19, spaces: 2 })
  expect not is_allowed(products, two, Room { cents: 20, spaces: 1 })
  expect not is_allowed(products, [Award { bid: 0, pallets: 3 }], Room { cents: 99, spaces: 9 })
}
