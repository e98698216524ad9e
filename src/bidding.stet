// What the products bid for the budget and the floor space, and what each is awarded.

// `gains` has the gain from each pallet that's worth buying, and never rises.
pub data Bid { pallet_cost: Int, gains: List<Int> } where 1 <= pallet_cost <= 1 << 56

// The bids for one product. At most one of them wins, since each was appraised without the others.
pub type Rivals = List<Bid> where it.size >= 1

// `bid` is a position among the product's bids.
pub data Award { bid: Size, pallets: Size }
