// The ranges of the numbers that callers send. They're far above what a wholesaler needs, and keep
// the products of these numbers within an Int.

pub type Units = Int where 0 <= it <= 100_000_000
pub type PositiveUnits = Units where it >= 1
pub type UnitsPerPallet = Int where 1 <= it <= 100_000
pub type Pallets = Int where 0 <= it <= 1_000

// The price of one unit, in cents.
pub type Price = Int where 1 <= it <= 10_000_000

// What it costs to keep one pallet for one day, in cents. It's never free, or there would be no
// end to how much was worth buying of a product that doesn't expire.
pub type StorageRate = Int where 1 <= it <= 1_000_000

pub type BudgetCents = Int where 0 <= it <= 10_000_000_000_000
pub type Spaces = Int where 0 <= it <= 100_000

pub type Name = Text where 1 <= it.char_count() <= 200
