// Counts of cups and amounts of money. The limits are far above any stall's needs, and keep sums
// and products in range.

// The cups in one order, or in one stall's store.
pub type Cups = Int where 0 <= it <= 1_000_000

// The cups in one stall's order line or delivery, which may have a festival extra in it.
pub type DayCups = Int where 0 <= it <= 2_000_000

// The cups in a firing, or in the cooperative's stock.
pub type ManyCups = Int where 0 <= it <= 1_000_000_000_000

pub type Money = Decimal(2)

// The price of one cup.
pub type Price = Money where 0 <= it <= 10_000
