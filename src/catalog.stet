// What the buyer lists: suppliers, and the items that each one sells.

// These ranges are far beyond any real shop's. They keep a simulation's arithmetic exact.
pub type Units = Int where 0 <= it <= 1_000_000_000
pub type CaseSize = Int where 1 <= it <= 1_000_000_000

// What becomes of demand that the shelf can't serve.
pub type Shortage = backorder | lost
