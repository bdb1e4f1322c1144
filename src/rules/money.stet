// Money is counted in whole cents.

// What a package, or a part of one, costs.
pub type Cents = Int where 0 <= it <= 10_000_000
