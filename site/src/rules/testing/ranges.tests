// The small numbers that generated tests are built from.

// One of the ten players.
pub type Who = Int where 0 <= it < 10

// One of the four matches in the first round.
pub type Which = Int where 0 <= it < 4

// One of three courts.
pub type Where = Int where 0 <= it < 3

// A number of half hours.
pub type When = Int where 0 <= it < 9

pub type Few = Int where 0 <= it < 4
