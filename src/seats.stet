// The places in a town. Every town has the same ones, so that one schedule fits them all.

pub const residents = 24
pub const beds = 3
pub const seats = residents + beds

// The residents live in a ring of houses, and the seats after theirs are the inn's beds. A bed may
// hold a different visitor each night.
pub type Seat = Int where 0 <= it < seats
pub type Resident = Int where 0 <= it < residents

pub fn is_resident(seat: Seat) -> Bool { seat < residents }
