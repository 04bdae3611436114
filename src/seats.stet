// The places in a town. Every town has the same ones, so that one schedule fits them all.

pub const residents = 24
pub const beds = 3
pub const seats = residents + beds

// The residents live in a ring of houses, and the seats after theirs are the inn's beds. A bed may
// hold a different visitor each night.
pub type Seat = Int where 0 <= it < seats
pub type Resident = Int where 0 <= it < residents

pub fn is_resident(seat: Seat) -> Bool { seat < residents }

const names: [Text; seats] = [
  "Ada", "Bram", "Cleo", "Dev", "Edie", "Finn", "Greta", "Hugo", "Iris", "Jonas", "Kira", "Leo",
  "Mina", "Nils", "Olga", "Pavel", "Quinn", "Rosa", "Sami", "Tess", "Umar", "Vera", "Wes", "Yuki",
  "Visitor-1", "Visitor-2", "Visitor-3",
]

pub fn name_of(seat: Seat) -> Text { names[seat] }

pub fn resident_named(name: Str) -> Resident? {
  Resident.of(try names.find_where(known => known.equals_no_case_ascii(name)))
}
