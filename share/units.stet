// The names and amounts that people type. A form shows the message that follows each `where`.

pub type Name = Text
  where not it.is_blank() and it.char_count() <= 40, "Enter a name of up to 40 characters."

// The limit is twice what the largest road tanker holds.
pub type Liters = Int where 1 <= it <= 100_000, "Enter whole liters, from 1 to 100,000."

pub fn liters_text(liters: Int) -> Text { "{liters.with_commas()} L" }

pub type Tenths = Decimal(1)

pub type Millimeters = Tenths where 0.0 <= it <= 2000.0, "Enter millimeters, from 0 to 2,000."
pub type Kilometers = Tenths where -500.0 <= it <= 500.0, "Enter a distance of up to 500 km."

// A place, by how far it is from the yard. West and south are negative.
pub data Position { east: Kilometers, north: Kilometers }

pub const yard = Position { east: 0.0, north: 0.0 }

// In a straight line, to the nearest tenth of a kilometer.
pub fn Position.distance_to(self, other: Position) -> Tenths {
  (east, north) = (@east.units - other.east.units, @north.units - other.north.units)
  Tenths.units(F64(east * east + north * north).sqrt().round().to_int() else panic("it's finite"))
}

expect yard.distance_to(Position { east: -3.0, north: 4.0 }) == 5.0
expect Position { east: 1.0, north: 2.0 }.distance_to(Position { east: 2.0, north: 5.0 }) == 3.2
