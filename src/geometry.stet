// Where things are, as the crane's driver sees them: by bearing and distance from the mast.

pub type Tenths = Decimal(1)

// Degrees clockwise from north.
pub type Bearing = Tenths where 0 <= it < 360, "must be from 0 to 359.9 degrees"
pub type Meters = Tenths where 0 <= it <= 1_000, "must be from 0 to 1000 meters"

pub data Position { bearing: Bearing, distance: Meters }
