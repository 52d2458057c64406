// Positions on the earth, and the short distances between them.

pub type Latitude = F64 where -90 <= it <= 90, "must be from -90 to 90"
pub type Longitude = F64 where -180 <= it <= 180, "must be from -180 to 180"
pub data Position { latitude: Latitude, longitude: Longitude }

// A displacement in meters, or a velocity in meters a second.
pub data Vector { east: F64, north: F64 }

pub const meters_per_nautical_mile = 1852.0
pub const knot = meters_per_nautical_mile / 3600  // in meters a second

// The WGS 84 ellipsoid.
const equator_radius = 6_378_137.0
const eccentricity_squared = 0.00669437999014

// Treats the earth as flat between the two positions, which is good enough around an airfield.
pub fn offset(from: Position, to: Position) -> Vector {
  latitude = ((from.latitude + to.latitude) / 2).to_radians()
  flattening = 1 - eccentricity_squared * latitude.sin().powi(2)
  east_radius = equator_radius / flattening.sqrt()
  north_radius = east_radius * (1 - eccentricity_squared) / flattening

  // The short way round, in case the date line lies between them.
  degrees_east = (to.longitude - from.longitude + 180).floor_mod(360) - 180
  Vector {
    east: degrees_east.to_radians() * east_radius * latitude.cos(),
    north: (to.latitude - from.latitude).to_radians() * north_radius,
  }
}

pub fn Vector.length(self) -> F64 { @east.hypot(@north) }

pub fn Vector.minus(self, other: Vector) -> Vector {
  Vector { east: @east - other.east, north: @north - other.north }
}

pub fn Vector.divided_by(self, divisor: F64) -> Vector {
  Vector { east: @east / divisor, north: @north / divisor }
}

// Rounds a distance or a rate that was worked out from positions on the earth.
pub fn whole(number: F64) -> Int {
  number.round().to_int() else panic("it's on the earth's scale")
}
