// Positions on the earth, and the short distances between them.

pub type Latitude = F64 where -90 <= it <= 90, "must be from -90 to 90"
pub type Longitude = F64 where -180 <= it <= 180, "must be from -180 to 180"
pub data Position { latitude: Latitude, longitude: Longitude }
