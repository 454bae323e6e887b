// Where a gauge is.

pub type Latitude = F64 where -90.0 <= it <= 90.0, "must be from -90 to 90"
pub type Longitude = F64 where -180.0 <= it <= 180.0, "must be from -180 to 180"

pub data Place { latitude: Latitude, longitude: Longitude }

const earth_radius_km = 6371.0

// The distance over the ground, by the haversine formula, which also works across the date line.
pub fn Place.km_to(self, other: Place) -> F64 {
  (here, there) = (@latitude.to_radians(), other.latitude.to_radians())
  across = (other.longitude - @longitude).to_radians()
  haversine =
    ((there - here) / 2.0).sin().powi(2) + here.cos() * there.cos() * (across / 2.0).sin().powi(2)

  // Rounding can take it just over 1 for places on opposite sides of the earth.
  2.0 * earth_radius_km * min(haversine, 1.0).sqrt().asin()
}
