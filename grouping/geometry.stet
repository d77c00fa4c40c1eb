// Distances between places, on a round Earth.

pub const earth_radius_km = 6371.0

// A position in kilometers.
pub data Point { x: F64, y: F64, z: F64 }

pub fn Point.minus(self, other: Point) -> Point {
  Point { x: @x - other.x, y: @y - other.y, z: @z - other.z }
}

pub fn Point.length(self) -> F64 { @dot(self).sqrt() }

pub fn Point.dot(self, other: Point) -> F64 { @x * other.x + @y * other.y + @z * other.z }

fn Point.times(self, factor: F64) -> Point {
  Point { x: factor * @x, y: factor * @y, z: factor * @z }
}

fn upward(latitude_deg: F64, longitude_deg: F64) -> Point {
  (latitude, longitude) = (latitude_deg.to_radians(), longitude_deg.to_radians())
  Point {
    x: latitude.cos() * longitude.cos(),
    y: latitude.cos() * longitude.sin(),
    z: latitude.sin(),
  }
}

// The point at sea level, from the Earth's center.
pub fn on_map(latitude_deg: F64, longitude_deg: F64) -> Point {
  upward(latitude_deg, longitude_deg).times(earth_radius_km)
}

// A station, as grouping and locating know it. Those that share a site have the same number.
pub data Sensor { site: Int, place: Place }

pub fn Sensor.offset_to(self, other: Sensor) -> Point { @place.offset_to(other.place) }

// Where a station or an epicenter is, from the Earth's center, and which way its own axes point.
pub type Place { position: Point, east: Point, north: Point, up: Point }

pub fn Place.new(latitude_deg: F64, longitude_deg: F64, elevation_m: F64 = 0.0) -> Place {
  (sin_lat, cos_lat) = (latitude_deg.to_radians().sin(), latitude_deg.to_radians().cos())
  (sin_lon, cos_lon) = (longitude_deg.to_radians().sin(), longitude_deg.to_radians().cos())
  up = upward(latitude_deg, longitude_deg)
  Place {
    position: up.times(earth_radius_km + elevation_m / 1000.0),
    east: Point { x: -sin_lon, y: cos_lon, z: 0.0 },
    north: Point { x: -sin_lat * cos_lon, y: -sin_lat * sin_lon, z: cos_lat },
    up,
  }
}

// How far another place is to the east (x), to the north (y) and above (z).
pub fn Place.offset_to(self, other: Place) -> Point {
  line = other.position.minus(@position)
  Point { x: line.dot(@east), y: line.dot(@north), z: line.dot(@up) }
}

// Which way is up at another place, along this one's axes.
pub fn Place.zenith_of(self, other: Place) -> Point {
  Point { x: other.up.dot(@east), y: other.up.dot(@north), z: other.up.dot(@up) }
}

// The latitude and longitude, in degrees, of the place that has this zenith.
pub fn Place.degrees_under(self, zenith: Point) -> (F64, F64) {
  x = zenith.dot(Point { x: @east.x, y: @north.x, z: @up.x })
  y = zenith.dot(Point { x: @east.y, y: @north.y, z: @up.y })
  z = zenith.dot(Point { x: @east.z, y: @north.z, z: @up.z })
  (z.atan2(x.hypot(y)).to_degrees(), y.atan2(x).to_degrees())
}
