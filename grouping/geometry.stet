// Distances between stations, on a round Earth.

const earth_radius_km = 6371.0

// A position in kilometers.
pub data Point { x: F64, y: F64, z: F64 }

pub fn Point.minus(self, other: Point) -> Point {
  Point { x: @x - other.x, y: @y - other.y, z: @z - other.z }
}

pub fn Point.length(self) -> F64 { @dot(self).sqrt() }

fn Point.dot(self, other: Point) -> F64 { @x * other.x + @y * other.y + @z * other.z }

// The point at sea level, from the Earth's center.
pub fn on_map(latitude_deg: F64, longitude_deg: F64) -> Point {
  Location(latitude_deg, longitude_deg, 0.0).position
}

// Where a station is, from the Earth's center, and which way its own axes point.
pub type Location { position: Point, east: Point, north: Point, up: Point }

pub fn Location.new(latitude_deg: F64, longitude_deg: F64, elevation_m: F64) -> Location {
  (sin_lat, cos_lat) = (latitude_deg.to_radians().sin(), latitude_deg.to_radians().cos())
  (sin_lon, cos_lon) = (longitude_deg.to_radians().sin(), longitude_deg.to_radians().cos())
  up = Point { x: cos_lat * cos_lon, y: cos_lat * sin_lon, z: sin_lat }
  radius = earth_radius_km + elevation_m / 1000.0
  Location {
    position: Point { x: radius * up.x, y: radius * up.y, z: radius * up.z },
    east: Point { x: -sin_lon, y: cos_lon, z: 0.0 },
    north: Point { x: -sin_lat * cos_lon, y: -sin_lat * sin_lon, z: cos_lat },
    up,
  }
}

// How far another location is to the east (x), to the north (y) and above (z).
pub fn Location.offset_to(self, other: Location) -> Point {
  line = other.position.minus(@position)
  Point { x: line.dot(@east), y: line.dot(@north), z: line.dot(@up) }
}
