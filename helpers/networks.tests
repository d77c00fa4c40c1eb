// Made-up networks near Illapel. A network is always a list of stations.

import ../grouping/geometry { Place, Sensor }
import ../station { Station }

pub fn station_at(latitude_deg: F64, longitude_deg: F64, elevation_m: F64 = 0.0) -> Station {
  Station { latitude_deg, longitude_deg, elevation_m, rate_hz: 100 }
}

pub fn north_of(station: Station, meters: F64) -> Station {
  Station { ..station, latitude_deg: station.latitude_deg + meters / 111_195.0 }
}

pub fn at_rate(stations: [Station], rate_hz: Int) -> List<Station> {
  stations.map(station => Station { ..station, rate_hz })
}

// A station at each of the longitudes, for each of the latitudes in turn.
pub fn rows(latitudes: [F64], longitudes: [F64]) -> List<Station> {
  latitudes.flat_map(latitude => longitudes.map(longitude => station_at(latitude, longitude)))
}

pub const grid = rows([-32.2, -31.9, -31.6, -31.3, -31.0], [-71.1, -70.9, -70.7, -70.5])

pub const coast: List<Station> = grid.filter(each => each.longitude_deg == -71.1)

// These lie around (-31.6, -71.2).
pub const four: List<Station> = [
  station_at(-31.4, -71.2),
  station_at(-31.6, -70.9),
  station_at(-31.9, -71.2),
  station_at(-31.6, -71.6),
]

pub const eight: List<Station> = [
  station_at(-31.60, -71.50),
  station_at(-31.35, -71.55),
  station_at(-31.85, -71.45),
  station_at(-31.62, -71.15),
  station_at(-31.30, -71.10),
  station_at(-31.95, -71.05),
  station_at(-31.50, -70.85),
  station_at(-31.10, -71.35),
]

// These are 25 to 35 km from the big earthquake in quake.tests.
pub const near: List<Station> = [
  station_at(-31.5, -71.1),
  station_at(-31.75, -71.05),
  station_at(-31.6, -70.9),
  station_at(-31.4, -71.35),
]

// These are 152 to 154 km from it, three to the north and three to the south.
pub const far: List<Station> = [
  station_at(-30.24, -71.2),
  station_at(-30.24, -71.0),
  station_at(-30.25, -71.4),
  station_at(-32.96, -71.2),
  station_at(-32.96, -71.0),
  station_at(-32.95, -71.4),
]

// `sites` has each station's site. Without it, each is a site of its own, however close they are.
pub fn sensors_of(stations: [Station], sites: [Int]? = none) -> List<Sensor> {
  List.filled_by(stations.size, at => {
    Station { latitude_deg, longitude_deg, elevation_m, .. } = stations[at]
    site = if sites is some(own) { own[at] } else { at }
    Sensor { site, place: Place(latitude_deg, longitude_deg, elevation_m) }
  })
}
