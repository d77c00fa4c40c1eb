// A made-up network near Illapel, and the arrivals that an earthquake would give there. It has its
// own geometry, so that it shares no mistake with the library's.

import ../grouping/geometry { Location }
import ../pick { Phase, Pick }
import ./synthetic { whole }

// Each station's latitude and longitude.
pub const places: List<(F64, F64)> = [
  (-31.60, -71.50),
  (-31.35, -71.55),
  (-31.85, -71.45),
  (-31.62, -71.15),
  (-31.30, -71.10),
  (-31.95, -71.05),
  (-31.50, -70.85),
  (-31.10, -71.35),
]

// Each station is a site of its own.
pub fn locations(network: [(F64, F64)] = places) -> List<Location> {
  List.filled_by(network.size, at => Location(network[at].0, network[at].1, 0.0, at))
}

pub data Quake {
  time_s: F64,
  latitude: F64 = -31.55,
  longitude: F64 = -71.35,
  depth_km: F64 = 20.0,
}

pub fn Quake.range_km(self, station: Int, network: [(F64, F64)] = places) -> F64 {
  (latitude, longitude) = network[station]
  north_km = 111.2 * (latitude - @latitude)
  east_km = 111.2 * (longitude - @longitude) * latitude.to_radians().cos()
  north_km.hypot(east_km).hypot(@depth_km)
}

pub fn Quake.arrival_s(self, station: Int, phase: Phase, network: [(F64, F64)] = places) -> F64 {
  @time_s + @range_km(station, network) / if phase == :p { 6.0 } else { 3.5 }
}

// The P and S picks at the first few stations, in order of time.
pub fn Quake.picks(self, stations: Int = 8, network: [(F64, F64)] = places) -> List<Pick> {
  var picks = List<Pick>()
  for station in 0..stations {
    for phase in Phase.all {
      picks.push(pick_at(station, phase, @arrival_s(station, phase, network)))
    }
  }

  in_order(picks)
}

pub const big = Quake { time_s: 20.0, latitude: -31.6, longitude: -71.2, depth_km: 20.0 }

// These are 25 to 35 km from the big earthquake.
pub const near: List<(F64, F64)> = [
  (-31.5, -71.1),
  (-31.75, -71.05),
  (-31.6, -70.9),
  (-31.4, -71.35),
]

// These are 152 to 154 km from it, three to the north and three to the south.
pub const far: List<(F64, F64)> = [
  (-30.24, -71.2),
  (-30.24, -71.0),
  (-30.25, -71.4),
  (-32.96, -71.2),
  (-32.96, -71.0),
  (-32.95, -71.4),
]

pub fn pick_at(station: Int, phase: Phase, time_s: F64) -> Pick {
  sample = whole((time_s * 100.0).round())
  Pick { station, phase, sample, time_us: sample * 10_000 }
}

pub fn in_order(picks: [Pick]) -> List<Pick> {
  picks.sorted_by(pick => (pick.time_us, pick.station))
}
