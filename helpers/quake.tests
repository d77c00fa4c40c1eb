// The arrivals that an earthquake gives on a flat Earth, at the default speeds. It has its own
// geometry, so that it shares no mistake with the library's. For layers, see truth.tests.

import ../pick { Phase, Pick }
import ../station { Station }
import ./networks { eight }
import ./synthetic { whole }

pub data Quake {
  time_s: F64,
  latitude: F64 = -31.55,
  longitude: F64 = -71.35,
  depth_km: F64 = 20.0,
}

pub fn Quake.range_km(self, station: Int, network: [Station] = eight) -> F64 {
  Station { latitude_deg, longitude_deg, .. } = network[station]
  north_km = 111.2 * (latitude_deg - @latitude)
  east_km = 111.2 * (longitude_deg - @longitude) * latitude_deg.to_radians().cos()
  north_km.hypot(east_km).hypot(@depth_km)
}

pub fn Quake.arrival_s(self, station: Int, phase: Phase, network: [Station] = eight) -> F64 {
  @time_s + @range_km(station, network) / if phase == :p { 6.0 } else { 3.5 }
}

// The P and S picks at the first few stations, in order of time.
pub fn Quake.picks(self, stations: Int = 8, network: [Station] = eight) -> List<Pick> {
  var picks = List<Pick>()
  for station in 0..stations {
    for phase in Phase.all {
      picks.push(pick_at(station, phase, @arrival_s(station, phase, network)))
    }
  }

  in_order(picks)
}

pub const big = Quake { time_s: 20.0, latitude: -31.6, longitude: -71.2, depth_km: 20.0 }

pub fn pick_at(station: Int, phase: Phase, time_s: F64) -> Pick {
  sample = whole((time_s * 100.0).round())
  Pick { station, phase, sample, time_us: sample * 10_000 }
}

pub fn in_order(picks: [Pick]) -> List<Pick> {
  picks.sorted_by(pick => (pick.time_us, pick.station))
}
