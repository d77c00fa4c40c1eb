// How badly a source at some spot fits an event's picks.

import ../grouping/geometry { Place, Point, Sensor, earth_radius_km }
import ../grouping/sites { Wave, wave_of }
import ../pick { Phase, Pick }
import ../station { Station }
import ./crust { Crust }

// A place under the map, as seen from a center. The bearing is in radians, clockwise from north.
pub data Spot { range_km: F64, bearing: F64, depth_km: F64 }

// One number for each way that a spot can move: outward, clockwise and down.
pub type Vector = [F64; 3]
pub type Matrix = [Vector; 3]

// The misfit at a spot, and how it changes nearby. It's the weighted sum of squared residuals, with
// the best origin time. After a short step, it's less by about
// 2 * pull * step - step * stiffness * step.
pub data Probe { spot: Spot, misfit: F64, pull: Vector, stiffness: Matrix }

// A pick, with its time counted from the event's first.
pub data Reading { place: Place, depth_km: F64, phase: Phase, delay_s: F64, weight: F64 }

// Each site counts once for P and once for S, so its sensors share that weight.
pub fn readings_of(picks: [Pick], stations: [Station], sensors: [Sensor]) -> List<Reading> {
  var sharing = Map<Wave, Int>()
  for pick in picks { sharing.increment(wave_of(pick, sensors)) }

  picks.map(pick => Reading {
    place: sensors[pick.station].place,
    depth_km: -stations[pick.station].elevation_m / 1000.0,
    phase: pick.phase,
    delay_s: pick.seconds_after(picks[0]),
    weight: 1.0 / F64(sharing[wave_of(pick, sensors)]),
  })
}

// An event's readings, as seen from one center.
pub type Survey {
  crust: read Crust,
  center: Place,
  pub readonly readings: [Reading],
  // Which way is up at each reading's station, along the center's axes.
  pub readonly zeniths: List<Point>,
}

pub fn Survey.new(crust: Crust, readings: [Reading], center: Place) -> Survey {
  zeniths = readings.map(reading => center.zenith_of(reading.place))
  Survey { crust, center, readings, zeniths }
}

// The latitude and longitude above a spot.
pub fn Survey.degrees_at(self, spot: Spot) -> (F64, F64) { @center.degrees_under(Axes(spot).up) }

pub fn Survey.spot_under(self, place: Place, depth_km: F64) -> Spot {
  Point { x, y, z } = @center.zenith_of(place)
  Spot { range_km: earth_radius_km * x.hypot(y).atan2(z), bearing: x.atan2(y), depth_km }
}

// When each reading says that a source at the spot began, counted from the first pick.
pub fn Survey.origins_s(self, spot: Spot) -> List<F64> {
  axes = Axes(spot)
  List.filled_by(@readings.size, at => @trace(at, axes, spot.depth_km).0)
}

// The weighted mean of one number for each reading.
pub fn Survey.mean(self, values: [F64]) -> F64 {
  var total = 0.0, weight = 0.0
  for at, reading in @readings {
    total += reading.weight * values[at]
    weight += reading.weight
  }

  total / weight
}

pub fn Survey.probe_at(self, spot: Spot) -> Probe {
  // The origin time takes up each column's mean. Counting from one row keeps the sums precise.
  axes = Axes(spot)
  (first_s, first) = @trace(0, axes, spot.depth_km)
  var weight = @readings[0].weight, sums = [0.0; 4], products = [[0.0; 4]; 4]
  for at in 1..@readings.size {
    (origin_s, growth) = @trace(at, axes, spot.depth_km)
    row = [growth[0] - first[0], growth[1] - first[1], growth[2] - first[2], origin_s - first_s]
    weight += @readings[at].weight
    for i in 0..4 {
      weighted = @readings[at].weight * row[i]
      sums[i] += weighted
      for j in 0..4 { products[i][j] += weighted * row[j] }
    }
  }

  var pull = [0.0; 3], stiffness = [[0.0; 3]; 3]
  for i in 0..3 {
    pull[i] = products[i][3] - sums[i] * sums[3] / weight
    for j in 0..3 {
      stiffness[i][j] = products[i][j] - sums[i] * sums[j] / weight
    }
  }

  Probe { spot, misfit: products[3][3] - sums[3] * sums[3] / weight, pull, stiffness }
}

// A reading's delay less its travel time, and how that travel time grows as the source moves.
fn Survey.trace(self, at: Int, axes: Axes, depth_km: F64) -> (F64, Vector) {
  (reading, zenith) = (@readings[at], @zeniths[at])
  (outward, clockwise) = (zenith.dot(axes.outward), zenith.dot(axes.clockwise))
  sine = (outward * outward + clockwise * clockwise).sqrt()
  across_km = earth_radius_km * sine.atan2(zenith.dot(axes.up))
  ray = @crust.ray(reading.phase, across_km, depth_km, reading.depth_km)
  away = if sine > 0.0 { -ray.across_s_km / sine } else { 0.0 }
  (reading.delay_s - ray.time_s, [away * outward, away * clockwise * axes.squeeze, ray.down_s_km])
}

// A spot's own directions, along the center's axes. A circle on the globe is shorter than one on a
// flat map, by the factor `squeeze`.
data Axes { outward: Point, clockwise: Point, up: Point, squeeze: F64 }

fn Axes.new(spot: Spot) -> Axes {
  angle = spot.range_km / earth_radius_km
  (sine, cosine, east, north) = (angle.sin(), angle.cos(), spot.bearing.sin(), spot.bearing.cos())
  Axes {
    outward: Point { x: cosine * east, y: cosine * north, z: -sine },
    clockwise: Point { x: north, y: -east, z: 0.0 },
    up: Point { x: sine * east, y: sine * north, z: cosine },
    squeeze: if angle > 0.0 { sine / angle } else { 1.0 },
  }
}
