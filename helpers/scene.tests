// The picks that an earthquake gives in a layered crust, with no recordings in between, and checks
// of the location that comes of them.

import random
import ../grouping/event { Event }
import ../grouping/geometry { Sensor }
import ../grouping/sites { site_numbers }
import ../hypocenter { Hypocenter }
import ../layer { Layer }
import ../pick { Phase, Pick }
import ../station { Station }
import ./networks { grid, sensors_of, station_at }
import ./quake { in_order }
import ./synthetic { whole }
import ./truth { Source, drawn_layers, inland, layered }

pub const under_four = Source { latitude_deg: -31.6, longitude_deg: -71.2, depth_km: 30.0 }

pub data Scene {
  stations: List<Station> = grid,
  layers: List<Layer> = layered,
  source: Source = inland,
  // Each arrival is moved by a normal amount with this rms.
  error_s: F64 = 0.0,
  seed: Int = 0,
}

// Three to ten stations, which may be spread out, along a coast or in a line, and up mountains or
// on the sea floor. The source may be well outside them.
pub fn drawn_scene(seed: Int) -> Scene {
  var rng = random.new(seed)
  (length_deg, width_deg) = [(1.2, 1.2), (0.4, 0.4), (1.5, 0.05), (1.5, 0.0)][rng.below(4)]
  height_m = [0.0, 3000.0, -3000.0][rng.below(3)]
  stations = List.filled_by(
    3 + rng.below(8),
    _ => station_at(
      -31.6 + length_deg * (rng.float() - 0.5),
      -71.0 + width_deg * (rng.float() - 0.5),
      height_m * rng.float(),
    ),
  )
  source = Source {
    latitude_deg: -32.4 + 1.6 * rng.float(),
    longitude_deg: -71.8 + 1.6 * rng.float(),
    depth_km: 120.0 * rng.float().powi(2),
  }

  layers = if rng.chance(0.5) { layered } else { drawn_layers(edit rng) }
  Scene { stations, layers, source, error_s: 0.1, seed: rng.below(1_000_000) }
}

pub fn Scene.sensors(self) -> List<Sensor> { sensors_of(@stations, site_numbers(@stations, 100.0)) }

// Every station's P and S, to the microsecond and in order of time.
pub fn Scene.picks(self) -> List<Pick> {
  var rng = random.new(@seed), picks = List<Pick>()
  for number, to in @stations {
    for phase in Phase.all {
      time_s = @source.time_s + @source.travel_s(to, phase, @layers) + @error_s * rng.normal()
      picks.push(Pick { station: number, phase, sample: 0, time_us: whole((1e6 * time_s).round()) })
    }
  }

  in_order(picks)
}

pub fn Scene.residuals_s(self, picks: [Pick], source: Source) -> List<F64> {
  picks.map(pick => {
    F64(pick.time_us) / 1e6
      - source.time_s
      - source.travel_s(@stations[pick.station], pick.phase, @layers)
  })
}

pub fn Scene.weights(self, picks: [Pick]) -> List<F64> {
  sites = site_numbers(@stations, 100.0)
  picks.map(pick => {
    1.0 / F64(picks.count(other => {
      other.phase == pick.phase and sites[other.station] == sites[pick.station]
    }))
  })
}

// The weighted sum of squared residuals, with whichever origin time makes it least.
pub fn Scene.misfit(self, picks: [Pick], source: Source) -> F64 {
  (residuals_s, weights) = (@residuals_s(picks, source), @weights(picks))
  var total_s = 0.0, weight = 0.0, squares = 0.0
  for at, residual_s in residuals_s {
    total_s += weights[at] * residual_s
    weight += weights[at]
  }

  for at, residual_s in residuals_s {
    squares += weights[at] * (residual_s - total_s / weight).powi(2)
  }

  squares
}

pub fn source_of(location: Hypocenter) -> Source {
  Hypocenter { latitude_deg, longitude_deg, depth_km, origin_us, .. } = location
  Source { latitude_deg, longitude_deg, depth_km, time_s: F64(origin_us) / 1e6 }
}

// Checks that the residuals, the rms and the gap belong to the very location that's reported.
pub fn Scene.expect_consistent(self, picks: [Pick], location: Hypocenter) {
  source = source_of(location)
  expect source.latitude_deg.abs() <= 90.0 and source.longitude_deg.abs() <= 180.0
  expect 0.0 <= source.depth_km <= 700.0
  expect [location.horizontal_error_km, location.depth_error_km].all(
    km => km.is_finite() and km > 0.0
  )

  weights = @weights(picks)
  var total_s = 0.0, squares = 0.0, weight = 0.0
  expect location.residuals_s.size == picks.size
  for at, residual_s in @residuals_s(picks, source) {
    expect location.residuals_s[at].is_near(residual_s, 1e-6)
    total_s += weights[at] * residual_s
    squares += weights[at] * residual_s * residual_s
    weight += weights[at]
  }

  // No other origin time would fit better.
  expect (total_s / weight).abs() < 2e-6
  expect location.rms_s.is_near((squares / weight).sqrt(), 1e-6)
  expect location.gap_deg.is_near(source.gap_deg(picks.map(pick => @stations[pick.station])), 0.001)
}

// It's within 3 km on the map, 5 km in depth and 0.5 s in origin time.
pub fn is_near_truth(event: Event, source: Source) -> Bool {
  found = source_of(event.location else return false)
  source.km_to(found.latitude_deg, found.longitude_deg) <= 3.0
    and found.depth_km.is_near(source.depth_km, 5.0)
    and found.time_s.is_near(source.time_s, 0.5)
}
