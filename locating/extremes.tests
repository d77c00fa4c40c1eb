// A wide tolerance lets almost any picks make an event, so locating has to cope with all of them.

import random
import ../grouping/event { Event }
import ../helpers/networks { sensors_of, station_at }
import ../helpers/quake { in_order }
import ../helpers/scene { source_of }
import ../helpers/synthetic { whole }
import ../helpers/truth { layer_at, layered, uniform }
import ../layer { Layer }
import ../pick { Phase, Pick }
import ../report { Report }
import ../settings { Settings }
import ./locator { Locator }

const crusts: List<List<Layer>> = [
  uniform,
  layered,
  [layer_at(0.0, 0.1, 0.05)],
  [layer_at(0.0, 100.0, 95.0)],
  [layer_at(0.0, 0.1, 0.05), layer_at(700.0, 100.0, 95.0)],
  [layer_at(0.0, 0.1, 0.05), layer_at(5e-324, 1.0, 0.05), layer_at(1e-300, 100.0, 95.0)],
  List.filled_by(20, at => layer_at(F64(at), 6.0 + 1e-15 * F64(at), 3.0 + 0.1 * F64(at))),
]

fn one_of(edit rng: random.Rng, choices: [F64]) -> F64 { choices[rng.below(choices.size)] }

fn expect_finite_location(seed: Int) {
  var rng = random.new(seed)
  (middle_deg, size_deg) =
    (one_of(edit rng, [-31.6, 0.0, 89.0]), one_of(edit rng, [0.0, 1e-9, 0.01, 1.0, 360.0]))
  stations = List.filled_by(
    4 + rng.below(4),
    _ => station_at(
      (middle_deg + size_deg * (rng.float() - 0.5)).clamp(-90.0, 90.0),
      180.0 + size_deg * (rng.float() - 0.5),
      one_of(edit rng, [0.0, 0.0, -15_000.0, 9000.0]),
    ),
  )
  settings = Settings {
    max_range_km: one_of(edit rng, [0.001, 150.0, 20_000.0]),
    pick_error_s: one_of(edit rng, [0.001, 0.1, 10.0]),
  }

  (start_us, span_us) =
    ([0, -(1 << 60), 1 << 59][rng.below(3)], one_of(edit rng, [0.0, 1e3, 1e7, 2e12]))
  has_s = rng.chance(0.5)
  var picks = List<Pick>()
  for station in 0..stations.size {
    for phase in Phase.all {
      time_us = start_us + whole(span_us * rng.float())
      if phase == :p or has_s { picks.push(Pick { station, phase, sample: 0, time_us }) }
    }
  }

  // Each station is a site, even if they're all at one spot.
  sensors = sensors_of(stations)
  var report = Report {
    events: [Event { origin_us: start_us, picks: in_order(picks), ranges: [] }],
  }

  Locator(stations, settings, crusts[rng.below(crusts.size)]).locate_events(edit report, sensors)
  location = report.events[0].location else panic("it has enough picks")
  expect location.latitude_deg.abs() <= 90.0 and location.longitude_deg.abs() <= 180.0
  expect 0.0 <= location.depth_km <= 700.0 and 0.0 < location.gap_deg <= 360.0
  expect location.residuals_s.all(residual_s => residual_s.is_finite())
  expect [location.rms_s, location.horizontal_error_km, location.depth_error_km].all(
    size => size.is_finite() and size >= 0.0
  )

  first = stations[report.events[0].picks[0].station]
  expect source_of(location).km_to(first.latitude_deg, first.longitude_deg)
    <= 2.0 * settings.max_range_km + 1e-6
}

test "any picks, network, crust and settings give a finite location in the region" (seed: Int) {
  expect_finite_location(seed)
}
