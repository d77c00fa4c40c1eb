// Earthquakes are located from recordings of their waves, and the errors hold the truth.

import ../grouping/event { Event }
import ../helpers/banded { Burst, recorded, sharp }
import ../helpers/networks { coast, grid, near, north_of, station_at }
import ../helpers/replay { replayed }
import ../helpers/scene { Scene, source_of }
import ../helpers/truth { Source, inland, layer_at, layered, offshore, uniform }
import ../hypocenter { Hypocenter }
import ../layer { Layer }
import ../pick { Phase }
import ../quakepick { Picker }
import ../report { Report }
import ../settings { Settings }
import ../station { Station }

// A scene, and what the picker is told about it.
data Trial {
  scene: Scene,
  given: List<Layer> = [],
  settings: Settings = Settings {},
  // These stations' P waves come 0.3 s late.
  late: List<Int> = [],
}

fn plain(source: Source, stations: [Station] = grid) -> Trial {
  Trial { scene: Scene { stations, layers: uniform, source } }
}

fn in_crust(source: Source, stations: [Station] = grid) -> Trial {
  Trial { scene: Scene { stations, layers: layered, source }, given: layered }
}

fn Trial.report(self) -> Report {
  bursts = @scene.picks().map(pick => {
    late_s = if pick.phase == :p and @late.has(pick.station) { 0.3 } else { 0.0 }
    time_s = F64(pick.time_us) / 1e6 + late_s
    Burst { station: pick.station, phase: pick.phase, time_s, shape: sharp }
  })

  recordings = recorded(@scene.stations.size, bursts, @scene.seed, 120)
  replayed(@scene.stations, recordings, @settings, @given)
}

fn Trial.event(self) -> Event {
  events = @report().events
  expect events.size == 1
  events[0]
}

fn Trial.location(self) -> Hypocenter {
  event = @event()
  location = event.location else panic("it wasn't located")
  believed = Scene { ..@scene, layers: if @given.is_empty() { uniform } else { @given } }
  believed.expect_consistent(event.picks, location)
  location
}

fn Hypocenter.km_to(self, source: Source) -> F64 { source.km_to(@latitude_deg, @longitude_deg) }

fn Hypocenter.is_right(self, source: Source) -> Bool {
  @km_to(source) <= 0.5
    and @depth_km.is_near(source.depth_km, 1.0)
    and source_of(self).time_s.is_near(source.time_s, 0.1)
}

fn Hypocenter.is_within(self, km: F64, other: Hypocenter) -> Bool {
  @km_to(source_of(other)).hypot(@depth_km - other.depth_km) <= km
}

const under_grid = Source { ..inland, depth_km: 25.0 }

test "an earthquake under the grid is located right, however longitudes are written" {
  location = plain(under_grid).location()
  expect location.is_right(under_grid) and location.rms_s < 0.05
  expect location.gap_deg.is_near(49.6, 2.0)

  turned = grid.map(each => Station { ..each, longitude_deg: each.longitude_deg + 360.0 })
  again = plain(under_grid, turned).location()
  expect again.is_within(0.01, location) and again.longitude_deg.is_near(-70.8, 0.01)
}

test "one offshore is located right, and without the crust only its location changes" {
  trial = in_crust(offshore)
  location = trial.location()
  expect location.is_right(offshore) and location.gap_deg.is_near(250.7, 2.0)

  unaware = Trial { ..trial, given: [] }
  expect unaware.report().unlocated() == trial.report().unlocated()
  expect 5.0 <= (unaware.location().depth_km - offshore.depth_km).abs() <= 8.0
}

fn Report.unlocated(self) -> Report {
  Report { ..self, events: @events.map(event => Event { ..event, location: none }) }
}

test "deep and shallow earthquakes are located right from 3,000 m" {
  source = Source { ..inland, depth_km: each(100.0, 5.0) }
  high = grid.map(each => Station { ..each, elevation_m: 3000.0 })
  expect in_crust(source, high).location().is_right(source)
}

const six = near + [station_at(-31.85, -71.3), station_at(-31.3, -71.0)]
const under_six = Source { latitude_deg: -31.6, longitude_deg: -71.2, depth_km: 25.0 }

test "a late pick shows in its residual, and more sensors at its site give it no more weight" {
  trial = Trial { ..plain(under_six, six), late: [0] }
  location = trial.location()
  expect location.residuals_s.size == 12 and 0.06 <= location.rms_s <= 0.1
  for at, pick in trial.event().picks {
    (low_s, high_s) = if (pick.station, pick.phase) == (0, Phase.p) {
      (0.22, 0.32)
    } else {
      (-0.08, 0.08)
    }

    expect low_s <= location.residuals_s[at] <= high_s
  }

  sensors = [10.0, 20.0, 30.0, 40.0].map(meters => north_of(six[0], meters))
  crowded = Trial { ..plain(under_six, six + sensors), late: [0, 6, 7, 8, 9] }.location()
  expect crowded.residuals_s.size == 20 and 0.06 <= crowded.rms_s <= 0.1
  expect (crowded.depth_km - location.depth_km).abs() < 0.2
  expect (crowded.origin_us - location.origin_us).abs() < 50_000
}

// Locates an earthquake 100 times, with its arrivals moved at random, and expects the truth within
// each error in at least 90. Returns the median errors, horizontal and in depth.
fn median_errors_km(source: Source, error_s: F64) -> (F64, F64) {
  trial = in_crust(source)
  runs = List.filled_by(100, seed => {
    Trial { ..trial, scene: Scene { ..trial.scene, error_s, seed } }.location()
  })

  expect runs.count(run => run.km_to(source) <= run.horizontal_error_km) >= 90
  expect runs.count(run => (run.depth_km - source.depth_km).abs() <= run.depth_error_km) >= 90
  (
    runs.sorted_by(run => run.horizontal_error_km)[50].horizontal_error_km,
    runs.sorted_by(run => run.depth_error_km)[50].depth_error_km,
  )
}

test "the errors hold the truth, and are small inland and larger offshore" {
  set_time_limit(300s)
  (inland_km, inland_depth_km) = median_errors_km(inland, 0.1)
  expect inland_km < 1.0 and inland_depth_km < 2.0

  (offshore_km, offshore_depth_km) = median_errors_km(offshore, 0.1)
  expect inland_km < offshore_km < 2.0 and inland_depth_km < offshore_depth_km < 8.0
}

test "the errors hold the truth when picks are twice as far off as the setting says" {
  set_time_limit(300s)
  _ = median_errors_km(inland, 0.2)
}

test "stations along the coast can't tell sea from land, and the error covers both" {
  location = in_crust(offshore, coast).location()
  mirrored = Source { ..offshore, longitude_deg: -70.6 }
  expect min(location.km_to(offshore), location.km_to(mirrored)) <= 2.0
  expect location.horizontal_error_km >= 90.0
  expect location.horizontal_error_km >= max(location.km_to(offshore), location.km_to(mirrored))
}

test "pick_error_s changes the errors, and nothing else" {
  trial = in_crust(offshore)
  other = Trial { ..trial, settings: Settings { pick_error_s: each(0.001, 10.0) } }
  expect other.report().unlocated() == trial.report().unlocated()

  (usual, changed) = (trial.location(), other.location())
  Hypocenter { horizontal_error_km, depth_error_km, .. } = usual
  expect Hypocenter { ..changed, horizontal_error_km, depth_error_km } == usual
  is_larger = other.settings.pick_error_s > 0.1
  expect (changed.horizontal_error_km > horizontal_error_km) == is_larger
  expect (changed.depth_error_km > depth_error_km) == is_larger
}

test "three stations locate an earthquake, and two report it as not located" {
  expect plain(under_six, six[..3]).location().is_right(under_six)

  settings = Settings { min_stations: 2, min_pairs: 0, min_picks: 2 }
  event = Trial { ..plain(under_six, six[..2]), settings }.event()
  expect event.picks.size == 4 and event.ranges.size == 2 and event.location is none
}

test "a picker refuses a bad crust, and takes up to 20 layers" {
  many = List.filled_by(21, number => layer_at(F64(number), 6.0, 3.5))
  expect refusal([layer_at(1.0, 6.0, 3.5)]).starts_with("layer 0's top_km")
  expect refusal([many[0], many[10], many[10]]).starts_with("layer 2's top_km")
  expect refusal([many[0], layer_at(701.0, 6.0, 3.5)]).starts_with("layer 1's top_km")
  expect refusal([layer_at(0.0, 6.3, 3.5), layer_at(10.0, 5.5, 3.5)])
    .starts_with("layer 1's p_speed")
  expect refusal([layer_at(0.0, 6.0, 6.0)]).starts_with("layer 0's s_speed")
  expect refusal([layer_at(0.0, F64.nan(), 3.5)]).starts_with("layer 0's p_speed")
  expect refusal(many).starts_with("there are too many layers")
  expect refusal(many[..20]) == "taken"
}

fn refusal(layers: [Layer]) -> Text {
  _ = Picker.with_crust(grid, Settings {}, layers) catch bad { return bad.message }
  "taken"
}

test "two layers that are alike give the location that one does" {
  trial = plain(under_grid)
  split = Trial { ..trial, given: uniform + [layer_at(10.0, 6.0, 3.5)] }
  expect split.location().is_within(0.05, trial.location())
}
