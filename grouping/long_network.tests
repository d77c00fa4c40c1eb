// Strong earthquakes on long networks that are drawn at random, where many stations are out of
// range.

import random
import ../pick { Phase, Pick }
import ../settings { Settings }
import ./event { Event }
import ./grouper { Grouper, Report }
import ./network { Quake, in_order, pick_at, sites }

// An earthquake, and the stations that are within twice the greatest range of it.
data Scene { settings: Settings, quake: Quake, network: List<(F64, F64)> }

// The stations come in clusters, since a cluster that's just out of range is the easiest to mistake
// for the scene of another earthquake. The first cluster is well in range, and the last well out.
fn Scene.new(edit rng: random.Rng) -> Scene {
  settings = Settings { max_range_km: [150.0, 150.0, 100.0][rng.below(3)], min_pairs: rng.below(3) }
  range_deg = settings.max_range_km / 111.2
  quake = Quake {
    time_s: 60.0,
    latitude: -31.6,
    longitude: -71.2 - 0.5 * range_deg * rng.float(),
    depth_km: 5.0 + 35.0 * rng.float(),
  }

  var network = List<(F64, F64)>()
  for (least, most) in [(0.0, 0.3), (0.9, 1.1), (0.0, 2.0), (1.3, 1.6)] {
    ranges_away = least + (most - least) * rng.float()
    middle = quake.latitude + range_deg * if rng.chance(0.5) { ranges_away } else { -ranges_away }
    for _ in 0..3 + rng.below(3) {
      place = (middle + 0.3 * (rng.float() - 0.5), -71.4 + 0.4 * rng.float())
      if quake.range_km(0, [place]) <= 2.0 * settings.max_range_km { network.push(place) }
    }
  }

  Scene { settings, quake, network }
}

// How far a pick's station is beyond the greatest range. It's negative for one that's in range.
fn Scene.excess_km(self, pick: Pick) -> F64 {
  @quake.range_km(pick.station, @network) - @settings.max_range_km
}

// The far stations may miss some of the waves, or all of the S waves.
fn Scene.picks(self, edit rng: random.Rng) -> List<Pick> {
  (p_chance, s_chance) = [(1.0, 1.0), (0.8, 0.7), (1.0, 0.0)][rng.below(3)]
  var picks = List<Pick>()
  for pick in @quake.picks(@network.size, @network) {
    chance = if pick.phase == :p { p_chance } else { s_chance }
    if @excess_km(pick) < 0.0 or rng.chance(chance) { picks.push(pick) }
  }

  picks
}

fn Scene.grouped(self, picks: [Pick]) -> Report {
  var grouper = Grouper(@settings, sites(@network))
  grouper.add(picks)
  grouper.decide(Int.max_value())
}

// Timing can't tell whose a pick is, if it comes about when the earthquake's own wave is due.
fn Scene.is_clear(self, pick: Pick) -> Bool {
  due_s = @quake.arrival_s(pick.station, pick.phase, @network)
  not (F64(pick.time_us) / 1e6).is_near(due_s, 1.0 + 0.03 * (due_s - @quake.time_s))
}

// The event is on time, with every pick that's well in range and none that's well out of it.
fn Scene.expect_event(self, event: Event, picks: [Pick]) {
  expect (F64(event.origin_us) / 1e6).is_near(@quake.time_s, 0.5)
  expect picks.filter(pick => @excess_km(pick) < -10.0 and not event.picks.has(pick)) == []
  expect picks.filter(pick => @excess_km(pick) > 10.0 and event.picks.has(pick)) == []
}

fn expect_one_event(seed: Int) {
  var rng = random.new(seed)
  scene = Scene(edit rng)
  picks = scene.picks(edit rng)
  report = scene.grouped(picks)
  expect report.events.size == 1
  scene.expect_event(report.events[0], picks)
}

test "one earthquake gives one event, wherever the far stations are" (seed: Int) {
  expect_one_event(seed)
}

// Here only three stations are in range, and many more almost fit a source that's somewhere else.
test "far arrivals that almost fit don't use up the search" { expect_one_event(24_162) }

test "a stray pick doesn't help far arrivals to make a second event" (seed: Int) {
  var rng = random.new(seed)
  scene = Scene(edit rng)
  picks = scene.picks(edit rng)
  stray_s = scene.quake.time_s - 20.0 + 80.0 * rng.float()
  stray = pick_at(rng.below(scene.network.size), Phase.all[rng.below(2)], stray_s)
  report = scene.grouped(picks + [stray])
  expect report.events.size == 1
  if scene.is_clear(stray) { scene.expect_event(report.events[0], picks) }
}

fn expect_one_event_with_speeds_off(seed: Int) {
  var rng = random.new(seed)
  scene = Scene(edit rng)
  slowness = List.filled_by(scene.network.size, _ => 0.98 + 0.04 * rng.float())
  picks = scene.picks(edit rng).map(pick => {
    travel_s = F64(pick.time_us) / 1e6 - scene.quake.time_s
    pick_at(pick.station, pick.phase, scene.quake.time_s + travel_s * slowness[pick.station])
  })

  expect scene.grouped(picks).events.size == 1
}

test "an earthquake is reported once though the waves' speeds are 2% off" (seed: Int) {
  expect_one_event_with_speeds_off(seed)
}

// Here 15 far stations have a P pick, and together they score more than the 4 that are in range.
test "far arrivals that outnumber an earthquake's own picks aren't reported ahead of it" {
  expect_one_event_with_speeds_off(9248)
}

// A small earthquake under the last station, which only the three closest stations see.
fn Scene.small_quake_picks(self, time_s: F64) -> List<Pick> {
  (latitude, longitude) = @network[@network.size - 1]
  small = Quake { time_s, latitude, longitude, depth_km: 10.0 }
  stations = List.filled_by(@network.size, station => station)
  closest = stations.sorted_by(station => small.range_km(station, @network))[..3]
  small.picks(@network.size, @network).filter(pick => closest.has(pick.station))
}

fn Report.has_event_with(self, picks: [Pick]) -> Bool {
  @events.any(event => picks.all(pick => event.picks.has(pick)))
}

test "far arrivals don't hide a small earthquake at the far stations" (seed: Int) {
  var rng = random.new(seed)
  scene = Scene(edit rng)
  picks = scene.picks(edit rng)
  small = scene.small_quake_picks(scene.quake.time_s - 20.0 + 100.0 * rng.float())
  report = scene.grouped(picks + small)
  expect report.events.size <= 2

  // Two earthquakes can also get mixed up within range, which isn't the far arrivals' doing.
  without_far = scene.grouped(picks.filter(pick => scene.excess_km(pick) < 0.0) + small)
  if small.all(pick => scene.is_clear(pick)) and without_far.has_event_with(small) {
    expect report.has_event_with(small)
  }
}

test "every pick comes out once, and in the same place, however it's polled" (seed: Int) {
  var rng = random.new(seed)
  scene = Scene(edit rng)
  picks = in_order(scene.picks(edit rng) + scene.small_quake_picks(40.0 + 100.0 * rng.float()))
  expected = scene.grouped(picks)
  expect in_order(expected.unmatched + expected.events.flat_map(event => event.picks)) == picks

  var grouper = Grouper(scene.settings, sites(scene.network))
  var reports = List<Report>(), until_us = 0
  while until_us < 300_000_000 {
    from_us = until_us
    until_us += rng.below(10_000_000)
    grouper.add(picks.filter(pick => from_us <= pick.time_us < until_us))
    reports.push(grouper.decide(until_us))
  }

  expect reports.flat_map(report => report.events) == expected.events
  expect reports.flat_map(report => report.unmatched) == expected.unmatched
}
