// Strong earthquakes on long networks that are drawn at random, where many stations are out of
// range.
//
// A few scenes in 10,000 meet one of the known limits below. Each check looks for that limit's own
// cause and returns it, so a failure here is something new.

import random
import ../helpers/networks { sensors_of, station_at }
import ../helpers/quake { Quake, in_order, pick_at }
import ../helpers/reports { all_picks, grouped, is_at }
import ../pick { Phase, Pick }
import ../report { Report }
import ../settings { Settings }
import ../station { Station }
import ./event { Event }
import ./grouper { Grouper }
import ./search { best_fit }

// The known limits, which README.md describes too.
type Limit =
  // A few stations can't say which way a source lies, so it's put among others that didn't see it.
  | not_felt_nearby
  // An event takes a pick that isn't its own, and is bent by it.
  | foreign_pick
  // A chance fit of two earthquakes' picks is put far away, and takes some as its far arrivals.
  | taken_for_far

// An earthquake, and the stations that are within twice the greatest range of it.
data Scene { settings: Settings, quake: Quake, network: List<Station> }

// The stations come in clusters, since a cluster that's just out of range is the easiest to mistake
// for the scene of another earthquake. The first cluster is well in range, and the last well out.
fn Scene.new(edit rng: random.Rng) -> Scene {
  settings = Settings { max_range_km: [150.0, 150.0, 100.0][rng.below(3)], min_pairs: rng.below(3) }
  range_deg = settings.max_range_km / 111.2
  quake = Quake {
    time_s: 60.0,
    latitude: -31.6,
    longitude: -71.2 - 0.5 * range_deg * rng.float(),
    depth_km: 5.0 + 35.0 * rng.float(),
  }

  var network = List<Station>()
  for (least, most) in [(0.0, 0.3), (0.9, 1.1), (0.0, 2.0), (1.3, 1.6)] {
    ranges_away = least + (most - least) * rng.float()
    middle = quake.latitude + range_deg * if rng.chance(0.5) { ranges_away } else { -ranges_away }
    for _ in 0..3 + rng.below(3) {
      station = station_at(middle + 0.3 * (rng.float() - 0.5), -71.4 + 0.4 * rng.float())
      if quake.range_km(0, [station]) <= 2.0 * settings.max_range_km { network.push(station) }
    }
  }

  Scene { settings, quake, network }
}

// How far a pick's station is beyond the greatest range. It's negative for one that's in range.
fn Scene.excess_km(self, pick: Pick) -> F64 {
  @quake.range_km(pick.station, @network) - @settings.max_range_km
}

// The far stations may miss some of the waves, or all of the S waves.
fn Scene.picks(self, edit rng: random.Rng) -> List<Pick> {
  (p_chance, s_chance) = [(1.0, 1.0), (0.8, 0.7), (1.0, 0.0)][rng.below(3)]
  var picks = List<Pick>()
  for pick in @quake.picks(@network.size, @network) {
    chance = if pick.phase == :p { p_chance } else { s_chance }
    if @excess_km(pick) < 0.0 or rng.chance(chance) { picks.push(pick) }
  }

  picks
}

// Timing can't tell whose a pick is, if it comes about when the earthquake's own wave is due.
fn Scene.is_clear(self, pick: Pick) -> Bool {
  due_s = @quake.arrival_s(pick.station, pick.phase, @network)
  not (F64(pick.time_us) / 1e6).is_near(due_s, 1.0 + 0.03 * (due_s - @quake.time_s))
}

// The event is on time, with every pick that's well in range and none that's well out of it.
fn Scene.is_true_to(self, event: Event, picks: [Pick]) -> Bool {
  is_at(event, @quake.time_s)
    and picks.all(pick => @excess_km(pick) >= -10.0 or event.picks.has(pick))
    and picks.all(pick => @excess_km(pick) <= 10.0 or not event.picks.has(pick))
}

// The pick comes out unmatched though the search has a fit for it just then, since that fit's
// source is near stations that disagree.
fn Scene.is_turned_down(self, first: Pick, all: [Pick]) -> Bool {
  var grouper = Grouper(@settings, sensors_of(@network))
  grouper.add(all)
  for until_us in 0..300_000_000 by 10_000 {
    unmatched = grouper.decide(until_us).unmatched
    at = unmatched.find(first) else continue

    // Picks at the same time as this one were decided just after it.
    undecided = unmatched[at..] + grouper.window
    taken = Set.of(grouper.wakes.flat_map(wake => wake.owned()))
    fit = best_fit(@settings, grouper.sensors, undecided, first, 0.0, taken)
    return fit?.is_felt_nearby == false
  }

  false
}

// Expects at most one event, and none only for a known reason.
fn Scene.only_event(self, picks: [Pick], strays: [Pick] = []) -> Event? {
  events = grouped(@network, picks + strays, @settings).events
  expect events.size <= 1

  in_range = in_order(picks.filter(pick => @excess_km(pick) < -10.0))
  expect events.size == 1 or @is_turned_down(in_range[0], picks + strays)
  events.first()
}

fn check_alone(seed: Int) -> Limit? {
  var rng = random.new(seed)
  scene = Scene(edit rng)
  picks = scene.picks(edit rng)
  event = scene.only_event(picks) else return :not_felt_nearby
  expect scene.is_true_to(event, picks)
  none
}

test "one earthquake gives one event, wherever the far stations are" (seed: Int) {
  _ = check_alone(seed)
}

// Here only three stations are in range, and many more almost fit a source that's somewhere else.
test "far arrivals that almost fit don't use up the search" { expect check_alone(24_162) is none }

fn check_with_stray(seed: Int) -> Limit? {
  var rng = random.new(seed)
  scene = Scene(edit rng)
  picks = scene.picks(edit rng)
  stray_s = scene.quake.time_s - 20.0 + 80.0 * rng.float()
  stray = pick_at(rng.below(scene.network.size), Phase.all[rng.below(2)], stray_s)
  event = scene.only_event(picks, [stray]) else return :not_felt_nearby
  if not scene.is_clear(stray) or scene.is_true_to(event, picks) { return none }

  expect event.picks.has(stray)
  :foreign_pick
}

test "a stray pick doesn't help far arrivals to make a second event" (seed: Int) {
  _ = check_with_stray(seed)
}

// Here the stray's own fit is poor, and its first rival is the real one.
test "far arrivals don't cost a better fit its place" { expect check_with_stray(11_270) is none }

fn check_with_speeds_off(seed: Int) -> Limit? {
  var rng = random.new(seed)
  scene = Scene(edit rng)
  slowness = List.filled_by(scene.network.size, _ => 0.98 + 0.04 * rng.float())
  picks = scene.picks(edit rng).map(pick => {
    travel_s = F64(pick.time_us) / 1e6 - scene.quake.time_s
    pick_at(pick.station, pick.phase, scene.quake.time_s + travel_s * slowness[pick.station])
  })

  if scene.only_event(picks) is none { :not_felt_nearby } else { none }
}

test "an earthquake is reported once though the waves' speeds are 2% off" (seed: Int) {
  _ = check_with_speeds_off(seed)
}

// Here 15 far stations have a P pick, and together they score more than the 4 that are in range.
test "far arrivals that outnumber an earthquake's own picks aren't reported ahead of it" {
  expect check_with_speeds_off(9248) is none
}

// A small earthquake under the last station, which only the three closest stations see.
fn Scene.small_quake_picks(self, time_s: F64) -> List<Pick> {
  Station { latitude_deg, longitude_deg, .. } = @network[@network.size - 1]
  small = Quake { time_s, latitude: latitude_deg, longitude: longitude_deg, depth_km: 10.0 }
  stations = List.filled_by(@network.size, station => station)
  closest = stations.sorted_by(station => small.range_km(station, @network))[..3]
  small.picks(@network.size, @network).filter(pick => closest.has(pick.station))
}

fn Report.has_event_with(self, picks: [Pick]) -> Bool {
  @events.any(event => picks.all(pick => event.picks.has(pick)))
}

// The picks that an event which is reported later may take. A far station's pair never is one.
fn Scene.open_to_others(self, picks: [Pick]) -> List<Pick> {
  picks.filter(pick => {
    @excess_km(pick) <= 10.0 or picks.count(other => other.station == pick.station) == 1
  })
}

// At some point, one of the picks is held as the far arrival of a source. The picks are clear of
// the real earthquake's arrivals, so that source is misplaced.
fn Scene.is_taken_for_far(self, own: [Pick], all: [Pick]) -> Bool {
  var grouper = Grouper(@settings, sensors_of(@network))
  grouper.add(all)
  for until_us in 0..300_000_000 by 10_000 {
    _ = grouper.decide(until_us)
    if grouper.wakes.any(wake => wake.owned().any(pick => own.has(pick))) { return true }
  }

  false
}

fn check_with_small_quake(seed: Int) -> Limit? {
  var rng = random.new(seed)
  scene = Scene(edit rng)
  picks = scene.picks(edit rng)
  small = scene.small_quake_picks(scene.quake.time_s - 20.0 + 100.0 * rng.float())
  report = grouped(scene.network, picks + small, scene.settings)
  expect report.events.size <= 2
  if report.has_event_with(small) or not small.all(pick => scene.is_clear(pick)) { return none }

  // Two earthquakes can also get mixed up within range, which isn't the far arrivals' doing.
  in_range = picks.filter(pick => scene.excess_km(pick) < 0.0)
  without_far = grouped(scene.network, in_range + small, scene.settings)
  if not without_far.has_event_with(small) { return none }

  for at, event in report.events {
    open = if at == 0 { picks } else { scene.open_to_others(picks) }
    if event.picks.any(pick => open.has(pick)) and event.picks.any(pick => small.has(pick)) {
      return :foreign_pick
    }
  }

  if scene.is_taken_for_far(small, picks + small) { return :taken_for_far }

  expect scene.is_turned_down(small[0], picks + small)
  :not_felt_nearby
}

test "far arrivals don't hide a small earthquake at the far stations" (seed: Int) {
  _ = check_with_small_quake(seed)
}

// Otherwise a new bug that looked like a known limit would pass.
test "the known limits are too rare to be in the first scenes" {
  set_time_limit(120s)
  seed = each(0..150)
  expect check_alone(seed) is none and check_with_stray(seed) is none
  expect check_with_speeds_off(seed) is none and check_with_small_quake(seed) is none
}

// If a change mends one of these, expect none of it from then on.
test "the scenes that are known to meet a limit" {
  expect check_with_speeds_off(46_820) == :not_felt_nearby
  expect check_with_small_quake(each(14_319, 132_496, 320_661, 837_417)) == :not_felt_nearby
  expect check_with_stray(23_626) == :foreign_pick
  expect check_with_small_quake(each(2221, 3104, 62_349, 707_009)) == :foreign_pick
  expect check_with_small_quake(each(48_342, 71_970)) == :taken_for_far
}

test "every pick comes out once, and in the same place, however it's polled" (seed: Int) {
  var rng = random.new(seed)
  scene = Scene(edit rng)
  picks = in_order(scene.picks(edit rng) + scene.small_quake_picks(40.0 + 100.0 * rng.float()))
  expected = grouped(scene.network, picks, scene.settings)
  expect all_picks(expected) == picks

  var grouper = Grouper(scene.settings, sensors_of(scene.network))
  var reports = List<Report>(), until_us = 0
  while until_us < 300_000_000 {
    from_us = until_us
    until_us += rng.below(10_000_000)
    grouper.add(picks.filter(pick => from_us <= pick.time_us < until_us))
    reports.push(grouper.decide(until_us))
  }

  expect reports.flat_map(report => report.events) == expected.events
  expect reports.flat_map(report => report.unmatched) == expected.unmatched
}
