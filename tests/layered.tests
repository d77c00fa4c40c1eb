// In a layered crust, one earthquake has to give one event, and two have to give two. The first
// tests have fixed earthquakes, and the rest draw their own.

import random
import ../helpers/banded { Burst, recorded, sharp }
import ../helpers/networks { rows, station_at }
import ../helpers/quake { in_order }
import ../helpers/replay { replayed, runs_right }
import ../helpers/reports { all_picks, groups }
import ../helpers/scene { is_near_truth }
import ../helpers/truth { Source, layer_at, layered }
import ../layer { Layer }
import ../pick { Phase }
import ../quakepick { Picker }
import ../report { Report }
import ../settings { Settings }
import ../station { Station }

fn spaced(first_deg: F64, step_deg: F64, count: Int) -> List<F64> {
  List.filled_by(count, row => first_deg + step_deg * F64(row))
}

const wide = rows(spaced(-33.1, 0.3, 11), [-71.1, -70.5])
const triple = rows(spaced(-33.6, 0.5, 9), [-71.1, -70.8, -70.5])
const narrow = rows(spaced(-33.0, 0.2, 15), [-71.1, -70.9])

fn under(latitude_deg: F64, longitude_deg: F64, depth_km: F64, time_s: F64 = 20.0) -> Source {
  Source { latitude_deg, longitude_deg, depth_km, time_s }
}

const deep = under(-31.9, -71.0, 110.0)
const shallow = under(-31.6, -71.3, 1.0)
const deep_offshore = under(-31.9, -71.4, 90.0)

// Some earthquakes, the crust that their waves go through, and what the picker is told.
data Trial {
  stations: List<Station>,
  sources: List<Source>,
  real: List<Layer> = layered,
  given: List<Layer> = layered,
  settings: Settings = Settings {},
  // Every travel time is this many times what the real crust says.
  slowness: F64 = 1.0,
  // Waves only reach the stations that are this close on the map.
  reach_km: F64 = F64.infinity(),
}

fn Trial.bursts(self) -> List<Burst> {
  var bursts = List<Burst>()
  for source in @sources {
    for station, to in @stations {
      if source.km_to(to.latitude_deg, to.longitude_deg) > @reach_km { continue }
      for phase in Phase.all {
        time_s = source.time_s + @slowness * source.travel_s(to, phase, @real)
        bursts.push(Burst { station, phase, time_s, shape: sharp })
      }
    }
  }

  bursts
}

fn Trial.report(self, seed: Int) -> Report {
  replayed(@stations, recorded(@stations.size, @bursts(), seed, 180), @settings, @given)
}

// In how many of 100 runs each earthquake gives just one event, near the truth.
fn Trial.right_runs(self) -> Int {
  runs_right(seed => {
    events = @report(seed).events
    events.size == @sources.size
      and @sources.all(source => events.any(one => is_near_truth(one, source)))
  })
}

test "a deep earthquake under the wide network gives one event" {
  set_time_limit(600s)
  expect Trial { stations: wide, sources: [deep] }.right_runs() >= 97
}

test "a shallow earthquake beside the wide network gives one event" {
  set_time_limit(600s)
  expect Trial { stations: wide, sources: [shallow] }.right_runs() >= 97
}

test "a deep earthquake beside the triple network gives one event" {
  set_time_limit(600s)
  expect Trial { stations: triple, sources: [deep_offshore] }.right_runs() >= 97
}

test "a deep earthquake beside the narrow network gives one event" {
  set_time_limit(600s)
  expect Trial { stations: narrow, sources: [under(-31.6, -71.4, 70.0)] }.right_runs() >= 97
}

test "an earthquake gives one event though its waves are 1% quicker than the crust says" {
  set_time_limit(600s)
  expect Trial { stations: triple, sources: [deep_offshore], slowness: 0.99 }.right_runs() >= 97
}

test "two deep earthquakes at one place give two events" {
  set_time_limit(600s)
  expect Trial { stations: wide, sources: [deep, Source { ..deep, time_s: 70.0 }] }.right_runs()
    >= 97
}

test "two small earthquakes at one place, 12 s apart, give two events" {
  set_time_limit(600s)
  sources = [under(-31.6, -70.8, 20.0), under(-31.6, -70.8, 20.0, 32.0)]
  expect Trial { stations: wide, sources, reach_km: 80.0 }.right_runs() >= 97
}

test "two small earthquakes at one time give two events" {
  set_time_limit(600s)
  sources = [under(-32.5, -70.8, 20.0), under(-30.7, -70.8, 20.0)]
  expect Trial { stations: wide, sources, reach_km: 80.0 }.right_runs() >= 97
}

fn drawn_source(edit rng: random.Rng) -> Source {
  under(-32.2 + 1.2 * rng.float(), -71.5 + 1.2 * rng.float(), 120.0 * rng.float())
}

// Each of 300 earthquakes on the three networks has to give an event. Returns how many give more.
fn repeated_of_300(given: [Layer]) -> Int {
  var rng = random.new(8), repeated = 0
  for seed in 0..300 {
    stations = [wide, triple, narrow][seed % 3]
    events = Trial { stations, sources: [drawn_source(edit rng)], given }.report(seed).events
    expect events.size >= 1
    if events.size > 1 { repeated += 1 }
  }

  repeated
}

test "of 300 earthquakes, at most 2 are listed again" {
  set_time_limit(900s)
  expect repeated_of_300(layered) <= 2
}

test "with no layers given, at most 14 of them are" {
  set_time_limit(900s)
  expect repeated_of_300([]) <= 14
}

// Two to five layers, from the speeds of an upper crust to at most those of the mantle.
fn drawn_crust(edit rng: random.Rng) -> List<Layer> {
  var top_km = 0.0, km_s = 5.0 + rng.float(), layers = List<Layer>()
  for _ in 0..2 + rng.below(4) {
    layers.push(layer_at(top_km, km_s, km_s / 1.75))
    top_km += 5.0 + 20.0 * rng.float()
    km_s = min(km_s + 0.3 + rng.float(), 8.2)
  }

  layers
}

// The tops are up to 10% off, and the P and the S speeds each up to 2%.
fn slightly_wrong(layers: [Layer], edit rng: random.Rng) -> List<Layer> {
  (tops, p, s) = (0.9 + 0.2 * rng.float(), 0.98 + 0.04 * rng.float(), 0.98 + 0.04 * rng.float())
  layers.map(one => layer_at(tops * one.top_km, p * one.p_speed_km_s, s * one.s_speed_km_s))
}

// One earthquake on a long network. Half of them are shallow, where far stations only get waves
// that ran along a deeper layer, and so can hardly tell the depth.
fn drawn_trial(edit rng: random.Rng) -> Trial {
  scattered = List.filled_by(16 + rng.below(16), _ => {
    station_at(-34.0 + 4.8 * rng.float(), -71.3 + rng.float(), 2000.0 * rng.float())
  })

  var source = drawn_source(edit rng)
  if rng.chance(0.5) { source.depth_km /= 20.0 }
  given = if rng.chance(0.5) { layered } else { drawn_crust(edit rng) }
  Trial {
    stations: [wide, triple, narrow, scattered][rng.below(4)],
    sources: [source],
    real: if rng.chance(0.3) { given } else { slightly_wrong(given, edit rng) },
    given,
    settings: Settings { min_pairs: rng.below(3) },
  }
}

test "whatever the network and the crust, an earthquake that's found gives one event" {
  set_time_limit(900s)
  seed = each(0..100)
  var rng = random.new(seed)
  trial = drawn_trial(edit rng)
  (report, unaware) = (trial.report(seed), Trial { ..trial, given: [] }.report(seed))
  expect groups(report) == groups(unaware).first_items(1)
  expect all_picks(report) == all_picks(unaware)
}

// Whether two thirds of some event's picks are this earthquake's.
fn Trial.is_found(self, source: Source, report: Report) -> Bool {
  bursts = Trial { ..self, sources: [source] }.bursts()
  groups(report).any(picks => {
    own = picks.count(pick => bursts.any(burst => {
      burst.station == pick.station and burst.time_s.is_near(F64(pick.time_us) / 1e6, 0.3)
    }))

    3 * own >= 2 * picks.size
  })
}

test "the layers hide neither of two earthquakes, at one place, at one time or at neither" {
  set_time_limit(900s)
  seed = each(0..100)
  var rng = random.new(seed)
  drawn = drawn_trial(edit rng)
  (first, elsewhere) = (drawn.sources[0], drawn_source(edit rng))
  (aside_deg, later_s) = (0.8 + 0.8 * rng.float(), 23.0 + 30.0 * rng.float())
  second = match rng.below(3) {
    0 => Source { ..first, time_s: later_s }
    1 => Source { ..first, latitude_deg: first.latitude_deg + aside_deg }
    else => Source { ..elsewhere, latitude_deg: first.latitude_deg - aside_deg, time_s: later_s }
  }

  trial = Trial { ..drawn, sources: [first, second], reach_km: 50.0 + 70.0 * rng.float() }
  (report, unaware) = (trial.report(seed), Trial { ..trial, given: [] }.report(seed))
  for source in trial.sources {
    expect trial.is_found(source, report) == trial.is_found(source, unaware)
  }
}

// A picker with no layers lists each of these twice.
const repeating = Trial { stations: wide, sources: [shallow, Source { ..shallow, time_s: 90.0 }] }

test "blocks, their order and the polls make no difference, and the layers delay no event" {
  set_time_limit(120s)
  var rng = random.new(each(0..10)), sent = wide.map(_ => 0)
  var picker = Picker.with_crust(wide, Settings {}, layered), unaware = Picker(wide, Settings {})
  var polls = List<(Report, Report)>()
  recordings = recorded(wide.size, repeating.bursts(), 0, 180)
  while sent.any(count => count < 18_000) {
    station = rng.below(wide.size)
    (from, to) = (sent[station], min(sent[station] + rng.below(400), 18_000))
    block = recordings[station].block(station, from, to)
    expect picker.push(block, to * 10_000) == unaware.push(block, to * 10_000)
    sent[station] = to
    if rng.chance(0.1) { polls.push((picker.poll(0), unaware.poll(0))) }
  }

  polls.push((picker.finish(), unaware.finish()))
  expected = repeating.report(0)
  expect polls.flat_map(((report, _)) => report.events) == expected.events
  expect polls.flat_map(((report, _)) => report.unmatched) == expected.unmatched
  expect expected.unmatched == in_order(expected.unmatched)

  expect expected.events.size == 2 and polls.sum(((_, other)) => other.events.size) == 4
  expect polls.all(((report, other)) => groups(report).all(picks => groups(other).has(picks)))
}

test "pick_error_s has no say in what's a repeat" {
  other = Trial { ..repeating, settings: Settings { pick_error_s: each(0.001, 10.0) } }.report(0)
  usual = repeating.report(0)
  expect groups(other) == groups(usual) and other.unmatched == usual.unmatched
}
