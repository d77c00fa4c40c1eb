import random
import ../helpers/networks { eight, sensors_of, station_at }
import ../helpers/quake { Quake, pick_at }
import ../helpers/reports { grouped, groups }
import ../pick { Phase }

test "an event has its picks, its origin time and a range for each station" {
  quake = Quake { time_s: 10.0 }
  picks = quake.picks().filter(
    pick => (pick.station, pick.phase) != (6, Phase.s)
      and (pick.station, pick.phase) != (7, Phase.p)
  )
  report = grouped(eight, picks.reversed())
  expect groups(report) == [picks] and report.unmatched == []

  event = report.events[0]
  expect (event.origin_us - 10_000_000).abs() < 300_000
  expect event.ranges.map(range => range.station).sorted() == [0, 1, 2, 3, 4, 5, 6, 7]
  for range in event.ranges {
    expect range.basis == if range.station < 6 { :s_minus_p } else { :travel_time }
    expect range.km.is_near(
      quake.range_km(range.station),
      if range.station < 6 { 0.2 } else { 2.0 },
    )
  }
}

test "two earthquakes whose waves cross are told apart" {
  first = Quake { time_s: 10.0 }.picks()
  second = Quake { time_s: each(11.5, 13.0, 16.0), latitude: each(-31.56, -31.9) }.picks()
  events = grouped(eight, first + second).events.sorted_by(event => event.origin_us)
  expect events.map(event => event.picks) == [first, second]
}

// An earthquake's picks, which are early or late by this much in turn.
fn scattered(time_s: F64, error_s: F64) -> List<Pick> {
  quake = Quake { time_s }
  quake.picks().map(pick => {
    off_s = if (pick.station + Int(pick.phase)) % 2 == 0 { error_s } else { -error_s }
    pick_at(pick.station, pick.phase, quake.arrival_s(pick.station, pick.phase) + off_s)
  })
}

test "picks close behind a rough event aren't another, though they are behind an exact one" {
  near_only = scattered(11.5, 0.0).filter(pick => pick.station < 3)
  report = grouped(eight, scattered(10.0, 0.2) + near_only)
  expect report.events.size == 1 and report.unmatched == near_only
  expect grouped(eight, scattered(10.0, 0.0) + near_only).events.size == 2
}

test "an earthquake is found three seconds after a rough event" {
  later = scattered(13.0, 0.0)
  expect groups(grouped(eight, scattered(10.0, 0.2) + later)).has(later)
}

test "a stray pick just before an earthquake doesn't take its picks" {
  picks = Quake { time_s: 10.0 }.picks()
  stray = pick_at(each(0..8), :p, each(9.0, 11.0, 12.5))
  report = grouped(eight, picks + [stray])
  expect groups(report) == [picks] and report.unmatched == [stray]
}

test "picks that are too far apart for the distances stay unmatched" {
  picks = List.filled_by(6, at => pick_at(at / 2, Phase.all[at % 2], F64(at / 2 * 20 + at % 2 * 3)))
  report = grouped(eight, picks)
  expect report.events == [] and report.unmatched == picks
}

test "one station makes no event, under the loosest settings" (times: List<(u8, Phase)>) {
  picks = times.map(((tenths, phase)) => pick_at(3, phase, F64(tenths) / 10.0))
  report = grouped(eight, picks, Settings { min_stations: 2, min_pairs: 0, min_picks: 2 })
  expect report.events == [] and report.unmatched.size == picks.size
}

test "the minimums count sites, and an earthquake that meets them has all its picks" (seed: Int) {
  var rng = random.new(seed)
  sites = List.filled_by(10, _ => rng.below(5))
  network = sites.map(site => eight[site])
  picks = Quake { time_s: 10.0 }.picks(10, network).filter(_ => rng.chance(0.6))
  settings = Settings {
    min_stations: 2 + rng.below(3),
    min_pairs: rng.below(4),
    min_picks: 2 + rng.below(8),
  }

  var with_p = Set<Int>(), with_s = Set<Int>(), with_pair = Set<Int>()
  for station, site in sites {
    phases = picks.filter(pick => pick.station == station).map(pick => pick.phase)
    if phases.has(:p) { with_p.add(site) }
    if phases.has(:s) { with_s.add(site) }
    if phases.size == 2 { with_pair.add(site) }
  }

  is_enough = with_p.size >= settings.min_stations
    and with_pair.size >= settings.min_pairs
    and with_p.size + with_s.size >= settings.min_picks

  var grouper = Grouper(settings, sensors_of(network, sites))
  grouper.add(picks)
  expect groups(grouper.decide(Int.max_value())) == if is_enough { [picks] } else { [] }
}

test "nothing is decided until the slowest waves have had time to come" {
  var grouper = Grouper(Settings {}, sensors_of(eight))
  picks = Quake { time_s: 10.0 }.picks()
  grouper.add(picks)
  expect grouper.decide(80_000_000) == Report {}
  expect groups(grouper.decide(90_000_000)) == [picks]
  expect grouper.decide(Int.max_value()) == Report {}
}

test "a deep earthquake is reported once, though its waves' speeds are 3% off" {
  quake = Quake { time_s: 10.0, depth_km: 120.0 }
  picks = quake.picks().map(pick => {
    travel_s = quake.arrival_s(pick.station, pick.phase) - quake.time_s
    slowness = if pick.station % 2 == 0 { 0.97 } else { 1.03 }
    pick_at(pick.station, pick.phase, quake.time_s + slowness * travel_s)
  })

  expect grouped(eight, picks).events.size == 1
}

fn event_count_at_any_depth(seed: Int) -> Int {
  var rng = random.new(seed)
  settings = Settings { max_range_km: [150.0, 300.0][rng.below(2)] }
  network = List.filled_by(10 + rng.below(10), _ => {
    station_at(-32.0 + 0.8 * rng.float(), -71.6 + 0.8 * rng.float())
  })

  quake = Quake {
    time_s: 10.0,
    longitude: -71.2 - 0.6 * rng.float(),
    depth_km: (settings.max_range_km - 40.0) * rng.float(),
  }

  slowness = network.map(_ => 1.0 + settings.speed_error * (2.0 * rng.float() - 1.0))
  picks = quake.picks(network.size, network).map(pick => {
    travel_s = quake.arrival_s(pick.station, pick.phase, network) - quake.time_s
    pick_at(pick.station, pick.phase, quake.time_s + slowness[pick.station] * travel_s)
  })

  grouped(network, picks, settings).events.size
}

test "one earthquake gives one event at any depth, if speeds are within speed_error" (seed: Int) {
  expect event_count_at_any_depth(seed) == 1
}

// In these, the first event is put far to one side, and so expects its missed waves at wrong times.
test "a deep earthquake that the stations place in two directions is reported once" {
  expect event_count_at_any_depth(each(469_134_615_007_198, 894, 2485, 3220, 10_698)) == 1
}

test "picks that come late don't report an earthquake a second time" {
  var grouper = Grouper(Settings {}, sensors_of(eight))
  picks = Quake { time_s: 10.0 }.picks()
  grouper.add(picks.filter(pick => pick.station < 4))
  expect grouper.decide(200_000_000).events.size == 1

  late = picks.filter(pick => pick.station >= 4)
  grouper.add(late)
  expect grouper.decide(300_000_000) == Report { unmatched: late }
}

test "a wild clock reading in the middle of an earthquake doesn't report it twice" {
  var grouper = Grouper(Settings { min_pairs: 0, min_picks: 4 }, sensors_of(eight))
  picks = Quake { time_s: 10.0 }.picks()
  grouper.add(picks[..6])
  expect groups(grouper.decide(Int.max_value())) == [picks[..6]]
  expect grouper.decide(picks[6].time_us) == Report {}

  grouper.add(picks[6..])
  expect grouper.decide(Int.max_value()) == Report { unmatched: picks[6..] }
}

test "whatever the picks, an event's timing fits the distances between its stations" (seed: Int) {
  var rng = random.new(seed)
  picks =
    List.filled_by(30, _ => pick_at(rng.below(8), Phase.all[rng.below(2)], 30.0 * rng.float()))
  sensors = sensors_of(eight)
  for event in grouped(eight, picks).events {
    length_s = F64(event.picks[event.picks.size - 1].time_us - event.picks[0].time_us) / 1e6
    allowed_s = 2.0 * (0.5 + 0.03 * length_s)
    for at, first in event.picks {
      for second in event.picks[at + 1..] {
        if first.station == second.station {
          expect first.phase == :p and second.phase == :s and first.time_us < second.time_us
        } else if first.phase == second.phase {
          apart_km = sensors[first.station].offset_to(sensors[second.station]).length()
          speed = if first.phase == :p { 6.0 } else { 3.5 }
          expect F64(second.time_us - first.time_us) / 1e6 <= apart_km / speed + allowed_s
        }
      }
    }
  }
}

test "picks aren't an event if the stations nearest their source were working and saw nothing" {
  far = Quake { time_s: 10.0 }.picks().filter(pick => pick.station >= 5)
  expect groups(grouped(eight, far)) == [far]

  signs_of_life = [pick_at(0, :p, 50.0), pick_at(1, :s, 60.0), pick_at(3, :s, 70.0)]
  expect grouped(eight, far + signs_of_life).events == []
}

test "a small earthquake is found among stray picks, wherever it is" (seed: Int) {
  var rng = random.new(seed)
  quake = Quake {
    time_s: 40.0,
    latitude: -31.2 - 0.8 * rng.float(),
    longitude: -70.9 - 1.0 * rng.float(),
    depth_km: 5.0 + 80.0 * rng.float(),
  }

  picks = quake.picks(4)
  strays = List.filled_by(4, at => pick_at(at, Phase.all[rng.below(2)], 25.0 * rng.float()))
  expect groups(grouped(eight, picks + strays)) == [picks]
}
