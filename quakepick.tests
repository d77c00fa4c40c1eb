import random
import ./helpers/networks { eight }
import ./helpers/quake { Quake }
import ./helpers/replay { Run, push_all, replayed }
import ./helpers/sines { record_sines, usual_p }
import ./helpers/synthetic { Recording, Wave, p_wave, record, s_wave, second }
import ./pick { Phase, Pick }

const illapel = Station {
  latitude_deg: -31.6,
  longitude_deg: -71.2,
  elevation_m: 300.0,
  rate_hz: 100,
}

// What the first few stations record of these earthquakes.
fn recordings_of(quakes: [Quake], count: Int, length_s: Int) -> List<Recording> {
  List.filled_by(count, station => {
    var waves = List<Wave>()
    for quake in quakes {
      amplitude = 20_000.0 / quake.range_km(station)
      waves.push(p_wave(quake.arrival_s(station, :p), amplitude))
      waves.push(s_wave(quake.arrival_s(station, :s), 3.0 * amplitude))
    }

    record(station, 100, length_s, waves)
  })
}

test "an earthquake becomes one event, with each pick on its wave's first samples" {
  quake = Quake { time_s: 10.0 }
  report = replayed(eight[..5], recordings_of([quake], 5, 30))
  expect report.events.size == 1 and report.unmatched == []

  event = report.events[0]
  expect event.picks.size == 10 and event.ranges.size == 5
  expect event.ranges.all(range => range.km.is_near(quake.range_km(range.station), 0.5))
  for pick in event.picks {
    expect pick.time_us == pick.sample * 10_000
    expect (F64(pick.sample) / 100.0).is_near(quake.arrival_s(pick.station, pick.phase), 0.03)
  }
}

test "hammering at one station gives picks but no event" {
  blows = [p_wave(8.0, 900.0), s_wave(10.0, 3000.0), p_wave(18.0, 5000.0), s_wave(19.0, 9000.0)]
  recordings = [record(0, 100, 30, []), record(1, 100, 30, blows), record(2, 100, 30, [])]
  report =
    replayed(eight[..3], recordings, Settings { min_stations: 2, min_pairs: 0, min_picks: 2 })
  expect report.events == []
  expect report.unmatched.map(pick => (pick.station, pick.sample))
    == [(1, 800), (1, 1000), (1, 1800), (1, 1900)]
}

test "a whole network that comes back from an outage gives no picks" {
  var picker = Picker(eight[..4], Settings {})
  push_all(edit picker, recordings_of([], 4, 10))
  restarts = List.filled_by(4, station => record(9 + station, 100, 10, [p_wave(0.0, 1e5)]))
  push_all(edit picker, restarts, 25 * second)
  expect picker.finish() == Report {}
}

test "blocks, their order and the polls make no difference" (seed: Int) {
  quakes = [Quake { time_s: 6.0 }, Quake { time_s: 13.0, latitude: -31.7 }, Quake { time_s: 34.0 }]
  recordings = recordings_of(quakes, 4, 50)
  settings = Settings { max_range_km: 60.0 }
  expected = replayed(eight[..4], recordings, settings)

  // The second earthquake's P waves are buried under the first one's S, so its S picks are left
  // over.
  expect expected.events.size == 2 and expected.unmatched.size == 3
  expect expected.events.all(event => event.location is not none)

  var rng = random.new(seed), run = Run(eight[..4], recordings, settings), sent = [0; 4]
  while sent.any(count => count < 5000) {
    station = rng.below(4)
    to = min(sent[station] + rng.below(400), 5000)
    run.push(station, sent[station], to, to * 10_000)
    sent[station] = to
    if rng.chance(0.5) { run.poll(50 * second) }
  }

  expect run.finish() == expected
}

test "a silent station holds an event back only for max_delay_s" {
  var picker = Picker(eight[..5], Settings {})
  push_all(edit picker, recordings_of([Quake { time_s: 10.0 }], 4, 100))
  expect picker.poll(140 * second) == Report {}
  expect picker.poll(150 * second).events.size == 1
}

test "the picker gets over one wild reading of the caller's clock" {
  var picker = Picker(eight[..4], Settings {})
  _ = picker.poll(each(Int.max_value(), Int.min_value()))
  _ = picker.poll(0)
  push_all(edit picker, recordings_of([Quake { time_s: 10.0 }], 4, 30))
  expect picker.finish().events.size == 1
}

test "a bad block is refused, and the stream goes on as if it hadn't come" {
  recording = record(1, 100, 20, [p_wave(12.0, 2000.0)])
  var picker = Picker(eight[..2], Settings {})
  _ = picker.push(recording.block(0, 0, 1000), 10 * second)

  counts: List<i32> = [900_000, -900_000]
  good = Block { station: 0, start_us: 10 * second, vertical: counts, north: counts, east: counts }
  now_us = 10 * second
  expect picker.push(Block { ..good, station: each(-1, 2) }, now_us) fails :unknown_station
  expect picker.push(Block { ..good, north: counts[..1] }, now_us) fails :uneven_channels
  expect picker.push(Block { ..good, east: counts[..0] }, now_us) fails :uneven_channels
  expect picker.push(Block { ..good, start_us: Int.min_value() }, now_us) fails :impossible_time
  expect picker.push(Block { ..good, start_us: 1 << 60 }, Int.max_value()) fails :impossible_time
  expect picker.push(Block { ..good, start_us: 70 * second }, now_us) fails :in_the_future
  expect picker.push(Block { ..good, start_us: 9_990_000 }, now_us) fails :overlaps

  _ = picker.push(recording.block(0, 1000, 2000), 20 * second)
  expect picker.finish().unmatched.map(pick => pick.without_peak())
    == [Pick { station: 0, phase: Phase.p, sample: 1200, time_us: 12 * second }]
}

test "a block may end just max_lead_s from now, and no later" {
  (settings, earliest_us) =
    each((Settings {}, 40 * second), (Settings { max_lead_s: 0.0 }, 100 * second))
  var picker = Picker([illapel], settings)
  recording = record_sines([], length_s: 1)
  block = recording.block(0, 0, 100, 99 * second)
  expect picker.push(block, earliest_us - 1) fails :in_the_future
  expect picker.push(block, earliest_us) == 0
}

test "an empty block makes no gap, whether it's taken or refused" {
  recording = record_sines([usual_p(20.0)], each(0..5))
  var picker = Picker([illapel], Settings {})
  now_us = 60 * second
  expect picker.push(recording.block(0, 0, 1800), now_us) == 0
  expect picker.push(recording.block(0, 0, 0, 30 * second), now_us) == 1800
  expect picker.push(recording.block(0, 0, 0, 17 * second), now_us) fails :overlaps
  expect picker.push(recording.block(0, 1800, 6000), now_us) == 1800

  picks = picker.finish().unmatched
  expect picks.map(pick => pick.phase) == [Phase.p] and (picks[0].sample - 2000).abs() <= 5
}

test "no blocks or times make it panic" (calls: List<(Int, Int, List<i32>, Int)>) {
  var picker = Picker(eight[..2], Settings {}), accepted = [0, 0]
  for (station, start_us, counts, now_us) in calls {
    _ = picker.poll(now_us)
    block = Block { station, start_us, vertical: counts, north: counts, east: counts }
    first_sample = picker.push(block, now_us) catch _ { continue }
    expect first_sample == accepted[station]
    accepted[station] += counts.size
  }

  expect picker.finish() == Report {}
}

test "a bad station is named" {
  expect Picker([illapel, Station { ..illapel, rate_hz: 10 }], Settings {}) fails BadSetting {
    message: "station 1's rate_hz is 10, and has to be from 40 to 100000",
  }

  bad = each(
    Station { ..illapel, latitude_deg: -91.0 },
    Station { ..illapel, longitude_deg: F64.nan() },
    Station { ..illapel, elevation_m: 1e6 },
    Station { ..illapel, rate_hz: Int.max_value() },
  )
  expect Picker([bad], Settings {}) fails BadSetting { .. }
}

test "a network with no stations reports nothing" {
  var picker = Picker([], Settings {})
  expect picker.poll(each(Int.min_value(), 0, Int.max_value())) == Report {}
  expect picker.finish() == Report {}
}

expect Picker([illapel], Settings { min_stations: 1 }) fails BadSetting { .. }

test "settings at the ends of their ranges don't make it panic" {
  settings = each(
    Settings { high_pass_hz: each(0.01, 25.0) },
    Settings { short_window_s: 0.12, long_window_s: 0.24, flat_s: each(0.0, 0.24) },
    Settings { short_window_s: 0.125, long_window_s: 0.25, flat_s: 0.25 },
    Settings { short_window_s: 5e5, long_window_s: 1e6, flat_s: 1e6 },
    Settings { vertical_ratio: 1.1, horizontal_ratio: 1.1 },
    Settings { p_speed_km_s: 0.1, s_speed_km_s: 0.05, max_range_km: 20_000.0 },
    Settings { tolerance_s: each(0.001, 1e6), speed_error: 0.5 },
    Settings { max_range_km: 0.001, max_delay_s: 0.0, max_lead_s: 0.0 },
    Settings { peak_window_s: each(0.1, 10.0), max_delay_s: each(0.0, 1e6) },
  )
  var picker = Picker(eight[..3], settings)
  push_all(edit picker, recordings_of([Quake { time_s: 3.0 }], 3, 16))
  for report in [picker.poll(16 * second), picker.finish()] {
    expect report.events.all(
      event => event.ranges.all(range => range.km.is_finite() and range.km >= 0.0)
    )
  }
}

test "stations with different sample rates join one event" {
  quake = Quake { time_s: 10.0 }
  rates = [40, 100, 250]
  stations = List.filled_by(3, at => Station { ..eight[at], rate_hz: rates[at] })
  recordings = List.filled_by(3, station => {
    waves = [
      p_wave(quake.arrival_s(station, :p), 900.0),
      s_wave(quake.arrival_s(station, :s), 2700.0),
    ]
    record(station, rates[station], 30, waves)
  })

  report = replayed(stations, recordings)
  expect report.events.map(event => event.picks.size) == [6] and report.unmatched == []
  expect report.events[0].picks.all(
    pick => pick.time_us * rates[pick.station] == pick.sample * second
  )
}
