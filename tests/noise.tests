// Steady noise has to give no events, on any network that the picker agrees to take.

import random
import ../helpers/banded { Burst, Noise, recorded, source_bursts }
import ../helpers/networks { at_rate, eight, grid }
import ../helpers/replay { replayed, runs_right, streamed }
import ../helpers/scene { is_near_truth }
import ../helpers/synthetic { Recording, record, whole }
import ../helpers/truth { Source }
import ../quakepick { Picker }
import ../report { Report }
import ../settings { BadSetting, Settings }
import ../station { Station }

fn six_stations(rate_hz: Int) -> List<Station> { at_rate(eight[..6], rate_hz) }

// It's none if the stations are refused.
fn noise_report(rate_hz: Int, length_s: Int, settings: Settings, seed: Int) -> Report? {
  stations = six_stations(rate_hz)
  _ = Picker(stations, settings) catch _ { return none }
  recordings = List.filled_by(6, station => record(seed + station, rate_hz, length_s, []))
  replayed(stations, recordings, settings)
}

test "stations at 14 samples a second are refused, since their noise would give events" {
  expect Picker(six_stations(14), Settings {}) fails BadSetting {
    message: "station 0's rate_hz is 14, and has to be from 40 to 100000",
  }
}

test "a station needs 12 samples in the short window" {
  expect Picker(six_stations(39), Settings {}) fails BadSetting {
    message: "station 0's rate_hz is 39, and has to be from 40 to 100000",
  }

  expect Picker(six_stations(40), Settings {}) succeeds
  expect Picker(six_stations(20), Settings { short_window_s: 0.6 }) succeeds
  expect Picker(six_stations(19), Settings { short_window_s: 0.6 }) fails BadSetting { .. }
  expect Picker(six_stations(100), Settings { short_window_s: 0.12 }) succeeds
  expect Picker(six_stations(100), Settings { short_window_s: 0.11 }) fails BadSetting { .. }
}

test "a window that's worked out to hold just 12 samples is taken" {
  rate_hz = each(8..400)
  expect Picker(six_stations(rate_hz), Settings { short_window_s: 12.0 / F64(rate_hz) }) succeeds
}

test "the slowest stations that a window allows give no events from noise, and few picks" (
  seed: Int,
) {
  var rng = random.new(seed)
  settings = Settings { short_window_s: 0.1 + 0.9 * rng.float() }
  var rate_hz = 1
  loop {
    // Each station records about 4,000 samples.
    if noise_report(rate_hz, 4000 / rate_hz, settings, rng.below(1_000_000)) is some(report) {
      expect report.events.size == 0 and report.unmatched.size <= 10
      return
    }

    rate_hz += 1
  }
}

const around_3_hz = Noise { white: 0.0, banded: 20.0 }
const around_6_hz = Noise { ..around_3_hz, middle_hz: 6.0, width_hz: 5.0 }

fn grid_report(
  noise: Noise,
  bursts: [Burst],
  seed: Int,
  length_s: Int,
  settings: Settings = Settings {},
) -> Report {
  streamed(grid, recorded(grid.size, bursts, seed, length_s, noise), settings)
}

fn events_in_four_hours(noise: Noise, settings: Settings = Settings {}) -> Int {
  List.filled_by(4, seed => grid_report(noise, [], seed, 3600, settings).events.size).sum()
}

test "four hours of noise in a band give at most one event" {
  set_time_limit(600s)
  expect events_in_four_hours(each(around_3_hz, around_6_hz)) <= 1
}

// Whether an earthquake of a fortieth the usual size gives the only event, near the truth.
fn finds_small_quake(noise: Noise, seed: Int, settings: Settings = Settings {}) -> Bool {
  source = Source { latitude_deg: -31.6, longitude_deg: -71.2, depth_km: 25.0, time_s: 60.0 }
  events = grid_report(noise, source_bursts(grid, source, 1.0 / 40.0), seed, 180, settings).events
  events.size == 1 and is_near_truth(events[0], source)
}

test "a small earthquake is found in noise in a band" {
  set_time_limit(600s)
  noise = each(around_3_hz, around_6_hz)
  expect runs_right(seed => finds_small_quake(noise, seed)) >= 90
}

const machine_hum = Noise { white: 5.0, banded: 20.0, middle_hz: 6.0, width_hz: 0.3 }
const higher_ratios = Settings { vertical_ratio: 6.0, horizontal_ratio: 4.5 }

test "a band that's 0.3 Hz wide gives about 10 events an hour" {
  set_time_limit(600s)
  expect 30 <= events_in_four_hours(machine_hum) <= 50
}

test "higher ratios stop those events, and still find a small earthquake" {
  set_time_limit(600s)
  expect events_in_four_hours(machine_hum, higher_ratios) <= 1
  expect runs_right(seed => finds_small_quake(machine_hum, seed, higher_ratios)) >= 95
}

test "a heavy swell hides a small earthquake, until high_pass_hz is raised" {
  set_time_limit(600s)
  noise = Noise { swell: 20_000.0 }
  expect runs_right(seed => finds_small_quake(noise, seed)) < 25
  expect runs_right(seed => finds_small_quake(noise, seed, Settings { high_pass_hz: 5.0 })) >= 95
}

// A band that's 1 to 8 Hz wide, with or without white noise and a swell.
fn drawn_noise(edit rng: random.Rng) -> Noise {
  Noise {
    white: [0.0, 20.0 * rng.float()][rng.below(2)],
    banded: 20.0,
    middle_hz: 1.0 + 11.0 * rng.float(),
    width_hz: F64(8).pow(rng.float()),
    swell: [0.0, 20_000.0 * rng.float()][rng.below(2)],
  }
}

test "whatever its spectrum and the sample rate, steady noise gives no event, and few picks" {
  set_time_limit(300s)
  var rng = random.new(each(0..40))
  (noise, rate_hz) = (drawn_noise(edit rng), [40, 100, 250][rng.below(3)])
  recordings = grid.map(_ => {
    channels = List.filled_by(3, _ => {
      noise.drawn(edit rng, 180, rate_hz).map(value => i32(whole(value.round())))
    })

    [vertical, north, east] = channels else panic("there are three")
    Recording { rate_hz, vertical, north, east }
  })

  // That's one in two minutes at each station.
  report = replayed(at_rate(grid, rate_hz), recordings)
  expect report.events == [] and report.unmatched.size <= 30
}

test "whatever the noise's spectrum, a small earthquake gives one event" {
  set_time_limit(300s)
  seed = each(0..40)
  var rng = random.new(seed)
  noise = drawn_noise(edit rng)

  // A strong swell is louder than the earthquake, even after the filter.
  expect finds_small_quake(Noise { ..noise, swell: noise.swell / 10.0 }, seed)
}
