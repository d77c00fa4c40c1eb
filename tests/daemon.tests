// A daemon that makes any calls in any order, with blocks that are long and lively enough to give
// picks and events. What comes out is compared with the daemon's own log of what it pushed.

import random
import ../helpers/networks { eight }
import ../helpers/quake { in_order }
import ../helpers/replay { feed }
import ../helpers/synthetic { Recording, p_wave, record, s_wave, second, whole }
import ../helpers/truth { layered }
import ../pick { Pick }
import ../picking/stream { Stream }
import ../picking/tuning { Tuning }
import ../quakepick { Picker, Refusal }
import ../report { Report }
import ../settings { Settings }
import ../station { Station }

const farthest_us = 1 << 60
const rates = [60, 67, 80]

// The windows are short, so that a few seconds of motion can give picks.
const lively = Settings {
  short_window_s: 0.2,
  long_window_s: 1.0,
  flat_s: 0.1,
  max_range_km: 60.0,
  tolerance_s: 2.0,
  min_stations: 2,
  min_pairs: 0,
  min_picks: 2,
  max_delay_s: 10.0,
}

type Setup = usual | strict | hair_trigger | slow_to_see_flat | exacting | in_layers

fn Setup.settings(self) -> Settings {
  match self {
    :usual | :in_layers => lively
    :strict => Settings { ..lively, min_stations: 3, min_pairs: 2, min_picks: 5 }
    :hair_trigger => Settings { ..lively, vertical_ratio: 1.1, horizontal_ratio: 1.1 }
    :slow_to_see_flat => Settings { ..lively, flat_s: 1.0 }
    :exacting => Settings { ..lively, max_range_km: 20.0, tolerance_s: 0.1, max_delay_s: 0.0 }
  }
}

type Link = Int where 0 <= it < 3
type Ground = quiet | shaking | full_scale | filled

// Where a block starts. `drifted` is in microseconds, and goes past half a sample either way.
type Start = on_time | drifted(i16) | after_s(u8) | at(Int)

type Call = block(Link, Ground, Start) | earthquake | poll_after_s(u8) | poll_at(Int)

// Some networks start just inside the earliest and the latest times that are allowed.
table Era | start_us: Int {
  today   | 1_800_000_000 * second
  epoch   | -3 * second
  dawn    | -farthest_us
  dusk    | farthest_us - 30 * second
}

// What one station has pushed. Its stream is fed beside the picker's, and shows what was picked.
type StationLog {
  stream: Stream,
  due_us: Int,
  times_us: List<Int> = [],
  north: List<i32> = [],
  // The samples that came first after a gap.
  restarts: List<Int> = [],
  picks: List<Pick> = [],
}

type Daemon { picker: Picker, logs: List<StationLog>, rng: random.Rng, reports: List<Report> = [] }

fn Daemon.new(setup: Setup, era: Era, seed: Int) -> Daemon {
  settings = setup.settings()
  stations = List.filled_by(3, at => Station { ..eight[at], rate_hz: rates[at] })
  logs = List.filled_by(3, at => {
    StationLog { stream: Stream(Tuning(at, rates[at], settings)), due_us: era.start_us }
  })

  picker = Picker.with_crust(stations, settings, if setup == :in_layers { layered } else { [] })
  Daemon { picker, logs, rng: random.new(seed) }
}

// Four seconds of it, with anything of note in the last three.
fn Ground.recorded(self, edit rng: random.Rng, rate_hz: Int) -> Recording {
  onset_s = 1.0 + rng.float()
  shaking = [p_wave(onset_s, 900.0), s_wave(onset_s + 0.5 + rng.float(), 9000.0)]
  var recording = record(rng.below(1000), rate_hz, 4, if self == :shaking { shaking } else { [] })
  for at in whole(onset_s * F64(rate_hz))..4 * rate_hz {
    extreme = if rng.chance(0.5) { i32.max_value() } else { i32.min_value() }
    if self == :full_scale { recording.vertical[at] = extreme }
    if self == :filled { recording.north[at] = 0 }
  }

  recording
}

fn offset_us(samples: Int, rate_hz: Int) -> Int {
  whole((F64(samples) * 1e6 / F64(rate_hz)).round())
}

fn Daemon.push(edit self, station: Link, ground: Ground, start: Start) {
  edit log = @logs[station]
  rate_hz = rates[station]
  start_us = match start {
    :on_time => log.due_us
    :drifted(us) => log.due_us + us
    :after_s(seconds) => log.due_us + Int(seconds) * second
    :at(us) => us
  }

  recording = ground.recorded(edit @rng, rate_hz)
  samples_late = F64(i128(start_us) - log.due_us) * F64(rate_hz) / 1e6
  expected: Refusal? = if not (-farthest_us <= start_us <= farthest_us - 4 * second) {
    :impossible_time
  } else if not log.times_us.is_empty() and samples_late < -0.5 {
    :overlaps
  } else {
    none
  }

  block = recording.block(station, 0, recording.size(), start_us)
  first_sample = @picker.push(block, Int.max_value()) catch refusal {
    expect refusal == expected
    return
  }

  expect expected is none and first_sample == log.times_us.size
  if first_sample == 0 or samples_late > 0.5 { log.restarts.push(first_sample) }
  for at in 0..recording.size() { log.times_us.push(start_us + offset_us(at, rate_hz)) }
  log.due_us = start_us + 4 * second
  log.north.extend(recording.north)

  // A poll relies on this promise, and would take an earlier pick for a late one.
  promised_us = log.stream.settled_us() else Int.min_value()
  picks = feed(edit log.stream, block)
  expect picks.all(pick => pick.time_us >= promised_us)
  expect log.stream.settled_us() is some(settled_us) and settled_us >= promised_us
  log.picks.extend(picks)
}

// The sample comes first after a gap, whether that was left out or filled with `flat` equal values.
fn StationLog.is_restart(self, sample: Int, flat: Int) -> Bool {
  if @restarts.has(sample) { return true }
  if sample < flat { return false }

  filler = @north[sample - 1]
  @north[sample] != filler and @north[sample - flat..sample].all(value => value == filler)
}

fn Daemon.call(edit self, call: Call) {
  latest_us = @logs.map(log => log.due_us).max() else 0
  match call {
    :block(station, ground, start) => @push(station, ground, start)
    :earthquake => for station in 0..3 { @push(station, :shaking, :at(latest_us)) }
    :poll_after_s(seconds) => @reports.push(@picker.poll(latest_us + Int(seconds) * second))
    :poll_at(now_us) => @reports.push(@picker.poll(now_us))
  }
}

// Makes the calls, checks all that was reported, and returns how many events there were.
fn run(setup: Setup, era: Era, seed: Int, calls: [Call]) -> Int {
  settings = setup.settings()
  var daemon = Daemon(setup, era, seed)
  for call in calls { daemon.call(call) }

  Daemon { picker, logs, reports, .. } = take daemon
  all_reports = reports + [picker.finish()]
  events = all_reports.flat_map(report => report.events)
  picks = all_reports.flat_map(report => report.unmatched) + events.flat_map(event => event.picks)
  expect in_order(picks).map(pick => pick.without_peak())
    == in_order(logs.flat_map(log => log.picks))

  for pick in picks {
    log = logs[pick.station]
    expect pick.time_us == log.times_us[pick.sample]

    // The filter can't give much more than the whole span of two channels' counts.
    expect 0 <= pick.peak < 1 << 34

    // The long window is one second, and a flat stretch is never less than 8 samples.
    rate_hz = rates[pick.station]
    flat = max(whole((settings.flat_s * F64(rate_hz)).round()), 8)
    for back in 0..rate_hz { expect not log.is_restart(pick.sample - back, flat) }
  }

  for event in events {
    expect event.picks == in_order(event.picks)
    expect event.picks.count(pick => pick.phase == :p) >= settings.min_stations
    expect event.ranges.map(range => range.station).sorted()
      == Set.of(event.picks.map(pick => pick.station)).keys().sorted()
    expect event.ranges.all(range => range.km.is_finite() and range.km >= 0.0)

    has_enough = event.ranges.size >= 3 and event.picks.size >= 4
    expect (event.location is not none) == has_enough
    if event.location is some(location) {
      expect location.residuals_s.size == event.picks.size
      expect (location.rms_s + location.horizontal_error_km + location.depth_error_km).is_finite()
    }
  }

  events.size
}

type Calls = List<Call> where it.size <= 24

test "no calls make it panic, lose a pick or mistime one" (
  setup: Setup,
  era: Era,
  seed: Int,
  calls: Calls,
) {
  // Every run has picks to group, whatever else is drawn.
  _ = run(setup, era, seed, [Call.earthquake] + calls + [Call.earthquake])
}

test "the drawn daemon's earthquakes do become events, in every era" {
  calls = [Call.earthquake, :poll_after_s(0), :block(1, :full_scale, :after_s(9)), :earthquake]
  expect run(each(:usual, :in_layers), each(Era.all), each(0..5), calls) >= 2
}
