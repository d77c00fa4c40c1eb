// Data is on time if each sample is pushed before any poll that's more than `max_delay_s` after the
// sample's own time. Such data has to give the same results however it's delivered, and later data
// isn't waited for.

import random
import ../helpers/banded { recorded, source_bursts }
import ../helpers/networks { four, station_at }
import ../helpers/quake { in_order }
import ../helpers/replay { Run, replayed }
import ../helpers/scene { is_near_truth, under_four }
import ../helpers/synthetic { Recording, second }
import ../helpers/truth { Source }
import ../report { Report }
import ../settings { Settings }

const sample_us = 10_000
const length = 12_000

// The four stations record an earthquake at this time.
fn quake_run(time_s: F64, seed: Int, settings: Settings = Settings {}) -> Run {
  bursts = source_bursts(four, Source { ..under_four, time_s })
  Run(four, recorded(4, bursts, seed, 120), settings)
}

fn at_once(run: Run, settings: Settings = Settings {}) -> Report {
  report = replayed(four, run.recordings, settings)
  expect report.events.size == 1
  report
}

test "samples that are 59.8 s late give their event, however often they're polled" {
  var run = quake_run(20.0, each(0..3))
  (expected, polled_every) = (at_once(run), each(100, 1))
  for sample in 0..length {
    now_us = sample * sample_us + 59_800_000
    for station in 0..4 { run.push(station, sample, sample + 1, now_us) }
    if sample % polled_every == 0 { run.poll(now_us) }
  }

  expect run.finish() == expected
}

test "blocks of a minute give the whole event, whichever station pushes first" {
  var run = quake_run(53.6, each(0..5))
  (expected, order) = (at_once(run), each([0, 1, 2, 3], [1, 2, 3, 0]))
  for now_s in 1..=120 {
    run.poll(now_s * second)
    if now_s % 60 != 0 { continue }

    for station in order {
      run.push(station, (now_s - 60) * 100, now_s * 100, now_s * second)
      run.poll(now_s * second)
    }
  }

  expect run.finish() == expected
}

test "with a max_delay_s of 0, blocks that come before each poll give the whole event" {
  hundredths = each(0..100)
  settings = Settings { max_delay_s: 0.0 }
  var run = quake_run(20.0 + F64(hundredths) / 100.0, hundredths, settings)
  expected = at_once(run, settings)
  for now_s in 1..=120 {
    run.push_seconds(now_s - 1, now_s)
    run.poll(now_s * second)
  }

  expect run.finish() == expected
}

// One block of a station's recording.
data Piece { station: Int, from: Int, to: Int, start_us: Int }

// All of the stations' blocks, in order of time. A clock may gain or lose up to half a sample in
// each block, and a link may drop.
fn drawn_pieces(edit rng: random.Rng) -> List<Piece> {
  var pieces = List<Piece>()
  for station in 0..4 {
    longest = [1, 10, 300][rng.below(3)]
    drift_us = [0, 0, 5000, -5000][rng.below(4)]
    var from = 0, drifted_us = 0
    while from < 4500 {
      to = from + 1 + rng.below(longest)
      pieces.push(Piece { station, from, to, start_us: from * sample_us + drifted_us })
      drifted_us += drift_us
      from = if rng.below(8000) < to - from { to + 1 + rng.below(100) } else { to }
    }
  }

  pieces.sorted_by(piece => piece.start_us)
}

test "whatever the settings, blocks and polls, data that's on time gives the same results" (
  seed: Int,
) {
  var rng = random.new(seed)
  delay_us = [0, 300_000, 60 * second][rng.below(3)]
  settings = Settings {
    short_window_s: [0.3, 0.12, 1.0][rng.below(3)],
    flat_s: [0.2, 1.0][rng.below(2)],
    // At the shorter range, picks are decided before their peaks are known.
    max_range_km: [150.0, 0.1][rng.below(2)],
    max_delay_s: F64(delay_us) / 1e6,
    peak_window_s: [0.1, 2.0, 10.0][rng.below(3)],
  }

  pieces = drawn_pieces(edit rng)
  var unpolled = quake_run(10.0 + rng.float(), seed, settings)
  var run = copy unpolled, now_us = 0
  for piece in pieces {
    // This is the last moment at which a poll leaves the block on time.
    if rng.chance(0.8) {
      now_us = piece.start_us + delay_us
      run.poll(now_us)
    }

    Piece { station, from, to, start_us } = piece
    run.push(station, from, to, now_us, start_us)
    unpolled.push(station, from, to, start_us, start_us)
  }

  expect run.finish() == unpolled.finish()
}

fn three_minutes(seed: Int) -> List<Recording> {
  recorded(4, source_bursts(four, under_four), seed, 180)
}

test "an event comes out 72 s after its first pick, or a minute later while a station is silent" {
  (silent, due_s) = each((0, 98), (1, 158))
  stations = four + List.filled(silent, station_at(-31.6, -71.1))
  var run = Run(stations, three_minutes(each(0..5)))
  for now_s in 1..=180 {
    run.push_seconds(now_s - 1, now_s)
    run.poll(now_s * second)
    expect run.report.events.size == if now_s < due_s { 0 } else { 1 }
  }

  events = run.finish().events
  expect events.map(event => event.picks.size) == [8]
  expect (events[0].picks[0].time_us - 26_200_000).abs() <= 100_000
}

// Every link is down from 15 s on. At 115 s, each pushes all that it owes.
fn after_outage(seed: Int, settings: Settings) -> Report {
  var run = Run(four, three_minutes(seed), settings), sent_s = 0
  for now_s in 1..=180 {
    if not (15 < now_s < 115) {
      run.push_seconds(sent_s, now_s)
      sent_s = now_s
    }

    run.poll(now_s * second)
  }

  run.finish()
}

test "data that's backfilled after an outage gives its event only if max_delay_s covers it" {
  seed = each(0..5)
  covered = after_outage(seed, Settings { max_delay_s: 120.0 })
  expect covered.events.map(event => event.picks.size) == [8]
  expect is_near_truth(covered.events[0], under_four)

  late = after_outage(seed, Settings {})
  expect late.events == [] and in_order(late.unmatched) == covered.events[0].picks
}
