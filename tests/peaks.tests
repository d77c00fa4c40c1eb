// How large the picks of made-up waves are said to be.

import random
import ../helpers/networks { four }
import ../helpers/replay { replayed, streamed }
import ../helpers/sines { Sine, expect_peaks, record_sines, sine_quake, slow_p, usual_p, usual_s }
import ../helpers/synthetic { Recording }
import ../pick { Phase, Pick }
import ../settings { Settings }

// What one station picks in the recording.
fn picks_in(recording: Recording, settings: Settings = Settings {}) -> List<Pick> {
  streamed(four[..1], [recording], settings).unmatched
}

fn expect_p_and_s(recording: Recording, peaks: [Int]) {
  picks = picks_in(recording)
  expect picks.map(pick => pick.phase) == [Phase.p, :s]
  expect_peaks(picks, peaks)
}

test "a P's peak is the top of its vertical motion" {
  picks = picks_in(record_sines([usual_p(20.0)], each(0..5)))
  expect picks.map(pick => pick.phase) == [Phase.p]
  expect_peaks(picks, [9900])
}

test "an S's peak is that of its two horizontals together" {
  expect_p_and_s(record_sines([usual_p(20.0), usual_s(26.0)], each(0..5)), [9900, 49_500])
}

test "an offset and the swell don't count" {
  recording = record_sines([usual_p(20.0), usual_s(26.0)], each(0..5), 1e6, 5000.0)
  expect_p_and_s(recording, [9900, 49_500])
}

test "a near station's P isn't given the size of its S" {
  expect_p_and_s(record_sines([usual_p(20.0), usual_s(21.2)], each(0..5)), [9900, 49_500])
}

test "an S that comes as its P tops out is picked at its start, and the P has its own peak" {
  sample = each(2055..=2120)
  s = usual_s(F64(sample) / 100.0, each(1.0, 0.5))
  picks = picks_in(record_sines([usual_p(20.0), s], sample))
  expect picks.map(pick => pick.phase) == [Phase.p, :s]
  expect (picks[0].peak - 9900).abs() <= 495 and (picks[1].sample - sample).abs() <= 5
}

test "however a P and its S line up, the S is picked at its start and isn't in the P's peak" {
  seed = each(0..300)
  var rng = random.new(seed)
  (hz, rise_s) = (5.0 + 10.0 * rng.float(), 0.1 + 0.9 * rng.float())
  p = Sine { ..usual_p(20.0), rise_s, hz }
  s = Sine { ..usual_s(20.35 + 1.65 * rng.float(), 0.5 * F64(8).pow(rng.float())), rise_s, hz }
  picks = picks_in(record_sines([p, s], seed, length_s: 30))
  expect picks.map(pick => pick.phase) == [Phase.p, :s]
  expect F64(picks[1].sample).is_near(100.0 * s.time_s, 5.0)

  // The filter can overshoot a little.
  expect F64(picks[0].peak) < 1.05 * p.vertical
}

test "a slow wave is measured for as long as the window lasts" {
  recording = record_sines([slow_p], each(0..5))
  picks =
    [2.0, 1.0, 10.0].flat_map(peak_window_s => { picks_in(recording, Settings { peak_window_s }) })

  expect_peaks(picks, [196_000, 96_400, 397_000])
  expect picks.all(pick => pick.without_peak() == picks[0].without_peak())
}

test "a peak can be more than a 32-bit count holds" {
  sines = [Sine { time_s: 20.0, vertical: 2e9 }, Sine { time_s: 26.0, north: 2e9, east: 2e9 }]
  expect_p_and_s(record_sines(sines, each(0..5)), [1_980_000_000, 2_800_000_000])
}

test "each pick of an event has its own station's peak" {
  report = replayed(four, sine_quake(each(0..5)))
  expect report.events.size == 1 and report.unmatched == []
  expect_peaks(report.events[0].picks.sorted_by(pick => (Int(pick.phase), pick.station)), [
    9900, 19_800, 29_500, 39_100, 49_400, 97_600, 147_300, 194_900,
  ])
}

test "a station that stops in the middle of a wave gives the peak so far" {
  expect_peaks(picks_in(record_sines([slow_p], length_s: 21)), [96_400])
}

test "with one horizontal channel all zeros, an S is picked and measured on the other" {
  var recording = record_sines([usual_p(20.0), usual_s(26.0)], each(0..5))
  recording.east.fill(0)
  expect_p_and_s(recording, [9900, 29_700])

  picks = picks_in(recording)
  expect (picks[0].sample - 2000).abs() <= 5 and (picks[1].sample - 2600).abs() <= 5
}

test "a wave that clips for less than flat_s at a time is picked once, and measured as it came" {
  var recording = record_sines([usual_p(20.0, 10_000.0)], each(0..5))
  for edit count in recording.vertical { count = count.clamp(-8_388_608, 8_388_608) }

  picks = picks_in(recording)
  expect picks.map(pick => pick.phase) == [Phase.p] and (picks[0].sample - 2000).abs() <= 5
  expect_peaks(picks, [10_710_000])
}
